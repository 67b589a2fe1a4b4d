fn said(expression: Str) -> Text { describe(Schedule.parse(expression)) }

test "times of day" {
  (fields, words) = each(
    ("* *", "Every minute"),
    ("30 2", "At 02:30"),
    ("0,30 9,17", "At 09:00, 09:30, 17:00 and 17:30"),
    ("5 *", "At minute 5 of every hour"),
    ("0 9-17", "Every hour from 09:00 to 17:00"),
    ("30 */2", "Every 2 hours from 00:30 to 22:30"),
    ("*/15 *", "Every 15 minutes"),
    ("* 3", "Every minute from 03:00 to 03:59"),
    ("5/20 9-11,14", "Every 20 minutes from 09:05 to 11:45 and from 14:05 to 14:45"),
    ("5/15 *", "At minutes 5, 20, 35 and 50 of every hour"),
    ("*/7 *", "At minutes 0, 7, 14, ..., 56 of every hour"),
    ("*/45 *", "At minutes 0 and 45 of every hour"),
    ("0-5,9 1,2,4-6", "At minutes 0 through 5 and 9 of hours 1, 2 and 4 through 6"),
  )

  expect said("{fields} * * *") == "{words}, every day."
}

test "dates" {
  (fields, words) = each(
    ("* jun-aug *", "every day in June through August"),
    ("1,15 * *", "on the 1st and 15th of every month"),
    ("*/2 1 *", "on the 1st, 3rd, 5th, ..., 31st of January"),
    ("* * 1-5", "every Monday through Friday"),
    ("* * 0-4", "every Sunday through Thursday"),
    ("* 12 0,6", "every Saturday and Sunday in December"),
    ("13 * fri", "on the 13th of every month, and also every Friday"),
    ("13 5 fri", "on the 13th of May, and also every Friday in May"),
    ("1-31 * mon", "every day"),
    ("13 * 0-6", "every day"),
  )

  expect said("0 0 {fields}") == "At 00:00, {words}."
}

test "schedules that differ are never described alike" {
  minutes = ["*", "0", "5", "0,5", "*/5", "1/5", "*/7", "*/30", "0-30/5", "0-58"]
  hours = ["*", "0", "1", "0,1", "*/2", "1/2", "*/5", "*/12", "9-17", "0-22", "1,3-9"]
  days = [
    "* * *", "1 * *", "1 1 *", "* 1 *", "* * 1", "* 1 1", "1 * 1", "1 1 1", "*/2 * *", "* * */2",
  ]
  var seen = Set<Text>()
  for minute in minutes {
    for hour in hours {
      for day in days { seen.add(said("{minute} {hour} {day}")) }
    }
  }

  expect seen.size == minutes.size * hours.size * days.size
}
