import time { Date }
import ./calendar
import ./drawn { Drawn }
import ./listener { meaning_of }
import ./search { first_match }

fn said(expression: Str) -> Text { describe(Schedule.parse(expression)) }

test "each pattern of times has its own wording" {
  (fields, words) = each(
    ("* *", "Every minute"),
    ("30 2", "At 02:30"),
    ("0,30 9,17", "At 09:00, 09:30, 17:00 and 17:30"),
    ("5 *", "At minute 5 of every hour"),
    ("0 9-17", "Every hour from 09:00 to 17:00"),
    ("30 */2", "Every 2 hours from 00:30 to 22:30"),
    ("*/15 *", "Every 15 minutes"),
    ("* 3", "Every minute from 03:00 to 03:59"),
    ("5/20 9-11,14", "Every 20 minutes from 09:05 to 11:45 and from 14:05 to 14:45"),
    ("5/15 *", "At minutes 5, 20, 35 and 50 of every hour"),
    ("*/7 *", "At minutes 0, 7, 14, ..., 56 of every hour"),
    ("*/45 *", "At minutes 0 and 45 of every hour"),
    ("0-5,9 1,2,4-6", "At minutes 0 through 5 and 9 of hours 1, 2 and 4 through 6"),
  )

  expect said("{fields} * * *") == "{words}, every day."
}

test "each pattern of dates has its own wording" {
  (fields, words) = each(
    ("* jun-aug *", "every day in June through August"),
    ("1,15 * *", "on the 1st and 15th of every month"),
    ("*/2 1 *", "on the 1st, 3rd, 5th, ..., 31st of January"),
    ("* * 1-5", "every Monday through Friday"),
    ("* * 0-4", "every Sunday through Thursday"),
    ("* 12 0,6", "every Saturday and Sunday in December"),
    ("13 * fri", "on the 13th of every month, and also every Friday"),
    ("13 5 fri", "on the 13th of May, and also every Friday in May"),
    ("1-31 * mon", "every day"),
    ("13 * 0-6", "every day"),
  )

  expect said("0 0 {fields}") == "At 00:00, {words}."
}

test "schedules that differ are never described alike" {
  minutes = ["*", "0", "5", "0,5", "*/5", "1/5", "*/7", "*/30", "0-30/5", "0-58"]
  hours = ["*", "0", "1", "0,1", "*/2", "1/2", "*/5", "*/12", "9-17", "0-22", "1,3-9"]
  days = [
    "* * *", "1 * *", "1 1 *", "* 1 *", "* * 1", "* 1 1", "1 * 1", "1 1 1", "*/2 * *", "* * */2",
  ]
  var seen = Set<Text>()
  for minute in minutes {
    for hour in hours {
      for day in days { seen.add(said("{minute} {hour} {day}")) }
    }
  }

  expect seen.size == minutes.size * hours.size * days.size
}

fn expect_true_times(minute: Str, hour: Str) {
  schedule = Schedule.parse("{minute} {hour} * * *")
  var firing = Set<Int>(), from = 0
  while first_match(schedule, from, calendar.minutes_per_day) is some(reading) {
    firing.add(reading)
    from = reading + 1
  }

  sentence = describe(schedule)
  expect (sentence, meaning_of(sentence).times) == (sentence, firing)
}

// In these years, each date but the leap day falls on every weekday.
const first_day = Date { year: 2024, month: 1, day: 1 }.day_number()
const last_day = Date { year: 2035, month: 12, day: 31 }.day_number()

fn expect_true_dates(expression: Str) {
  schedule = Schedule.parse(expression)
  sentence = describe(schedule)
  meaning = meaning_of(sentence)
  for number in first_day..=last_day {
    date = Date.from_day_number(number)
    is_named = meaning.names(date.month, date.day, date.weekday() % 7)
    if is_named != schedule.matches_date(date) { panic("{sentence} is wrong about {date}") }
  }
}

test "the sentence names just the times and dates that fire" (drawn: Drawn) {
  [minute, hour, ..] = drawn.expression().words().list() else panic("too few fields")
  expect_true_times(minute, hour)
  expect_true_dates(drawn.expression())
  expect meaning_of(said(drawn.expression())).times
    == meaning_of(said("{minute} {hour} * * *")).times
}

// Drawn fields are seldom regular enough for "Every ...", so these lie on both sides of each
// wording.
test "the sentence names just the times that fire, where they're regular or nearly so" {
  hours = [
    "*", "0-23", "0-22", "1-23", "7", "7,8", "7-10", "7-11", "*/2", "1/2", "*/5", "*/6", "3/4",
    "1,3,5,7,10", "0,9-11,14,23", "0,2,9-11,14,23",
  ]

  for hour in hours {
    for step in [1, 2, 7, 10, 12, 15, 20, 29, 30, 31, 60] {
      for first in [0, 1, step - 1, min(step, 59)] {
        for last in [max(first, 44), 59] { expect_true_times("{first}-{last}/{step}", hour) }
      }
    }
  }
}

test "the sentence names just the dates that fire, however the day fields combine" {
  day = each("*", "1-31", "*/2", "13", "2-31", "29-31")
  weekday = each("*", "0-7", "*/2", "fri-sun", "0-2,6", "1-6")
  expect_true_dates("0 0 {day} {each("*", "2", "1-3,12")} {weekday}")
}
