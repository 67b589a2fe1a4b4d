const either_day =
  "The day of the month and the weekday are both restricted, so either one is enough."

fn warned(expression: Str, command: Str = "") -> Text {
  about(Schedule.parse(expression), command).join(" ")
}

test "impossible dates are named" {
  expect warned("0 0 30 2 *") == "February has no 30th."
  expect warned("0 0 15,31 1,4 mon") == "April has no 31st. {either_day}"
  expect warned("0 0 30,31 * *")
    == "February has no 30th or 31st. April, June, September and November have no 31st."
  expect warned("0 0 29 2 *") == "February has a 29th only in leap years."
}

test "dates that exist, or that nobody asked for, aren't" {
  expect warned(each("0 0 28 * *", "0 0 31 1,3 *", "0 0 29 4 *", "0 0 * 2 *", "0 0 1-31 2 *")) == ""
}

test "the either-day rule is pointed out, along with where Vixie cron differs" {
  expect warned("0 0 13 * fri") == either_day
  expect warned("0 0 */2 4 fri")
    == "Either day field is enough here, but Vixie cron and cronie need both if one begins with *."
}

test "a sixth field is pointed out" {
  word = each("*", "?", "MON-FRI", "2027")
  expect warned("0 0 12 * *", "{word} report")
    == "\"{word}\" looks like a sixth field, but cron takes it as the command."
  expect warned("0 0 12 * *", each("monitor 5", "/bin/true")) == ""
}
