fn midnight(date: Str) -> Reading {
  calendar.midnight_of(Date.parse(date) else panic("bad date"))
}

fn next_from(expression: Str, date: Str) -> Reading? {
  first_match(Schedule.parse(expression), midnight(date), calendar.end)
}

test "the search finds the first matching minute" {
  expect next_from("* * * * *", "2027-01-06") == midnight("2027-01-06")
  expect next_from("45 23 31 * *", "2027-02-01") == midnight("2027-04-01") - 15
}

test "a leap day can be eight years away" {
  expect next_from("0 0 29 2 *", "2096-03-01") == midnight("2104-02-29")
}

test "the search ends with the calendar" { expect next_from("0 0 29 2 *", "9996-03-01") is none }

test "a schedule with only impossible dates can't fire" {
  expression = each("0 0 30 2 *", "* * 30,31 feb *", "0 0 31 2,4,6,9,11 */1")
  expect not can_fire(Schedule.parse(expression))
}

test "one possible date, or a weekday, is enough to fire" {
  expression = each("0 0 29 2 *", "0 0 31 2,12 *", "0 0 30 2 mon", "59 23 31 12 *", "0 0 1 1 *")
  expect can_fire(Schedule.parse(expression))
}
