fn picked(unit: Unit, text: Str) -> List<Int> { Field.parse(unit, text).values() }

fn refusal(unit: Unit, text: Str) -> Text {
  _ = Field.parse(unit, text) catch e { return e.message() }
  "accepted"
}

test "numbers, ranges, lists and steps pick their values" {
  expect picked(:minute, "05") == [5]
  expect picked(:minute, "58-59,3,1,3") == [1, 3, 58, 59]
  expect picked(:minute, "*/25") == [0, 25, 50]
  expect picked(:minute, "10-30/10") == [10, 20, 30]
  expect picked(:minute, "5/20") == [5, 25, 45]
  expect picked(:minute, "5/9223372036854775807") == [5]
  expect picked(:day, "*/10") == [1, 11, 21, 31]
  expect picked(:hour, "*").size == 24
}

test "months and weekdays may be named, in any case" {
  expect picked(:month, "JAN,oct-Dec") == [1, 10, 11, 12]
  expect picked(:weekday, "mon-fri/2") == [1, 3, 5]
}

test "Sunday is 0 or 7, and may end a range" {
  expect picked(:weekday, each("0", "7", "sun", "sun-sun", "*/7", "0-7/7")) == [0]
  expect picked(:weekday, each("5-7", "fri-sun", "5-0")) == [0, 5, 6]
  expect picked(:weekday, "1/2") == [0, 1, 3, 5]
}

test "a field's mistake is named" {
  expect refusal(:minute, "60") == "the minute has to be from 0 to 59, not \"60\""
  expect refusal(:day, "0") == "the day of the month has to be from 1 to 31, not \"0\""
  expect refusal(:weekday, "8")
    == "the weekday has to be from 0 to 7, or a three-letter name, not \"8\""
  expect refusal(:hour, "22-2") == "the hour range \"22-2\" runs backward"
  expect refusal(:hour, "*/0") == "the hour can't have a step of \"0\""
  expect refusal(:hour, each("", "1,", "-1", "1-", "/2")) == "the hour is missing a value"
}

test "what isn't plain cron is refused" {
  text = each("L", "?", "5#3", "+1", "*-3", "1-2-3", "*/2/2", "*/", "jan", "99999999999999999999")
  expect refusal(:day, text) != "accepted"
}

test "any text is refused, or picks something" (unit: Unit, text: Text) {
  values = picked(unit, text) catch _ { return }
  expect not values.is_empty()
}
