import ./drawn { Drawn }

// The days of January 2027 that match. The 1st is a Friday.
fn january_days(expression: Str) -> List<Int> {
  schedule = Schedule.parse(expression)
  var days = List<Int>()
  for day in 1..=31 {
    if schedule.matches_date(Date { year: 2027, month: 1, day }) { days.push(day) }
  }

  days
}

test "one restricted day field decides alone" {
  expect january_days("0 0 13 * *") == [13]
  expect january_days("0 0 * * sun") == [3, 10, 17, 24, 31]
  expect january_days("0 0 */1 * sun") == [3, 10, 17, 24, 31]
}

test "when both day fields are restricted, either is enough" {
  expect january_days("0 0 13 * fri") == [1, 8, 13, 15, 22, 29]
  expect january_days("0 0 */20 * mon") == [1, 4, 11, 18, 21, 25]
  expect january_days("0 0 1-31 * mon").size == 31
}

test "the month always has to match" { expect january_days("0 0 13 feb fri") == [] }

test "there have to be five good fields" {
  expect Schedule.parse("* * * *") fails :field_count(4)
  expect Schedule.parse("* * * * * *") fails :field_count(6)
  expect Schedule.parse("* * * 13 *") fails :bad_field(FieldError { unit: :month, .. })
}

// The proofs compare the parser with notation.stet. This gives a second opinion on both.
test "each field picks the values that it was written from" (drawn: Drawn) {
  schedule = Schedule.parse(drawn.expression())
  fields = [schedule.minute, schedule.hour, schedule.day, schedule.month, schedule.weekday]
  for position, field in fields {
    expect field.values().map(value => Int(value)) == drawn.values(position).keys().sorted()
  }
}
