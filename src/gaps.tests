fn warned(expression: Str) -> Text { uneven_steps(Schedule.parse(expression)).join(" ") }

test "an uneven step is reported with its odd gap" {
  (expression, step, gaps, cycle) = each(
    ("*/7 * * * *", "*/7", "7 minutes, but 4", "hour"),
    ("10-59/7 * * * *", "10-59/7", "7 minutes, but 11", "hour"),
    ("3,*/45 * * * *", "*/45", "45 minutes, but 15", "hour"),
    ("0 */5 * * *", "*/5", "5 hours, but 4", "day"),
    ("0 0 */2 * *", "*/2", "2 days, but 1 or 2", "month"),
    ("0 0 */10 * *", "*/10", "10 days, but 1, 8, 9 or 10", "month"),
    ("0 0 1 */5 *", "*/5", "5 months, but 2", "year"),
    ("0 0 * * */2", "*/2", "2 days, but 1", "week"),
    ("0 0 * * 1-7/3", "1-7/3", "3 days, but 1", "week"),
  )

  expect warned(expression)
    == "\"{step}\" leaves uneven gaps: {gaps} where it starts again in the next {cycle}."
}

test "a step that's longer than its range is reported" {
  expect warned("*/90 * * * *")
    == "\"*/90\" doesn't mean every 90 minutes: it picks just one minute in each hour."
  expect warned("0 0 */9223372036854775807 * *").contains("just one day in each month")
}

test "even steps and deliberate pauses aren't" {
  expect warned(each("*/15 */6 * */3 *", "5/20 1-23/2 * * *", "*/60 */24 * */12 0-7/7")) == ""
  expect warned(each("0-30/10 9-17/2 1-7/2 * *", "*/40,20 * * * *", "0 0 */2 4-4 *")) == ""
}

test "a step over the whole hour or day is uneven just when it doesn't divide it" {
  for step in 1..=100 {
    expect warned("*/{step} * * * *").is_empty() == (60 % step == 0)
    expect warned("0 */{step} * * *").is_empty() == (24 % step == 0)
  }
}
