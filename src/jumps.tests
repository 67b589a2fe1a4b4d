import ./helpers { clock_of, new_york_changes, time_on }

fn effects_of(
  expression: Str,
  start: Str = "2027-01-06 12:00",
  changes: Str = new_york_changes,
) -> Text {
  clock = clock_of(changes)
  effects(Schedule.parse(expression), clock, time_on(clock, start).instant()).join("\n")
}

fn remark_at(expression: Str, time: Str) -> Text? {
  clock = clock_of(new_york_changes)
  remark(Schedule.parse(expression), clock, time_on(clock, time))
}

test "a job with fixed times is said to make up for a skip, and to run once in a repeat" {
  expect effects_of("0,30 1,2 * * *") == """
    2027-03-14 02:00 becomes 03:00. That skips 02:00 and 02:30, so the job runs once at 03:00.
    2027-11-07 02:00 becomes 01:00. That repeats 01:00 and 01:30, and the job runs only the first time.
    """
}

test "a job that follows the clock is said to lose a skip, and to run twice in a repeat" {
  expect effects_of("*/15 * * * *") == """
    2027-03-14 02:00 becomes 03:00. That skips 4 times from 02:00 to 02:45, and the job doesn't make up for it.
    2027-11-07 02:00 becomes 01:00. That repeats 4 times from 01:00 to 01:45, and the job runs both times.
    """
}

test "a change that misses the job, or is over, isn't mentioned" {
  expect effects_of(each("0 3 * * *", "59 0 * * *", "30 1,2 * * mon")) == ""
  expect effects_of("30 2 * * *", "2027-03-14 03:00") == ""
  expect effects_of("30 1 * * *", "2027-11-07 01:30 -05:00") == ""
  expect effects_of("30 1 * * *", "2027-11-07 01:29 -05:00").contains("only the first time")
}

test "a change may skip a whole day, as Samoa's did" {
  expect effects_of("0 12 * * *", "2011-12-29 00:00", "2011-12-30 00:00 -10:00 to +14:00")
    == "2011-12-30 00:00 becomes 2011-12-31 00:00. That skips 12:00, so the job runs once at 00:00."
}

test "only the awkward runs get a remark" {
  expect remark_at("30 2 * * *", "2027-03-14 03:00") == "makes up for 02:30"
  expect remark_at("0 * * * *", "2027-11-07 01:00 -04:00") == "the first 01:00"
  expect remark_at("0 * * * *", "2027-11-07 01:00 -05:00") == "the second 01:00"
  expect remark_at(
    "* * * * *",
    each("2027-03-14 01:59", "2027-03-14 03:00", "2027-11-07 00:59", "2027-11-07 02:00"),
  ) is none
}
