// Options and files that the command can't use. It prints nothing, and exits with 2.
import server/scenarios { CommandResult }
import /src/main { expect_result }

with scenarios

test "a bad start or list of changes stops the command" {
  (options, message) = each(
    ("--from soon", "--from has to be a time, such as \"2027-03-13 12:00 -05:00\""),
    ("--from 2027-03-14T02:30 --changes new-york", "--from: the clock skips that time"),
    ("--from 2027-01-06T12:00 missing", "\"missing\": no such file or folder"),
    (
      "--from 2027-01-06T12:00 --changes bad-changes",
      "--changes, line 2: expected a change such as \"2027-03-14 02:00 -05:00 to -04:00\"",
    ),
  )

  expect_result("", CommandResult { exit_code: 2, stderr: "cron-explain: {message}\n" }, options)
}

test "a list of changes that leaves one out is refused at the next" {
  options = "--from '2027-01-06 12:00' --changes no-november"
  stderr = "cron-explain: --changes, line 3: the first offset isn't the one that the previous change ended with\n"
  expect_result("30 2 * * * backup\n", CommandResult { exit_code: 2, stderr }, options)
}

test "a carriage return inside a line is refused in a list of changes" {
  options = "--from '2027-03-13 12:00' --changes cr-changes"
  stderr = "cron-explain: --changes, line 1: this has a carriage return inside it, but only a line feed ends a line\n"
  expect_result("30 2 * * * backup\n", CommandResult { exit_code: 2, stderr }, options)
}

const bad_length = "--until has to be from one minute to 366 days after --from"

test "a bad --until stops the command" {
  (options, message) = each(
    (
      "--from 2027-01-06T12:00 --until soon",
      "--until has to be a time, such as \"2027-03-13 12:00 -05:00\"",
    ),
    (
      "--from 2027-01-06T12:00 --until ''",
      "--until has to be a time, such as \"2027-03-13 12:00 -05:00\"",
    ),
    (
      "--from 2027-03-14T00:00 --until 2027-03-14T02:30 --changes new-york",
      "--until: the clock skips that time",
    ),
    (
      "--from '2027-11-07 00:00' --until '2027-11-07 01:30' --changes new-york",
      "--until: the clock shows that time twice, so add its offset from UTC",
    ),
    (
      "--from 9999-12-31T00:00Z --until 9999-12-31T23:30-01:00",
      "--until: the local time is outside the years 0 to 9999",
    ),
    ("--from 2027-01-06T12:00 --until 2027-01-06T11:59", bad_length),
    ("--from 2027-01-06T12:00 --until 2027-01-06T12:00:59", bad_length),
    ("--from '2027-01-01 00:00' --until '2028-01-02 00:01'", bad_length),
    // The clock shows 366 days more, but has gone back by an hour.
    ("--from 2027-06-01T00:00 --until 2028-06-01T00:00 --changes new-york", bad_length),
  )

  expected = CommandResult { exit_code: 2, stderr: "cron-explain: {message}\n" }
  expect_result("30 1 * * * expire\n0 0 1 1 * archive\n", expected, options)
}
