// The runs that the explanations list.
import server/scenarios { CommandResult }
import /src/main { expect_result, output_for }

with scenarios

test "a file is explained across a clock change" {
  stdout = """
    Runs after Fri 2027-03-12 12:00 -05:00

    Line 3: 30 02 * jan-dec * backup
      Means    At 02:30, every day.
      Compact  30 2 * * *
      Runs     Sat 2027-03-13 02:30 -05:00
               Sun 2027-03-14 03:00 -04:00  (makes up for 02:30)
               Mon 2027-03-15 02:30 -04:00
      Clock    2027-03-14 02:00 becomes 03:00. That skips 02:30, so the job runs once at 03:00.

    """

  options = "crontab --from '2027-03-12 12:00' --changes new-york -n 3"
  expect_result("", CommandResult { stdout }, options)
}

test "one run makes up for several skipped times, but not for a job with a star" {
  options = "--from '2027-03-13 12:00' --changes new-york"
  input = """
    0,30 2,3 * * * copy
    */30 2 * * * warm
    """

  stdout = """
    Runs after Sat 2027-03-13 12:00 -05:00

    Line 1: 0,30 2,3 * * * copy
      Means    At 02:00, 02:30, 03:00 and 03:30, every day.
      Compact  0,30 2,3 * * *
      Runs     Sun 2027-03-14 03:00 -04:00  (makes up for 02:00 and 02:30)
               Sun 2027-03-14 03:30 -04:00
               Mon 2027-03-15 02:00 -04:00
               Mon 2027-03-15 02:30 -04:00
               Mon 2027-03-15 03:00 -04:00
      Clock    2027-03-14 02:00 becomes 03:00. That skips 02:00 and 02:30, so the job runs once at 03:00.

    Line 2: */30 2 * * * warm
      Means    At 02:00 and 02:30, every day.
      Compact  */30 2 * * *
      Runs     Mon 2027-03-15 02:00 -04:00
               Mon 2027-03-15 02:30 -04:00
               Tue 2027-03-16 02:00 -04:00
               Tue 2027-03-16 02:30 -04:00
               Wed 2027-03-17 02:00 -04:00
      Clock    2027-03-14 02:00 becomes 03:00. That skips 02:00 and 02:30, and the job doesn't make up for it.

    """

  expect_result(input, CommandResult { stdout }, options)
}

test "a repeated hour runs a job with fixed times once, and a job with a star twice" {
  options = "--from '2027-11-07 00:30' --changes new-york -n 3"
  input = """
    0 0-23 * * * once
    0 * * * * twice
    """

  stdout = """
    Runs after Sun 2027-11-07 00:30 -04:00

    Line 1: 0 0-23 * * * once
      Means    At minute 0 of every hour, every day.
      Compact  0 0-23 * * *
      Runs     Sun 2027-11-07 01:00 -04:00  (the first 01:00)
               Sun 2027-11-07 02:00 -05:00
               Sun 2027-11-07 03:00 -05:00
      Clock    2027-11-07 02:00 becomes 01:00. That repeats 01:00, and the job runs only the first time.

    Line 2: 0 * * * * twice
      Means    At minute 0 of every hour, every day.
      Compact  @hourly
      Runs     Sun 2027-11-07 01:00 -04:00  (the first 01:00)
               Sun 2027-11-07 01:00 -05:00  (the second 01:00)
               Sun 2027-11-07 02:00 -05:00
      Clock    2027-11-07 02:00 becomes 01:00. That repeats 01:00, and the job runs both times.

    """

  expect_result(input, CommandResult { stdout }, options)
}

test "a job makes up for its run when the clock skips a whole day" {
  options = "--from '2011-12-29 13:00' --changes samoa -n 2"
  input = "0 12 * * * noon\n"

  stdout = """
    Runs after Thu 2011-12-29 13:00 -10:00

    Line 1: 0 12 * * * noon
      Means    At 12:00, every day.
      Compact  0 12 * * *
      Runs     Sat 2011-12-31 00:00 +14:00  (makes up for 12:00)
               Sat 2011-12-31 12:00 +14:00
      Clock    2011-12-30 00:00 becomes 2011-12-31 00:00. That skips 12:00, so the job runs once at 00:00.

    """

  expect_result(input, CommandResult { stdout }, options)
}

test "five runs are listed by default" {
  expect output_for("@daily", "--from 2027-01-06T12:00").ends_with("Mon 2027-01-11 00:00 +00:00\n")
}

test "the starting minute itself isn't listed" {
  expect output_for("0 12 * * *").ends_with("Runs     Thu 2027-01-07 12:00 +00:00\n")
}

test "a schedule that never fires is told from one that outlives the calendar" {
  expect output_for("0 0 30 2 *")
    .ends_with("February has no 30th.\n  Runs     Never, since none of its dates exists.\n")
  expect output_for("59 23 * * *", "--from 9999-12-31T00:00-23:59")
    .ends_with("Runs     Fri 9999-12-31 23:59 -23:59\n           No more before the year 10000.\n")
}

test "a list of runs stops at the end of the calendar, even before its first" {
  options = "--from '9999-12-31 00:00' -n 2"
  input = """
    59 23 * * * last
    @yearly late
    """

  stdout = """
    Runs after Fri 9999-12-31 00:00 +00:00

    Line 1: 59 23 * * * last
      Means    At 23:59, every day.
      Compact  59 23 * * *
      Runs     Fri 9999-12-31 23:59 +00:00
               No more before the year 10000.

    Line 2: @yearly late
      Means    At 00:00, on the 1st of January.
      Compact  @yearly
      Runs     No more before the year 10000.

    """

  expect_result(input, CommandResult { stdout }, options)
}
