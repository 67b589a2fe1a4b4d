// The Compact row.
import server/scenarios { CommandResult }
import /src/main { expect_result }

with scenarios

test "five fields become the shorthand that says the same" {
  input = """
    0 * * * * rotate
    0 0 * * * tidy
    0 0 * * 0 trim
    0 0 1 * * invoices
    0 0 1 1 * archive
    """

  stdout = """
    Runs after Wed 2027-01-06 12:00 +00:00

    Line 1: 0 * * * * rotate
      Means    At minute 0 of every hour, every day.
      Compact  @hourly
      Runs     Wed 2027-01-06 13:00 +00:00

    Line 2: 0 0 * * * tidy
      Means    At 00:00, every day.
      Compact  @daily
      Runs     Thu 2027-01-07 00:00 +00:00

    Line 3: 0 0 * * 0 trim
      Means    At 00:00, every Sunday.
      Compact  @weekly
      Runs     Sun 2027-01-10 00:00 +00:00

    Line 4: 0 0 1 * * invoices
      Means    At 00:00, on the 1st of every month.
      Compact  @monthly
      Runs     Mon 2027-02-01 00:00 +00:00

    Line 5: 0 0 1 1 * archive
      Means    At 00:00, on the 1st of January.
      Compact  @yearly
      Runs     Sat 2028-01-01 00:00 +00:00

    """

  expect_result(input, CommandResult { stdout })
}

test "a shorthand stays one, under its shorter name" {
  input = """
    @hourly rotate
    @midnight tidy
    @monthly invoices
    @annually archive
    @reboot agent
    @often poll
    """

  stdout = """
    Runs after Wed 2027-01-06 12:00 +00:00

    Line 1: @hourly rotate
      Means    At minute 0 of every hour, every day.
      Compact  @hourly
      Runs     Wed 2027-01-06 13:00 +00:00

    Line 2: @midnight tidy
      Means    At 00:00, every day.
      Compact  @daily
      Runs     Thu 2027-01-07 00:00 +00:00

    Line 3: @monthly invoices
      Means    At 00:00, on the 1st of every month.
      Compact  @monthly
      Runs     Mon 2027-02-01 00:00 +00:00

    Line 4: @annually archive
      Means    At 00:00, on the 1st of January.
      Compact  @yearly
      Runs     Sat 2028-01-01 00:00 +00:00

    Line 5: @reboot agent
      Means    Once, when cron starts.

    Line 6: @often poll
      Error    there's no shorthand "@often"

    """

  expect_result(input, CommandResult {
    exit_code: 1,
    stdout,
    stderr: "cron-explain: 1 line couldn't be read\n",
  })
}

test "a shorthand is recognized however its fields are spelled" {
  input = """
    00 00 * * sun a
    0 0 * * 7 b
    0 */1 * * * c
    0 0 01 JAN * d
    0 0 1 1-6,7-12 * e
    0 0 * * mon-sun f
    """

  stdout = """
    Runs after Wed 2027-01-06 12:00 +00:00

    Line 1: 00 00 * * sun a
      Means    At 00:00, every Sunday.
      Compact  @weekly
      Runs     Sun 2027-01-10 00:00 +00:00

    Line 2: 0 0 * * 7 b
      Means    At 00:00, every Sunday.
      Compact  @weekly
      Runs     Sun 2027-01-10 00:00 +00:00

    Line 3: 0 */1 * * * c
      Means    At minute 0 of every hour, every day.
      Compact  @hourly
      Runs     Wed 2027-01-06 13:00 +00:00

    Line 4: 0 0 01 JAN * d
      Means    At 00:00, on the 1st of January.
      Compact  @yearly
      Runs     Sat 2028-01-01 00:00 +00:00

    Line 5: 0 0 1 1-6,7-12 * e
      Means    At 00:00, on the 1st of every month.
      Compact  @monthly
      Runs     Mon 2027-02-01 00:00 +00:00

    Line 6: 0 0 * * mon-sun f
      Means    At 00:00, every day.
      Compact  @daily
      Runs     Thu 2027-01-07 00:00 +00:00

    """

  expect_result(input, CommandResult { stdout })
}

test "a job that's near a shorthand keeps five fields" {
  input = """
    01 0 * * * a
    0 0 * * mon b
    0 0 2 * * c
    0 0 1 feb * d
    0 0 * jan * e
    0 * * * sun f
    """

  stdout = """
    Runs after Wed 2027-01-06 12:00 +00:00

    Line 1: 01 0 * * * a
      Means    At 00:01, every day.
      Compact  1 0 * * *
      Runs     Thu 2027-01-07 00:01 +00:00

    Line 2: 0 0 * * mon b
      Means    At 00:00, every Monday.
      Compact  0 0 * * 1
      Runs     Mon 2027-01-11 00:00 +00:00

    Line 3: 0 0 2 * * c
      Means    At 00:00, on the 2nd of every month.
      Compact  0 0 2 * *
      Runs     Tue 2027-02-02 00:00 +00:00

    Line 4: 0 0 1 feb * d
      Means    At 00:00, on the 1st of February.
      Compact  0 0 1 2 *
      Runs     Mon 2027-02-01 00:00 +00:00

    Line 5: 0 0 * jan * e
      Means    At 00:00, every day in January.
      Compact  0 0 * 1 *
      Runs     Thu 2027-01-07 00:00 +00:00

    Line 6: 0 * * * sun f
      Means    At minute 0 of every hour, every Sunday.
      Compact  0 * * * 0
      Runs     Sun 2027-01-10 00:00 +00:00

    """

  expect_result(input, CommandResult { stdout })
}

test "a job that becomes a shorthand keeps its warnings" {
  input = """
    0 0 1 */18 * audit
    0 0 1-31 * mon tidy
    """

  stdout = """
    Runs after Wed 2027-01-06 12:00 +00:00

    Line 1: 0 0 1 */18 * audit
      Means    At 00:00, on the 1st of January.
      Compact  @yearly
      Warning  "*/18" doesn't mean every 18 months: it picks just one month in each year.
      Runs     Sat 2028-01-01 00:00 +00:00

    Line 2: 0 0 1-31 * mon tidy
      Means    At 00:00, every day.
      Compact  @daily
      Warning  The day of the month and the weekday are both restricted, so either one is enough.
      Runs     Thu 2027-01-07 00:00 +00:00

    """

  expect_result(input, CommandResult { stdout })
}

test "a rewrite brings in no step that would be warned of" {
  input = """
    0 0 1 1,10 * a
    0,25,50 * * * * b
    0 0 * * 0,2,4,6 c
    0 9,11,13,15,17 1 jan,apr,jul,oct * d
    0-59/7 * 1 jan,oct * e
    """

  stdout = """
    Runs after Wed 2027-01-06 12:00 +00:00

    Line 1: 0 0 1 1,10 * a
      Means    At 00:00, on the 1st of January and October.
      Compact  0 0 1 1,10 *
      Runs     Fri 2027-10-01 00:00 +00:00

    Line 2: 0,25,50 * * * * b
      Means    At minutes 0, 25 and 50 of every hour, every day.
      Compact  0,25,50 * * * *
      Runs     Wed 2027-01-06 12:25 +00:00

    Line 3: 0 0 * * 0,2,4,6 c
      Means    At 00:00, every Tuesday, Thursday, Saturday and Sunday.
      Compact  0 0 * * 0,2,4,6
      Runs     Thu 2027-01-07 00:00 +00:00

    Line 4: 0 9,11,13,15,17 1 jan,apr,jul,oct * d
      Means    Every 2 hours from 09:00 to 17:00, on the 1st of January, April, July and October.
      Compact  0 9-17/2 1 */3 *
      Runs     Thu 2027-04-01 09:00 +00:00

    Line 5: 0-59/7 * 1 jan,oct * e
      Means    At minutes 0, 7, 14, ..., 56 of every hour, on the 1st of January and October.
      Compact  */7 * 1 1,10 *
      Warning  "0-59/7" leaves uneven gaps: 7 minutes, but 4 where it starts again in the next hour.
      Runs     Fri 2027-10-01 00:00 +00:00

    """

  expect_result(input, CommandResult { stdout })
}
