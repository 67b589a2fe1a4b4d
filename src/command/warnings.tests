// The warnings about a job, and about a list of changes that has run out.
import server/scenarios { CommandResult }
import /src/main { expect_result }

with scenarios

test "each kind of warning is printed" {
  input = "CRON_TZ=Asia/Tokyo\n*/45 9,10 31 4 fri * remind"

  stdout = """
    Runs after Wed 2027-01-06 12:00 +00:00

    Line 1: CRON_TZ=Asia/Tokyo
      Warning  This time zone isn't applied to the runs listed below.

    Line 2: */45 9,10 31 4 fri * remind
      Means    At 09:00, 09:45, 10:00 and 10:45, on the 31st of April, and also every Friday in April.
      Compact  */45 9,10 31 4 5
      Warning  April has no 31st.
      Warning  "*/45" leaves uneven gaps: 45 minutes, but 15 where it starts again in the next hour.
      Warning  The day of the month and the weekday are both restricted, so either one is enough.
      Warning  "*" looks like a sixth field, but cron takes it as the command.
      Runs     Fri 2027-04-02 09:00 +00:00

    """

  expect_result(input, CommandResult { stdout })
}

test "impossible dates and the two day rules are warned of beside the runs" {
  options = "--from '2027-01-06 12:00' -n 2"
  input = """
    0 0 30 feb * dead
    0 0 29 2 * leap
    0 0 31 2 1-7 daily
    0 0 */2 * 0-6 odd
    """

  stdout = """
    Runs after Wed 2027-01-06 12:00 +00:00

    Line 1: 0 0 30 feb * dead
      Means    At 00:00, on the 30th of February.
      Compact  0 0 30 2 *
      Warning  February has no 30th.
      Runs     Never, since none of its dates exists.

    Line 2: 0 0 29 2 * leap
      Means    At 00:00, on the 29th of February.
      Compact  0 0 29 2 *
      Warning  February has a 29th only in leap years.
      Runs     Tue 2028-02-29 00:00 +00:00
               Sun 2032-02-29 00:00 +00:00

    Line 3: 0 0 31 2 1-7 daily
      Means    At 00:00, every day in February.
      Compact  0 0 * 2 *
      Warning  February has no 31st.
      Warning  The day of the month and the weekday are both restricted, so either one is enough.
      Runs     Mon 2027-02-01 00:00 +00:00
               Tue 2027-02-02 00:00 +00:00

    Line 4: 0 0 */2 * 0-6 odd
      Means    At 00:00, every day.
      Compact  0 0 */2 * 0-6
      Warning  Either day field is enough here, but Vixie cron and cronie need both if one begins with *.
      Runs     Thu 2027-01-07 00:00 +00:00
               Fri 2027-01-08 00:00 +00:00

    """

  expect_result(input, CommandResult { stdout }, options)
}

test "a step with no end is warned of, alone or in a list" {
  input = """
    5/5 * * * * poll
    15/15,20 * * * * sync
    """

  stdout = """
    Runs after Wed 2027-01-06 12:00 +00:00

    Line 1: 5/5 * * * * poll
      Means    At minutes 5, 10, 15, ..., 55 of every hour, every day.
      Compact  5/5 * * * *
      Warning  "5/5" leaves uneven gaps: 5 minutes, but 10 where it starts again in the next hour.
      Runs     Wed 2027-01-06 12:05 +00:00

    Line 2: 15/15,20 * * * * sync
      Means    At minutes 15, 20, 30 and 45 of every hour, every day.
      Compact  15/15,20 * * * *
      Warning  "15/15" by itself leaves uneven gaps: 15 minutes, but 30 where it starts again in the next hour.
      Runs     Wed 2027-01-06 12:15 +00:00

    """

  expect_result(input, CommandResult { stdout })
}

test "a step with no end is warned of in the hours, the days and the months" {
  input = """
    0 9/2 * * * a
    0 0 15/5 * * b
    0 0 1 6/2 * c
    """

  stdout = """
    Runs after Wed 2027-01-06 12:00 +00:00

    Line 1: 0 9/2 * * * a
      Means    Every 2 hours from 09:00 to 23:00, every day.
      Compact  0 9/2 * * *
      Warning  "9/2" leaves uneven gaps: 2 hours, but 10 where it starts again in the next day.
      Runs     Wed 2027-01-06 13:00 +00:00

    Line 2: 0 0 15/5 * * b
      Means    At 00:00, on the 15th, 20th, 25th and 30th of every month.
      Compact  0 0 15/5 * *
      Warning  February has no 30th.
      Warning  "15/5" leaves uneven gaps: 5 days, but 15, 16, 18 or 19 where it starts again in the next month.
      Runs     Fri 2027-01-15 00:00 +00:00

    Line 3: 0 0 1 6/2 * c
      Means    At 00:00, on the 1st of June, August, October and December.
      Compact  0 0 1 6/2 *
      Warning  "6/2" leaves uneven gaps: 2 months, but 6 where it starts again in the next year.
      Runs     Tue 2027-06-01 00:00 +00:00

    """

  expect_result(input, CommandResult { stdout })
}

test "a written end, a job that stops and even gaps get no warning of steps" {
  input = """
    5-59/5 * * * * a
    0 9-23/2 * * * b
    15/15 9 * * * c
    0,5/5 * * * * d
    7/15 * * * * e
    """

  stdout = """
    Runs after Wed 2027-01-06 12:00 +00:00

    Line 1: 5-59/5 * * * * a
      Means    At minutes 5, 10, 15, ..., 55 of every hour, every day.
      Compact  5-59/5 * * * *
      Runs     Wed 2027-01-06 12:05 +00:00

    Line 2: 0 9-23/2 * * * b
      Means    Every 2 hours from 09:00 to 23:00, every day.
      Compact  0 9-23/2 * * *
      Runs     Wed 2027-01-06 13:00 +00:00

    Line 3: 15/15 9 * * * c
      Means    At 09:15, 09:30 and 09:45, every day.
      Compact  15/15 9 * * *
      Runs     Thu 2027-01-07 09:15 +00:00

    Line 4: 0,5/5 * * * * d
      Means    Every 5 minutes, every day.
      Compact  */5 * * * *
      Runs     Wed 2027-01-06 12:05 +00:00

    Line 5: 7/15 * * * * e
      Means    At minutes 7, 22, 37 and 52 of every hour, every day.
      Compact  7/15 * * * *
      Runs     Wed 2027-01-06 12:07 +00:00

    """

  expect_result(input, CommandResult { stdout })
}

test "a repeated item is warned of once" {
  input = "*/7,*/7 * * * * a"

  stdout = """
    Runs after Wed 2027-01-06 12:00 +00:00

    Line 1: */7,*/7 * * * * a
      Means    At minutes 0, 7, 14, ..., 56 of every hour, every day.
      Compact  */7 * * * *
      Warning  "*/7" by itself leaves uneven gaps: 7 minutes, but 4 where it starts again in the next hour.
      Runs     Wed 2027-01-06 12:07 +00:00

    """

  expect_result(input, CommandResult { stdout })
}

test "a step whose one day a month may lack picks at most one" {
  input = """
    0 0 31/31 * * a
    0 0 29/5 2 * b
    0 0 29/5 1 * c
    """

  stdout = """
    Runs after Wed 2027-01-06 12:00 +00:00

    Line 1: 0 0 31/31 * * a
      Means    At 00:00, on the 31st of every month.
      Compact  0 0 31 * *
      Warning  February has no 31st.
      Warning  April, June, September and November have no 31st.
      Warning  "31/31" doesn't mean every 31 days: it picks at most one day in each month.
      Runs     Sun 2027-01-31 00:00 +00:00

    Line 2: 0 0 29/5 2 * b
      Means    At 00:00, on the 29th of February.
      Compact  0 0 29 2 *
      Warning  February has a 29th only in leap years.
      Warning  "29/5" doesn't mean every 5 days: it picks at most one day in each month.
      Runs     Tue 2028-02-29 00:00 +00:00

    Line 3: 0 0 29/5 1 * c
      Means    At 00:00, on the 29th of January.
      Compact  0 0 29 1 *
      Warning  "29/5" doesn't mean every 5 days: it picks just one day in each month.
      Runs     Fri 2027-01-29 00:00 +00:00

    """

  expect_result(input, CommandResult { stdout })
}

test "another scheduler's sixth field is pointed out, and a real command isn't" {
  input = """
    0 0 12 * * 5L cmd
    0 0 12 * * MON#1 cmd
    0 0 12 * * 2027-2029 cmd
    0 0 12 * * 7z a old.7z old
    0 0 12 * * monit reload
    0 0 12 * * /1/2
    """

  stdout = """
    Runs after Wed 2027-01-06 12:00 +00:00

    Line 1: 0 0 12 * * 5L cmd
      Means    At 00:00, on the 12th of every month.
      Compact  0 0 12 * *
      Warning  "5L" looks like a sixth field, but cron takes it as the command.
      Runs     Tue 2027-01-12 00:00 +00:00

    Line 2: 0 0 12 * * MON#1 cmd
      Means    At 00:00, on the 12th of every month.
      Compact  0 0 12 * *
      Warning  "MON#1" looks like a sixth field, but cron takes it as the command.
      Runs     Tue 2027-01-12 00:00 +00:00

    Line 3: 0 0 12 * * 2027-2029 cmd
      Means    At 00:00, on the 12th of every month.
      Compact  0 0 12 * *
      Warning  "2027-2029" looks like a sixth field, but cron takes it as the command.
      Runs     Tue 2027-01-12 00:00 +00:00

    Line 4: 0 0 12 * * 7z a old.7z old
      Means    At 00:00, on the 12th of every month.
      Compact  0 0 12 * *
      Runs     Tue 2027-01-12 00:00 +00:00

    Line 5: 0 0 12 * * monit reload
      Means    At 00:00, on the 12th of every month.
      Compact  0 0 12 * *
      Runs     Tue 2027-01-12 00:00 +00:00

    Line 6: 0 0 12 * * /1/2
      Means    At 00:00, on the 12th of every month.
      Compact  0 0 12 * *
      Runs     Tue 2027-01-12 00:00 +00:00

    """

  expect_result(input, CommandResult { stdout })
}

test "a list of changes that has run out is pointed out" {
  options = "--from '2028-03-11 12:00' --changes new-york -n 1"
  input = "30 2 * * * backup\n"

  stdout = """
    Runs after Sat 2028-03-11 12:00 -05:00
    Warning: the last clock change listed is at 2027-11-07 02:00, so these times assume that the clock stays at -05:00.

    Line 1: 30 2 * * * backup
      Means    At 02:30, every day.
      Compact  30 2 * * *
      Runs     Sun 2028-03-12 02:30 -05:00

    """

  expect_result(input, CommandResult { stdout }, options)
}

test "a timeline warns of a stale list from the very minute that its last change jumps to" {
  options = "--from '2027-11-07 01:00 -05:00' --until '2027-11-07 03:00' --changes new-york"
  input = "30 2 * * * backup\n"

  stdout = """
    Runs after Sun 2027-11-07 01:00 -05:00, up to Sun 2027-11-07 03:00 -05:00
    Warning: the last clock change listed is at 2027-11-07 02:00, so these times assume that the clock stays at -05:00.

    Sun 2027-11-07 02:30 -05:00  Line 1: 30 2 * * * backup

    Runs in all: 1

    """

  expect_result(input, CommandResult { stdout }, options)
}

test "a list isn't stale a minute before its last change, and both files may have CRLF" {
  options = "--from '2027-11-07 01:59 -04:00' --changes crlf-changes -n 1"
  input = "# jobs\r\n30 2 * * * backup\r\n"

  stdout = """
    Runs after Sun 2027-11-07 01:59 -04:00

    Line 2: 30 2 * * * backup
      Means    At 02:30, every day.
      Compact  30 2 * * *
      Runs     Sun 2027-11-07 02:30 -05:00

    """

  expect_result(input, CommandResult { stdout }, options)
}
