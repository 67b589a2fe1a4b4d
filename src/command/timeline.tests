// What --until prints.
import server/scenarios { CommandResult }
import /src/main { expect_result, output_for }

with scenarios

test "a window is measured in real time, and shown as the clock shows it" {
  (options, times) = each(
    (
      "--from 2027-01-06T12:00:59+01:00 --until 2027-01-06T12:01",
      "Wed 2027-01-06 12:00 +01:00, up to Wed 2027-01-06 12:01 +01:00",
    ),
    (
      "--from 2027-11-07T01:59-04:00 --until 2027-11-07T06:00Z --changes new-york",
      "Sun 2027-11-07 01:59 -04:00, up to Sun 2027-11-07 01:00 -05:00",
    ),
    (
      "--from 2026-06-01T00:00 --until 2027-06-02T01:00 --changes new-york",
      "Mon 2026-06-01 00:00 -05:00, up to Wed 2027-06-02 01:00 -04:00",
    ),
  )

  expect output_for("", options).starts_with("Runs after {times}\n")
}

test "a timeline may be 366 days long" {
  options = "--from '2027-01-01 00:00' --until '2028-01-02 00:00' --changes new-york -n 10"
  input = """
    * * * * * poll
    30 2 * * * backup
    0 0 1 1 * archive
    """

  stdout = """
    Runs after Fri 2027-01-01 00:00 -05:00, up to Sun 2028-01-02 00:00 -05:00

    Line 1: * * * * * poll
      Runs     527040 in all, from Fri 2027-01-01 00:01 -05:00 to Sun 2028-01-02 00:00 -05:00

    Line 2: 30 2 * * * backup
      Runs     366 in all, from Fri 2027-01-01 02:30 -05:00 to Sat 2028-01-01 02:30 -05:00

    Sun 2027-03-14 03:00 -04:00  Clock: 2027-03-14 02:00 becomes 03:00. No make-up for line 1.
    Sun 2027-11-07 01:00 -05:00  Clock: 2027-11-07 02:00 becomes 01:00.
    Sat 2028-01-01 00:00 -05:00  Line 3: 0 0 1 1 * archive

    Runs in all: 527407
    Busiest minute: Fri 2027-01-01 02:30 -05:00, with lines 1 and 2

    """

  expect_result(input, CommandResult { stdout }, options)
}

test "a timeline shows each line as it was written" {
  input = """
    0 0 * * * tidy
    @midnight trim
    0 0 1 1 * archive
    """

  stdout = """
    Runs after Wed 2027-01-06 12:00 +00:00, up to Thu 2027-01-07 12:00 +00:00

    Line 3: 0 0 1 1 * archive
      Runs     None in this window.

    Thu 2027-01-07 00:00 +00:00  Line 1: 0 0 * * * tidy
                                 Line 2: @midnight trim

    Runs in all: 2
    Busiest minute: Thu 2027-01-07 00:00 +00:00, with lines 1 and 2

    """

  options = "--from '2027-01-06 12:00' --until '2027-01-07 12:00'"
  expect_result(input, CommandResult { stdout }, options)
}

test "lines with no entry come first in a timeline, and a mistake doesn't stop it" {
  options = "--from '2027-01-06 12:00' --until '2027-01-15 09:00'"
  input = """
    # inherited
    MAILTO=ops
    CRON_TZ=Asia/Tokyo
    61 * * * * broken
    @reboot agent
    0 0 30 2 * close-books
    0 0 1 * * invoices
    0 9 13 * fri remind
    0 9 13 * fri remind
    """

  stdout = """
    Runs after Wed 2027-01-06 12:00 +00:00, up to Fri 2027-01-15 09:00 +00:00

    Line 3: CRON_TZ=Asia/Tokyo
      Warning  This time zone isn't applied to the runs listed below.

    Line 4: 61 * * * * broken
      Error    the minute has to be from 0 to 59, not "61"

    Line 5: @reboot agent
      Means    Once, when cron starts.

    Line 6: 0 0 30 2 * close-books
      Warning  February has no 30th.
      Runs     Never, since none of its dates exists.

    Line 7: 0 0 1 * * invoices
      Runs     None in this window.

    Line 8: 0 9 13 * fri remind
      Warning  The day of the month and the weekday are both restricted, so either one is enough.

    Line 9: 0 9 13 * fri remind
      Warning  The day of the month and the weekday are both restricted, so either one is enough.

    Fri 2027-01-08 09:00 +00:00  Line 8: 0 9 13 * fri remind
                                 Line 9: 0 9 13 * fri remind
    Wed 2027-01-13 09:00 +00:00  Line 8: 0 9 13 * fri remind
                                 Line 9: 0 9 13 * fri remind
    Fri 2027-01-15 09:00 +00:00  Line 8: 0 9 13 * fri remind
                                 Line 9: 0 9 13 * fri remind

    Runs in all: 6
    Busiest minute: Fri 2027-01-08 09:00 +00:00, with lines 8 and 9

    """

  expect_result(
    input,
    CommandResult { exit_code: 1, stdout, stderr: "cron-explain: 1 line couldn't be read\n" },
    options,
  )
}

test "a timeline shows the warnings of jobs with entries, folded jobs and idle ones" {
  options = "--from '2027-01-06 12:00' --until '2027-01-07 12:00' -n 2"
  input = """
    0 0 */2 * mon d
    0 6 * * * plain
    */45 * * * * * poll
    0 0 31 * * close
    """

  stdout = """
    Runs after Wed 2027-01-06 12:00 +00:00, up to Thu 2027-01-07 12:00 +00:00

    Line 1: 0 0 */2 * mon d
      Warning  "*/2" by itself leaves uneven gaps: 2 days, but 1 or 2 where it starts again in the next month.
      Warning  Either day field is enough here, but Vixie cron and cronie need both if one begins with *.

    Line 3: */45 * * * * * poll
      Warning  "*/45" leaves uneven gaps: 45 minutes, but 15 where it starts again in the next hour.
      Warning  "*" looks like a sixth field, but cron takes it as the command.
      Runs     48 in all, from Wed 2027-01-06 12:45 +00:00 to Thu 2027-01-07 12:00 +00:00

    Line 4: 0 0 31 * * close
      Warning  February has no 31st.
      Warning  April, June, September and November have no 31st.
      Runs     None in this window.

    Thu 2027-01-07 00:00 +00:00  Line 1: 0 0 */2 * mon d
    Thu 2027-01-07 06:00 +00:00  Line 2: 0 6 * * * plain

    Runs in all: 50
    Busiest minute: Thu 2027-01-07 00:00 +00:00, with lines 1 and 3

    """

  expect_result(input, CommandResult { stdout }, options)
}

test "a timeline goes through a repeated hour twice" {
  options = "--from '2027-11-07 00:00' --until '2027-11-07 02:00' --changes new-york"
  input = """
    30 1 * * * expire
    */30 1 * * * warm
    @hourly rotate
    """

  stdout = """
    Runs after Sun 2027-11-07 00:00 -04:00, up to Sun 2027-11-07 02:00 -05:00

    Sun 2027-11-07 01:00 -04:00  Line 2: */30 1 * * * warm  (the first 01:00)
                                 Line 3: @hourly rotate  (the first 01:00)
    Sun 2027-11-07 01:30 -04:00  Line 1: 30 1 * * * expire  (the first 01:30)
                                 Line 2: */30 1 * * * warm  (the first 01:30)
    Sun 2027-11-07 01:00 -05:00  Clock: 2027-11-07 02:00 becomes 01:00.
                                 Line 2: */30 1 * * * warm  (the second 01:00)
                                 Line 3: @hourly rotate  (the second 01:00)
    Sun 2027-11-07 01:30 -05:00  Line 2: */30 1 * * * warm  (the second 01:30)
    Sun 2027-11-07 02:00 -05:00  Line 3: @hourly rotate

    Runs in all: 8
    Busiest minute: Sun 2027-11-07 01:00 -04:00, with lines 2 and 3

    """

  expect_result(input, CommandResult { stdout }, options)
}

test "a timeline may have nothing but a clock change" {
  options = "--from '2027-03-14 01:00' --until '2027-03-14 03:00' --changes new-york"
  input = """
    */30 2 * * * warm
    """

  stdout = """
    Runs after Sun 2027-03-14 01:00 -05:00, up to Sun 2027-03-14 03:00 -04:00

    Line 1: */30 2 * * * warm
      Runs     None in this window.

    Sun 2027-03-14 03:00 -04:00  Clock: 2027-03-14 02:00 becomes 03:00. No make-up for line 1.

    Runs in all: 0

    """

  expect_result(input, CommandResult { stdout }, options)
}

test "without -n, no job in a timeline is folded" {
  expect output_for("* * * * *", "--from 2027-01-06T12:00 --until 2027-01-06T13:00")
      .count("  Line 1: ")
    == 60
}

test "a job with just -n runs isn't folded" {
  options = "--from '2027-01-06 12:00 +01:00' --until 2027-01-06T14:00Z -n 3"
  input = """
    0 * * * * rotate
    */20 13-14 * * * poll
    """

  stdout = """
    Runs after Wed 2027-01-06 12:00 +01:00, up to Wed 2027-01-06 15:00 +01:00

    Line 2: */20 13-14 * * * poll
      Runs     6 in all, from Wed 2027-01-06 13:00 +01:00 to Wed 2027-01-06 14:40 +01:00

    Wed 2027-01-06 13:00 +01:00  Line 1: 0 * * * * rotate
    Wed 2027-01-06 14:00 +01:00  Line 1: 0 * * * * rotate
    Wed 2027-01-06 15:00 +01:00  Line 1: 0 * * * * rotate

    Runs in all: 9
    Busiest minute: Wed 2027-01-06 13:00 +01:00, with lines 1 and 2

    """

  expect_result(input, CommandResult { stdout }, options)
}

test "a folded job still counts in the totals, and is named at a clock change" {
  options = "--from '2027-03-13 22:00' --until '2027-03-14 06:00' --changes new-york -n 5"
  input = """
    0 2 * * * dump
    30 2 * * * copy
    0 3 * * * vacuum
    30 1 * * * expire
    */5 * * * * poll
    */30 1-2 * * * warm
    """

  stdout = """
    Runs after Sat 2027-03-13 22:00 -05:00, up to Sun 2027-03-14 06:00 -04:00

    Line 5: */5 * * * * poll
      Runs     84 in all, from Sat 2027-03-13 22:05 -05:00 to Sun 2027-03-14 06:00 -04:00

    Sun 2027-03-14 01:00 -05:00  Line 6: */30 1-2 * * * warm
    Sun 2027-03-14 01:30 -05:00  Line 4: 30 1 * * * expire
                                 Line 6: */30 1-2 * * * warm
    Sun 2027-03-14 03:00 -04:00  Clock: 2027-03-14 02:00 becomes 03:00. No make-up for lines 5 and 6.
                                 Line 1: 0 2 * * * dump  (makes up for 02:00)
                                 Line 2: 30 2 * * * copy  (makes up for 02:30)
                                 Line 3: 0 3 * * * vacuum

    Runs in all: 90
    Busiest minute: Sun 2027-03-14 03:00 -04:00, with lines 1, 2, 3 and 5

    """

  expect_result(input, CommandResult { stdout }, options)
}
