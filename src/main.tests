// These tests run the real main on a simulated machine.
import server/scenarios { CommandResult, run_command }
import ./examples { new_york_changes }

with scenarios

const crlf_changes = "{new_york_changes}\n".replace("\n", "\r\n")

const cr_changes =
  "# New York\r2027-03-14 02:00 -05:00 to -04:00\r2027-11-07 02:00 -04:00 to -05:00\r"

const usual_options = "--from '2027-01-06 12:00' -n 1"

fn result_of(input: [u8], options: Str) -> CommandResult {
  files: [(Str, [u8])] = [
    ("crontab", "# nightly\nMAILTO=root\n30 02 * jan-dec * backup\n"),
    ("new-york", new_york_changes),
    ("crlf-changes", crlf_changes),
    ("cr-changes", cr_changes),
    ("bad-changes", "\n2027-03-14 02:00\n"),
  ]

  var ended = CommandResult {}
  scenarios.run(main, autostart: false, files: files, () => {
    ended = run_command(options, input: input)
  })

  ended
}

fn expect_result(input: Str, expected: CommandResult, options: Str = usual_options) {
  expect result_of(input, options) == expected
}

// For a test that looks at only a part of what's printed.
fn output_for(input: [u8], options: Str = usual_options) -> Text {
  result_of(input, options).stdout
}

test "explains a file, across a clock change" {
  stdout = """
    Runs after Fri 2027-03-12 12:00 -05:00

    Line 3: 30 02 * jan-dec * backup
      Means    At 02:30, every day.
      Compact  30 2 * * *
      Runs     Sat 2027-03-13 02:30 -05:00
               Sun 2027-03-14 03:00 -04:00  (makes up for 02:30)
               Mon 2027-03-15 02:30 -04:00
      Clock    2027-03-14 02:00 becomes 03:00. That skips 02:30, so the job runs once at 03:00.

    """

  options = "crontab --from '2027-03-12 12:00' --changes new-york -n 3"
  expect_result("", CommandResult { stdout }, options)
}

test "a bad line doesn't stop the others" {
  stdout = """
    Runs after Wed 2027-01-06 12:00 +05:30

    Line 1: 60 * * * *
      Error    the minute has to be from 0 to 59, not "60"

    Line 2: @often
      Error    there's no shorthand "@often"

    Line 3: @reboot start
      Means    Once, when cron starts.

    """

  expect_result(
    "60 * * * *\n@often\n@reboot start",
    CommandResult { exit_code: 1, stdout, stderr: "cron-explain: 2 lines couldn't be read\n" },
    "--from 2027-01-06T12:00+05:30",
  )
}

test "each kind of warning is printed" {
  input = "CRON_TZ=Asia/Tokyo\n*/45 9,10 31 4 fri * remind"

  stdout = """
    Runs after Wed 2027-01-06 12:00 +00:00

    Line 1: CRON_TZ=Asia/Tokyo
      Warning  This time zone isn't applied to the runs listed below.

    Line 2: */45 9,10 31 4 fri * remind
      Means    At 09:00, 09:45, 10:00 and 10:45, on the 31st of April, and also every Friday in April.
      Compact  */45 9,10 31 4 5
      Warning  April has no 31st.
      Warning  "*/45" leaves uneven gaps: 45 minutes, but 15 where it starts again in the next hour.
      Warning  The day of the month and the weekday are both restricted, so either one is enough.
      Warning  "*" looks like a sixth field, but cron takes it as the command.
      Runs     Fri 2027-04-02 09:00 +00:00

    """

  expect_result(input, CommandResult { stdout })
}

test "five runs are listed by default" {
  expect output_for("@daily", "--from 2027-01-06T12:00").ends_with("Mon 2027-01-11 00:00 +00:00\n")
}

test "a schedule that never fires is told from one that outlives the calendar" {
  expect output_for("0 0 30 2 *")
    .ends_with("February has no 30th.\n  Runs     Never, since none of its dates exists.\n")
  expect output_for("59 23 * * *", "--from 9999-12-31T00:00-23:59")
    .ends_with("Runs     Fri 9999-12-31 23:59 -23:59\n           No more before the year 10000.\n")
}

test "the starting minute itself isn't listed" {
  expect output_for("0 12 * * *").ends_with("Runs     Thu 2027-01-07 12:00 +00:00\n")
}

test "odd bytes are read, and shown safely" {
  expect output_for("\u{FEFF}0 0 * * *\tls\r\n").contains("Line 1: 0 0 * * * ls\n  ")
  expect output_for(concat(["0 0 * * * \u{1B}[2J", [0xFF]])).contains("* \u{FFFD}[2J\u{FFFD}\n")
  expect output_for("0 0 * * \u{1B}").ends_with("not \"\u{FFFD}\"\n")
}

test "a bad start or list of changes stops the command" {
  (options, message) = each(
    ("--from soon", "--from has to be a time, such as \"2027-03-13 12:00 -05:00\""),
    ("--from 2027-03-14T02:30 --changes new-york", "--from: the clock skips that time"),
    ("--from 2027-01-06T12:00 missing", "\"missing\": no such file or folder"),
    (
      "--from 2027-01-06T12:00 --changes bad-changes",
      "--changes, line 2: expected a change such as \"2027-03-14 02:00 -05:00 to -04:00\"",
    ),
  )

  expect_result("", CommandResult { exit_code: 2, stderr: "cron-explain: {message}\n" }, options)
}

test "a step with no end is warned of, alone or in a list" {
  input = """
    5/5 * * * * poll
    15/15,20 * * * * sync
    """

  stdout = """
    Runs after Wed 2027-01-06 12:00 +00:00

    Line 1: 5/5 * * * * poll
      Means    At minutes 5, 10, 15, ..., 55 of every hour, every day.
      Compact  5/5 * * * *
      Warning  "5/5" leaves uneven gaps: 5 minutes, but 10 where it starts again in the next hour.
      Runs     Wed 2027-01-06 12:05 +00:00

    Line 2: 15/15,20 * * * * sync
      Means    At minutes 15, 20, 30 and 45 of every hour, every day.
      Compact  15/15,20 * * * *
      Warning  "15/15" by itself leaves uneven gaps: 15 minutes, but 30 where it starts again in the next hour.
      Runs     Wed 2027-01-06 12:15 +00:00

    """

  expect_result(input, CommandResult { stdout })
}

test "so it is in the hours, the days and the months" {
  input = """
    0 9/2 * * * a
    0 0 15/5 * * b
    0 0 1 6/2 * c
    """

  stdout = """
    Runs after Wed 2027-01-06 12:00 +00:00

    Line 1: 0 9/2 * * * a
      Means    Every 2 hours from 09:00 to 23:00, every day.
      Compact  0 9/2 * * *
      Warning  "9/2" leaves uneven gaps: 2 hours, but 10 where it starts again in the next day.
      Runs     Wed 2027-01-06 13:00 +00:00

    Line 2: 0 0 15/5 * * b
      Means    At 00:00, on the 15th, 20th, 25th and 30th of every month.
      Compact  0 0 15/5 * *
      Warning  February has no 30th.
      Warning  "15/5" leaves uneven gaps: 5 days, but 15, 16, 18 or 19 where it starts again in the next month.
      Runs     Fri 2027-01-15 00:00 +00:00

    Line 3: 0 0 1 6/2 * c
      Means    At 00:00, on the 1st of June, August, October and December.
      Compact  0 0 1 6/2 *
      Warning  "6/2" leaves uneven gaps: 2 months, but 6 where it starts again in the next year.
      Runs     Tue 2027-06-01 00:00 +00:00

    """

  expect_result(input, CommandResult { stdout })
}

test "a written end, a job that stops and even gaps get no such warning" {
  input = """
    5-59/5 * * * * a
    0 9-23/2 * * * b
    15/15 9 * * * c
    0,5/5 * * * * d
    7/15 * * * * e
    """

  stdout = """
    Runs after Wed 2027-01-06 12:00 +00:00

    Line 1: 5-59/5 * * * * a
      Means    At minutes 5, 10, 15, ..., 55 of every hour, every day.
      Compact  5-59/5 * * * *
      Runs     Wed 2027-01-06 12:05 +00:00

    Line 2: 0 9-23/2 * * * b
      Means    Every 2 hours from 09:00 to 23:00, every day.
      Compact  0 9-23/2 * * *
      Runs     Wed 2027-01-06 13:00 +00:00

    Line 3: 15/15 9 * * * c
      Means    At 09:15, 09:30 and 09:45, every day.
      Compact  15/15 9 * * *
      Runs     Thu 2027-01-07 09:15 +00:00

    Line 4: 0,5/5 * * * * d
      Means    Every 5 minutes, every day.
      Compact  */5 * * * *
      Runs     Wed 2027-01-06 12:05 +00:00

    Line 5: 7/15 * * * * e
      Means    At minutes 7, 22, 37 and 52 of every hour, every day.
      Compact  7/15 * * * *
      Runs     Wed 2027-01-06 12:07 +00:00

    """

  expect_result(input, CommandResult { stdout })
}

test "a setting that looks like a job is shown, and isn't a mistake" {
  input = """
    TZ=UTC 0 0 * * * backup
    LANG=C NICE=5 @daily tidy
    CRON_TZ=UTC 30 2 * * mon report
    """

  stdout = """
    Runs after Wed 2027-01-06 12:00 +00:00

    Line 1: TZ=UTC 0 0 * * * backup
      Warning  Cron takes this whole line as a setting, so it runs no job.

    Line 2: LANG=C NICE=5 @daily tidy
      Warning  Cron takes this whole line as a setting, so it runs no job.

    Line 3: CRON_TZ=UTC 30 2 * * mon report
      Warning  This time zone isn't applied to the runs listed below.
      Warning  Cron takes this whole line as a setting, so it runs no job.

    """

  expect_result(input, CommandResult { stdout })
}

test "other settings are passed over, and a bad name is a mistake" {
  input = """
    WHEN=0 0 * * *
    NOTE="runs 0 0 * * * nightly"
    OFTEN = @daily
    ARGS=-v 99 0 * * *
    MY-VAR=1
    """

  stdout = """
    Runs after Wed 2027-01-06 12:00 +00:00

    Line 5: MY-VAR=1
      Error    expected five fields, but found 1

    """

  expect_result(input, CommandResult {
    exit_code: 1,
    stdout,
    stderr: "cron-explain: 1 line couldn't be read\n",
  })
}

test "a repeated item is warned of once" {
  input = "*/7,*/7 * * * * a"

  stdout = """
    Runs after Wed 2027-01-06 12:00 +00:00

    Line 1: */7,*/7 * * * * a
      Means    At minutes 0, 7, 14, ..., 56 of every hour, every day.
      Compact  */7 * * * *
      Warning  "*/7" by itself leaves uneven gaps: 7 minutes, but 4 where it starts again in the next hour.
      Runs     Wed 2027-01-06 12:07 +00:00

    """

  expect_result(input, CommandResult { stdout })
}

test "a step whose one day a month may lack picks at most one" {
  input = """
    0 0 31/31 * * a
    0 0 29/5 2 * b
    0 0 29/5 1 * c
    """

  stdout = """
    Runs after Wed 2027-01-06 12:00 +00:00

    Line 1: 0 0 31/31 * * a
      Means    At 00:00, on the 31st of every month.
      Compact  0 0 31 * *
      Warning  February has no 31st.
      Warning  April, June, September and November have no 31st.
      Warning  "31/31" doesn't mean every 31 days: it picks at most one day in each month.
      Runs     Sun 2027-01-31 00:00 +00:00

    Line 2: 0 0 29/5 2 * b
      Means    At 00:00, on the 29th of February.
      Compact  0 0 29 2 *
      Warning  February has a 29th only in leap years.
      Warning  "29/5" doesn't mean every 5 days: it picks at most one day in each month.
      Runs     Tue 2028-02-29 00:00 +00:00

    Line 3: 0 0 29/5 1 * c
      Means    At 00:00, on the 29th of January.
      Compact  0 0 29 1 *
      Warning  "29/5" doesn't mean every 5 days: it picks just one day in each month.
      Runs     Fri 2027-01-29 00:00 +00:00

    """

  expect_result(input, CommandResult { stdout })
}

const bad_length = "--until has to be from one minute to 366 days after --from"

test "a bad --until stops the command" {
  (options, message) = each(
    (
      "--from 2027-01-06T12:00 --until soon",
      "--until has to be a time, such as \"2027-03-13 12:00 -05:00\"",
    ),
    (
      "--from 2027-01-06T12:00 --until ''",
      "--until has to be a time, such as \"2027-03-13 12:00 -05:00\"",
    ),
    (
      "--from 2027-03-14T00:00 --until 2027-03-14T02:30 --changes new-york",
      "--until: the clock skips that time",
    ),
    (
      "--from '2027-11-07 00:00' --until '2027-11-07 01:30' --changes new-york",
      "--until: the clock shows that time twice, so add its offset from UTC",
    ),
    (
      "--from 9999-12-31T00:00Z --until 9999-12-31T23:30-01:00",
      "--until: the local time is outside the years 0 to 9999",
    ),
    ("--from 2027-01-06T12:00 --until 2027-01-06T11:59", bad_length),
    ("--from 2027-01-06T12:00 --until 2027-01-06T12:00:59", bad_length),
    ("--from '2027-01-01 00:00' --until '2028-01-02 00:01'", bad_length),
    // The clock shows 366 days more, but has gone back by an hour.
    ("--from 2027-06-01T00:00 --until 2028-06-01T00:00 --changes new-york", bad_length),
  )

  expected = CommandResult { exit_code: 2, stderr: "cron-explain: {message}\n" }
  expect_result("30 1 * * * expire\n0 0 1 1 * archive\n", expected, options)
}

test "a window is measured in real time, and shown as the clock shows it" {
  (options, times) = each(
    (
      "--from 2027-01-06T12:00:59+01:00 --until 2027-01-06T12:01",
      "Wed 2027-01-06 12:00 +01:00, up to Wed 2027-01-06 12:01 +01:00",
    ),
    (
      "--from 2027-11-07T01:59-04:00 --until 2027-11-07T06:00Z --changes new-york",
      "Sun 2027-11-07 01:59 -04:00, up to Sun 2027-11-07 01:00 -05:00",
    ),
    (
      "--from 2026-06-01T00:00 --until 2027-06-02T01:00 --changes new-york",
      "Mon 2026-06-01 00:00 -05:00, up to Wed 2027-06-02 01:00 -04:00",
    ),
  )

  expect output_for("", options).starts_with("Runs after {times}\n")
}

test "a timeline goes through a repeated hour twice" {
  options = "--from '2027-11-07 00:00' --until '2027-11-07 02:00' --changes new-york"
  input = """
    30 1 * * * expire
    */30 1 * * * warm
    @hourly rotate
    """

  stdout = """
    Runs after Sun 2027-11-07 00:00 -04:00, up to Sun 2027-11-07 02:00 -05:00

    Sun 2027-11-07 01:00 -04:00  Line 2: */30 1 * * * warm  (the first 01:00)
                                 Line 3: @hourly rotate  (the first 01:00)
    Sun 2027-11-07 01:30 -04:00  Line 1: 30 1 * * * expire  (the first 01:30)
                                 Line 2: */30 1 * * * warm  (the first 01:30)
    Sun 2027-11-07 01:00 -05:00  Clock: 2027-11-07 02:00 becomes 01:00.
                                 Line 2: */30 1 * * * warm  (the second 01:00)
                                 Line 3: @hourly rotate  (the second 01:00)
    Sun 2027-11-07 01:30 -05:00  Line 2: */30 1 * * * warm  (the second 01:30)
    Sun 2027-11-07 02:00 -05:00  Line 3: @hourly rotate

    Runs in all: 8
    Busiest minute: Sun 2027-11-07 01:00 -04:00, with lines 2 and 3

    """

  expect_result(input, CommandResult { stdout }, options)
}

test "lines with no entry come first in a timeline, and a mistake doesn't stop it" {
  options = "--from '2027-01-06 12:00' --until '2027-01-15 09:00'"
  input = """
    # inherited
    MAILTO=ops
    CRON_TZ=Asia/Tokyo
    61 * * * * broken
    @reboot agent
    0 0 30 2 * close-books
    0 0 1 * * invoices
    0 9 13 * fri remind
    0 9 13 * fri remind
    """

  stdout = """
    Runs after Wed 2027-01-06 12:00 +00:00, up to Fri 2027-01-15 09:00 +00:00

    Line 3: CRON_TZ=Asia/Tokyo
      Warning  This time zone isn't applied to the runs listed below.

    Line 4: 61 * * * * broken
      Error    the minute has to be from 0 to 59, not "61"

    Line 5: @reboot agent
      Means    Once, when cron starts.

    Line 6: 0 0 30 2 * close-books
      Warning  February has no 30th.
      Runs     Never, since none of its dates exists.

    Line 7: 0 0 1 * * invoices
      Runs     None in this window.

    Line 8: 0 9 13 * fri remind
      Warning  The day of the month and the weekday are both restricted, so either one is enough.

    Line 9: 0 9 13 * fri remind
      Warning  The day of the month and the weekday are both restricted, so either one is enough.

    Fri 2027-01-08 09:00 +00:00  Line 8: 0 9 13 * fri remind
                                 Line 9: 0 9 13 * fri remind
    Wed 2027-01-13 09:00 +00:00  Line 8: 0 9 13 * fri remind
                                 Line 9: 0 9 13 * fri remind
    Fri 2027-01-15 09:00 +00:00  Line 8: 0 9 13 * fri remind
                                 Line 9: 0 9 13 * fri remind

    Runs in all: 6
    Busiest minute: Fri 2027-01-08 09:00 +00:00, with lines 8 and 9

    """

  expect_result(
    input,
    CommandResult { exit_code: 1, stdout, stderr: "cron-explain: 1 line couldn't be read\n" },
    options,
  )
}

test "a timeline may have nothing but a clock change" {
  options = "--from '2027-03-14 01:00' --until '2027-03-14 03:00' --changes new-york"
  input = """
    */30 2 * * * warm
    """

  stdout = """
    Runs after Sun 2027-03-14 01:00 -05:00, up to Sun 2027-03-14 03:00 -04:00

    Line 1: */30 2 * * * warm
      Runs     None in this window.

    Sun 2027-03-14 03:00 -04:00  Clock: 2027-03-14 02:00 becomes 03:00. No make-up for line 1.

    Runs in all: 0

    """

  expect_result(input, CommandResult { stdout }, options)
}

test "a folded job still counts in the totals, and is named at a clock change" {
  options = "--from '2027-03-13 22:00' --until '2027-03-14 06:00' --changes new-york -n 5"
  input = """
    0 2 * * * dump
    30 2 * * * copy
    0 3 * * * vacuum
    30 1 * * * expire
    */5 * * * * poll
    */30 1-2 * * * warm
    """

  stdout = """
    Runs after Sat 2027-03-13 22:00 -05:00, up to Sun 2027-03-14 06:00 -04:00

    Line 5: */5 * * * * poll
      Runs     84 in all, from Sat 2027-03-13 22:05 -05:00 to Sun 2027-03-14 06:00 -04:00

    Sun 2027-03-14 01:00 -05:00  Line 6: */30 1-2 * * * warm
    Sun 2027-03-14 01:30 -05:00  Line 4: 30 1 * * * expire
                                 Line 6: */30 1-2 * * * warm
    Sun 2027-03-14 03:00 -04:00  Clock: 2027-03-14 02:00 becomes 03:00. No make-up for lines 5 and 6.
                                 Line 1: 0 2 * * * dump  (makes up for 02:00)
                                 Line 2: 30 2 * * * copy  (makes up for 02:30)
                                 Line 3: 0 3 * * * vacuum

    Runs in all: 90
    Busiest minute: Sun 2027-03-14 03:00 -04:00, with lines 1, 2, 3 and 5

    """

  expect_result(input, CommandResult { stdout }, options)
}

test "a job with just -n runs isn't folded" {
  options = "--from '2027-01-06 12:00 +01:00' --until 2027-01-06T14:00Z -n 3"
  input = """
    0 * * * * rotate
    */20 13-14 * * * poll
    """

  stdout = """
    Runs after Wed 2027-01-06 12:00 +01:00, up to Wed 2027-01-06 15:00 +01:00

    Line 2: */20 13-14 * * * poll
      Runs     6 in all, from Wed 2027-01-06 13:00 +01:00 to Wed 2027-01-06 14:40 +01:00

    Wed 2027-01-06 13:00 +01:00  Line 1: 0 * * * * rotate
    Wed 2027-01-06 14:00 +01:00  Line 1: 0 * * * * rotate
    Wed 2027-01-06 15:00 +01:00  Line 1: 0 * * * * rotate

    Runs in all: 9
    Busiest minute: Wed 2027-01-06 13:00 +01:00, with lines 1 and 2

    """

  expect_result(input, CommandResult { stdout }, options)
}

test "a timeline may be 366 days long" {
  options = "--from '2027-01-01 00:00' --until '2028-01-02 00:00' --changes new-york -n 10"
  input = """
    * * * * * poll
    30 2 * * * backup
    0 0 1 1 * archive
    """

  stdout = """
    Runs after Fri 2027-01-01 00:00 -05:00, up to Sun 2028-01-02 00:00 -05:00

    Line 1: * * * * * poll
      Runs     527040 in all, from Fri 2027-01-01 00:01 -05:00 to Sun 2028-01-02 00:00 -05:00

    Line 2: 30 2 * * * backup
      Runs     366 in all, from Fri 2027-01-01 02:30 -05:00 to Sat 2028-01-01 02:30 -05:00

    Sun 2027-03-14 03:00 -04:00  Clock: 2027-03-14 02:00 becomes 03:00. No make-up for line 1.
    Sun 2027-11-07 01:00 -05:00  Clock: 2027-11-07 02:00 becomes 01:00.
    Sat 2028-01-01 00:00 -05:00  Line 3: 0 0 1 1 * archive

    Runs in all: 527407
    Busiest minute: Fri 2027-01-01 02:30 -05:00, with lines 1 and 2

    """

  expect_result(input, CommandResult { stdout }, options)
}

test "without -n, no job is folded" {
  expect output_for("* * * * *", "--from 2027-01-06T12:00 --until 2027-01-06T13:00")
      .count("  Line 1: ")
    == 60
}

test "five fields become the shorthand that says the same" {
  input = """
    0 * * * * rotate
    0 0 * * * tidy
    0 0 * * 0 trim
    0 0 1 * * invoices
    0 0 1 1 * archive
    """

  stdout = """
    Runs after Wed 2027-01-06 12:00 +00:00

    Line 1: 0 * * * * rotate
      Means    At minute 0 of every hour, every day.
      Compact  @hourly
      Runs     Wed 2027-01-06 13:00 +00:00

    Line 2: 0 0 * * * tidy
      Means    At 00:00, every day.
      Compact  @daily
      Runs     Thu 2027-01-07 00:00 +00:00

    Line 3: 0 0 * * 0 trim
      Means    At 00:00, every Sunday.
      Compact  @weekly
      Runs     Sun 2027-01-10 00:00 +00:00

    Line 4: 0 0 1 * * invoices
      Means    At 00:00, on the 1st of every month.
      Compact  @monthly
      Runs     Mon 2027-02-01 00:00 +00:00

    Line 5: 0 0 1 1 * archive
      Means    At 00:00, on the 1st of January.
      Compact  @yearly
      Runs     Sat 2028-01-01 00:00 +00:00

    """

  expect_result(input, CommandResult { stdout })
}

test "a shorthand stays one, under its shorter name" {
  input = """
    @hourly rotate
    @midnight tidy
    @monthly invoices
    @annually archive
    @reboot agent
    @often poll
    """

  stdout = """
    Runs after Wed 2027-01-06 12:00 +00:00

    Line 1: @hourly rotate
      Means    At minute 0 of every hour, every day.
      Compact  @hourly
      Runs     Wed 2027-01-06 13:00 +00:00

    Line 2: @midnight tidy
      Means    At 00:00, every day.
      Compact  @daily
      Runs     Thu 2027-01-07 00:00 +00:00

    Line 3: @monthly invoices
      Means    At 00:00, on the 1st of every month.
      Compact  @monthly
      Runs     Mon 2027-02-01 00:00 +00:00

    Line 4: @annually archive
      Means    At 00:00, on the 1st of January.
      Compact  @yearly
      Runs     Sat 2028-01-01 00:00 +00:00

    Line 5: @reboot agent
      Means    Once, when cron starts.

    Line 6: @often poll
      Error    there's no shorthand "@often"

    """

  expect_result(input, CommandResult {
    exit_code: 1,
    stdout,
    stderr: "cron-explain: 1 line couldn't be read\n",
  })
}

test "a shorthand is recognized however its fields are spelled" {
  input = """
    00 00 * * sun a
    0 0 * * 7 b
    0 */1 * * * c
    0 0 01 JAN * d
    0 0 1 1-6,7-12 * e
    0 0 * * mon-sun f
    """

  stdout = """
    Runs after Wed 2027-01-06 12:00 +00:00

    Line 1: 00 00 * * sun a
      Means    At 00:00, every Sunday.
      Compact  @weekly
      Runs     Sun 2027-01-10 00:00 +00:00

    Line 2: 0 0 * * 7 b
      Means    At 00:00, every Sunday.
      Compact  @weekly
      Runs     Sun 2027-01-10 00:00 +00:00

    Line 3: 0 */1 * * * c
      Means    At minute 0 of every hour, every day.
      Compact  @hourly
      Runs     Wed 2027-01-06 13:00 +00:00

    Line 4: 0 0 01 JAN * d
      Means    At 00:00, on the 1st of January.
      Compact  @yearly
      Runs     Sat 2028-01-01 00:00 +00:00

    Line 5: 0 0 1 1-6,7-12 * e
      Means    At 00:00, on the 1st of every month.
      Compact  @monthly
      Runs     Mon 2027-02-01 00:00 +00:00

    Line 6: 0 0 * * mon-sun f
      Means    At 00:00, every day.
      Compact  @daily
      Runs     Thu 2027-01-07 00:00 +00:00

    """

  expect_result(input, CommandResult { stdout })
}

test "a job that's near a shorthand keeps five fields" {
  input = """
    01 0 * * * a
    0 0 * * mon b
    0 0 2 * * c
    0 0 1 feb * d
    0 0 * jan * e
    0 * * * sun f
    """

  stdout = """
    Runs after Wed 2027-01-06 12:00 +00:00

    Line 1: 01 0 * * * a
      Means    At 00:01, every day.
      Compact  1 0 * * *
      Runs     Thu 2027-01-07 00:01 +00:00

    Line 2: 0 0 * * mon b
      Means    At 00:00, every Monday.
      Compact  0 0 * * 1
      Runs     Mon 2027-01-11 00:00 +00:00

    Line 3: 0 0 2 * * c
      Means    At 00:00, on the 2nd of every month.
      Compact  0 0 2 * *
      Runs     Tue 2027-02-02 00:00 +00:00

    Line 4: 0 0 1 feb * d
      Means    At 00:00, on the 1st of February.
      Compact  0 0 1 2 *
      Runs     Mon 2027-02-01 00:00 +00:00

    Line 5: 0 0 * jan * e
      Means    At 00:00, every day in January.
      Compact  0 0 * 1 *
      Runs     Thu 2027-01-07 00:00 +00:00

    Line 6: 0 * * * sun f
      Means    At minute 0 of every hour, every Sunday.
      Compact  0 * * * 0
      Runs     Sun 2027-01-10 00:00 +00:00

    """

  expect_result(input, CommandResult { stdout })
}

test "a job that becomes a shorthand keeps its warnings" {
  input = """
    0 0 1 */18 * audit
    0 0 1-31 * mon tidy
    """

  stdout = """
    Runs after Wed 2027-01-06 12:00 +00:00

    Line 1: 0 0 1 */18 * audit
      Means    At 00:00, on the 1st of January.
      Compact  @yearly
      Warning  "*/18" doesn't mean every 18 months: it picks just one month in each year.
      Runs     Sat 2028-01-01 00:00 +00:00

    Line 2: 0 0 1-31 * mon tidy
      Means    At 00:00, every day.
      Compact  @daily
      Warning  The day of the month and the weekday are both restricted, so either one is enough.
      Runs     Thu 2027-01-07 00:00 +00:00

    """

  expect_result(input, CommandResult { stdout })
}

test "a timeline shows each line as it was written" {
  input = """
    0 0 * * * tidy
    @midnight trim
    0 0 1 1 * archive
    """

  stdout = """
    Runs after Wed 2027-01-06 12:00 +00:00, up to Thu 2027-01-07 12:00 +00:00

    Line 3: 0 0 1 1 * archive
      Runs     None in this window.

    Thu 2027-01-07 00:00 +00:00  Line 1: 0 0 * * * tidy
                                 Line 2: @midnight trim

    Runs in all: 2
    Busiest minute: Thu 2027-01-07 00:00 +00:00, with lines 1 and 2

    """

  options = "--from '2027-01-06 12:00' --until '2027-01-07 12:00'"
  expect_result(input, CommandResult { stdout }, options)
}

test "a timeline shows the warnings of jobs with entries, folded jobs and idle ones" {
  options = "--from '2027-01-06 12:00' --until '2027-01-07 12:00' -n 2"
  input = """
    0 0 */2 * mon d
    0 6 * * * plain
    */45 * * * * * poll
    0 0 31 * * close
    """

  stdout = """
    Runs after Wed 2027-01-06 12:00 +00:00, up to Thu 2027-01-07 12:00 +00:00

    Line 1: 0 0 */2 * mon d
      Warning  "*/2" by itself leaves uneven gaps: 2 days, but 1 or 2 where it starts again in the next month.
      Warning  Either day field is enough here, but Vixie cron and cronie need both if one begins with *.

    Line 3: */45 * * * * * poll
      Warning  "*/45" leaves uneven gaps: 45 minutes, but 15 where it starts again in the next hour.
      Warning  "*" looks like a sixth field, but cron takes it as the command.
      Runs     48 in all, from Wed 2027-01-06 12:45 +00:00 to Thu 2027-01-07 12:00 +00:00

    Line 4: 0 0 31 * * close
      Warning  February has no 31st.
      Warning  April, June, September and November have no 31st.
      Runs     None in this window.

    Thu 2027-01-07 00:00 +00:00  Line 1: 0 0 */2 * mon d
    Thu 2027-01-07 06:00 +00:00  Line 2: 0 6 * * * plain

    Runs in all: 50
    Busiest minute: Thu 2027-01-07 00:00 +00:00, with lines 1 and 3

    """

  expect_result(input, CommandResult { stdout }, options)
}

test "a list of changes that has run out is pointed out" {
  options = "--from '2028-03-11 12:00' --changes new-york -n 1"
  input = "30 2 * * * backup\n"

  stdout = """
    Runs after Sat 2028-03-11 12:00 -05:00
    Warning: the last clock change listed is at 2027-11-07 02:00, so these times assume that the clock stays at -05:00.

    Line 1: 30 2 * * * backup
      Means    At 02:30, every day.
      Compact  30 2 * * *
      Runs     Sun 2028-03-12 02:30 -05:00

    """

  expect_result(input, CommandResult { stdout }, options)
}

test "so it is in a timeline, from the very minute that its last change jumps to" {
  options = "--from '2027-11-07 01:00 -05:00' --until '2027-11-07 03:00' --changes new-york"
  input = "30 2 * * * backup\n"

  stdout = """
    Runs after Sun 2027-11-07 01:00 -05:00, up to Sun 2027-11-07 03:00 -05:00
    Warning: the last clock change listed is at 2027-11-07 02:00, so these times assume that the clock stays at -05:00.

    Sun 2027-11-07 02:30 -05:00  Line 1: 30 2 * * * backup

    Runs in all: 1

    """

  expect_result(input, CommandResult { stdout }, options)
}

test "a minute earlier it isn't, and both files may have CRLF" {
  options = "--from '2027-11-07 01:59 -04:00' --changes crlf-changes -n 1"
  input = "# jobs\r\n30 2 * * * backup\r\n"

  stdout = """
    Runs after Sun 2027-11-07 01:59 -04:00

    Line 2: 30 2 * * * backup
      Means    At 02:30, every day.
      Compact  30 2 * * *
      Runs     Sun 2027-11-07 02:30 -05:00

    """

  expect_result(input, CommandResult { stdout }, options)
}

test "a rewrite brings in no step that would be warned of" {
  input = """
    0 0 1 1,10 * a
    0,25,50 * * * * b
    0 0 * * 0,2,4,6 c
    0 9,11,13,15,17 1 jan,apr,jul,oct * d
    0-59/7 * 1 jan,oct * e
    """

  stdout = """
    Runs after Wed 2027-01-06 12:00 +00:00

    Line 1: 0 0 1 1,10 * a
      Means    At 00:00, on the 1st of January and October.
      Compact  0 0 1 1,10 *
      Runs     Fri 2027-10-01 00:00 +00:00

    Line 2: 0,25,50 * * * * b
      Means    At minutes 0, 25 and 50 of every hour, every day.
      Compact  0,25,50 * * * *
      Runs     Wed 2027-01-06 12:25 +00:00

    Line 3: 0 0 * * 0,2,4,6 c
      Means    At 00:00, every Tuesday, Thursday, Saturday and Sunday.
      Compact  0 0 * * 0,2,4,6
      Runs     Thu 2027-01-07 00:00 +00:00

    Line 4: 0 9,11,13,15,17 1 jan,apr,jul,oct * d
      Means    Every 2 hours from 09:00 to 17:00, on the 1st of January, April, July and October.
      Compact  0 9-17/2 1 */3 *
      Runs     Thu 2027-04-01 09:00 +00:00

    Line 5: 0-59/7 * 1 jan,oct * e
      Means    At minutes 0, 7, 14, ..., 56 of every hour, on the 1st of January and October.
      Compact  */7 * 1 1,10 *
      Warning  "0-59/7" leaves uneven gaps: 7 minutes, but 4 where it starts again in the next hour.
      Runs     Fri 2027-10-01 00:00 +00:00

    """

  expect_result(input, CommandResult { stdout })
}

test "another scheduler's sixth field is pointed out, and a real command isn't" {
  input = """
    0 0 12 * * 5L cmd
    0 0 12 * * MON#1 cmd
    0 0 12 * * 2027-2029 cmd
    0 0 12 * * 7z a old.7z old
    0 0 12 * * monit reload
    0 0 12 * * /1/2
    """

  stdout = """
    Runs after Wed 2027-01-06 12:00 +00:00

    Line 1: 0 0 12 * * 5L cmd
      Means    At 00:00, on the 12th of every month.
      Compact  0 0 12 * *
      Warning  "5L" looks like a sixth field, but cron takes it as the command.
      Runs     Tue 2027-01-12 00:00 +00:00

    Line 2: 0 0 12 * * MON#1 cmd
      Means    At 00:00, on the 12th of every month.
      Compact  0 0 12 * *
      Warning  "MON#1" looks like a sixth field, but cron takes it as the command.
      Runs     Tue 2027-01-12 00:00 +00:00

    Line 3: 0 0 12 * * 2027-2029 cmd
      Means    At 00:00, on the 12th of every month.
      Compact  0 0 12 * *
      Warning  "2027-2029" looks like a sixth field, but cron takes it as the command.
      Runs     Tue 2027-01-12 00:00 +00:00

    Line 4: 0 0 12 * * 7z a old.7z old
      Means    At 00:00, on the 12th of every month.
      Compact  0 0 12 * *
      Runs     Tue 2027-01-12 00:00 +00:00

    Line 5: 0 0 12 * * monit reload
      Means    At 00:00, on the 12th of every month.
      Compact  0 0 12 * *
      Runs     Tue 2027-01-12 00:00 +00:00

    Line 6: 0 0 12 * * /1/2
      Means    At 00:00, on the 12th of every month.
      Compact  0 0 12 * *
      Runs     Tue 2027-01-12 00:00 +00:00

    """

  expect_result(input, CommandResult { stdout })
}

test "a line with a carriage return inside it is shown, even a comment or a setting" {
  input =
    "# jobs\r0 0 * * * backup\r\nMAILTO=ops\r5 0 * * * tidy\n30 6 * * * dump\r0 7 * * * copy\r"

  stdout = """
    Runs after Wed 2027-01-06 12:00 +00:00

    Line 1: # jobs\u{FFFD}0 0 * * * backup
      Warning  Cron doesn't end a line at a carriage return, so this is all one line.

    Line 2: MAILTO=ops\u{FFFD}5 0 * * * tidy
      Warning  Cron doesn't end a line at a carriage return, so this is all one line.
      Warning  Cron takes this whole line as a setting, so it runs no job.

    Line 3: 30 6 * * * dump\u{FFFD}0 7 * * * copy
      Warning  Cron doesn't end a line at a carriage return, so this is all one line.
      Means    At 06:30, every day.
      Compact  30 6 * * *
      Runs     Thu 2027-01-07 06:30 +00:00

    """

  expect_result(input, CommandResult { stdout })
}

test "such a line is refused in a list of changes" {
  options = "--from '2027-03-13 12:00' --changes cr-changes"
  stderr = "cron-explain: --changes, line 1: this has a carriage return inside it, but only a line feed ends a line\n"
  expect_result("30 2 * * * backup\n", CommandResult { exit_code: 2, stderr }, options)
}
