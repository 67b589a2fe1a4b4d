// How the command reads each kind of line, and what it does with a mistake.
import server/scenarios { CommandResult }
import /src/main { expect_result, output_for }

with scenarios

test "a bad line doesn't stop the others" {
  stdout = """
    Runs after Wed 2027-01-06 12:00 +05:30

    Line 1: 60 * * * *
      Error    the minute has to be from 0 to 59, not "60"

    Line 2: @often
      Error    there's no shorthand "@often"

    Line 3: @reboot start
      Means    Once, when cron starts.

    """

  expect_result(
    "60 * * * *\n@often\n@reboot start",
    CommandResult { exit_code: 1, stdout, stderr: "cron-explain: 2 lines couldn't be read\n" },
    "--from 2027-01-06T12:00+05:30",
  )
}

test "each kind of bad field is named, and a range may end on Sunday" {
  options = "--from '2027-01-06 12:00' -n 0"
  input = """
    0 22-2 * * * a
    */0 * * * * b
    0 0 L * * c
    0 0 * * 8 d
    1, * * * * e
    0 6 * * fri-sun f
    """

  stdout = """
    Runs after Wed 2027-01-06 12:00 +00:00

    Line 1: 0 22-2 * * * a
      Error    the hour range "22-2" runs backward

    Line 2: */0 * * * * b
      Error    the minute can't have a step of "0"

    Line 3: 0 0 L * * c
      Error    the day of the month has to be from 1 to 31, not "L"

    Line 4: 0 0 * * 8 d
      Error    the weekday has to be from 0 to 7, or a three-letter name, not "8"

    Line 5: 1, * * * * e
      Error    the minute is missing a value

    Line 6: 0 6 * * fri-sun f
      Means    At 06:00, every Friday through Sunday.
      Compact  0 6 * * 5-7

    """

  stderr = "cron-explain: 5 lines couldn't be read\n"
  expect_result(input, CommandResult { exit_code: 1, stdout, stderr }, options)
}

test "other settings are passed over, and a bad name is a mistake" {
  input = """
    WHEN=0 0 * * *
    NOTE="runs 0 0 * * * nightly"
    OFTEN = @daily
    ARGS=-v 99 0 * * *
    MY-VAR=1
    """

  stdout = """
    Runs after Wed 2027-01-06 12:00 +00:00

    Line 5: MY-VAR=1
      Error    expected five fields, but found 1

    """

  expect_result(input, CommandResult {
    exit_code: 1,
    stdout,
    stderr: "cron-explain: 1 line couldn't be read\n",
  })
}

test "a setting that looks like a job is shown, and isn't a mistake" {
  input = """
    TZ=UTC 0 0 * * * backup
    LANG=C NICE=5 @daily tidy
    CRON_TZ=UTC 30 2 * * mon report
    """

  stdout = """
    Runs after Wed 2027-01-06 12:00 +00:00

    Line 1: TZ=UTC 0 0 * * * backup
      Warning  Cron takes this whole line as a setting, so it runs no job.

    Line 2: LANG=C NICE=5 @daily tidy
      Warning  Cron takes this whole line as a setting, so it runs no job.

    Line 3: CRON_TZ=UTC 30 2 * * mon report
      Warning  This time zone isn't applied to the runs listed below.
      Warning  Cron takes this whole line as a setting, so it runs no job.

    """

  expect_result(input, CommandResult { stdout })
}

test "odd bytes are read, and shown safely" {
  expect output_for("\u{FEFF}0 0 * * *\tls\r\n").contains("Line 1: 0 0 * * * ls\n  ")
  expect output_for(concat(["0 0 * * * \u{1B}[2J", [0xFF]])).contains("* \u{FFFD}[2J\u{FFFD}\n")
  expect output_for("0 0 * * \u{1B}").ends_with("not \"\u{FFFD}\"\n")
}

test "a line with a carriage return inside it is shown, even a comment or a setting" {
  input =
    "# jobs\r0 0 * * * backup\r\nMAILTO=ops\r5 0 * * * tidy\n30 6 * * * dump\r0 7 * * * copy\r"

  stdout = """
    Runs after Wed 2027-01-06 12:00 +00:00

    Line 1: # jobs\u{FFFD}0 0 * * * backup
      Warning  Cron doesn't end a line at a carriage return, so this is all one line.

    Line 2: MAILTO=ops\u{FFFD}5 0 * * * tidy
      Warning  Cron doesn't end a line at a carriage return, so this is all one line.
      Warning  Cron takes this whole line as a setting, so it runs no job.

    Line 3: 30 6 * * * dump\u{FFFD}0 7 * * * copy
      Warning  Cron doesn't end a line at a carriage return, so this is all one line.
      Means    At 06:30, every day.
      Compact  30 6 * * *
      Runs     Thu 2027-01-07 06:30 +00:00

    """

  expect_result(input, CommandResult { stdout })
}

test "a timeline warns of a carriage return first, in each kind of line" {
  options = "--from '2027-01-06 12:00' --until '2027-01-06 13:00' -n 0"
  input = """
    # a\rb
    MAILTO=ops
    A=1\rB=2
    CRON_TZ=UTC\r@daily tidy
    @reboot 5L\rx
    @often x\ry
    61 * * * * x\ry
    @hourly 5L x\ry
    """

  stdout = """
    Runs after Wed 2027-01-06 12:00 +00:00, up to Wed 2027-01-06 13:00 +00:00

    Line 1: # a\u{FFFD}b
      Warning  Cron doesn't end a line at a carriage return, so this is all one line.

    Line 3: A=1\u{FFFD}B=2
      Warning  Cron doesn't end a line at a carriage return, so this is all one line.

    Line 4: CRON_TZ=UTC\u{FFFD}@daily tidy
      Warning  Cron doesn't end a line at a carriage return, so this is all one line.
      Warning  This time zone isn't applied to the runs listed below.
      Warning  Cron takes this whole line as a setting, so it runs no job.

    Line 5: @reboot 5L\u{FFFD}x
      Warning  Cron doesn't end a line at a carriage return, so this is all one line.
      Means    Once, when cron starts.

    Line 6: @often x\u{FFFD}y
      Warning  Cron doesn't end a line at a carriage return, so this is all one line.
      Error    there's no shorthand "@often"

    Line 7: 61 * * * * x\u{FFFD}y
      Warning  Cron doesn't end a line at a carriage return, so this is all one line.
      Error    the minute has to be from 0 to 59, not "61"

    Line 8: @hourly 5L x\u{FFFD}y
      Warning  Cron doesn't end a line at a carriage return, so this is all one line.
      Warning  "5L" looks like a sixth field, but cron takes it as the command.
      Runs     1 in all, from Wed 2027-01-06 13:00 +00:00 to Wed 2027-01-06 13:00 +00:00

    Runs in all: 1

    """

  stderr = "cron-explain: 2 lines couldn't be read\n"
  expect_result(input, CommandResult { exit_code: 1, stdout, stderr }, options)
}
