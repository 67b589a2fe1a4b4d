// How the command reads each kind of line, and what it does with a mistake.
import server/scenarios { CommandResult }
import /src/main { expect_result, output_for }

with scenarios

test "a bad line doesn't stop the others" {
  stdout = """
    Runs after Wed 2027-01-06 12:00 +05:30

    Line 1: 60 * * * *
      Error    the minute has to be from 0 to 59, not "60"

    Line 2: @often
      Error    there's no shorthand "@often"

    Line 3: @reboot start
      Means    Once, when cron starts.

    """

  expect_result(
    "60 * * * *\n@often\n@reboot start",
    CommandResult { exit_code: 1, stdout, stderr: "cron-explain: 2 lines couldn't be read\n" },
    "--from 2027-01-06T12:00+05:30",
  )
}

test "other settings are passed over, and a bad name is a mistake" {
  input = """
    WHEN=0 0 * * *
    NOTE="runs 0 0 * * * nightly"
    OFTEN = @daily
    ARGS=-v 99 0 * * *
    MY-VAR=1
    """

  stdout = """
    Runs after Wed 2027-01-06 12:00 +00:00

    Line 5: MY-VAR=1
      Error    expected five fields, but found 1

    """

  expect_result(input, CommandResult {
    exit_code: 1,
    stdout,
    stderr: "cron-explain: 1 line couldn't be read\n",
  })
}

test "a setting that looks like a job is shown, and isn't a mistake" {
  input = """
    TZ=UTC 0 0 * * * backup
    LANG=C NICE=5 @daily tidy
    CRON_TZ=UTC 30 2 * * mon report
    """

  stdout = """
    Runs after Wed 2027-01-06 12:00 +00:00

    Line 1: TZ=UTC 0 0 * * * backup
      Warning  Cron takes this whole line as a setting, so it runs no job.

    Line 2: LANG=C NICE=5 @daily tidy
      Warning  Cron takes this whole line as a setting, so it runs no job.

    Line 3: CRON_TZ=UTC 30 2 * * mon report
      Warning  This time zone isn't applied to the runs listed below.
      Warning  Cron takes this whole line as a setting, so it runs no job.

    """

  expect_result(input, CommandResult { stdout })
}

test "odd bytes are read, and shown safely" {
  expect output_for("\u{FEFF}0 0 * * *\tls\r\n").contains("Line 1: 0 0 * * * ls\n  ")
  expect output_for(concat(["0 0 * * * \u{1B}[2J", [0xFF]])).contains("* \u{FFFD}[2J\u{FFFD}\n")
  expect output_for("0 0 * * \u{1B}").ends_with("not \"\u{FFFD}\"\n")
}

test "a line with a carriage return inside it is shown, even a comment or a setting" {
  input =
    "# jobs\r0 0 * * * backup\r\nMAILTO=ops\r5 0 * * * tidy\n30 6 * * * dump\r0 7 * * * copy\r"

  stdout = """
    Runs after Wed 2027-01-06 12:00 +00:00

    Line 1: # jobs\u{FFFD}0 0 * * * backup
      Warning  Cron doesn't end a line at a carriage return, so this is all one line.

    Line 2: MAILTO=ops\u{FFFD}5 0 * * * tidy
      Warning  Cron doesn't end a line at a carriage return, so this is all one line.
      Warning  Cron takes this whole line as a setting, so it runs no job.

    Line 3: 30 6 * * * dump\u{FFFD}0 7 * * * copy
      Warning  Cron doesn't end a line at a carriage return, so this is all one line.
      Means    At 06:30, every day.
      Compact  30 6 * * *
      Runs     Thu 2027-01-07 06:30 +00:00

    """

  expect_result(input, CommandResult { stdout })
}
