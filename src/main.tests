// These tests run the real main on a simulated machine.
import server/scenarios { CommandResult, run_command }
import ./examples { new_york_changes }

fn with_tool(scene: fn()) {
  files: [(Str, [u8])] = [
    ("crontab", "# nightly\nMAILTO=root\n30 02 * jan-dec * backup\n"),
    ("new-york", new_york_changes),
    ("bad-changes", "\n2027-03-14 02:00\n"),
  ]

  scenarios.run(main, autostart: false, files: files, scene)
}

fn output_for(lines: [u8], options: Str = "--from 2027-01-06T12:00 -n 1") -> Text {
  run_command(options, input: lines).stdout
}

test "explains a file, across a clock change" with scenarios {
  with_tool(() => {
    stdout = """
      Runs after Fri 2027-03-12 12:00 -05:00

      Line 3: 30 02 * jan-dec * backup
        Means    At 02:30, every day.
        Compact  30 2 * * *
        Runs     Sat 2027-03-13 02:30 -05:00
                 Sun 2027-03-14 03:00 -04:00  (makes up for 02:30)
                 Mon 2027-03-15 02:30 -04:00
        Clock    2027-03-14 02:00 becomes 03:00. That skips 02:30, so the job runs once at 03:00.

      """

    expect run_command("crontab --from '2027-03-12 12:00' --changes new-york -n 3")
      == CommandResult { stdout }
  })
}

test "a bad line doesn't stop the others" with scenarios {
  with_tool(() => {
    stdout = """
      Runs after Wed 2027-01-06 12:00 +05:30

      Line 1: 60 * * * *
        Error    the minute has to be from 0 to 59, not "60"

      Line 2: @often
        Error    there's no shorthand "@often"

      Line 3: @reboot start
        Means    Once, when cron starts.

      """

    expect run_command("--from 2027-01-06T12:00+05:30", input: "60 * * * *\n@often\n@reboot start")
      == CommandResult { exit_code: 1, stdout, stderr: "cron-explain: 2 lines couldn't be read\n" }
  })
}

test "each kind of warning is printed" with scenarios {
  with_tool(() => {
    expect output_for("CRON_TZ=Asia/Tokyo\n*/45 9,10 31 4 fri * remind") == """
      Runs after Wed 2027-01-06 12:00 +00:00

      Line 1: CRON_TZ=Asia/Tokyo
        Warning  This time zone isn't applied to the runs listed below.

      Line 2: */45 9,10 31 4 fri * remind
        Means    At 09:00, 09:45, 10:00 and 10:45, on the 31st of April, and also every Friday in April.
        Compact  */45 9,10 31 4 5
        Warning  April has no 31st.
        Warning  "*/45" leaves uneven gaps: 45 minutes, but 15 where it starts again in the next hour.
        Warning  The day of the month and the weekday are both restricted, so either one is enough.
        Warning  "*" looks like a sixth field, but cron takes it as the command.
        Runs     Fri 2027-04-02 09:00 +00:00

      """
  })
}

test "five runs are listed by default" with scenarios {
  with_tool(() => {
    expect output_for("@daily", "--from 2027-01-06T12:00")
      .ends_with("Mon 2027-01-11 00:00 +00:00\n")
  })
}

test "a schedule that never fires is told from one that outlives the calendar" with scenarios {
  with_tool(() => {
    expect output_for("0 0 30 2 *")
      .ends_with("February has no 30th.\n  Runs     Never, since none of its dates exists.\n")
    expect output_for("59 23 * * *", "--from 9999-12-31T00:00-23:59").ends_with(
      "Runs     Fri 9999-12-31 23:59 -23:59\n           No more before the year 10000.\n"
    )
  })
}

test "the starting minute itself isn't listed" with scenarios {
  with_tool(() => {
    expect output_for("0 12 * * *").ends_with("Runs     Thu 2027-01-07 12:00 +00:00\n")
  })
}

test "odd bytes are read, and shown safely" with scenarios {
  with_tool(() => {
    expect output_for("\u{FEFF}0 0 * * *\tls\r\n").contains("Line 1: 0 0 * * * ls\n  ")
    expect output_for(concat(["0 0 * * * \u{1B}[2J", [0xFF]])).contains("* \u{FFFD}[2J\u{FFFD}\n")
    expect output_for("0 0 * * \u{1B}").ends_with("not \"\u{FFFD}\"\n")
  })
}

test "a bad start or list of changes stops the command" with scenarios {
  (arguments, message) = each(
    ("--from soon", "--from has to be a time, such as \"2027-03-13 12:00 -05:00\""),
    ("--from 2027-03-14T02:30 --changes new-york", "--from: the clock skips that time"),
    ("--from 2027-01-06T12:00 missing", "\"missing\": no such file or folder"),
    (
      "--from 2027-01-06T12:00 --changes bad-changes",
      "--changes, line 2: expected a change such as \"2027-03-14 02:00 -05:00 to -04:00\"",
    ),
  )

  with_tool(() => {
    expect run_command(arguments)
      == CommandResult { exit_code: 2, stderr: "cron-explain: {message}\n" }
  })
}
