import ./examples { clock_of, new_york_changes, time_on }

// The timeline in New York, without its heading.
fn timeline_of(
  input: Str,
  from: Str,
  until: Str,
  mistakes: Int = 0,
  fold_above: Size? = none,
) -> Text {
  clock = clock_of(new_york_changes)
  window = Window { clock, from: time_on(clock, from), until: time_on(clock, until) }
  var printed = ""
  expect Timeline { window, fold_above }.print(
    input.lines(),
    bytes => printed.add(bytes.utf8_lossy()),
  ) == mistakes
  printed.cut('\n').1 else panic("no heading")
}

test "a line with no run in the window is shown first, and says why" {
  input = """
    # A comment
    MAILTO=ops
    TZ=UTC 0 13 * * * backup
    @often
    0 0 *
    @reboot agent
    */7 0 30 2 * dead
    0 12 * * * just-before
    1 13 * * * just-after
    """

  expect timeline_of(input, "2027-01-06 12:00", "2027-01-06 13:00", mistakes: 2) == """

    Line 3: TZ=UTC 0 13 * * * backup
      Warning  Cron takes this whole line as a setting, so it runs no job.

    Line 4: @often
      Error    there's no shorthand "@often"

    Line 5: 0 0 *
      Error    expected five fields, but found 3

    Line 6: @reboot agent
      Means    Once, when cron starts.

    Line 7: */7 0 30 2 * dead
      Runs     Never, since none of its dates exists.

    Line 8: 0 12 * * * just-before
      Runs     None in this window.

    Line 9: 1 13 * * * just-after
      Runs     None in this window.

    Runs in all: 0

    """
}

test "entries are in real order, and in file order within a minute" {
  input = "30 1 * * * expire\n*/30 1 * * * warm\n*/30 1 * * * warm"
  expect timeline_of(input, "2027-11-07 01:00 -04:00", "2027-11-07 01:00 -05:00") == """

    Sun 2027-11-07 01:30 -04:00  Line 1: 30 1 * * * expire  (the first 01:30)
                                 Line 2: */30 1 * * * warm  (the first 01:30)
                                 Line 3: */30 1 * * * warm  (the first 01:30)
    Sun 2027-11-07 01:00 -05:00  Clock: 2027-11-07 02:00 becomes 01:00.
                                 Line 2: */30 1 * * * warm  (the second 01:00)
                                 Line 3: */30 1 * * * warm  (the second 01:00)

    Runs in all: 5
    Busiest minute: Sun 2027-11-07 01:30 -04:00, with lines 1, 2 and 3

    """
}

test "an entry shows its line as safely as a heading does" {
  expect timeline_of(" @hourly\t\u{1B}[2J ", "2027-01-06 12:00", "2027-01-06 13:00")
    .starts_with("\nWed 2027-01-06 13:00 -05:00  Line 1: @hourly \u{FFFD}[2J\n")
}

test "a window may end with the calendar" {
  expect timeline_of("59 23 * * *", "9999-12-31 00:00", "9999-12-31 23:59")
    .starts_with("\nFri 9999-12-31 23:59 -05:00  Line 1: 59 23 * * *\n")
}

test "a change names the jobs whose skipped times are lost, and no others" {
  input = """
    * 2 * * * no-run
    0,30 2 * * * made-up
    0 * * * * own-run
    * 3 * * * not-skipped
    59 */2 * * * last-minute
    * 2 * * mon other-day
    """

  expect timeline_of(input, "2027-03-14 01:59", "2027-03-14 03:00").contains("""

    Sun 2027-03-14 03:00 -04:00  Clock: 2027-03-14 02:00 becomes 03:00. No make-up for lines 1, 3 and 5.
                                 Line 2: 0,30 2 * * * made-up  (makes up for 02:00 and 02:30)
                                 Line 3: 0 * * * * own-run
                                 Line 4: * 3 * * * not-skipped

    """)
}

test "a change is an entry just when the minute that it jumps to is in the window" {
  expect timeline_of("", "2027-03-14 01:59", "2027-03-14 03:00")
    .starts_with("\nSun 2027-03-14 03:00 -04:00  Clock: 2027-03-14 02:00 becomes 03:00.\n")
  expect not timeline_of("", "2027-03-14 03:00", "2027-11-07 01:59 -04:00").contains("Clock")
}

test "the two passes through a repeated time aren't one busy minute" {
  expect timeline_of("30 * * * *", "2027-11-07 00:59", "2027-11-07 02:00")
    .ends_with("\nRuns in all: 2\n")
}

test "the busiest minute may be the window's first or last, and the earliest wins a tie" {
  pairs = "1 12 * * *\n1 12 * * *\n0 13 * * *\n0 13 * * *\n"
  expect timeline_of(pairs, "2027-01-06 12:00", "2027-01-06 13:00")
    .ends_with("Busiest minute: Wed 2027-01-06 12:01 -05:00, with lines 1 and 2\n")
  expect timeline_of(pairs + "\n@hourly", "2027-01-06 12:00", "2027-01-06 13:00")
    .ends_with("Busiest minute: Wed 2027-01-06 13:00 -05:00, with lines 3, 4 and 6\n")
}

test "a limit of 0 folds every job that runs, and leaves the totals" {
  input = "0 13 * * * once\n*/30 * * * * twice\n0 14 * * * later"
  expect timeline_of(input, "2027-01-06 12:00", "2027-01-06 13:00", fold_above: 0) == """

    Line 1: 0 13 * * * once
      Runs     1 in all, from Wed 2027-01-06 13:00 -05:00 to Wed 2027-01-06 13:00 -05:00

    Line 2: */30 * * * * twice
      Runs     2 in all, from Wed 2027-01-06 12:30 -05:00 to Wed 2027-01-06 13:00 -05:00

    Line 3: 0 14 * * * later
      Runs     None in this window.

    Runs in all: 3
    Busiest minute: Wed 2027-01-06 13:00 -05:00, with lines 1 and 2

    """
}
