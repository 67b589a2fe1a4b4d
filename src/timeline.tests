import ./examples { clock_of, new_york_changes, time_on }

// The timeline in New York, without its heading.
fn timeline_of(input: Str, from: Str, until: Str, mistakes: Int = 0) -> Text {
  clock = clock_of(new_york_changes)
  window = Window { clock, from: time_on(clock, from), until: time_on(clock, until) }
  var printed = ""
  expect Timeline { window }.print(input.lines(), bytes => printed.add(bytes.utf8_lossy()))
    == mistakes
  printed.cut('\n').1 else panic("no heading")
}

test "a line with no run in the window is shown first, and says why" {
  input = """
    # A comment
    MAILTO=ops
    TZ=UTC 0 13 * * * backup
    @often
    0 0 *
    @reboot agent
    */7 0 30 2 * dead
    0 12 * * * just-before
    1 13 * * * just-after
    """

  expect timeline_of(input, "2027-01-06 12:00", "2027-01-06 13:00", mistakes: 2) == """

    Line 3: TZ=UTC 0 13 * * * backup
      Warning  Cron takes this whole line as a setting, so it runs no job.

    Line 4: @often
      Error    there's no shorthand "@often"

    Line 5: 0 0 *
      Error    expected five fields, but found 3

    Line 6: @reboot agent
      Means    Once, when cron starts.

    Line 7: */7 0 30 2 * dead
      Runs     Never, since none of its dates exists.

    Line 8: 0 12 * * * just-before
      Runs     None in this window.

    Line 9: 1 13 * * * just-after
      Runs     None in this window.

    """
}
