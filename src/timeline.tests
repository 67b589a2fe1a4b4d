import time
import ./changes { Changes, Minutes, Played }
import ./daemon { Diary }
import ./drawn { Drawn, Item }
import ./helpers { clock_of, new_york_changes, time_on }
import ./explanations { outcome, usual_explanations }

fn printed_by(timeline: Timeline, texts: [Str], mistakes: Int) -> Text {
  lines = texts.map(Line.parse)
  expect lines.count(line => line.is_mistake()) == mistakes
  var printed = ""
  timeline.print(lines, bytes => printed.add(bytes.utf8_lossy()))
  printed
}

// The timeline in New York, without its heading.
fn timeline_of(
  input: Str,
  from: Str,
  until: Str,
  mistakes: Int = 0,
  fold_above: Size? = none,
) -> Text {
  clock = clock_of(new_york_changes)
  window = Window { clock, from: time_on(clock, from), until: time_on(clock, until) }
  printed = printed_by(Timeline { window, fold_above }, input.lines(), mistakes)
  printed.cut('\n').1 else panic("no heading")
}

test "a line with no run in the window is shown first, and says why" {
  input = """
    # A comment
    MAILTO=ops
    TZ=UTC 0 13 * * * backup
    @often
    0 0 *
    @reboot agent
    */7 0 30 2 * dead
    0 12 * * * just-before
    1 13 * * * just-after
    """

  expect timeline_of(input, "2027-01-06 12:00", "2027-01-06 13:00", mistakes: 2) == """

    Line 3: TZ=UTC 0 13 * * * backup
      Warning  Cron takes this whole line as a setting, so it runs no job.

    Line 4: @often
      Error    there's no shorthand "@often"

    Line 5: 0 0 *
      Error    expected five fields, but found 3

    Line 6: @reboot agent
      Means    Once, when cron starts.

    Line 7: */7 0 30 2 * dead
      Warning  February has no 30th.
      Runs     Never, since none of its dates exists.

    Line 8: 0 12 * * * just-before
      Runs     None in this window.

    Line 9: 1 13 * * * just-after
      Runs     None in this window.

    Runs in all: 0

    """
}

test "entries are in real order, and in file order within a minute" {
  input = "30 1 * * * expire\n*/30 1 * * * warm\n*/30 1 * * * warm"
  expect timeline_of(input, "2027-11-07 01:00 -04:00", "2027-11-07 01:00 -05:00") == """

    Sun 2027-11-07 01:30 -04:00  Line 1: 30 1 * * * expire  (the first 01:30)
                                 Line 2: */30 1 * * * warm  (the first 01:30)
                                 Line 3: */30 1 * * * warm  (the first 01:30)
    Sun 2027-11-07 01:00 -05:00  Clock: 2027-11-07 02:00 becomes 01:00.
                                 Line 2: */30 1 * * * warm  (the second 01:00)
                                 Line 3: */30 1 * * * warm  (the second 01:00)

    Runs in all: 5
    Busiest minute: Sun 2027-11-07 01:30 -04:00, with lines 1, 2 and 3

    """
}

test "an entry shows its line as safely as a heading does" {
  expect timeline_of(" @hourly\t\u{1B}[2J ", "2027-01-06 12:00", "2027-01-06 13:00")
    .starts_with("\nWed 2027-01-06 13:00 -05:00  Line 1: @hourly \u{FFFD}[2J\n")
}

test "a window may end with the calendar" {
  expect timeline_of("59 23 * * *", "9999-12-31 00:00", "9999-12-31 23:59") == """
    Warning: the last clock change listed is at 2027-11-07 02:00, so these times assume that the clock stays at -05:00.

    Fri 9999-12-31 23:59 -05:00  Line 1: 59 23 * * *

    Runs in all: 1

    """
}

test "a change names the jobs whose skipped times are lost, and no others" {
  input = """
    * 2 * * * no-run
    0,30 2 * * * made-up
    0 * * * * own-run
    * 3 * * * not-skipped
    59 */2 * * * last-minute
    * 2 * * mon other-day
    """

  expect timeline_of(input, "2027-03-14 01:59", "2027-03-14 03:00").contains("""

    Sun 2027-03-14 03:00 -04:00  Clock: 2027-03-14 02:00 becomes 03:00. No make-up for lines 1, 3 and 5.
                                 Line 2: 0,30 2 * * * made-up  (makes up for 02:00 and 02:30)
                                 Line 3: 0 * * * * own-run
                                 Line 4: * 3 * * * not-skipped

    """)
}

test "a change is an entry just when the minute that it jumps to is in the window" {
  expect timeline_of("", "2027-03-14 01:59", "2027-03-14 03:00")
    .starts_with("\nSun 2027-03-14 03:00 -04:00  Clock: 2027-03-14 02:00 becomes 03:00.\n")
  expect not timeline_of("", "2027-03-14 03:00", "2027-11-07 01:59 -04:00").contains("Clock")
}

test "the two passes through a repeated time aren't one busy minute" {
  expect timeline_of("30 * * * *", "2027-11-07 00:59", "2027-11-07 02:00")
    .ends_with("\nRuns in all: 2\n")
}

test "the busiest minute may be the window's first or last, and the earliest wins a tie" {
  pairs = "1 12 * * *\n1 12 * * *\n0 13 * * *\n0 13 * * *\n"
  expect timeline_of(pairs, "2027-01-06 12:00", "2027-01-06 13:00")
    .ends_with("Busiest minute: Wed 2027-01-06 12:01 -05:00, with lines 1 and 2\n")
  expect timeline_of(pairs + "\n@hourly", "2027-01-06 12:00", "2027-01-06 13:00")
    .ends_with("Busiest minute: Wed 2027-01-06 13:00 -05:00, with lines 3, 4 and 6\n")
}

test "a limit of 0 folds every job that runs, and leaves the totals" {
  input = "0 13 * * * once\n*/30 * * * * twice\n0 14 * * * later"
  expect timeline_of(input, "2027-01-06 12:00", "2027-01-06 13:00", fold_above: 0) == """

    Line 1: 0 13 * * * once
      Runs     1 in all, from Wed 2027-01-06 13:00 -05:00 to Wed 2027-01-06 13:00 -05:00

    Line 2: */30 * * * * twice
      Runs     2 in all, from Wed 2027-01-06 12:30 -05:00 to Wed 2027-01-06 13:00 -05:00

    Line 3: 0 14 * * * later
      Runs     None in this window.

    Runs in all: 3
    Busiest minute: Wed 2027-01-06 13:00 -05:00, with lines 1 and 2

    """
}

// Each Warning row, with the heading that it's under.
fn warnings_in(printed: Str) -> List<(Text, Text)> {
  var found = List<(Text, Text)>(), heading = ""
  for line in printed.lines() {
    if line.starts_with("Line ") { heading = line }
    if line.starts_with("  Warning  ") { found.push((heading, line)) }
  }

  found
}

fn warnings_in_explanations(lines: [Str]) -> List<(Text, Text)> {
  warnings_in(outcome(usual_explanations(), lines).1)
}

// A model of the timeline, from what a daemon did for each line. It covers ticks
// `from + 1..=until`.
data Night { lines: List<Text>, diaries: List<Diary>, jumps: List<Int>, from: Int, until: Int }

fn Night.ticks(self) -> List<Int> { List.filled_by(@until - @from, index => @from + 1 + index) }

fn Night.lines_where(self, is_wanted: fn(Diary) -> Bool) -> List<Int> {
  List.filled_by(@lines.size, index => index + 1).filter(number => is_wanted(@diaries[number - 1]))
}

fn in_words(numbers: [Int]) -> Text {
  (others, some(last)) =
    numbers.map(number => "{number}").join(", ").cut_last(',') else return "line {numbers[0]}"
  "lines {others} and{last}"
}

fn Night.expected(self, fold_above: Size?) -> Text {
  var text = "Runs after {@diaries[0].time_at(@from)}, up to {@diaries[0].time_at(@until)}\n"
  text.add(@diaries[0].stale_warning_at(@from))
  var folded = Set<Int>()
  for index, diary in @diaries {
    ran = @ticks().filter(at => diary.ran_at(at))
    warned = warnings_in_explanations([@lines[index]]).map(((_, said)) => "{said}\n")
    top = "\nLine {index + 1}: {@lines[index]}\n{warned.join("")}"
    if ran.is_empty() {
      text.add("{top}  Runs     None in this window.\n")
    } else if fold_above is some(limit) and ran.size > limit {
      (first, last) = (diary.time_at(ran[0]), diary.time_at(ran[ran.size - 1]))
      text.add("{top}  Runs     {ran.size} in all, from {first} to {last}\n")
      folded.add(index + 1)
    } else if not warned.is_empty() {
      text.add(top)
    }
  }

  entries = @ticks().map(at => @entries_at(at, folded)).join("")
  text + (if entries.is_empty() { "" } else { "\n{entries}" }) + @totals()
}

fn Night.entries_at(self, at: Int, folded: Set<Int>) -> Text {
  var entries = List<Text>()
  if @jumps.has(at) {
    losers = @lines_where(diary => diary.lost_a_run_at(at))
    loss = if losers.is_empty() { "" } else { " No make-up for {in_words(losers)}." }
    entries.push("Clock: {@diaries[0].jump_at(at)}{loss}")
  }

  for number in @lines_where(diary => diary.ran_at(at)) {
    if folded.has(number) { continue }
    entries.push("Line {number}: {@lines[number - 1]}{@diaries[number - 1].remark(at)}")
  }

  if entries.is_empty() { return "" }
  "{@diaries[0].time_at(at)}  {entries.join("\n" + " ".repeat(29))}\n"
}

fn Night.totals(self) -> Text {
  var total = 0, most = 1, busiest = ""
  for at in @ticks() {
    started = @lines_where(diary => diary.ran_at(at))
    total += started.size
    if started.size > most {
      most = started.size
      busiest = "Busiest minute: {@diaries[0].time_at(at)}, with {in_words(started)}\n"
    }
  }

  "\nRuns in all: {total}\n{busiest}"
}

type Limit = Int where 0 <= it <= 200
data DrawnLine { drawn: Drawn, is_daily: Bool, is_hourly: Bool }
type DrawnLines = List<DrawnLine> where 1 <= it.size <= 5

// Most drawn dates and hours would leave nothing to compare.
fn DrawnLine.opened_up(self) -> Drawn {
  var drawn = @drawn
  if @is_hourly {
    drawn.fields[1].second = Item { form: :range, a: 0, b: 23, step: 0 }
  }

  if @is_daily { drawn.made_daily() } else { drawn }
}

// Each end of the window is some minutes after one of the jumps.
test "the timeline says what a daemon does, and folding leaves its totals alone" (
  lines: DrawnLines,
  changes: Changes,
  ends: [(Bool, Minutes); 2],
  limit: Limit,
) {
  drawn = lines.map(line => line.opened_up())
  played = changes.played_near(drawn[0].job())
  ticks = ends.map(((is_second, delay)) => played.jumps[Int(is_second)] + delay).sorted()
  night = Night {
    lines: drawn.map(line => line.expression()),
    diaries: drawn.map(line => Diary.keep(line.job(), played.start, played.walls)),
    jumps: played.jumps,
    from: ticks[0],
    until: ticks[1] + 1,
  }

  clock = clock_of(played.list)
  from = time_on(clock, time.format(played.start + 1m * night.from))
  until = time_on(clock, time.format(played.start + 1m * night.until))
  for fold_above in [none, some(limit)] {
    timeline = Timeline { window: Window { clock, from, until }, fold_above }
    printed = printed_by(timeline, night.lines.map(line => line[..]), mistakes: 0)

    // One night can't tell a dead job from a rare one.
    expect printed.replace(never_runs, "None in this window.") == night.expected(fold_above)
  }
}

// What comes before a drawn expression decides which kind of line it's in.
table Opening | text: Str {
  job         | ""
  six_fields  | "0 13 * * * "
  mistake     | "60 "
  shorthand   | "@hourly "
  at_startup  | "@reboot "
  comment     | "# "
  setting     | "TZ=UTC "
  time_zone   | "CRON_TZ="
}

data FileLine { opening: Opening, fields: DrawnLine, has_return: Bool }
type DrawnFile = List<FileLine> where it.size <= 6

fn FileLine.text(self) -> Text {
  command = if @has_return { " dump\r@daily copy" } else { "" }
  "{@opening.text}{@fields.opened_up().expression()}{command}"
}

test "a line has the same warnings in a timeline as in the explanations" (
  file: DrawnFile,
  fold_above: Limit?,
) {
  input = file.map(line => line.text()).join("\n")
  mistakes = file.count(line => line.opening is :mistake)
  printed = timeline_of(input, "2027-01-06 12:00", "2027-01-06 15:00", mistakes, fold_above)
  expect warnings_in(printed) == warnings_in_explanations(input.lines())

  headings = printed.lines().filter(line => line.starts_with("Line "))
  expect headings.all(heading => headings.count(other => other == heading) == 1)
}
