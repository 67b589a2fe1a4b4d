// Lays out all of a crontab's runs in a window as one timeline.
import io
import ./agenda { Agenda, Entry }
import ./clock { LocalTime, Period }
import ./crontab { Line }
import ./jumps
import ./layout { dated, line_heading, never_runs, print_heading, remarked, row }
import ./report { Report }
import ./schedule { Schedule }
import ./search
import ./tally { Crowd, Runs, Tally, is_busiest, run_count, sums_up }
import ./warnings
import ./window { Slot, Window }
import ./words

pub data Timeline { window: Window, fold_above: Size? }

spec fn Timeline.folds(self, slot: Slot) -> Bool {
  @fold_above is some(limit) and run_count(@window, slot) > limit
}

// Any other job is folded, or has no runs.
fn Timeline.has_entries(self, runs: Runs?) -> Bool {
  count = runs?.count else return false
  if @fold_above is some(limit) { count <= limit } else { true }
}

fn Timeline.heading(self) -> Text {
  title = "Runs after {dated(@window.from)}, up to {dated(@window.until)}"
  layout.heading(title, @window.clock, @window.from)
}

// It explains the lines that aren't valid jobs.
fn Timeline.report(self) -> Report {
  Report { clock: @window.clock, start: @window.from, run_count: 0 }
}

// Passes the timeline to `add`, a row at a time. Returns the number of lines that have mistakes.
pub fn Timeline.print(self, lines: [Str], add: fn([u8]) fails io.Error) -> Int {
  // Each entry for a job is a real run in the window, and isn't also counted in a folded job.
  claim before print_run(entry: entry) {
    entry.line < lines.size
      and @window.is_run(slot_of(lines[entry.line]), entry.time)
      and not @folds(slot_of(lines[entry.line]))
  }

  // It comes after those above it, so none is shown twice.
  claim before print_run(entry: entry) {
    every print_run(entry: above) returned _ { above.precedes(entry.line, entry.time.instant()) }
  }

  // A job gets at most one row in place of its entries, which has its true count, first and last.
  claim before print_summary(line: line, runs: runs) {
    line < lines.size
      and sums_up(@window, slot_of(lines[line]), runs)
      and (runs is none or @folds(slot_of(lines[line])))
      and every print_summary(line: above) returned _ { above < line }
  }

  // No run is left out.
  claim if succeeds {
    every line in 0..lines.size {
      every instant: Int {
        if @window.has_run(slot_of(lines[line]), instant) {
          if @folds(slot_of(lines[line])) {
            has_printed_summary(line)
          } else {
            has_printed_run(line, instant)
          }
        }
      }
    }
  }

  // The totals are those of every run, whatever is folded.
  claim if succeeds { print_totals.calls.size == 1 }
  claim before print_totals(total, busiest, _) {
    total == lines.map(slot_of).sum(slot => run_count(@window, slot))
      and is_busiest(@window, lines.map(slot_of), busiest)
  }

  // Any line but a valid job is explained as usual, whatever was wrong with those above it.
  claim if succeeds {
    every line in 0..lines.size {
      slot_of(lines[line]) is not none or has_explained(line, lines[line])
    }
  }

  claim if succeeds { (result > 0) == (Report.explain returned false) }

  slots = lines.map(slot_of)
  tally = Tally.of(@window, slots)
  add(@heading())
  mistakes = @print_other_lines(lines, slots, tally, add)
  @print_entries(lines, slots, tally, add)
  print_totals(tally.total, tally.busiest, add)
  mistakes
}

spec fn has_printed_summary(line: Int) -> Bool {
  any print_summary(line: printed) returned _ { printed == line }
}

spec fn has_printed_run(line: Int, instant: Int) -> Bool {
  any print_run(entry: entry) returned _ { entry.line == line and entry.time.instant() == instant }
}

spec fn has_explained(line: Int, text: Str) -> Bool {
  any Report.explain(_, line_number, explained, _) returned _ {
    line_number == line + 1 and explained == text
  }
}

fn slot_of(text: Str) -> Slot {
  // These are the schedules whose runs the explanations list.
  claim if Line.parse(text) is :job(job) and Schedule.parse(job.expression) returns schedule {
    result is some(held) and identical(held.value, schedule)
  } else {
    result is none
  }

  :job(job) = Line.parse(text) else return none
  Frozen.of(Schedule.parse(job.expression) catch _ { return none })
}

// Prints the lines that have warnings or get no entry, and returns how many of them have mistakes.
fn Timeline.print_other_lines(
  self,
  lines: [Str],
  slots: [Slot],
  tally: Tally,
  add: fn([u8]) fails io.Error,
) -> Int {
  proved require slots.size == lines.size and tally.runs.size == lines.size
  proved require every line in 0..lines.size {
    slots[line] is none or Line.parse(lines[line]) is :job(_)
  }

  var mistakes = 0
  report = @report()
  for line, text in lines {
    invariant mistakes >= 0 and (mistakes > 0) == (Report.explain returned false)
    invariant every above in 0..line {
      if slots[above] is none {
        has_explained(above, lines[above])
      } else {
        @has_entries(tally.runs[above]) or has_printed_summary(above)
      }
    }

    if slots[line] is some(schedule) and Line.parse(text) is :job(job) {
      warned = warnings.about_text(text) + warnings.about(schedule, job.command)
      if not @has_entries(tally.runs[line]) {
        print_summary(line, text, warned, schedule, tally.runs[line], add)
      } else if not warned.is_empty() {
        print_heading(line + 1, text, warned, add)
      }
    } else if not report.explain(line + 1, text, add) {
      mistakes += 1
    }
  }

  mistakes
}

fn print_summary(
  line: Size,
  text: Str,
  warned: [Text],
  schedule: Schedule,
  runs: Runs?,
  add: fn([u8]) fails io.Error,
) {
  summary = match runs {
    some(folded) => "{folded.count} in all, from {dated(folded.first)} to {dated(folded.last)}"
    none => if search.can_fire(schedule) { "None in this window." } else { never_runs }
  }

  print_heading(line + 1, text, warned, add)
  add(row("Runs", summary))
}

fn Timeline.print_entries(
  self,
  lines: [Str],
  slots: [Slot],
  tally: Tally,
  add: fn([u8]) fails io.Error,
) {
  proved require slots.size == lines.size and tally.runs.size == lines.size

  shown = List.filled_by(slots.size, line => if @has_entries(tally.runs[line]) {
    slots[line]
  } else {
    none
  })

  spec unfolded = shown
  var agenda = Agenda(@window, shown), margin = Margin {}
  periods = @window.periods()
  for at, period in periods {
    invariant agenda.window == @window
      and identical(agenda.slots, unfolded)
      and has_printed_all_but(agenda)
    invariant at == 0 or every line: Int, instant: Int {
      if agenda.holds(line, instant) { instant >= periods[at - 1].end }
    }

    if period.begins_with_jump() and period.start > @window.from.instant() {
      time = LocalTime { reading: period.jumped_to(), offset: period.offset }
      add("{margin.next(time)}  Clock: {jumps.jump_text(period)}.{no_make_up(period, slots)}\n")
    }

    while agenda.pop_before(period.end) is some(entry) {
      invariant agenda.window == @window
        and identical(agenda.slots, unfolded)
        and has_printed_all_but(agenda)

      schedule = slots[entry.line] else panic("only a job has runs")
      print_run(
        edit margin,
        entry,
        lines[entry.line],
        jumps.remark(schedule, @window.clock, entry.time),
        add,
      )
    }
  }
}

// Every run is either printed or still on the agenda, and the printed ones come first.
spec fn has_printed_all_but(agenda: Agenda) -> Bool {
  every line in 0..agenda.slots.size {
    every instant: Int {
      if agenda.holds(line, instant) {
        every print_run(entry: above) returned _ { above.precedes(line, instant) }
      } else {
        not agenda.window.has_run(agenda.slots[line], instant) or has_printed_run(line, instant)
      }
    }
  }
}

fn print_run(
  edit margin: Margin,
  entry: Entry,
  text: Str,
  remark: Text?,
  add: fn([u8]) fails io.Error,
) {
  add("{margin.next(entry.time)}  {remarked(line_heading(entry.line + 1, text), remark)}\n")
}

fn no_make_up(period: Period, slots: [Slot]) -> Text {
  var losers = List<Size>()
  for line, slot in slots {
    if slot is some(schedule) and jumps.loses_a_run(schedule, period) { losers.push(line) }
  }

  if losers.is_empty() { "" } else { " No make-up for {named_lines(losers)}." }
}

fn print_totals(total: i128, busiest: Crowd?, add: fn([u8]) fails io.Error) {
  add("\nRuns in all: {total}\n")
  if busiest is some(crowd) {
    add("Busiest minute: {dated(crowd.time)}, with {named_lines(crowd.lines)}\n")
  }
}

// Positions count from 0, and line numbers from 1.
fn named_lines(positions: [Size]) -> Text {
  require positions.size > 0

  noun = if positions.size == 1 { "line" } else { "lines" }
  "{noun} {words.listed(positions.map(position => "{position + 1}"))}"
}

// The column of times, to the left of the entries.
type Margin { latest: LocalTime? = none }

const no_time = " ".repeat("Sun 2027-03-14 03:00 -04:00".size)

// Only the first entry of a minute shows its time, and the first of all follows a blank line.
fn Margin.next(edit self, time: LocalTime) -> Text {
  match replace(edit @latest, time) {
    none => "\n{dated(time)}"
    some(above) => if above == time { no_time } else { dated(time) }
  }
}
