// The view for --until, which shows all of a crontab's runs in a window as one timeline.
import io
import ./agenda { Agenda, Entry }
import ./clock { LocalTime, Period }
import ./crontab { Line }
import ./jumps
import ./layout { dated, line_heading, never_runs, print_heading, print_non_job, remarked, row }
import ./schedule { Schedule }
import ./search
import ./tally { CountedLine, Crowd, Summary, Tally, is_busiest, run_count, sums_up }
import ./warnings
import ./window { Slot, Window }
import ./words

pub data Timeline { window: Window, fold_above: Size? }

spec fn Timeline.folds(self, slot: Slot) -> Bool {
  @fold_above is some(limit) and run_count(@window, slot) > limit
}

// Any other job is folded, or has no runs.
fn Timeline.has_entries(self, counted: CountedLine) -> Bool {
  count = counted.summary()?.count else return false
  if @fold_above is some(limit) { count <= limit } else { true }
}

fn Timeline.heading(self) -> Text {
  title = "Runs after {dated(@window.from)}, up to {dated(@window.until)}"
  layout.heading(title, @window.clock, @window.from)
}

// Passes the timeline to `add`, a row at a time.
pub fn Timeline.print(self, lines: [Line], add: fn([u8]) fails io.Error) {
  // Each entry for a job is a real run in the window, and isn't also counted in a folded job.
  claim before print_run(entry: entry) {
    entry.position < lines.size
      and @window.is_run(lines[entry.position].schedule(), entry.time)
      and not @folds(lines[entry.position].schedule())
  }

  // It comes after those above it, so none is shown twice.
  claim before print_run(entry: entry) {
    every print_run(entry: above) returned _ {
      above.precedes(entry.position, entry.time.instant())
    }
  }

  // A job gets at most one row in place of its entries, which has its true count, first and last.
  claim before print_summary(position: position, summary: summary) {
    position < lines.size
      and sums_up(@window, lines[position].schedule(), summary)
      and (summary is none or @folds(lines[position].schedule()))
      and every print_summary(position: above) returned _ { above < position }
  }

  // No run is left out.
  claim if succeeds {
    every position in 0..lines.size {
      every instant: Int {
        if @window.has_run(lines[position].schedule(), instant) {
          if @folds(lines[position].schedule()) {
            has_printed_summary(position)
          } else {
            has_printed_run(position, instant)
          }
        }
      }
    }
  }

  // The totals are those of every run, whatever is folded.
  claim if succeeds { print_totals.calls.size == 1 }
  claim before print_totals(total, busiest, _) {
    total == lines.sum(line => run_count(@window, line.schedule()))
      and is_busiest(@window, lines, busiest)
  }

  // Any line but a job is explained as usual, whatever was wrong with those above it.
  claim if succeeds {
    every position in 0..lines.size {
      lines[position].kind is :job(_) or has_explained(position, lines[position])
    }
  }

  tally = Tally.of(@window, lines)
  add(@heading())
  @print_other_lines(tally.lines, add)
  @print_entries(tally.lines, add)
  print_totals(tally.total, tally.busiest, add)
}

spec fn has_printed_summary(position: Int) -> Bool {
  any print_summary(position: printed) returned _ { printed == position }
}

spec fn has_printed_run(position: Int, instant: Int) -> Bool {
  any print_run(entry: entry) returned _ {
    entry.position == position and entry.time.instant() == instant
  }
}

spec fn has_explained(position: Int, line: Line) -> Bool {
  any print_non_job(line_number, explained, _) returned _ {
    line_number == position + 1 and explained == line
  }
}

// Prints the lines that have warnings or get no entry.
fn Timeline.print_other_lines(self, lines: [CountedLine], add: fn([u8]) fails io.Error) {
  for position, counted in lines {
    invariant every above in 0..position {
      if lines[above].line.kind is :job(_) {
        @has_entries(lines[above]) or has_printed_summary(above)
      } else {
        has_explained(above, lines[above].line)
      }
    }

    line = counted.line
    if line.kind is :job(job) {
      warned = warnings.about_line(line).all()
      if not @has_entries(counted) {
        print_summary(position, line, warned, job.schedule, counted.summary(), add)
      } else if not warned.is_empty() {
        print_heading(position + 1, line, warned, add)
      }
    } else {
      print_non_job(position + 1, line, add)
    }
  }
}

fn print_summary(
  position: Size,
  line: Line,
  warned: [Text],
  schedule: Schedule,
  summary: Summary?,
  add: fn([u8]) fails io.Error,
) {
  said = match summary {
    some(folded) => "{folded.count} in all, from {dated(folded.first)} to {dated(folded.last)}"
    none => if search.can_fire(schedule) { "None in this window." } else { never_runs }
  }

  print_heading(position + 1, line, warned, add)
  add(row("Runs", said))
}

fn Timeline.print_entries(self, lines: [CountedLine], add: fn([u8]) fails io.Error) {
  shown = lines.map(counted => if @has_entries(counted) { counted.line.schedule() } else { none })

  // The agenda takes `shown`, so the proof keeps it under another name.
  spec unfolded = shown
  var agenda = Agenda(@window, shown), margin = Margin {}
  periods = @window.periods()
  for at, period in periods {
    invariant agenda.window == @window
      and identical(agenda.slots, unfolded)
      and has_printed_all_but(agenda)
    invariant at == 0 or every position: Int, instant: Int {
      if agenda.holds(position, instant) { instant >= periods[at - 1].end }
    }

    if period.begins_with_jump() and period.start > @window.from.instant() {
      time = LocalTime { reading: period.jumped_to(), offset: period.offset }
      add("{margin.next(time)}  Clock: {jumps.jump_text(period)}.{no_make_up(period, lines)}\n")
    }

    while agenda.pop_before(period.end) is some(entry) {
      invariant agenda.window == @window
        and identical(agenda.slots, unfolded)
        and has_printed_all_but(agenda)

      schedule = agenda.slots[entry.position] else panic("only a job has runs")
      remark = jumps.remark(schedule, @window.clock, entry.time)
      print_run(edit margin, entry, lines[entry.position].line, remark, add)
    }
  }
}

// Every run is either printed or still on the agenda, and the printed ones come first.
spec fn has_printed_all_but(agenda: Agenda) -> Bool {
  every position in 0..agenda.slots.size {
    every instant: Int {
      if agenda.holds(position, instant) {
        every print_run(entry: above) returned _ { above.precedes(position, instant) }
      } else {
        not agenda.window.has_run(agenda.slots[position], instant)
          or has_printed_run(position, instant)
      }
    }
  }
}

fn print_run(
  edit margin: Margin,
  entry: Entry,
  line: Line,
  remark: Text?,
  add: fn([u8]) fails io.Error,
) {
  add("{margin.next(entry.time)}  {remarked(line_heading(entry.position + 1, line), remark)}\n")
}

fn no_make_up(period: Period, lines: [CountedLine]) -> Text {
  var losers = List<Size>()
  for position, counted in lines {
    if counted.line.kind is :job(job) and jumps.loses_a_run(job.schedule, period) {
      losers.push(position)
    }
  }

  if losers.is_empty() { "" } else { " No make-up for {named_lines(losers)}." }
}

fn print_totals(total: i128, busiest: Crowd?, add: fn([u8]) fails io.Error) {
  add("\nRuns in all: {total}\n")
  if busiest is some(crowd) {
    add("Busiest minute: {dated(crowd.time)}, with {named_lines(crowd.positions)}\n")
  }
}

// Positions count from 0, and line numbers from 1.
fn named_lines(positions: [Size]) -> Text {
  require positions.size > 0

  noun = if positions.size == 1 { "line" } else { "lines" }
  "{noun} {words.listed(positions.map(position => "{position + 1}"))}"
}

// The column of times, to the left of the entries.
type Margin { latest: LocalTime? = none }

const no_time = " ".repeat("Sun 2027-03-14 03:00 -04:00".size)

// Only the first entry of a minute shows its time, and the first of all follows a blank line.
fn Margin.next(edit self, time: LocalTime) -> Text {
  match replace(edit @latest, time) {
    none => "\n{dated(time)}"
    some(above) => if above == time { no_time } else { dated(time) }
  }
}
