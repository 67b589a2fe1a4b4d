// Lays out all of a crontab's runs in a window as one timeline.
import io
import ./agenda { Agenda }
import ./clock { LocalTime, Period }
import ./crontab { Line }
import ./jumps
import ./report { Report, dated, line_heading, never_runs, remarked, row }
import ./schedule { Schedule }
import ./search
import ./tally { Crowd, Runs, Tally }
import ./window { Slot, Window }
import ./words

pub data Timeline { window: Window, fold_above: Size? }

// Any other job is folded, or has no runs.
fn Timeline.has_entries(self, runs: Runs?) -> Bool {
  count = runs?.count else return false
  if @fold_above is some(limit) { count <= limit } else { true }
}

// Passes the timeline to `add`, a row at a time. Returns the number of lines that have mistakes.
pub fn Timeline.print(self, lines: [Str], add: fn([u8]) fails io.Error) -> Int {
  slots = lines.map(slot_of)
  tally = Tally.of(@window, slots)
  add("Runs after {dated(@window.from)}, up to {dated(@window.until)}\n")

  var mistakes = 0
  report = Report { clock: @window.clock, start: @window.from, run_count: 0 }
  for index, text in lines {
    // Anything but a valid job is shown just as in the explanations.
    schedule = slots[index] else {
      if not report.explain(index + 1, text, add) { mistakes += 1 }
      continue
    }

    if not @has_entries(tally.runs[index]) {
      add("\n{line_heading(index + 1, text)}\n")
      add(row("Runs", summary(schedule, tally.runs[index])))
    }
  }

  @print_entries(lines, slots, tally, add)
  print_totals(tally.total, tally.busiest, add)
  mistakes
}

fn slot_of(text: Str) -> Slot {
  :job(job) = Line.parse(text) else return none
  Frozen.of(Schedule.parse(job.expression) catch _ { return none })
}

fn summary(schedule: Schedule, runs: Runs?) -> Text {
  match runs {
    some(folded) => "{folded.count} in all, from {dated(folded.first)} to {dated(folded.last)}"
    none => if search.can_fire(schedule) { "None in this window." } else { never_runs }
  }
}

fn Timeline.print_entries(
  self,
  lines: [Str],
  slots: [Slot],
  tally: Tally,
  add: fn([u8]) fails io.Error,
) {
  shown = List.filled_by(slots.size, line => if @has_entries(tally.runs[line]) {
    slots[line]
  } else {
    none
  })

  var agenda = Agenda(@window, shown), margin = Margin {}
  for period in @window.periods() {
    if period.begins_with_jump() and period.start > @window.from.instant() {
      time = LocalTime { reading: period.jumped_to(), offset: period.offset }
      add("{margin.next(time)}  Clock: {jumps.jump_text(period)}.{no_make_up(period, slots)}\n")
    }

    while agenda.pop_before(period.end) is some(entry) {
      schedule = slots[entry.line] else panic("only a job has runs")
      heading = line_heading(entry.line + 1, lines[entry.line])
      remark = jumps.remark(schedule, @window.clock, entry.time)
      add("{margin.next(entry.time)}  {remarked(heading, remark)}\n")
    }
  }
}

fn no_make_up(period: Period, slots: [Slot]) -> Text {
  var losers = List<Size>()
  for line, slot in slots {
    if slot is some(schedule) and jumps.loses_a_run(schedule, period) { losers.push(line) }
  }

  if losers.is_empty() { "" } else { " No make-up for {named_lines(losers)}." }
}

fn print_totals(total: i128, busiest: Crowd?, add: fn([u8]) fails io.Error) {
  add("\nRuns in all: {total}\n")
  if busiest is some(crowd) {
    add("Busiest minute: {dated(crowd.time)}, with {named_lines(crowd.lines)}\n")
  }
}

// Positions count from 0, and line numbers from 1.
fn named_lines(positions: [Size]) -> Text {
  require positions.size > 0

  noun = if positions.size == 1 { "line" } else { "lines" }
  "{noun} {words.listed(positions.map(position => "{position + 1}"))}"
}

// The column of times, to the left of the entries.
type Margin { latest: LocalTime? = none }

const no_time = " ".repeat("Sun 2027-03-14 03:00 -04:00".size)

// Only the first entry of a minute shows its time, and the first of all follows a blank line.
fn Margin.next(edit self, time: LocalTime) -> Text {
  match replace(edit @latest, time) {
    none => "\n{dated(time)}"
    some(above) => if above == time { no_time } else { dated(time) }
  }
}
