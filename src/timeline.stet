// Lays out all of a crontab's runs in a window as one timeline.
import io
import ./agenda { Agenda }
import ./clock { LocalTime, Period }
import ./crontab { Line }
import ./jumps
import ./report { Report, dated, line_heading, never_runs, remarked, row }
import ./schedule { Schedule }
import ./search
import ./window { Window }
import ./words

pub data Timeline { window: Window }

data Job { line_number: Int, heading: Text, schedule: Schedule }

// Passes the timeline to `add`, a row at a time. Returns the number of lines that have mistakes.
pub fn Timeline.print(self, lines: [Str], add: fn([u8]) fails io.Error) -> Int {
  add("Runs after {dated(@window.from)}, up to {dated(@window.until)}\n")

  var mistakes = 0, jobs = List<Job>(), shown = List<Job>()
  report = Report { clock: @window.clock, start: @window.from, run_count: 0 }
  for index, text in lines {
    line_number = index + 1

    // Anything but a valid job is shown just as in the explanations.
    schedule = schedule_of(text) else {
      if not report.explain(line_number, text, add) { mistakes += 1 }
      continue
    }

    job = Job { line_number, heading: line_heading(line_number, text), schedule }
    jobs.push(job)
    if @window.first_run(schedule) is not none {
      shown.push(job)
    } else {
      add("\n{job.heading}\n")
      add(row("Runs", if search.can_fire(schedule) { "None in this window." } else { never_runs }))
    }
  }

  @print_entries(jobs, shown, add)
  mistakes
}

fn schedule_of(text: Str) -> Schedule? {
  :job(job) = Line.parse(text) else return none
  Schedule.parse(job.expression) catch _ { return none }
}

fn Timeline.print_entries(self, jobs: [Job], shown: [Job], add: fn([u8]) fails io.Error) {
  var agenda = Agenda(@window, shown.map(job => job.schedule)), margin = Margin {}
  for period in @window.periods() {
    if period.begins_with_jump() and period.start > @window.from.instant() {
      time = LocalTime { reading: period.jumped_to(), offset: period.offset }
      add("{margin.next(time)}  Clock: {jumps.jump_text(period)}.{no_make_up(period, jobs)}\n")
    }

    while agenda.pop_before(period.end) is some(entry) {
      job = shown[entry.job]
      remark = jumps.remark(job.schedule, @window.clock, entry.time)
      add("{margin.next(entry.time)}  {remarked(job.heading, remark)}\n")
    }
  }
}

fn no_make_up(period: Period, jobs: [Job]) -> Text {
  losers = jobs.filter_map(job => if jumps.loses_a_run(job.schedule, period) {
    job.line_number
  } else {
    none
  })

  if losers.is_empty() { "" } else { " No make-up for {named_lines(losers)}." }
}

fn named_lines(numbers: [Int]) -> Text {
  require numbers.size > 0

  noun = if numbers.size == 1 { "line" } else { "lines" }
  "{noun} {words.listed(numbers.map(number => "{number}"))}"
}

// The column of times, to the left of the entries.
type Margin { latest: LocalTime? = none }

const no_time = " ".repeat("Sun 2027-03-14 03:00 -04:00".size)

// Only the first entry of a minute shows its time, and the first of all follows a blank line.
fn Margin.next(edit self, time: LocalTime) -> Text {
  match replace(edit @latest, time) {
    none => "\n{dated(time)}"
    some(above) => if above == time { no_time } else { dated(time) }
  }
}
