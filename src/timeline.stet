// Lays out all of a crontab's runs in a window as one timeline.
import io
import ./crontab { Line }
import ./report { Report, dated, line_heading, never_runs, row }
import ./schedule { Schedule }
import ./search
import ./window { Window }

pub data Timeline { window: Window }

// Passes the timeline to `add`, a row at a time. Returns the number of lines that have mistakes.
pub fn Timeline.print(self, lines: [Str], add: fn([u8]) fails io.Error) -> Int {
  add("Runs after {dated(@window.from)}, up to {dated(@window.until)}\n")

  var mistakes = 0
  report = Report { clock: @window.clock, start: @window.from, run_count: 0 }
  for index, text in lines {
    // Anything but a valid job is shown just as in the explanations.
    schedule = schedule_of(text) else {
      if not report.explain(index + 1, text, add) { mistakes += 1 }
      continue
    }

    if @window.first_run(schedule) is none {
      add("\n{line_heading(index + 1, text)}\n")
      add(row("Runs", if search.can_fire(schedule) { "None in this window." } else { never_runs }))
    }
  }

  mistakes
}

fn schedule_of(text: Str) -> Schedule? {
  :job(job) = Line.parse(text) else return none
  Schedule.parse(job.expression) catch _ { return none }
}
