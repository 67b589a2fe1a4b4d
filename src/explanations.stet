// The usual view, which explains each line of a crontab in turn.
import io
import ./clock { Clock, LocalTime }
import ./compact
import ./crontab { Job, Line }
import ./english
import ./jumps
import ./layout { dated, never_runs, print_heading, print_non_job, print_warnings, remarked, row }
import ./runs
import ./schedule { Schedule }
import ./search
import ./warnings

pub data Explanations { clock: Clock, start: LocalTime, runs_to_list: Size }

pub fn Explanations.heading(self) -> Text {
  layout.heading("Runs after {dated(@start)}", @clock, @start)
}

// Passes the line's explanation to `add`, a row at a time.
pub fn Explanations.explain(self, line_number: Int, line: Line, add: fn([u8]) fails io.Error) {
  // A job gets its one explanation.
  claim if succeeds and line.kind is :job(job) {
    Explanations.explain_job.calls.size == 1
      and any Explanations.explain_job(view, explained, _, _) returned _ {
        view == self and explained == job
      }
  }

  // Nothing but a job gets runs, even if it looks like one.
  claim if line.kind is not :job(_) { print_run never called }

  if line.kind is :job(job) {
    warned = warnings.about_line(line)
    print_heading(line_number, line, warned.about_text, add)
    @explain_job(job, warned.about_content, add)
  } else {
    print_non_job(line_number, line, add)
  }
}

fn Explanations.explain_job(self, job: Job, warned: [Text], add: fn([u8]) fails io.Error) {
  // The rewrite that's printed is this job's own.
  claim if succeeds { print_rewrite returned _ }
  claim before print_rewrite(text, _) {
    Schedule.parse(crontab.five_fields(text)) returns printed
      and compact.run_alike(printed, job.schedule)
      and compact.adds_no_step_warning(printed, job.schedule)
  }

  claim before print_rewrite(text, _) { compact.is_no_longer(text, job.expression) }

  // Each run that's printed really happens after the start, and has the time that the clock shows.
  claim before print_run(run: run) {
    @is_coming_run(job.schedule, run.instant()) and @clock.shows(run.instant(), run.reading)
  }

  // It's later than those above it, and every run before it has been printed.
  claim before print_run(run: run) {
    every print_run(run: above) returned _ { above.instant() < run.instant() }
  }

  claim before print_run(run: run) { @has_printed_runs_before(job.schedule, run.instant()) }

  // As many are printed as were asked for, unless that's more than there are.
  claim print_run.calls.size <= @runs_to_list
  claim if succeeds {
    print_run.calls.size == @runs_to_list
      or @has_printed_runs_before(job.schedule, clock.last_instant)
  }

  schedule = job.schedule
  add(row("Means", english.describe(schedule)))
  rewritten = compact.rewrite(job.expression) catch _ { panic("a job's expression can be read") }
  print_rewrite(rewritten, add)
  print_warnings(warned, add)
  if search.can_fire(schedule) {
    @list_runs(schedule, add)
    for effect in jumps.effects(schedule, @clock, @start.instant()) { add(row("Clock", effect)) }
  } else {
    add(row("Runs", never_runs))
  }
}

spec fn Explanations.is_coming_run(self, schedule: Schedule, instant: Int) -> Bool {
  instant > @start.instant() and runs.runs_at(schedule, @clock, instant)
}

spec fn Explanations.has_printed_runs_before(self, schedule: Schedule, end: Int) -> Bool {
  every instant in @start.instant() + 1..end {
    if runs.runs_at(schedule, @clock, instant) {
      any print_run(run: run) returned _ { run.instant() == instant }
    }
  }
}

fn Explanations.list_runs(self, schedule: Schedule, add: fn([u8]) fails io.Error) {
  var latest = @start
  for index in 0..@runs_to_list {
    invariant print_run.calls.size == index and latest.instant() >= @start.instant()
    invariant every print_run(run: above) returned _ { above.instant() <= latest.instant() }
    invariant @has_printed_runs_before(schedule, latest.instant() + 1)

    label = if index == 0 { "Runs" } else { "" }
    latest = runs.next_run(schedule, @clock, latest.instant()) else {
      add(row(label, "No more before the year 10000."))
      return
    }

    print_run(label, latest, jumps.remark(schedule, @clock, latest), add)
  }
}

// These two are functions of their own so that the claims can speak of their calls.
fn print_rewrite(text: Str, add: fn([u8]) fails io.Error) { add(row("Compact", text)) }

fn print_run(label: Str, run: LocalTime, remark: Text?, add: fn([u8]) fails io.Error) {
  add(row(label, remarked(dated(run), remark)))
}
