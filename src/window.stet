// The stretch of time that a timeline covers.
import ./calendar { minutes_per_day }
import ./clock { Clock, Instant, LocalTime, Period, last_instant }
import ./runs
import ./schedule { Schedule }

const max_minutes = 366 * minutes_per_day

// What a line of the crontab schedules, which is nothing unless it's a job.
pub type Slot = read Schedule?

// It's after `from`, up to and including `until`.
pub data Window { clock: Clock, from: LocalTime, until: LocalTime } where is_allowed(from, until)

pub fn is_allowed(from: LocalTime, until: LocalTime) -> Bool {
  1 <= until.instant() - from.instant() <= max_minutes
}

pub fn Window.first_instant(self) -> Instant { @from.instant() + 1 }
pub fn Window.minutes(self) -> Size { @until.instant() - @from.instant() }

// The clock's periods that overlap the window, or hold its `from`.
pub fn Window.periods(self) -> [Period] {
  claim result.size > 0 and result[result.size - 1].end > @until.instant()

  proof @clock.periods_are_in_order()
  @clock.periods[@clock.period_index(@from.instant())..=@clock.period_index(@until.instant())]
}

// The explanations would list this run, and it's in the window.
pub spec fn Window.has_run(self, slot: Slot, instant: Int) -> Bool {
  @from.instant() < instant <= @until.instant()
    and slot is some(schedule)
    and runs.runs_at(schedule, @clock, instant)
}

// It also has the time that the clock then shows.
pub spec fn Window.is_run(self, slot: Slot, time: LocalTime) -> Bool {
  @has_run(slot, time.instant()) and @clock.shows(time.instant(), time.reading)
}

pub fn Window.run_after(self, slot: Slot, after: Instant) -> LocalTime? {
  require @from.instant() <= after < last_instant

  claim terminates
  claim if result is some(run) { run.instant() > after and @is_run(slot, run) }
  claim every instant in after + 1..(result?.instant() else last_instant) {
    not @has_run(slot, instant)
  }

  runs.next_run(try slot, @clock, after, @until.instant() + 1)
}
