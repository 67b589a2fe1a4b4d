// The stretch of time that a timeline covers.
import ./calendar { minutes_per_day }
import ./clock { Clock, LocalTime, Period }
import ./runs
import ./schedule { Schedule }

const max_minutes = 366 * minutes_per_day

// It's after `from`, up to and including `until`.
pub data Window { clock: Clock, from: LocalTime, until: LocalTime } where is_allowed(from, until)

pub fn is_allowed(from: LocalTime, until: LocalTime) -> Bool {
  1 <= until.instant() - from.instant() <= max_minutes
}

// The clock's periods that overlap the window, or hold its `from`.
pub fn Window.periods(self) -> [Period] {
  @clock.periods[@clock.period_index(@from.instant())..=@clock.period_index(@until.instant())]
}

pub fn Window.first_run(self, schedule: Schedule) -> LocalTime? { @run_after(schedule, @from) }

pub fn Window.run_after(self, schedule: Schedule, time: LocalTime) -> LocalTime? {
  runs.next_run(schedule, @clock, time.instant(), @until.instant() + 1)
}
