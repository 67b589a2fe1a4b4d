// Clocks and times that several modules' tests use.
import time { Date }
import ./calendar { Reading }
import ./clock { Clock, LocalTime }
import ./runs { next_run }
import ./schedule { Schedule }
import ./search
import ./timestamp

pub const new_york_changes = """
  # New York
  2027-03-14 02:00 -05:00 to -04:00

  2027-11-07T02:00-04:00  to  -05:00  # back again
  """

pub fn clock_of(changes: Str) -> Clock { Clock.parse(changes) else panic("no changes") }

pub fn time_on(clock: Clock, text: Str) -> LocalTime {
  clock.locate(timestamp.parse(text) else panic("not a time"))
}

pub fn new_year(year: Int) -> Reading { calendar.midnight_of(Date { year, month: 1, day: 1 }) }

// Every run from `start` up to `end`, on a clock that stays at UTC.
pub fn runs_between(expression: Str, start: Reading, end: Reading) -> List<Reading> {
  (schedule, clock) = (Schedule.parse(expression), Clock.steady(0))
  if not search.can_fire(schedule) { return [] }
  var found = List<Reading>(), after = start - 1
  while next_run(schedule, clock, after) is some(run) and run.reading < end {
    found.push(run.reading)
    after = run.instant()
  }

  found
}
