// Clocks and times that several modules' tests use.
import ./clock { Clock, LocalTime }
import ./timestamp

pub const new_york_changes = """
  # New York
  2027-03-14 02:00 -05:00 to -04:00

  2027-11-07T02:00-04:00  to  -05:00  # back again
  """

pub fn clock_of(changes: Str) -> Clock { Clock.parse(changes) else panic("no changes") }

pub fn time_on(clock: Clock, text: Str) -> LocalTime {
  clock.locate(timestamp.parse(text) else panic("not a time"))
}
