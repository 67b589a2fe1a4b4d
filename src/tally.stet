// Counts the runs in a window, for each line and for each minute. It knows nothing of folding.
import ./clock { LocalTime }
import ./window { Slot, Window }

pub data Runs { count: Int, first: LocalTime, last: LocalTime }

// The positions of the lines whose jobs start at one time.
pub data Crowd { time: LocalTime, lines: List<Size> }

pub data Tally {
  runs: List<Runs?>,  // for each line, or none if it has no runs
  total: Int,
  busiest: Crowd?,  // none if no two jobs start together
}

pub fn Tally.of(window: Window, slots: [Slot]) -> Tally {
  var runs = List<Runs?>(), starts = List.filled(window.minutes(), 0)
  for slot in slots { runs.push(count_runs(window, slot, edit starts)) }

  Tally { runs, total: starts.sum(), busiest: busiest(window, slots, starts) }
}

// Also adds the runs to `starts`, which says how many jobs start in each minute of the window.
fn count_runs(window: Window, slot: Slot, edit starts: [Int]) -> Runs? {
  require starts.size == window.minutes()

  first = try window.run_after(slot, window.from.instant())
  var runs = Runs { count: 1, first, last: first }
  loop {
    starts[runs.last.instant() - window.first_instant()] += 1
    runs.last = window.run_after(slot, runs.last.instant()) else return runs
    runs.count += 1
  }
}

fn busiest(window: Window, slots: [Slot], starts: [Int]) -> Crowd? {
  require starts.size == window.minutes()

  most = try starts.max()
  if most < 2 { return none }
  instant = window.first_instant() + try starts.find(most)
  var lines = List<Size>()
  for line, slot in slots {
    if window.run_after(slot, instant - 1)?.instant() == instant { lines.push(line) }
  }

  Crowd {
    time: window.clock.time_at(instant) else panic("jobs only run within the calendar"),
    lines,
  }
}
