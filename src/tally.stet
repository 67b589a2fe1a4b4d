// Counts the runs in a window, for each line and for each minute. It knows nothing of folding.
import ./clock { LocalTime }
import ./crontab { Line }
import ./window { Slot, Window }

// How many runs a job has in the window, and when they begin and end.
pub data Summary { count: Int, first: LocalTime, last: LocalTime }

// A long timeline waits on memory. So the line is a cheap copy and not a borrow, and the summary is
// behind a pointer, which is none if the line has no runs in the window.
pub data CountedLine { line: Line, runs: Frozen<Summary>? }

pub fn CountedLine.summary(self) -> Summary? { @runs?.value }

// The lines whose jobs start at one time. Their positions count from 0.
pub data Crowd { time: LocalTime, positions: List<Size> } where positions.size >= 2

pub data Tally {
  lines: List<CountedLine>,
  total: i128,
  busiest: Crowd?,  // none if no two jobs start together
}

// How many runs the line has in the window, before `end`.
spec fn runs_before(window: Window, slot: Slot, end: Int) -> Int {
  range_list(window.first_instant(), end).count(instant => window.has_run(slot, instant))
}

pub spec fn run_count(window: Window, slot: Slot) -> Int {
  runs_before(window, slot, window.until.instant() + 1)
}

spec fn starts_at(window: Window, lines: [Line], instant: Int) -> Int {
  lines.count(line => window.has_run(line.schedule(), instant))
}

pub spec fn sums_up(window: Window, slot: Slot, summary: Summary?) -> Bool {
  if summary is some(found) {
    found.count == run_count(window, slot)
      and window.is_run(slot, found.first)
      and window.is_run(slot, found.last)
      and every instant: Int {
        if window.has_run(slot, instant) {
          found.first.instant() <= instant <= found.last.instant()
        }
      }
  } else {
    run_count(window, slot) == 0 and every instant: Int { not window.has_run(slot, instant) }
  }
}

pub spec fn is_busiest(window: Window, lines: [Line], busiest: Crowd?) -> Bool {
  crowd = busiest else return every instant: Int { starts_at(window, lines, instant) < 2 }
  (chosen, most) = (crowd.time.instant(), crowd.positions.size)
  window.clock.shows(chosen, crowd.time.reading)
    and most == starts_at(window, lines, chosen)
    and (every position: Size {
      crowd.positions.has(position)
        == (position < lines.size and window.has_run(lines[position].schedule(), chosen))
    })
    and (every instant: Int { starts_at(window, lines, instant) <= most })
    and every instant: Int {
      if instant < chosen { starts_at(window, lines, instant) < most }
    }
}

pub fn Tally.of(window: Window, lines: [Line]) -> Tally {
  claim result.lines.size == lines.size
  claim every position in 0..lines.size {
    identical(result.lines[position].line, lines[position])
      and sums_up(window, lines[position].schedule(), result.lines[position].summary())
  }

  claim result.total == lines.sum(line => run_count(window, line.schedule()))
  claim is_busiest(window, lines, result.busiest)

  var counted = List<CountedLine>(), total: i128 = 0, starts = List.filled(window.minutes(), 0)
  counted.reserve(lines.size)
  for position, line in lines {
    // The prover finds this by itself, but it's why `busiest` can rely on `starts`.
    invariant are_starts(window, lines[..position], starts)

    summary = count_runs(window, line.schedule(), edit starts)
    total += summary?.count else 0
    counted.push(CountedLine { line, runs: summary.map(found => Frozen.of(found)) })
  }

  Tally { lines: counted, total, busiest: busiest(window, lines, starts) }
}

// `starts` says how many jobs start in each minute of the window.
spec fn are_starts(window: Window, lines: [Line], starts: [Int]) -> Bool {
  starts.size == window.minutes() and every minute in 0..starts.size {
    starts[minute] == starts_at(window, lines, window.first_instant() + minute)
  }
}

// Also adds each run to `starts`, which has a count for each minute of the window.
fn count_runs(window: Window, slot: Slot, edit starts: [Int]) -> Summary? {
  require starts.size == window.minutes()

  claim terminates
  claim sums_up(window, slot, result)
  claim every minute in 0..starts.size {
    starts[minute]
      == (old starts)[minute] + Int(window.has_run(slot, window.first_instant() + minute))
  }

  var summary: Summary? = none, after = window.from.instant()
  while window.run_after(slot, after) is some(run) {
    invariant (summary?.count else 0) == runs_before(window, slot, after + 1)
    invariant if summary is some(found) {
      window.is_run(slot, found.first)
        and window.is_run(slot, found.last)
        and found.last.instant() == after
        and every instant: Int {
          if window.has_run(slot, instant) { found.first.instant() <= instant }
        }
    } else {
      after == window.from.instant()
    }

    invariant every minute in 0..starts.size {
      starts[minute]
        == (old starts)[minute] + Int(
          window.first_instant() + minute <= after
            and window.has_run(slot, window.first_instant() + minute)
        )
    }

    decreases window.until.instant() - after

    proof no_runs_between(window, slot, after + 1, run.instant())
    starts[run.instant() - window.first_instant()] += 1
    summary = Summary {
      count: (summary?.count else 0) + 1,
      first: summary?.first else run,
      last: run,
    }

    after = run.instant()
  }

  proof no_runs_between(window, slot, after + 1, window.until.instant() + 1)
  summary
}

proof fn no_runs_between(window: Window, slot: Slot, from: Int, end: Int) {
  require window.first_instant() <= from <= end
  require every instant in from..end { not window.has_run(slot, instant) }
  decreases end - from

  claim runs_before(window, slot, end) == runs_before(window, slot, from)
  claim runs_before(window, slot, end + 1)
    == runs_before(window, slot, from) + Int(window.has_run(slot, end))

  if from < end { no_runs_between(window, slot, from, end - 1) }
}

fn busiest(window: Window, lines: [Line], starts: [Int]) -> Crowd? {
  proved require are_starts(window, lines, starts)

  claim is_busiest(window, lines, result)

  most = try starts.max()
  if most < 2 { return none }
  instant = window.first_instant() + try starts.find(most)
  var positions = List<Size>()
  for position, line in lines {
    invariant positions.size == starts_at(window, lines[..position], instant)
    invariant every other: Size {
      positions.has(other)
        == (other < position and window.has_run(lines[other].schedule(), instant))
    }

    if window.run_after(line.schedule(), instant - 1)?.instant() == instant {
      positions.push(position)
    }
  }

  Crowd {
    time: window.clock.time_at(instant) else panic("jobs only run within the calendar"),
    positions,
  }
}
