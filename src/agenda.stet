// Merges the runs of many jobs. It holds only the next run of each, however long the window is.
import ./clock { Instant, LocalTime }
import ./schedule { Schedule }
import ./window { Window }

// `job` is a position in the agenda's schedules.
pub data Entry { job: Size, time: LocalTime }

pub type Agenda { window: Window, schedules: List<Schedule>, next: Heap<Entry> }

fn comes_before(a: Entry, b: Entry) -> Bool {
  (a.time.instant(), a.job) < (b.time.instant(), b.job)
}

pub fn Agenda.new(window: Window, take schedules: List<Schedule>) -> Agenda {
  var next = Heap<Entry>()
  for job, schedule in schedules {
    if window.first_run(schedule) is some(time) { next.push(Entry { job, time }, comes_before) }
  }

  Agenda { window, schedules, next }
}

// Removes the earliest run that's left, if it's before `end`. In a minute, the jobs keep their
// order.
pub fn Agenda.pop_before(edit self, end: Instant) -> Entry? {
  if (try @next.peek()).time.instant() >= end { return none }
  entry = try @next.pop(comes_before)
  if @window.run_after(@schedules[entry.job], entry.time) is some(time) {
    @next.push(Entry { ..entry, time }, comes_before)
  }

  entry
}
