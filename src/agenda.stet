// Merges the runs of many jobs. It holds only the next run of each, however long the window is.
import ./clock { Instant, LocalTime }
import ./window { Slot, Window }

// `line` is a position in the agenda's slots.
pub data Entry { line: Size, time: LocalTime }

pub type Agenda { window: Window, slots: List<Slot>, next: Heap<Entry> }

fn comes_before(a: Entry, b: Entry) -> Bool {
  (a.time.instant(), a.line) < (b.time.instant(), b.line)
}

pub fn Agenda.new(window: Window, take slots: List<Slot>) -> Agenda {
  var next = Heap<Entry>()
  for line, slot in slots {
    if window.run_after(slot, window.from.instant()) is some(time) {
      next.push(Entry { line, time }, comes_before)
    }
  }

  Agenda { window, slots, next }
}

// Removes the earliest run that's left, if it's before `end`. In a minute, the jobs keep their
// order.
pub fn Agenda.pop_before(edit self, end: Instant) -> Entry? {
  if (try @next.peek()).time.instant() >= end { return none }
  entry = try @next.pop(comes_before)
  if @window.run_after(@slots[entry.line], entry.time.instant()) is some(time) {
    @next.push(Entry { ..entry, time }, comes_before)
  }

  entry
}
