// Merges the runs of many jobs. It holds only the next run of each, however long the window is.
import ./clock { Instant, LocalTime }
import ./window { Slot, Window }

// A run of the line that's at `position` in the crontab, counting from 0.
pub data Entry { position: Size, time: LocalTime }

pub type Agenda { pub readonly window: Window, pub readonly slots: List<Slot>, next: Heap<Entry> }
  claim is_heap(@next.items(), comes_before)
  claim every entry in @next.items() {
    entry.position < @slots.size and @window.is_run(@slots[entry.position], entry.time)
  }

  claim has_one_per_line(@next.items())

// The run hasn't been removed yet.
pub spec fn Agenda.holds(self, position: Int, instant: Int) -> Bool {
  0 <= position < @slots.size
    and @window.has_run(@slots[position], instant)
    and has_reached(@next.items(), position, instant)
}

spec fn has_one_per_line(entries: [Entry]) -> Bool {
  every position: Int { entries.count(entry => entry.position == position) <= 1 }
}

spec fn has_reached(entries: [Entry], position: Int, instant: Int) -> Bool {
  any entry in entries {
    entry.position == position and entry.time.instant() <= instant
  }
}

// It's in an earlier minute, or higher in the file and in the same minute.
pub spec fn Entry.precedes(self, position: Int, instant: Int) -> Bool {
  @time.instant() < instant or (@time.instant() == instant and @position < position)
}

fn comes_before(a: Entry, b: Entry) -> Bool {
  (a.time.instant(), a.position) < (b.time.instant(), b.position)
}

pub fn Agenda.new(window: Window, take slots: List<Slot>) -> Agenda {
  claim result.window == window and identical(result.slots, old slots)
  claim every position in 0..result.slots.size {
    every instant: Int {
      result.holds(position, instant) == window.has_run(result.slots[position], instant)
    }
  }

  var next = Heap<Entry>()
  for position, slot in slots {
    invariant every entry in next.items() {
      entry.position < position and window.is_run(slots[entry.position], entry.time)
    }

    invariant every above in 0..position {
      every instant: Int {
        if window.has_run(slots[above], instant) { has_reached(next.items(), above, instant) }
      }
    }

    if window.run_after(slot, window.from.instant()) is some(time) {
      next.push(Entry { position, time }, comes_before)
    }
  }

  Agenda { window, slots, next }
}

// Removes the earliest run that's left, if it's before `end`. In a minute, the jobs keep their
// order.
pub fn Agenda.pop_before(edit self, end: Instant) -> Entry? {
  claim @window == old @window and identical(@slots, old @slots)
  claim if result is some(entry) {
    (old self).holds(entry.position, entry.time.instant())
      and @window.is_run(@slots[entry.position], entry.time)
      and entry.time.instant() < end
  }

  // Just that run is removed, and all that are left come after it.
  claim every position: Int, instant: Int {
    @holds(position, instant)
      == ((old self).holds(position, instant)
        and not (result is some(entry)
          and entry.position == position
          and entry.time.instant() == instant))
  }

  claim every position: Int, instant: Int {
    if @holds(position, instant) {
      if result is some(entry) { entry.precedes(position, instant) } else { instant >= end }
    }
  }

  if (try @next.peek()).time.instant() >= end { return none }
  entry = try @next.pop(comes_before)
  spec rest = @next.items()
  proof after_removing(entry, (old @next).items(), rest)
  prove every other in rest { entry.precedes(other.position, other.time.instant()) }

  if @window.run_after(@slots[entry.position], entry.time.instant()) is some(time) {
    following = Entry { ..entry, time }
    @next.push(following, comes_before)
    proof after_adding(following, rest, @next.items())
  }

  entry
}

proof fn after_removing(entry: Entry, before: [Entry], rest: [Entry]) {
  require has_one_per_line(before) and is_permutation(rest + [entry], before)

  claim has_one_per_line(rest) and every other in rest { other.position != entry.position }
  claim every position: Int, instant: Int {
    has_reached(before, position, instant)
      == (has_reached(rest, position, instant)
        or (position == entry.position and entry.time.instant() <= instant))
  }

  prove every position: Int {
    before.count(e => e.position == position)
      == rest.count(e => e.position == position) + Int(entry.position == position)
  }

  prove rest.count(e => e.position == entry.position) == 0
}

proof fn after_adding(entry: Entry, rest: [Entry], after: [Entry]) {
  require is_permutation(after, rest + [entry])

  claim every position: Int, instant: Int {
    has_reached(after, position, instant)
      == (has_reached(rest, position, instant)
        or (position == entry.position and entry.time.instant() <= instant))
  }
}
