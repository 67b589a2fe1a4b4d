// Merges the runs of many jobs. It holds only the next run of each, however long the window is.
import ./clock { Instant, LocalTime }
import ./window { Slot, Window }

// `line` is a position in the agenda's slots.
pub data Entry { line: Size, time: LocalTime }

pub type Agenda { pub readonly window: Window, pub readonly slots: List<Slot>, next: Heap<Entry> }
  claim is_heap(@next.items(), comes_before)
  claim every entry in @next.items() {
    entry.line < @slots.size and @window.is_run(@slots[entry.line], entry.time)
  }

  claim has_one_per_line(@next.items())

// The run hasn't been removed yet.
pub spec fn Agenda.holds(self, line: Int, instant: Int) -> Bool {
  0 <= line < @slots.size
    and @window.has_run(@slots[line], instant)
    and has_reached(@next.items(), line, instant)
}

spec fn has_one_per_line(entries: [Entry]) -> Bool {
  every line: Int { entries.count(entry => entry.line == line) <= 1 }
}

spec fn has_reached(entries: [Entry], line: Int, instant: Int) -> Bool {
  any entry in entries { entry.line == line and entry.time.instant() <= instant }
}

// It's in an earlier minute, or higher in the file and in the same minute.
pub spec fn Entry.precedes(self, line: Int, instant: Int) -> Bool {
  @time.instant() < instant or (@time.instant() == instant and @line < line)
}

fn comes_before(a: Entry, b: Entry) -> Bool {
  (a.time.instant(), a.line) < (b.time.instant(), b.line)
}

pub fn Agenda.new(window: Window, take slots: List<Slot>) -> Agenda {
  claim result.window == window and identical(result.slots, old slots)
  claim every line in 0..result.slots.size {
    every instant: Int {
      result.holds(line, instant) == window.has_run(result.slots[line], instant)
    }
  }

  var next = Heap<Entry>()
  for line, slot in slots {
    invariant every entry in next.items() {
      entry.line < line and window.is_run(slots[entry.line], entry.time)
    }

    invariant every above in 0..line {
      every instant: Int {
        if window.has_run(slots[above], instant) { has_reached(next.items(), above, instant) }
      }
    }

    if window.run_after(slot, window.from.instant()) is some(time) {
      next.push(Entry { line, time }, comes_before)
    }
  }

  Agenda { window, slots, next }
}

// Removes the earliest run that's left, if it's before `end`. In a minute, the jobs keep their
// order.
pub fn Agenda.pop_before(edit self, end: Instant) -> Entry? {
  claim @window == old @window and identical(@slots, old @slots)
  claim if result is some(entry) {
    (old self).holds(entry.line, entry.time.instant())
      and @window.is_run(@slots[entry.line], entry.time)
      and entry.time.instant() < end
  }

  // Just that run is removed, and all that are left come after it.
  claim every line: Int, instant: Int {
    @holds(line, instant)
      == ((old self).holds(line, instant)
        and not (result is some(entry) and entry.line == line and entry.time.instant() == instant))
  }

  claim every line: Int, instant: Int {
    if @holds(line, instant) {
      if result is some(entry) { entry.precedes(line, instant) } else { instant >= end }
    }
  }

  if (try @next.peek()).time.instant() >= end { return none }
  entry = try @next.pop(comes_before)
  spec rest = @next.items()
  proof after_removing(entry, (old @next).items(), rest)
  prove every other in rest { entry.precedes(other.line, other.time.instant()) }

  if @window.run_after(@slots[entry.line], entry.time.instant()) is some(time) {
    following = Entry { ..entry, time }
    @next.push(following, comes_before)
    proof after_adding(following, rest, @next.items())
  }

  entry
}

proof fn after_removing(entry: Entry, before: [Entry], rest: [Entry]) {
  require has_one_per_line(before) and is_permutation(rest + [entry], before)

  claim has_one_per_line(rest) and every other in rest { other.line != entry.line }
  claim every line: Int, instant: Int {
    has_reached(before, line, instant)
      == (has_reached(rest, line, instant)
        or (line == entry.line and entry.time.instant() <= instant))
  }

  prove every line: Int {
    before.count(e => e.line == line) == rest.count(e => e.line == line) + Int(entry.line == line)
  }

  prove rest.count(e => e.line == entry.line) == 0
}

proof fn after_adding(entry: Entry, rest: [Entry], after: [Entry]) {
  require is_permutation(after, rest + [entry])

  claim every line: Int, instant: Int {
    has_reached(after, line, instant)
      == (has_reached(rest, line, instant)
        or (line == entry.line and entry.time.instant() <= instant))
  }
}
