// The local clock, built from a list of its changes.
import time { Offset }
import ./calendar { Reading, minutes_per_day }
import ./carriage_return
import ./timestamp { Timestamp }

// An instant is a minute of real time, counted as a clock in UTC would read it. The range is a day
// wider than the calendar, so that it covers every reading at any offset.
pub const first_instant = -minutes_per_day
pub const last_instant = calendar.end + minutes_per_day
pub type Instant = Int where first_instant <= it <= last_instant

// The time from one change up to the next, during which the clock runs steadily.
pub data Period { start: Instant, end: Instant, offset: Offset, previous_offset: Offset }
  where start < end
    and start + previous_offset <= end + offset
    // Only the first period begins without a jump, and a jump stays within the calendar.
    and (offset == previous_offset
      or (0 <= start + previous_offset < calendar.end and 0 <= start + offset < calendar.end))

// What the clock was about to show as the period began.
pub fn Period.jumped_from(self) -> Int { @start + @previous_offset }

// What it showed instead.
pub fn Period.jumped_to(self) -> Int { @start + @offset }

pub fn Period.begins_with_jump(self) -> Bool { @offset != @previous_offset }

pub type Clock { pub readonly periods: List<Period> } where covers_all_time(periods)

fn covers_all_time(periods: [Period]) -> Bool {
  periods.size > 0
    and periods[0].start == first_instant
    and periods[periods.size - 1].end == last_instant
    and every i in 1..periods.size {
      periods[i].start == periods[i - 1].end and periods[i].previous_offset == periods[i - 1].offset
    }
}

pub spec fn Clock.shows(self, instant: Int, reading: Int) -> Bool {
  any period in @periods {
    period.start <= instant < period.end and reading == instant + period.offset
  }
}

// A period is over before any later one starts, and shows nothing past where that one jumps from.
pub proof fn Clock.periods_are_in_order(self) {
  claim every later in 0..@periods.size {
    every earlier in 0..later {
      @periods[earlier].end <= @periods[later].start
        and @periods[earlier].end + @periods[earlier].offset <= @periods[later].jumped_from()
    }
  }
}

// The clock shows exactly one reading at each instant.
pub proof fn Clock.shows_one_reading(self, instant: Instant) {
  require instant < last_instant

  claim any reading: Int { @shows(instant, reading) }
  claim every a: Int, b: Int {
    if @shows(instant, a) and @shows(instant, b) { a == b }
  }

  @periods_are_in_order()
  prove @shows(instant, instant + @periods[@period_index(instant)].offset)
}

pub table ChangeProblem | message: Str {
  malformed             | "expected a change such as \"2027-03-14 02:00 -05:00 to -04:00\""
  carriage_return       | "this has a carriage return inside it, but only a line feed ends a line"
  no_jump               | "the offset doesn't change"
  outside_calendar      | "the clock would leave the years 0 to 9999"
  wrong_offset          | "the first offset isn't the one that the previous change ended with"
  out_of_order          | "this has to come after the previous change, and not overlap it"
}

pub data ChangeError { line_number: Int, problem: ChangeProblem }

// A line of the list. The offset changes just as the clock is about to show `reading`.
pub data Change { reading: Reading, from: Offset, to: Offset }

pub spec fn Change.instant(self) -> Int { @reading - @from }

// The clock runs up to the change's reading at the old offset, and goes on at the new one.
pub spec fn Clock.makes(self, change: Change) -> Bool {
  @shows(change.instant() - 1, change.reading - 1)
    and @shows(change.instant(), change.instant() + change.to)
}

// The clock makes every change in the list, and at any other instant just moves on by a minute.
pub spec fn Clock.follows(self, lines: [Str]) -> Bool {
  (every line in lines {
    is_empty_line(line) or (parse_change(line) is some(change) and @makes(change))
  })
    and every instant in first_instant + 1..last_instant {
      @ticks_at(instant) or any line in lines {
        parse_change(line) is some(change) and change.instant() == instant
      }
    }
}

// The clock shows one minute more than it did a minute ago.
pub spec fn Clock.ticks_at(self, instant: Int) -> Bool {
  any period in @periods {
    @shows(instant - 1, instant - 1 + period.offset) and @shows(instant, instant + period.offset)
  }
}

pub spec fn Clock.stays_at(self, offset: Offset) -> Bool {
  every instant in first_instant..last_instant { @shows(instant, instant + offset) }
}

pub fn Clock.steady(offset: Offset) -> Clock {
  claim result.stays_at(offset)

  Clock {
    periods: [Period { start: first_instant, end: last_instant, offset, previous_offset: offset }],
  }
}

// Reads one change from each line, and returns none if there aren't any.
pub fn Clock.parse(text: Str) -> Clock? {
  claim if succeeds {
    (result is none) == every line in text.lines() { is_empty_line(line) }
  }

  claim if succeeds and result is some(clock) { clock.follows(text.lines()) }

  // Those lines hide no others, as they would if only carriage returns came between them.
  claim if succeeds {
    every line in text.lines() { not line.trim().has('\r') }
  }

  var periods = List<Period>()
  lines = text.lines()
  for index, line in lines {
    invariant periods.is_empty() or covers_all_time(periods)
    invariant periods.is_empty() == every done in lines[..index] { is_empty_line(done) }
    invariant every done in lines[..index] {
      is_empty_line(done)
        or (parse_change(done) is some(change)
          and any at in 1..periods.size { periods[at].begins_with(change) })
    }

    invariant every at in 1..periods.size {
      any done in lines[..index] {
        parse_change(done) is some(change) and periods[at].begins_with(change)
      }
    }

    line_number = index + 1
    if carriage_return.is_inside(line) {
      fail ChangeError { line_number, problem: :carriage_return }
    }

    if is_empty_line(line) { continue }
    change = parse_change(line) else fail ChangeError { line_number, problem: :malformed }
    add_change(edit periods, change) catch problem { fail ChangeError { line_number, problem } }
  }

  if periods.is_empty() { return none }
  clock = Clock { periods }
  proof clock.ticks_within_periods()
  clock
}

proof fn Clock.ticks_within_periods(self) {
  claim every instant in first_instant + 1..last_instant {
    @ticks_at(instant) or any at in 1..@periods.size { @periods[at].start == instant }
  }
}

spec fn Period.begins_with(self, change: Change) -> Bool {
  @start == change.instant() and @previous_offset == change.from and @offset == change.to
}

fn without_comment(line: Str) -> Str { line.cut('#').0 }

pub fn is_empty_line(line: Str) -> Bool {
  // The claims on a clock pass over empty lines, so one that begins with a date can't be empty.
  claim if line.bytes.first() is some('0'..='9') { not result }

  without_comment(line).is_blank()
}

pub fn parse_change(line: Str) -> Change? {
  (when, target) = without_comment(line).words().list().join(" ").cut_text(" to ")
  some(Timestamp { reading, has_seconds: false, offset: some(from) }) =
    timestamp.parse(when) else return none
  Change { reading, from, to: try timestamp.parse_offset(try target) }
}

// Ends the last period, and adds one that lasts until there's another change.
fn add_change(edit periods: List<Period>, change: Change) {
  claim if succeeds and ((old periods).is_empty() or covers_all_time(old periods)) {
    covers_all_time(periods)
  }

  claim if succeeds {
    periods.size == max(old periods.size, 1) + 1
      and periods[periods.size - 1].begins_with(change)
      and every at in 0..old periods.size {
        periods[at].start == (old periods)[at].start
          and periods[at].offset == (old periods)[at].offset
          and periods[at].previous_offset == (old periods)[at].previous_offset
      }
  }

  if change.to == change.from { fail ChangeProblem.no_jump }
  start = change.reading - change.from
  if Reading.of(start + change.to) is none { fail ChangeProblem.outside_calendar }

  next = Period { start, end: last_instant, offset: change.to, previous_offset: change.from }
  previous = periods.pop() else Clock.steady(next.previous_offset).periods[0]
  if next.previous_offset != previous.offset { fail ChangeProblem.wrong_offset }

  // No reading is skipped or repeated by two changes, so each can be explained by itself.
  overlaps =
    min(next.jumped_from(), next.jumped_to()) < max(previous.jumped_from(), previous.jumped_to())
  if overlaps or next.start <= previous.start { fail ChangeProblem.out_of_order }
  periods.push(Period { ..previous, end: next.start })
  periods.push(next)
}

// Returns the position of the period that the instant is in.
pub fn Clock.period_index(self, instant: Instant) -> Size {
  require instant < last_instant
  claim result < @periods.size and @periods[result].start <= instant < @periods[result].end

  @periods.partition_point(period => period.end <= instant)
}

pub table TimeProblem | message: LogLine {
  skipped             | "the clock skips that time"
  repeated            | "the clock shows that time twice, so add its offset from UTC"
  outside_calendar    | "the local time is outside the years 0 to 9999"
}

// A minute of real time, and what the clock says of it.
pub data LocalTime { reading: Reading, offset: Offset }

pub fn LocalTime.instant(self) -> Instant { @reading - @offset }
pub fn LocalTime.text(self) -> Text { timestamp.text(@reading, @offset) }

// Returns none if the clock is then outside the years 0 to 9999.
pub fn Clock.time_at(self, instant: Instant) -> LocalTime? {
  require instant < last_instant

  offset = @periods[@period_index(instant)].offset
  LocalTime { reading: try Reading.of(instant + offset), offset }
}

// Whether the timestamp could mean this instant.
pub spec fn Clock.means(self, stamp: Timestamp, instant: Int) -> Bool {
  if stamp.offset is some(given) {
    stamp.reading == instant + given
  } else {
    @shows(instant, stamp.reading)
  }
}

// The timestamp means this time and no other, and the clock really shows it.
pub spec fn Clock.is_time_of(self, stamp: Timestamp, time: LocalTime) -> Bool {
  @shows(time.instant(), time.reading)
    and every instant: Instant { @means(stamp, instant) == (instant == time.instant()) }
}

// A timestamp with an offset is converted to this clock, and one without is looked for on it.
pub fn Clock.locate(self, stamp: Timestamp) -> LocalTime {
  claim if succeeds { @is_time_of(stamp, result) }

  // It only refuses a time for the reason that it gives.
  claim if fails :skipped {
    every instant: Instant { not @means(stamp, instant) }
  }

  claim if fails :repeated {
    any first: Instant, second: Instant {
      first < second and @means(stamp, first) and @means(stamp, second)
    }
  }

  claim if fails :outside_calendar {
    any instant: Instant, reading: Int {
      @means(stamp, instant) and @shows(instant, reading) and not 0 <= reading < calendar.end
    }
  }

  proof @periods_are_in_order()
  if stamp.offset is some(given) {
    instant = stamp.reading - given
    prove @shows(instant, instant + @periods[@period_index(instant)].offset)
    return @time_at(instant) else fail TimeProblem.outside_calendar
  }

  showing = @periods.filter(period => period.start <= stamp.reading - period.offset < period.end)

  // Two periods that show the time don't overlap, so it means two different instants.
  prove if showing.size >= 2 {
    showing[0].end <= showing[1].start
      and @means(stamp, stamp.reading - showing[0].offset)
      and @means(stamp, stamp.reading - showing[1].offset)
  }

  match showing {
    [] => fail TimeProblem.skipped
    [period] => LocalTime { reading: stamp.reading, offset: period.offset }
    else => fail TimeProblem.repeated
  }
}
