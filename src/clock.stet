// The local clock, built from a list of its changes.
import time { Offset }
import ./calendar { Reading, minutes_per_day }
import ./timestamp { Timestamp }

// An instant is a minute of real time, counted as a clock in UTC would read it. The range is a day
// wider than the calendar, so that it covers every reading at any offset.
pub const first_instant = -minutes_per_day
pub const last_instant = calendar.end + minutes_per_day
pub type Instant = Int where first_instant <= it <= last_instant

// The time from one change up to the next, during which the clock runs steadily.
pub data Period { start: Instant, end: Instant, offset: Offset, previous_offset: Offset }
  where start < end and start + previous_offset <= end + offset

// What the clock was about to show as the period began.
pub fn Period.jumped_from(self) -> Int { @start + @previous_offset }

// What it showed instead.
pub fn Period.jumped_to(self) -> Int { @start + @offset }

pub type Clock { pub readonly periods: List<Period> }
  where periods.size > 0
    and periods[0].start == first_instant
    and periods[periods.size - 1].end == last_instant
    and every i in 1..periods.size {
      periods[i].start == periods[i - 1].end and periods[i].previous_offset == periods[i - 1].offset
    }

pub spec fn Clock.shows(self, instant: Int, reading: Int) -> Bool {
  any period in @periods {
    period.start <= instant < period.end and reading == instant + period.offset
  }
}

// A period is over before any later one starts, and shows nothing past where that one jumps from.
pub proof fn Clock.periods_are_in_order(self) {
  claim every later in 0..@periods.size {
    every earlier in 0..later {
      @periods[earlier].end <= @periods[later].start
        and @periods[earlier].end + @periods[earlier].offset <= @periods[later].jumped_from()
    }
  }
}

pub table ChangeProblem | message: Str {
  malformed             | "expected a change such as \"2027-03-14 02:00 -05:00 to -04:00\""
  no_jump               | "the offset doesn't change"
  outside_calendar      | "the clock would leave the years 0 to 9999"
  wrong_offset          | "the first offset isn't the one that the previous change ended with"
  out_of_order          | "this has to come after the previous change, and not overlap it"
}

pub data ChangeError { line_number: Int, problem: ChangeProblem }

pub fn Clock.steady(offset: Offset) -> Clock {
  Clock {
    periods: [Period { start: first_instant, end: last_instant, offset, previous_offset: offset }],
  }
}

// Reads one change from each line, and returns none if there aren't any.
pub fn Clock.parse(text: Str) -> Clock? {
  var periods = List<Period>()
  for index, line in text.lines() {
    (content, _) = line.cut('#')
    if content.is_blank() { continue }
    add_change(edit periods, parse_change(content)) catch problem {
      fail ChangeError { line_number: index + 1, problem }
    }
  }

  if periods.is_empty() { none } else { Clock { periods } }
}

// Returns the period that the change begins, which lasts until another is added.
fn parse_change(line: Str) -> Period {
  (when, some(target)) =
    line.words().list().join(" ").cut_text(" to ") else fail ChangeProblem.malformed
  some(Timestamp { reading, has_seconds: false, offset: some(previous_offset) }) =
    timestamp.parse(when) else fail ChangeProblem.malformed
  offset = timestamp.parse_offset(target) else fail ChangeProblem.malformed
  if offset == previous_offset { fail ChangeProblem.no_jump }

  start = reading - previous_offset
  if Reading.of(start + offset) is none { fail ChangeProblem.outside_calendar }
  Period { start, end: last_instant, offset, previous_offset }
}

fn add_change(edit periods: List<Period>, next: Period) {
  previous = periods.pop() else Clock.steady(next.previous_offset).periods[0]
  if next.previous_offset != previous.offset { fail ChangeProblem.wrong_offset }

  // No reading is skipped or repeated by two changes, so each can be explained by itself.
  overlaps =
    min(next.jumped_from(), next.jumped_to()) < max(previous.jumped_from(), previous.jumped_to())
  if overlaps or next.start <= previous.start { fail ChangeProblem.out_of_order }
  periods.push(Period { ..previous, end: next.start })
  periods.push(next)
}

// Returns the position of the period that the instant is in.
pub fn Clock.period_index(self, instant: Instant) -> Size {
  require instant < last_instant
  claim result < @periods.size and @periods[result].start <= instant < @periods[result].end

  @periods.partition_point(period => period.end <= instant)
}

pub table TimeProblem | message: LogLine {
  skipped             | "the clock skips that time"
  repeated            | "the clock shows that time twice, so add its offset from UTC"
  outside_calendar    | "the local time is outside the years 0 to 9999"
}

// A minute of real time, and what the clock says of it.
pub data LocalTime { reading: Reading, offset: Offset }

pub fn LocalTime.instant(self) -> Instant { @reading - @offset }
pub fn LocalTime.text(self) -> Text { timestamp.text(@reading, @offset) }

// A timestamp with an offset is converted to this clock, and one without is looked for on it.
pub fn Clock.locate(self, stamp: Timestamp) -> LocalTime {
  if stamp.offset is some(given) {
    instant = stamp.reading - given
    offset = @periods[@period_index(instant)].offset
    reading = Reading.of(instant + offset) else fail TimeProblem.outside_calendar
    return LocalTime { reading, offset }
  }

  match @periods.filter(period => period.start <= stamp.reading - period.offset < period.end) {
    [] => fail TimeProblem.skipped
    [period] => LocalTime { reading: stamp.reading, offset: period.offset }
    else => fail TimeProblem.repeated
  }
}
