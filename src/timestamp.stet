// Reads and writes times such as `2027-03-14 02:00 -05:00`.
import time { Date, Offset, TimeOfDay }
import ./calendar { Reading }

// A reading has only whole minutes, so `has_seconds` says whether something was dropped.
pub data Timestamp { reading: Reading, has_seconds: Bool, offset: Offset? }

const offset_signs = ascii_set("+-Z")

// The date and time may be joined by a T. The seconds and the offset are optional.
pub fn parse(text: Str) -> Timestamp? {
  date = try Date.parse(try text.slice(0, 10))
  if text.get(10) is not some(' ' | 'T') { return none }

  rest = text[11..]
  offset_start = rest.find_in(offset_signs) else rest.size
  clock = try TimeOfDay.parse(rest[..offset_start].trim())
  Timestamp {
    reading: calendar.midnight_of(date) + clock.hour * 60 + clock.minute,
    has_seconds: clock.second > 0 or clock.ms > 0,
    offset: if offset_start < rest.size { try parse_offset(rest[offset_start..]) } else { none },
  }
}

// Reads `Z`, `+05:30` or `+0530`.
pub fn parse_offset(text: Str) -> Offset? {
  if text == "Z" { return 0 }
  sign = match try text.get(0) {
    '+' => 1
    '-' => -1
    else => return none
  }

  digits = text.bytes[1..]
  if digits is not [_, _, _, _] | [_, _, ':', _, _] { return none }
  hours = try digits.first_items(2).parse_digits(10)
  minutes = try digits.last_items(2).parse_digits(10)
  if minutes >= 60 { return none }
  Offset.of(sign * (hours * 60 + minutes))
}

pub fn hours_and_minutes(hour: Int, minute: Int) -> Text {
  "{hour.zero_pad(2)}:{minute.zero_pad(2)}"
}

pub fn time_text(reading: Reading) -> Text {
  hours_and_minutes(calendar.hour_of(reading), calendar.minute_of(reading))
}

pub fn offset_text(offset: Offset) -> Text {
  sign = if offset < 0 { "-" } else { "+" }
  sign + hours_and_minutes(offset.abs() / 60, offset.abs() % 60)
}

pub fn text(reading: Reading, offset: Offset) -> Text {
  "{calendar.date_of(reading)} {time_text(reading)} {offset_text(offset)}"
}
