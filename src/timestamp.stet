// Reads and writes times such as `2027-03-14 02:00 -05:00`.
import time { Date, Offset, TimeOfDay }
import ./calendar { Reading }

// A reading has only whole minutes, so `has_seconds` says whether something was dropped.
pub data Timestamp { reading: Reading, has_seconds: Bool, offset: Offset? }

const offset_signs = ascii_set("+-Z")

// The date and time may be joined by a T. The seconds and the offset are optional.
pub fn parse(text: Str) -> Timestamp? {
  claim if result is some(stamp) {
    text.size > 10 and Date.parse(text.bytes[..10]) == calendar.date_of(stamp.reading)
  }

  // The time of day goes up to the offset, if there is one.
  claim if result is some(stamp) {
    any end in 11..=text.size {
      TimeOfDay.parse(text.bytes[11..end].trim()) is some(clock)
        and clock.hour == calendar.hour_of(stamp.reading)
        and clock.minute == calendar.minute_of(stamp.reading)
        and if stamp.offset is some(offset) {
          spells_offset(text.bytes[end..], offset)
        } else {
          end == text.size
        }
    }
  }

  date = try Date.parse(try text.slice(0, 10))
  if text.get(10) is not some(' ' | 'T') { return none }

  rest = text[11..]
  offset_start = rest.find_in(offset_signs) else rest.size
  clock = try TimeOfDay.parse(rest[..offset_start].trim())
  proof calendar.readings_round_trip(date, clock.hour, clock.minute)
  Timestamp {
    reading: calendar.midnight_of(date) + clock.hour * 60 + clock.minute,
    has_seconds: clock.second > 0 or clock.ms > 0,
    offset: if offset_start < rest.size { try parse_offset(rest[offset_start..]) } else { none },
  }
}

pub spec fn spells_offset(text: [u8], offset: Int) -> Bool {
  match text {
    ['Z'] => offset == 0
    [sign, a, b, ':', c, d] | [sign, a, b, c, d] => {
      minutes = (a - '0') * 600 + (b - '0') * 60 + (c - '0') * 10 + (d - '0')
      a.is_digit()
        and b.is_digit()
        and '0' <= c <= '5'
        and d.is_digit()
        and ((sign == '+' and offset == minutes) or (sign == '-' and offset == -minutes))
    }
    else => false
  }
}

// Reads `Z`, `+05:30` or `+0530`.
pub fn parse_offset(text: Str) -> Offset? {
  claim every offset: Offset { (result == offset) == spells_offset(text, offset) }

  if text == "Z" { return 0 }
  sign = match try text.get(0) {
    '+' => 1
    '-' => -1
    else => return none
  }

  digits = text.bytes[1..]
  if digits is not [_, _, _, _] | [_, _, ':', _, _] { return none }
  hours = try digits.first_items(2).parse_digits(10)
  minutes = try digits.last_items(2).parse_digits(10)
  if minutes >= 60 { return none }
  Offset.of(sign * (hours * 60 + minutes))
}

pub fn hours_and_minutes(hour: Int, minute: Int) -> Text {
  "{hour.zero_pad(2)}:{minute.zero_pad(2)}"
}

pub fn time_text(reading: Reading) -> Text {
  hours_and_minutes(calendar.hour_of(reading), calendar.minute_of(reading))
}

pub fn date_and_time(reading: Reading) -> Text {
  "{calendar.date_of(reading)} {time_text(reading)}"
}

pub fn offset_text(offset: Offset) -> Text {
  sign = if offset < 0 { "-" } else { "+" }
  sign + hours_and_minutes(offset.abs() / 60, offset.abs() % 60)
}

pub fn text(reading: Reading, offset: Offset) -> Text {
  "{calendar.date_of(reading)} {time_text(reading)} {offset_text(offset)}"
}
