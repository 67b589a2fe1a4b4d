// What a field's text means. Only claims use this, to judge the parser in field.stet, so it has its
// own limits and names, and has to stay apart from the parser's.
import ./field { Unit }

pub spec fn lowest(unit: Unit) -> Int {
  if unit is :day | :month { 1 } else { 0 }
}

pub spec fn highest(unit: Unit) -> Int {
  match unit {
    :minute => 59
    :hour => 23
    :day => 31
    :month => 12
    :weekday => 7
  }
}

const months: [Str; 12] = [
  "Jan", "Feb", "Mar", "Apr", "May", "Jun", "Jul", "Aug", "Sep", "Oct", "Nov", "Dec",
]

const weekdays: [Str; 7] = ["Sun", "Mon", "Tue", "Wed", "Thu", "Fri", "Sat"]

pub spec fn short_names(unit: Unit) -> [Str] {
  match unit {
    :month => months
    :weekday => weekdays
    else => []
  }
}

pub spec fn named(unit: Unit, word: [u8]) -> Int? {
  lowest(unit) + try short_names(unit).find_where(name => name.bytes.equals_no_case_ascii(word))
}

// The number that a word such as `05` or `Mon` stands for.
pub spec fn number(unit: Unit, word: [u8]) -> Int? {
  found = try (word.parse_digits(10) else named(unit, word))
  if lowest(unit) <= found <= highest(unit) { found } else { none }
}

// The ends of `*`, `5` or `5-10`. Before a step, a lone number runs to the end of the field.
pub spec fn ends(unit: Unit, range: [u8], has_step: Bool) -> (Int, Int)? {
  if range == "*" { return (lowest(unit), highest(unit)) }
  (left, right) = range.cut('-')
  first = try number(unit, left)
  written = right else return (first, if has_step { highest(unit) } else { first })
  last = try number(unit, written)
  if first <= last {
    (first, last)
  } else if unit is :weekday and last == 0 {
    (first, 7)
  } else {
    none
  }
}

pub spec data Series { first: Int, last: Int, step: Int }

pub spec fn Series.has(self, value: Int) -> Bool {
  @step > 0 and @first <= value <= @last and (value - @first) % @step == 0
}

// The numbers that one item of a list counts through, or none if it's a mistake.
pub spec fn series(unit: Unit, item: [u8]) -> Series? {
  (range, step_text) = item.cut('/')
  (first, last) = try ends(unit, range, step_text is not none)
  step = if step_text is some(digits) { try digits.parse_digits(10) } else { 1 }
  if step > 0 { Series { first, last, step } } else { none }
}

// Sunday may be written as 7, but its value is 0.
pub spec fn item_names(unit: Unit, item: [u8], value: Int) -> Bool {
  numbers = series(unit, item) else return false
  if unit is :weekday {
    value < 7 and (numbers.has(value) or (value == 0 and numbers.has(7)))
  } else {
    numbers.has(value)
  }
}

pub spec fn is_valid(unit: Unit, text: [u8]) -> Bool {
  every item in text.parts(',') { series(unit, item) is not none }
}

pub spec fn names(unit: Unit, text: [u8], value: Int) -> Bool {
  any item in text.parts(',') { item_names(unit, item, value) }
}
