// Puts numbers and lists into English.
import time
import ./field { Value, weekday_names }

// Joins "a", "b" and "c" as "a, b and c".
pub fn listed(items: [Text], conjunction: Str = "and") -> Text {
  require items.size > 0

  last = items.size - 1
  if last == 0 { items[0] } else { "{items[..last].join(", ")} {conjunction} {items[last]}" }
}

pub fn ordinal(number: Int) -> Text {
  suffix = match (number % 100, number % 10) {
    (11..=13, _) => "th"
    (_, 1) => "st"
    (_, 2) => "nd"
    (_, 3) => "rd"
    else => "th"
  }

  "{number}{suffix}"
}

pub fn month_name(month: Value) -> Text {
  require 1 <= month <= 12

  time.month_names[month - 1]
}

// Sunday is both 0 and 7.
pub fn weekday_name(weekday: Value) -> Text { weekday_names[weekday % 7] }

// Returns the first and last number of each unbroken run in a rising list.
pub fn spans(values: [Value]) -> List<(Value, Value)> {
  claim result.is_empty() == values.is_empty()
  claim every span in result {
    span.0 <= span.1 and values.has(span.0) and values.has(span.1)
  }

  var found = List<(Value, Value)>()
  for value in values {
    if edit found.last() is some(span) and span.1 == value - 1 {
      span.1 = value
    } else {
      found.push((value, value))
    }
  }

  found
}

// Names a rising list, with three or more in a row shortened, as in "1 through 5 and 9".
pub fn listed_spans(values: [Value], name: fn(Value) -> Text) -> Text {
  require values.size > 0

  var items = List<Text>()
  for (first, last) in spans(values) {
    if last - first >= 2 {
      items.push("{name(first)} through {name(last)}")
    } else {
      for value in first..=last { items.push(name(value)) }
    }
  }

  listed(items)
}

expect [1, 2, 3, 4, 11, 12, 13, 21, 22, 23].map(ordinal).join(" ")
  == "1st 2nd 3rd 4th 11th 12th 13th 21st 22nd 23rd"

expect listed_spans([1, 2, 4, 5, 6, 9], month_name)
  == "January, February, April through June and September"
