// One of the five fields of a cron expression, such as `1-5,*/10`.
import time
import ./notation

pub const weekday_names: [Str; 7] = [
  "Sunday", "Monday", "Tuesday", "Wednesday", "Thursday", "Friday", "Saturday",
]

// A value of any field.
pub type Value = Int where 0 <= it <= 59
pub type Step = Int where it >= 1

pub table Unit | title: Str         | low: Value | high: Value {
  minute       | "minute"           | 0          | 59
  hour         | "hour"             | 0          | 23
  day          | "day of the month" | 1          | 31
  month        | "month"            | 1          | 12
  weekday      | "weekday"          | 0          | 6
}

// The highest number that may be written, since Sunday is 7 as well as 0.
fn Unit.highest_written(self) -> Value {
  if self is :weekday { 7 } else { @high }
}

// One item of a field's list. It picks `first` and each `step` after it, as far as `limit`.
pub data Term { text: Text, first: Value, limit: Value, step: Step } where first <= limit

pub fn Term.has(self, value: Int) -> Bool {
  @first <= value <= @limit and (value - @first) % @step == 0
}

// `9-23/2` has one, and `9/2` doesn't, though they pick the same hours.
pub fn Term.has_written_end(self) -> Bool { @text.has('-') }

spec fn Term.picks(self, unit: Unit, value: Int) -> Bool {
  if unit is :weekday {
    value < 7 and (@has(value) or (value == 0 and @has(7)))
  } else {
    @has(value)
  }
}

pub type Field {
  pub readonly unit: Unit,
  pub readonly text: Text,
  pub readonly terms: List<Term>,
  pub readonly picks: [Bool; 60],
}
  // A field picks just the values that its text names.
  claim every value in 0..60 { @picks[value] == notation.names(@unit, @text, value) }
  // However it's written, it picks something, and nothing that its unit doesn't have.
  claim any value in 0..60 { @picks[value] }
  claim every value in 0..60 {
    if @picks[value] { @unit.low <= value <= @unit.high }
  }

pub type Mistake = bad_value(Text) | bad_step(Text) | backward_range(Text)
pub data FieldError { unit: Unit, mistake: Mistake }

pub fn FieldError.message(self) -> Text {
  match @mistake {
    :bad_value("") => "the {@unit.title} is missing a value"
    :bad_value(text) => {
      names = if @unit is :month | :weekday { ", or a three-letter name" } else { "" }
      "the {@unit.title} has to be from {@unit.low} to {@unit.highest_written()}{names}, not \"{text}\""
    }
    :bad_step(text) => "the {@unit.title} can't have a step of \"{text}\""
    :backward_range(text) => "the {@unit.title} range \"{text}\" runs backward"
  }
}

pub fn Field.parse(unit: Unit, text: Str) -> Field {
  claim succeeds == notation.is_valid(unit, text)
  claim if succeeds { result.unit == unit and result.text == text }

  terms = text.split(',').list().map(item => parse_term(unit, item))
  var picks = [false; 60]
  for at, term in terms {
    invariant every value in 0..60 {
      picks[value] == any done in terms[..at] { done.picks(unit, value) }
    }

    term.mark(unit, edit picks)
  }

  // The first term's first value is picked, so there's at least one.
  prove picks[if unit is :weekday { terms[0].first % 7 } else { terms[0].first }]
  Field { unit, text, terms, picks }
}

// Adds the term's values to `picks`.
fn Term.mark(self, unit: Unit, edit picks: [Bool; 60]) {
  proved require @limit <= notation.highest(unit)
  claim every value in 0..60 { picks[value] == ((old picks)[value] or @picks(unit, value)) }

  for number in @first..@limit + 1 {
    if (number - @first) % @step == 0 {
      picks[if unit is :weekday { number % 7 } else { number }] = true
    }
  }
}

fn parse_term(unit: Unit, text: Str) -> Term {
  claim succeeds == (notation.series(unit, text) is not none)
  claim if succeeds {
    unit.low <= result.first and result.limit <= notation.highest(unit)
  }

  claim if succeeds {
    every value in 0..60 {
      result.picks(unit, value) == notation.item_names(unit, text, value)
    }
  }

  (range, step_text) = text.cut('/')
  step = if step_text is some(digits) { parse_step(unit, digits) } else { 1 }
  if range == "*" {
    return Term { text, first: unit.low, limit: unit.high, step }
  }

  (first_text, limit_text) = range.cut('-')
  first = parse_value(unit, first_text)
  var limit = first
  if limit_text is some(written) {
    limit = parse_value(unit, written)
  } else if step_text is not none {
    limit = unit.highest_written()
  }

  // Sunday ends the week in `fri-sun`.
  if unit is :weekday and limit == 0 and first > 0 { limit = 7 }
  if first > limit { fail FieldError { unit, mistake: :backward_range(range) } }
  Term { text, first, limit, step }
}

fn parse_step(unit: Unit, text: Str) -> Step {
  if text.parse_digits(10) is some(number) and Step.of(number) is some(step) { return step }
  fail FieldError { unit, mistake: :bad_step(text) }
}

fn parse_value(unit: Unit, text: Str) -> Value {
  claim if notation.number(unit, text) is some(value) {
    succeeds and result == value
  } else {
    fails
  }

  number = text.parse_digits(10) else named_value(unit, text)
  if number is some(value) and unit.low <= value <= unit.highest_written() { return value }
  fail FieldError { unit, mistake: :bad_value(text) }
}

fn named_value(unit: Unit, text: Str) -> Int? {
  claim result == notation.named(unit, text)

  names: [Str] = match unit {
    :month => time.month_names
    :weekday => weekday_names
    :minute | :hour | :day => return none
  }

  // The two lists of names are compared one name at a time.
  prove names.size == notation.short_names(unit).size
  prove every at in 0..names.size {
    names[at].first_bytes(3) == notation.short_names(unit)[at]
  } by {
    cases at
  }

  index = try names.find_where(name => name.first_bytes(3).equals_no_case_ascii(text))
  unit.low + index
}

pub fn Field.has(self, value: Int) -> Bool {
  // The other modules' claims call this, so it needs one of its own.
  claim result == (0 <= value < 60 and notation.names(@unit, @text, value))

  0 <= value < 60 and @picks[value]
}

// The values that the field picks, in order. Sunday is 0.
pub fn Field.values(self) -> List<Value> {
  claim result.size > 0 and result.size <= 60
  claim every value in result { @unit.low <= value <= @unit.high and @has(value) }

  var values = List<Value>()
  for value in @unit.low..@unit.high + 1 {
    // With the claims on Field, this shows that the list can't end up empty.
    invariant values.size > 0 or every done in @unit.low..value { not @picks[done] }

    if @has(value) { values.push(value) }
  }

  values
}

pub fn Field.has_every_value(self) -> Bool {
  claim result == every value in @unit.low..=@unit.high { @has(value) }

  for value in @unit.low..=@unit.high {
    if not @has(value) { return false }
  }

  true
}

// Cron looks at this as well as at the values, so `*` and `0-59` don't always mean the same.
pub fn Field.begins_with_star(self) -> Bool { @text.starts_with("*") }
