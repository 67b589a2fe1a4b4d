// Describes a schedule in one English sentence.
import ./field { Field, Value }
import ./schedule { Schedule }
import ./timestamp { hours_and_minutes }
import ./words { listed, listed_spans }

// A longer list is easier to read as a pattern.
const short_list = 4

pub fn describe(schedule: Schedule) -> Text {
  claim terminates

  "{times_of_day(schedule.minute.values(), schedule.hour.values())}, {dates(schedule)}."
}

// Returns the distance between neighbors, if it's always the same.
fn stride(values: [Value]) -> Int? {
  claim if result is some(step) { step.abs() < 60 }

  [first, second, ..] = values else return none
  step = second - first
  for index, value in values {
    if value != first + index * step { return none }
  }

  step
}

fn each_of(step: Int, unit: Str) -> Text {
  if step == 1 { "Every {unit}" } else { "Every {step} {unit}s" }
}

fn times_of_day(minutes: [Value], hours: [Value]) -> Text {
  require 1 <= minutes.size <= 60 and 1 <= hours.size <= 60

  if minutes is [minute]
      and hours.size > short_list
      and hours.size < 24
      and stride(hours) is some(step) {
    first = hours_and_minutes(hours[0], minute)
    last = hours_and_minutes(hours[hours.size - 1], minute)
    return "{each_of(step, "hour")} from {first} to {last}"
  }

  if minutes.size * hours.size <= short_list {
    return "At "
      + listed(hours.flat_map(hour => minutes.map(minute => hours_and_minutes(hour, minute))))
  }

  // "Every 7 minutes" would be untrue at the turn of the hour, so the step has to fill it exactly.
  if stride(minutes) is some(step) and step * minutes.size == 60 {
    if hours.size == 24 and minutes[0] == 0 { return each_of(step, "minute") }
    spans = words.spans(hours)
    if hours.size < 24 and spans.size <= short_list {
      windows = spans.map(((first, last)) => {
        "from {hours_and_minutes(first, minutes[0])} to {hours_and_minutes(last, minutes[minutes.size - 1])}"
      })

      return "{each_of(step, "minute")} {listed(windows)}"
    }
  }

  hour_text = if hours.size == 24 { "every hour" } else { numbered("hour", hours) }
  "At {numbered("minute", minutes)} of {hour_text}"
}

fn numbered(unit: Str, values: [Value]) -> Text {
  require values.size > 0

  plural = if values.size == 1 { "" } else { "s" }
  "{unit}{plural} {series(values, value => "{value}")}"
}

fn series(values: [Value], name: fn(Value) -> Text) -> Text {
  require values.size > 0

  if values is [first, second, third, _, _, .., last] and stride(values) is some(2..=59) {
    "{name(first)}, {name(second)}, {name(third)}, ..., {name(last)}"
  } else {
    listed_spans(values, name)
  }
}

fn dates(schedule: Schedule) -> Text {
  all_year = schedule.month.has_every_value()
  months = if all_year {
    "every month"
  } else {
    listed_spans(schedule.month.values(), words.month_name)
  }

  in_months = if all_year { "" } else { " in {months}" }
  by_day = "on the {series(schedule.day.values(), words.ordinal)} of {months}"
  by_weekday = "every {weekdays(schedule.weekday)}{in_months}"

  match (schedule.day.has_every_value(), schedule.weekday.has_every_value()) {
    (false, false) => "{by_day}, and also {by_weekday}"
    (false, true) if not schedule.either_day_is_enough() => by_day
    (true, false) if not schedule.either_day_is_enough() => by_weekday
    else => "every day{in_months}"
  }
}

// Sunday comes last if Saturday is there too, to keep a weekend together.
fn weekdays(field: Field) -> Text {
  values: List<Value> =
    field.values().map(weekday => if weekday == 0 and field.has(6) { 7 } else { weekday })
  listed_spans(values.sorted(), words.weekday_name)
}
