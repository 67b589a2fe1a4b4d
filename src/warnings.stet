// Points out the parts of a schedule that probably don't do what their author meant.
import time
import ./gaps
import ./schedule { Schedule }
import ./words { listed, month_name, ordinal }

pub fn about(schedule: Schedule) -> List<Text> {
  impossible_dates(schedule) + gaps.uneven_steps(schedule)
}

const leap_year = 2000

fn impossible_dates(schedule: Schedule) -> List<Text> {
  // `*/2` and `1-31` ask for whatever days the month has.
  if schedule.day.begins_with_star() or schedule.day.has_every_value() { return [] }

  var found = List<Text>()
  for length in [29, 30] {
    months = schedule.month.values().filter(month => time.days_in_month(leap_year, month) == length)
    days = schedule.day.values().filter(day => day > length)
    if months.is_empty() or days.is_empty() { continue }
    verb = if months.size == 1 { "has" } else { "have" }
    found.push("{listed(months.map(month_name))} {verb} no {listed(days.map(ordinal), "or")}.")
  }

  if schedule.month.has(2) and schedule.day.has(29) {
    found.push("February has a 29th only in leap years.")
  }

  found
}
