// Finds the readings that a schedule matches. It knows nothing of clock changes.
import time { Date }
import ./calendar { Reading, leap_year, minutes_per_day }
import ./schedule { Schedule, is_restricted }

pub spec fn matches(schedule: Schedule, reading: Int) -> Bool {
  0 <= reading < calendar.end
    and schedule.matches_date(calendar.date_of(reading))
    and schedule.hour.has(calendar.hour_of(reading))
    and schedule.minute.has(calendar.minute_of(reading))
}

// Returns the first match that's at or after `from`, and before `until`.
pub fn first_match(schedule: Schedule, from: Int, until: Int) -> Reading? {
  claim terminates
  claim if result is some(found) { from <= found < until and matches(schedule, found) }
  claim every reading in from..(result else until) { not matches(schedule, reading) }

  var at = max(from, 0)
  end = min(until, calendar.end)
  while at < end {
    invariant at >= max(from, 0)
      and every reading in from..min(at, end) { not matches(schedule, reading) }

    midnight = at + minutes_per_day - at % minutes_per_day
    if schedule.matches_date(calendar.date_of(at)) {
      if first_time_of_day(schedule, at, min(midnight, end)) is some(found) { return found }
    }

    at = midnight
  }

  none
}

spec fn matches_time(schedule: Schedule, reading: Reading) -> Bool {
  schedule.hour.has(calendar.hour_of(reading)) and schedule.minute.has(calendar.minute_of(reading))
}

// This leaves out the date, which costs far more to match than the time does.
fn first_time_of_day(schedule: Schedule, from: Reading, until: Int) -> Reading? {
  require until <= calendar.end

  claim terminates
  claim if result is some(found) { from <= found < until and matches_time(schedule, found) }
  claim every reading in from..(result else until) { not matches_time(schedule, reading) }

  var at: Int = from
  while at < until {
    if not schedule.hour.has(calendar.hour_of(at)) {
      at += 60 - at % 60
    } else if not schedule.minute.has(calendar.minute_of(at)) {
      at += 1
    } else {
      return at
    }
  }

  none
}

// A leap year has every date, and every weekday in each month. A schedule never needs a certain
// date to fall on a certain weekday, so if it matches at all, it matches in any leap year.
const leap_year_start = calendar.midnight_of(Date { year: leap_year, month: 1, day: 1 })
const leap_year_end = leap_year_start + 366 * minutes_per_day

pub fn can_fire(schedule: Schedule) -> Bool {
  claim terminates
  claim result == any reading in 0..calendar.end { matches(schedule, reading) }

  prove every reading in 0..calendar.end {
    if matches(schedule, reading) {
      any twin in leap_year_start..leap_year_end { matches(schedule, twin) }
    }
  } by {
    matches_in_leap_year(schedule, reading)
  }

  first_match(schedule, leap_year_start, leap_year_end) is not none
}

proof fn matches_in_leap_year(schedule: Schedule, reading: Reading) {
  require matches(schedule, reading)
  claim any twin in leap_year_start..leap_year_end { matches(schedule, twin) }

  date = calendar.date_of(reading)
  same_date = Date { year: leap_year, month: date.month, day: date.day }
  first = Date { year: leap_year, month: date.month, day: 1 }
  same_weekday = Date { ..first, day: 1 + (date.weekday() - first.weekday() + 7) % 7 }

  twin_date = if schedule.matches_date(same_date) { same_date } else { same_weekday }

  // The date matched by its day or by its weekday, so one of those two matches as well.
  prove schedule.matches_date(twin_date)

  hour = calendar.hour_of(reading)
  minute = calendar.minute_of(reading)
  calendar.readings_round_trip(twin_date, hour, minute)
}
