// Finds steps that leave uneven gaps, because cron starts counting again when a field wraps round.
import time
import ./calendar { common_year, leap_year }
import ./field { Field, Term, Unit }
import ./schedule { Schedule }
import ./search
import ./words { listed }

// How many values a field goes through before it starts again.
type Length = Int where 7 <= it <= 60

// The hours, days, weeks, months or years that a field is counted in, and that the job runs in.
type Cycles {
  lengths: List<Length>,
  // The lengths of those that lead straight into another. After the rest, the job pauses anyway.
  continued: List<Length>,
}

pub fn uneven_steps(schedule: Schedule) -> List<Text> {
  Unit.all.flat_map(unit => uneven_steps_in(schedule, unit))
}

pub fn uneven_steps_in(schedule: Schedule, unit: Unit) -> List<Text> {
  field = schedule.field(unit)
  if field.terms.all(term => term.step == 1) { return [] }
  cycles = cycles_of(schedule, unit)

  // Another item may fill the gap, as in `*/40,20`, and so may the other day field.
  if field.terms.size > 1 and is_evenly_spaced(field, cycles.lengths) { return [] }
  shares_days = unit is :day | :weekday and schedule.either_day_is_enough()
  if shares_days and (schedule.day.has_every_value() or schedule.weekday.has_every_value()) {
    return []
  }

  job_may_differ =
    field.terms.size > 1 or shares_days or (unit is :month and misses_a_month(schedule))
  field.terms.filter_map(term => warning(unit, term, cycles, job_may_differ))
}

fn cycles_of(schedule: Schedule, unit: Unit) -> Cycles {
  match unit {
    :minute => equal_cycles(60, runs_two_hours_in_a_row(schedule))
    :hour => equal_cycles(24, runs_two_days_in_a_row(schedule))
    :day => month_cycles(schedule.month)
    :month => equal_cycles(12, is_continued: true)
    :weekday => equal_cycles(7, is_continued: true)
  }
}

fn equal_cycles(length: Length, is_continued: Bool) -> Cycles {
  Cycles { lengths: [length], continued: if is_continued { [length] } else { [] } }
}

fn month_cycles(months: Field) -> Cycles {
  require months.unit is :month

  var cycles = Cycles { lengths: [], continued: [] }
  for year in [common_year, leap_year] {
    for month in months.values() {
      length = time.days_in_month(year, month)
      cycles.lengths.push_unique(length)
      if months.has(month % 12 + 1) { cycles.continued.push_unique(length) }
    }
  }

  cycles
}

fn runs_two_hours_in_a_row(schedule: Schedule) -> Bool {
  hours = schedule.hour
  if hours.values().any(hour => hours.has(hour + 1)) { return search.can_fire(schedule) }
  hours.has(23) and hours.has(0) and runs_two_days_in_a_row(schedule)
}

fn runs_two_days_in_a_row(schedule: Schedule) -> Bool {
  months = month_cycles(schedule.month)
  for next_day in 2..=31 {
    exists = months.lengths.any(length => next_day <= length)
    if exists and runs_on_both(schedule, next_day - 1, next_day) { return true }
  }

  months.continued.any(last_day => runs_on_both(schedule, last_day, 1))
}

// Sooner or later, each date falls on every weekday.
fn runs_on_both(schedule: Schedule, day: Int, next_day: Int) -> Bool {
  [0, 1, 2, 3, 4, 5, 6].any(weekday => {
    schedule.matches_day(day, weekday) and schedule.matches_day(next_day, (weekday + 1) % 7)
  })
}

// Whether a chosen month can be too short to have any of the job's days.
fn misses_a_month(schedule: Schedule) -> Bool {
  first_day = schedule.day.values()[0]
  not schedule.either_day_is_enough()
    and month_cycles(schedule.month).lengths.any(length => length < first_day)
}

// The gaps have to be the same in cycles of every length.
fn is_evenly_spaced(field: Field, lengths: [Length]) -> Bool {
  var gaps = Set<Int>()
  for length in lengths {
    values = field.values().filter(value => value < field.unit.low + length)
    first = values.first() else return false
    for index in 1..values.size { gaps.add(values[index] - values[index - 1]) }
    gaps.add(first + length - values[values.size - 1])
  }

  gaps.size <= 1
}

// The distance from the term's first value in a cycle to its last. It's none if the month is over
// before the term begins.
fn spread(unit: Unit, term: Term, length: Length) -> Int? {
  // A week that begins on Sunday as 0 doesn't also end on it as 7.
  cycle_end = if unit is :weekday { term.first + 6 } else { unit.low + length - 1 }
  reach = min(term.limit, cycle_end) - term.first
  if reach < 0 { none } else { reach - reach % term.step }
}

// `job_may_differ` says that the rest of the line may add to the term's runs, or take some away.
fn warning(unit: Unit, term: Term, cycles: Cycles, job_may_differ: Bool) -> Text? {
  spreads = cycles.lengths.filter_map(length => spread(unit, term, length))
  if term.step == 1 or spreads.is_empty() { return none }

  (noun, cycle) = nouns(unit)
  if spreads.all(distance => distance == 0) and cycles.lengths.any(length => length != term.step) {
    // A month that's too short for the term has no spread.
    count = if spreads.size < cycles.lengths.size { "at most one" } else { "just one" }
    return "\"{term.text}\" doesn't mean every {term.step} {noun}s: it picks {count} {noun} in each {cycle}."
  }

  // These go from the term's last value in one cycle to its first in the next.
  var gaps = cycles.continued.filter_map(length => length - try spread(unit, term, length)).sorted()
  if gaps.all(gap => gap == term.step) { return none }

  // A written range with room for a whole step outside it, such as `9-17/2`, is meant to pause.
  if term.has_written_end() and gaps.all(gap => gap / 2 >= term.step) { return none }
  gaps.dedup()
  sizes = listed(gaps.map(gap => "{gap}"), "or")
  leaves = if job_may_differ { "by itself leaves" } else { "leaves" }
  "\"{term.text}\" {leaves} uneven gaps: {term.step} {noun}s, but {sizes} where it starts again in the next {cycle}."
}

// What a step counts, and what it starts again with.
table nouns(unit: Unit) -> (Str, Str) {
  :minute  => ("minute", "hour")
  :hour    => ("hour", "day")
  :day     => ("day", "month")
  :month   => ("month", "year")
  :weekday => ("day", "week")
}
