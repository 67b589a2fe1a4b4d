// Finds steps that leave uneven gaps, because cron starts counting again when a field wraps round.
import time
import ./field { Field, Term, Unit }
import ./schedule { Schedule }
import ./words { listed }

// How many values a field goes through before it starts again.
type Length = Int where 7 <= it <= 60

pub fn uneven_steps(schedule: Schedule) -> List<Text> {
  cycles: [(Field, List<Length>); 5] = [
    (schedule.minute, [60]),
    (schedule.hour, [24]),
    (schedule.day, month_lengths(schedule.month)),
    (schedule.month, [12]),
    (schedule.weekday, [7]),
  ]

  var found = List<Text>()
  for (field, lengths) in cycles {
    // Another item may fill the gap, as in `*/40,20`.
    if field.terms.size > 1 and is_evenly_spaced(field, lengths) { continue }
    found += field.terms.filter_map(term => warning(field.unit, term, lengths))
  }

  found
}

fn month_lengths(months: Field) -> List<Length> {
  require months.unit is :month

  var lengths = List<Length>()
  for common_or_leap_year in [2001, 2000] {
    for month in months.values() {
      lengths.push_unique(time.days_in_month(common_or_leap_year, month))
    }
  }

  lengths
}

// The gaps have to be the same in cycles of every length.
fn is_evenly_spaced(field: Field, lengths: [Length]) -> Bool {
  var gaps = Set<Int>()
  for length in lengths {
    values = field.values().filter(value => value < field.unit.low + length)
    first = values.first() else return false
    for index in 1..values.size { gaps.add(values[index] - values[index - 1]) }
    gaps.add(first + length - values[values.size - 1])
  }

  gaps.size <= 1
}

// The distance from the term's first value in a cycle to its last. It's none if the month is over
// before the term begins.
fn spread(unit: Unit, term: Term, length: Length) -> Int? {
  // A week that begins on Sunday as 0 doesn't also end on it as 7.
  cycle_end = if unit is :weekday { term.first + 6 } else { unit.low + length - 1 }
  reach = min(term.limit, cycle_end) - term.first
  if reach < 0 { none } else { reach - reach % term.step }
}

fn warning(unit: Unit, term: Term, lengths: [Length]) -> Text? {
  if term.step == 1 { return none }

  // These go from the term's last value in one cycle to its first in the next.
  var gaps = lengths.filter_map(length => length - try spread(unit, term, length)).sorted()
  if gaps.is_empty() { return none }
  is_in_every_cycle = gaps.size == lengths.size
  if is_in_every_cycle and gaps.all(gap => gap == term.step) { return none }

  (noun, cycle) = nouns(unit)
  if lengths.all(length => spread(unit, term, length) is none | some(0)) {
    return "\"{term.text}\" doesn't mean every {term.step} {noun}s: it picks just one {noun} in each {cycle}."
  }

  // A range with room for a whole step outside it, such as `9-17/2`, is meant to pause.
  if gaps.all(gap => gap >= 2 * term.step) { return none }
  gaps.dedup()
  sizes = listed(gaps.map(gap => "{gap}"), "or")
  "\"{term.text}\" leaves uneven gaps: {term.step} {noun}s, but {sizes} where it starts again in the next {cycle}."
}

// What a step counts, and what it starts again with.
table nouns(unit: Unit) -> (Str, Str) {
  :minute  => ("minute", "hour")
  :hour    => ("hour", "day")
  :day     => ("day", "month")
  :month   => ("month", "year")
  :weekday => ("day", "week")
}
