// Rewrites an expression in fewer characters. Spellings are only proposals: each is read back, and
// is taken only if it fires just as the original does, and earns no warning of its own.
import time { Date }
import ./clock { Clock }
import ./crontab { Shorthand, five_fields, shorthand }
import ./field { Field, Unit }
import ./gaps { uneven_steps_in }
import ./runs { runs_at }
import ./schedule { Schedule }
import ./search { matches }
import ./spelling { spellings }

type ParsedShorthand { word: Text, schedule: Schedule }
  claim shorthand(@word) is some(fields)
    and Schedule.parse(fields) returns parsed
    and parsed == @schedule

fn ParsedShorthand.new(known: Shorthand) -> ParsedShorthand {
  schedule = Schedule.parse(known.fields) catch _ { panic("a shorthand can always be read") }
  ParsedShorthand { word: known.word, schedule }
}

// A rewrite takes the first that fits, so the shortest come first. That's why @midnight becomes
// @daily, and how it's proved that no shorthand is rewritten as a longer one.
const shorthands: List<ParsedShorthand> =
  Shorthand.all.sorted_by(known => known.word.size).map(known => ParsedShorthand(known))

// Returns a shorthand if one says the same as the expression, and otherwise five fields.
pub fn rewrite(expression: Str) -> Text {
  claim terminates
  claim if succeeds { is_no_longer(result, expression) }
  claim if Schedule.parse(expression) returns original {
    succeeds
      and Schedule.parse(five_fields(result)) returns rewritten
      and run_alike(rewritten, original)
      and alike_to_vixie(rewritten, original)
      and adds_no_step_warning(rewritten, original)
  }

  original = Schedule.parse(expression)
  for at, proposed in shorthands {
    invariant every tried in shorthands[..at] { shorthand(tried.word) != expression }

    if can_replace(proposed.schedule, original) { return proposed.word }
  }

  shorten_fields(expression, original)
}

// Returns the expression itself if nothing shorter is found.
fn shorten_fields(expression: Str, original: Schedule) -> Text {
  proved require Schedule.parse(expression) returns parsed and parsed == original

  claim terminates
  claim result.size <= expression.size
  claim Schedule.parse(result) returns rewritten
    and run_alike(rewritten, original)
    and alike_to_vixie(rewritten, original)
    and adds_no_step_warning(rewritten, original)

  var best: Text = expression
  for proposal in proposals(original) {
    // This holds whatever is proposed, so the spellings need no proof of their own.
    invariant Schedule.parse(best) returns kept
      and run_alike(kept, original)
      and alike_to_vixie(kept, original)
      and adds_no_step_warning(kept, original)

    candidate = proposal.applied_to(best)
    if candidate.size >= best.size { continue }
    proposed = Schedule.parse(candidate) catch _ { panic("a spelling can always be read") }
    if can_replace(proposed, original) { best = candidate }
  }

  best
}

// A line may have had the five fields themselves, or any shorthand for them.
pub spec fn is_no_longer(text: Str, expression: Str) -> Bool {
  text.size <= expression.size and every word: Str {
    if shorthand(word) == expression { text.size <= word.size }
  }
}

// A field that gets no warning of its steps on the line gets none when the rewrite is pasted back.
pub spec fn adds_no_step_warning(rewritten: Schedule, original: Schedule) -> Bool {
  every unit: Unit {
    if uneven_steps_in(original, unit).is_empty() { uneven_steps_in(rewritten, unit).is_empty() }
  }
}

pub spec fn run_alike(a: Schedule, b: Schedule) -> Bool {
  every clock: Clock, instant: Int { runs_at(a, clock, instant) == runs_at(b, clock, instant) }
}

// All that Vixie cron goes by is the same: the times, whether they're fixed, and the dates.
pub spec fn alike_to_vixie(a: Schedule, b: Schedule) -> Bool {
  a.minute.picks == b.minute.picks
    and a.hour.picks == b.hour.picks
    and a.has_fixed_times() == b.has_fixed_times()
    and every date: Date { vixie_runs_on(a, date) == vixie_runs_on(b, date) }
}

// Vixie cron needs both day fields to match if one begins with `*`, and otherwise either.
pub spec fn vixie_runs_on(schedule: Schedule, date: Date) -> Bool {
  on_day = schedule.day.has(date.day)
  on_weekday = schedule.weekday.has(date.weekday() % 7)
  has_star = schedule.day.text.bytes.first() == '*' or schedule.weekday.text.bytes.first() == '*'
  schedule.month.has(date.month)
    and if has_star { on_day and on_weekday } else { on_day or on_weekday }
}

fn can_replace(proposed: Schedule, original: Schedule) -> Bool {
  is_equivalent(proposed, original)
    and not Unit.all.any(unit => is_warned_of(proposed, unit) and not is_warned_of(original, unit))
}

fn is_warned_of(schedule: Schedule, unit: Unit) -> Bool {
  not uneven_steps_in(schedule, unit).is_empty()
}

fn is_equivalent(a: Schedule, b: Schedule) -> Bool {
  claim if result { run_alike(a, b) and alike_to_vixie(a, b) }
  claim if a == b { result }

  a.follows_clock() == b.follows_clock()
    and a.minute.picks == b.minute.picks
    and a.hour.picks == b.hour.picks
    and has_same_dates(a, b)
}

// The rewrite may be pasted into a real crontab, so it has to hold under Vixie cron's day rule too.
fn has_same_dates(a: Schedule, b: Schedule) -> Bool {
  claim if result {
    every date: Date { a.matches_date(date) == b.matches_date(date) }
  }

  claim if result {
    every date: Date { vixie_runs_on(a, date) == vixie_runs_on(b, date) }
  }

  claim if a == b { result }

  if a.month.picks != b.month.picks { return false }
  for day in 1..32 {
    invariant every done in 1..day {
      every weekday in 0..7 { agree_on_day(a, b, done, weekday) }
    }

    for weekday in 0..7 {
      invariant every done in 0..weekday { agree_on_day(a, b, day, done) }

      if not agree_on_day(a, b, day, weekday) { return false }
    }
  }

  true
}

fn agree_on_day(a: Schedule, b: Schedule, day: Int, weekday: Int) -> Bool {
  a.matches_day(day, weekday) == b.matches_day(day, weekday)
    and a.vixie_matches_day(day, weekday) == b.vixie_matches_day(day, weekday)
}

// New texts for some of the fields. A star may have to move from one field of a pair to the other,
// so they're proposed together.
type Proposal = times(minute: Text, hour: Text) | days(day: Text, weekday: Text) | month(Text)

fn Proposal.applied_to(self, expression: Str) -> Text {
  [minute, hour, day, month, weekday] = expression.words().list() else panic("it was parsed")
  match self {
    :times(new_minute, new_hour) => "{new_minute} {new_hour} {day} {month} {weekday}"
    :days(new_day, new_weekday) => "{minute} {hour} {new_day} {month} {new_weekday}"
    :month(new_month) => "{minute} {hour} {day} {new_month} {weekday}"
  }
}

fn proposals(schedule: Schedule) -> List<Proposal> {
  // A pair such as `1-31` and `mon` comes to every day.
  var found: List<Proposal> = [:days("*", "*")]
  hours = choices(schedule.hour)
  for minute in choices(schedule.minute) {
    found += hours.map(hour => Proposal.times(minute, hour))
  }

  weekdays = choices(schedule.weekday)
  for day in choices(schedule.day) {
    found += weekdays.map(weekday => Proposal.days(day, weekday))
  }

  found + choices(schedule.month).map(month => Proposal.month(month))
}

// The field's own text comes first, so that it wins a tie.
fn choices(field: Field) -> List<Text> {
  var texts: List<Text> = [field.text]
  for text in spellings(field) { texts.push_unique(text) }
  texts
}
