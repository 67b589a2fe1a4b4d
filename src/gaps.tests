import ./calendar { Reading, minutes_per_day }
import ./drawn { Drawn }
import ./helpers { new_year, runs_between }
import ./listener { values_in }
import ./search { first_match }

fn warned(expression: Str) -> Text { uneven_steps(Schedule.parse(expression)).join(" ") }

test "an uneven step is reported with its odd gap" {
  (expression, step, gaps, cycle) = each(
    ("*/7 * * * *", "*/7", "7 minutes, but 4", "hour"),
    ("10-59/7 * * * *", "10-59/7", "7 minutes, but 11", "hour"),
    ("0 */5 * * *", "*/5", "5 hours, but 4", "day"),
    ("0 0 */2 * *", "*/2", "2 days, but 1 or 2", "month"),
    ("0 0 */10 * *", "*/10", "10 days, but 1, 8, 9 or 10", "month"),
    ("0 0 1 */5 *", "*/5", "5 months, but 2", "year"),
    ("0 0 * * */2", "*/2", "2 days, but 1", "week"),
    ("0 0 * * 1-7/3", "1-7/3", "3 days, but 1", "week"),
  )

  expect warned(expression)
    == "\"{step}\" leaves uneven gaps: {gaps} where it starts again in the next {cycle}."
}

test "a step that's longer than its range is reported" {
  expect warned("*/90 * * * *")
    == "\"*/90\" doesn't mean every 90 minutes: it picks just one minute in each hour."
  expect warned("0 0 */9223372036854775807 * *").contains("just one day in each month")
}

test "months of different lengths are judged together" {
  (fields, item, step, count) = each(
    ("31/31 *", "31/31", 31, "at most one"),
    ("*/30 2", "*/30", 30, "just one"),
    ("1,*/31 *", "*/31", 31, "just one"),
  )

  expect warned("0 0 {fields} *")
    == "\"{item}\" doesn't mean every {step} days: it picks {count} day in each month."
}

test "even steps and deliberate pauses aren't reported" {
  expect warned(each("*/15 */6 * */3 *", "5/20 1-23/2 * * *", "*/60 */24 * */12 0-7/7")) == ""
  expect warned(each("0-30/10 9-17/2 1-7/2 * *", "*/40,20 * * * *", "0 0 */2 4-4 *")) == ""
}

test "a gap that the job never has isn't reported" {
  expect warned(each("*/45 9 * * *", "0 */5 * * mon", "0 0 */2 1 *", "0 0 */2 * 0-6")) == ""
}

test "a gap that the rest of the line may fill is said to be the step's own" {
  expect warned("3,*/45 * * * *")
    == "\"*/45\" by itself leaves uneven gaps: 45 minutes, but 15 where it starts again in the next hour."
  expect warned("*/45,50 * * * *").starts_with("\"*/45\" by itself leaves uneven gaps")
  expect warned("0 0 */10 * mon").starts_with("\"*/10\" by itself leaves uneven gaps")
}

test "a step over the whole hour or day is uneven just when it doesn't divide it" {
  for step in 1..=100 {
    expect warned("*/{step} * * * *").is_empty() == (60 % step == 0)
    expect warned("0 */{step} * * *").is_empty() == (24 % step == 0)
  }
}

// One field of a job, to try steps in. Gaps are counted in the runs that `*` would have there, so a
// month that isn't chosen doesn't count.
type Trial { unit: Unit, months: Text, end: Reading, slots: Map<Reading, Int> }

const start = new_year(2027)

fn Trial.new(unit: Unit, months: Str = "*") -> Trial {
  end = match unit {
    :minute => start + 3 * 60
    :hour => start + 3 * minutes_per_day
    :weekday => start + 21 * minutes_per_day
    :day | :month => new_year(2033)  // two leap years
  }

  var trial = Trial { unit, months, end, slots: Map() }
  for slot, reading in runs_between(trial.expression("*"), start, end) {
    trial.slots[reading] = slot
  }

  trial
}

fn Trial.expression(self, field: Str) -> Text {
  match @unit {
    :minute => "{field} * * * *"
    :hour => "0 {field} * * *"
    :day => "0 0 {field} {@months} *"
    :month => "0 0 1 {field} *"
    :weekday => "0 0 * * {field}"
  }
}

// Numbers the hours, days, weeks, months or years in which the field starts again.
fn Trial.cycle_of(self, reading: Reading, counts_from_sunday: Bool) -> Int {
  date = calendar.date_of(reading)
  match @unit {
    :minute => reading / 60
    :hour => reading / minutes_per_day
    :day => date.year * 12 + date.month
    :month => date.year
    :weekday => date.day_number()
      - if counts_from_sunday { date.weekday() % 7 } else { date.weekday() }
  }
}

// The gaps between real runs: those inside one cycle, and those from one cycle to a later one.
// `into_next` has those of the latter that don't pass over a month.
type Gaps { inside: Set<Int>, across: Set<Int>, into_next: Set<Int> }

fn Trial.real_gaps(self, field: Str, counts_from_sunday: Bool = true) -> Gaps {
  runs = runs_between(@expression(field), start, @end)
  var gaps = Gaps { inside: Set(), across: Set(), into_next: Set() }
  for at in 1..runs.size {
    (before, now) = (runs[at - 1], runs[at])
    is_inside = @cycle_of(before, counts_from_sunday) == @cycle_of(now, counts_from_sunday)
    edit kind = if is_inside { gaps.inside } else { gaps.across }
    gap = @slots[now] - @slots[before]
    kind.add(gap)
    passes_a_month = @unit is :day and @cycle_of(now, true) > @cycle_of(before, true) + 1
    if not is_inside and not passes_a_month { gaps.into_next.add(gap) }
  }

  gaps
}

fn Trial.misses_a_month(self, field: Str) -> Bool {
  with_runs = Set.of(runs_between(@expression(field), start, @end).map(run => @cycle_of(run, true)))
  @unit is :day and @slots.any((slot, _) => not with_runs.has(@cycle_of(slot, true)))
}

data Stepped { first: Int, written_end: Int?, step: Int }

fn Stepped.text(self) -> Text {
  if @written_end is some(end) { "{@first}-{end}/{@step}" } else { "{@first}/{@step}" }
}

// What has to be said of one item, going only by the runs that it has.
fn Trial.true_warning(self, item: Stepped, is_in_list: Bool) -> Text? {
  (text, step) = (item.text(), item.step)
  Gaps { inside, across, into_next } = @real_gaps(text, item.first == 0)
  (noun, cycle) = [
    ("minute", "hour"),
    ("hour", "day"),
    ("day", "month"),
    ("month", "year"),
    ("day", "week"),
  ][Int(@unit)]

  if step == 1 or inside.union(across).all(gap => gap == step) { return none }
  if inside.is_empty() {
    count = if @misses_a_month(text) { "at most one" } else { "just one" }
    return "\"{text}\" doesn't mean every {step} {noun}s: it picks {count} {noun} in each {cycle}."
  }

  expect inside == Set.of([step])
  if into_next.all(gap => gap == step) { return none }
  if item.written_end is not none and into_next.all(gap => gap >= 2 * step) { return none }
  sizes = listed(into_next.keys().sorted().map(gap => "{gap}"), "or")
  leaves = if is_in_list { "by itself leaves" } else { "leaves" }
  "\"{text}\" {leaves} uneven gaps: {step} {noun}s, but {sizes} where it starts again in the next {cycle}."
}

fn Trial.expect_true_warnings(self, items: [Stepped]) {
  field = items.map(item => item.text()).join(",")
  gaps = @real_gaps(field)
  is_even_list =
    items.size > 1 and gaps.inside.union(gaps.across).size <= 1 and not @misses_a_month(field)
  expected = if is_even_list {
    []
  } else {
    items.filter_map(item => @true_warning(item, items.size > 1))
  }

  expression = @expression(field)
  expect (expression, uneven_steps(Schedule.parse(expression))) == (expression, expected)
}

test "every step in the months or the weekdays is judged as its runs show" {
  (unit, low, high) = each((Unit.month, 1, 12), (Unit.weekday, 0, 7))
  trial = Trial(unit)
  for first in low..=high {
    for step in 1..=high + 1 {
      trial.expect_true_warnings([Stepped { first, written_end: none, step }])
      for end in first..=high {
        trial.expect_true_warnings([Stepped { first, written_end: end, step }])
      }
    }
  }
}

test "every step with no end in the minutes or the hours is judged as its runs show" {
  unit = each(Unit.minute, Unit.hour)
  trial = Trial(unit)
  for first in 0..=unit.high {
    for step in 1..=unit.high + 2 {
      trial.expect_true_warnings([Stepped { first, written_end: none, step }])
    }
  }
}

test "steps in the days are judged as their runs show, in months of each length" {
  trial = Trial(:day, each("*", "1", "2", "4", "2,4", "1,2", "2,3"))
  written_end = each(some(31), none)
  for first in [1, 2, 15, 28, 29, 30, 31] {
    for step in 2..=32 {
      trial.expect_true_warnings([Stepped { first, written_end, step }])
    }
  }
}

test "a step that picks one of the last days is judged as its runs show, in one or two months" {
  first_month = each(1..=12)
  for second_month in first_month..=12 {
    trial = Trial(:day, "{first_month},{second_month}")
    for first in 28..=31 {
      item = Stepped { first, written_end: none, step: 5 }
      trial.expect_true_warnings([item])

      // Another item gives each month a run, but this one is still judged by itself.
      trial.expect_true_warnings([Stepped { first: 1, written_end: 2, step: 1 }, item])
    }
  }
}

type Choice { a: u8, b: u8, step: u8, runs_to_end: Bool, hides_end: Bool }
type Choices = List<Choice> where 1 <= it.size <= 3

test "any list of steps in any field is judged as its runs show" (
  unit: Unit,
  choices: Choices,
  month_bits: u16,
) {
  months = List.filled_by(12, at => at + 1).filter(month => ((month_bits >> (month - 1)) & 1) == 0)
  count = (if unit is :weekday { 7 } else { unit.high }) - unit.low + 1
  items = choices.map(choice => {
    (a, b) =
      (Int(choice.a) % count, if choice.runs_to_end { count - 1 } else { Int(choice.b) % count })
    Stepped {
      first: unit.low + min(a, b),
      written_end: if choice.hides_end { none } else { unit.low + max(a, b) },
      step: Int(choice.step) % (count + 2) + 1,
    }
  })

  month_field = if months.is_empty() { "*" } else { months.map(month => "{month}").join(",") }
  Trial(unit, month_field).expect_true_warnings(items)
}

// Whether two of the minutes, hours, days or months in which the whole job runs are this far apart,
// with no run between them. In 28 years, each date falls on every weekday.
fn has_gap(expression: Str, nouns: Str, gap: Int) -> Bool {
  schedule = Schedule.parse(expression)
  minutes = match nouns {
    "minutes" => 1
    "hours" => 60
    else => minutes_per_day
  }

  var from: Int = start, previous: Int? = none
  while first_match(schedule, from, new_year(2027 + 29)) is some(run) {
    date = calendar.date_of(run)
    slot: Int = if nouns == "months" { date.year * 12 + date.month } else { run / minutes }
    if previous == slot - gap { return true }
    previous = slot
    from = (run / minutes + 1) * minutes
  }

  false
}

fn expect_real_gaps(expression: Str) {
  for warning in uneven_steps(Schedule.parse(expression)) {
    (_, some(sizes)) =
      warning.cut_text(" where ").0.cut_text("\" leaves uneven gaps: ") else continue
    (usual, some(odd)) = sizes.cut_text(", but ") else panic("it has no odd gap")
    (step, some(nouns)) = usual.cut(' ') else panic("it has no unit")
    for gap in values_in(:number, "{step}, {odd}") {
      if not has_gap(expression, nouns, gap) { panic("{expression} has no gap of {gap} {nouns}") }
    }
  }
}

test "each gap that a warning gives occurs in the whole job" (
  drawn: Drawn,
  is_open: [Bool; 5],
  is_list: [Bool; 5],
) {
  var fields = List<Text>()
  for at, field in drawn.expression().words().list() {
    fields.push(if is_open[at] { "*" } else if is_list[at] { field } else { field.cut(',').0 })
  }

  expect_real_gaps(fields.join(" "))
}

// Silence would pass a test that only looks at the gaps that are given.
test "a step is reported just when the job has its odd gap, at the end of any day, week or month" {
  day = each("*", "1", "30", "31", "1,28", "1,29", "1,31", "29,30", "*/2", "*/10")
  for month in ["*", "2", "2,3", "4,5", "1,3", "1,12", "*/5"] {
    for weekday in ["*", "mon", "sat,sun", "1-5/2"] {
      dates = "{day} {month} {weekday}"
      expect_real_gaps("0 0 {dates}")
      for (times, nouns) in [("*/7 0,23", "minutes"), ("*/7 8,9", "minutes"), ("0 */5", "hours")] {
        job = "{times} {dates}"
        expect (job, warned(job).contains("{nouns}, but 4 ")) == (job, has_gap(job, nouns, 4))
      }
    }
  }
}

test "a step with no end is reported just when the job has its long gap" {
  day = each("*", "1", "1,31", "15/5", "20/10", "29/2")
  for month in ["*", "2", "1,2", "2,3", "1,12", "6/2", "2/3"] {
    for weekday in ["*", "mon", "4/2"] {
      dates = "{day} {month} {weekday}"
      expect_real_gaps("0 0 {dates}")
      for (times, nouns) in [("5/5 0,23", "minutes"), ("5/5 8,9", "minutes"), ("0 9/2", "hours")] {
        job = "{times} {dates}"
        expect (job, warned(job).contains("{nouns}, but 10 ")) == (job, has_gap(job, nouns, 10))
      }
    }
  }
}
