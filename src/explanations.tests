import time { Date }
import ./changes { Changes, Jump, Minutes }
import ./daemon { Diary }
import ./drawn { Drawn, Item, Items }
import ./helpers { clock_of, new_york_changes, time_on }

// Whether the lines are free of mistakes, and all that's printed for them.
pub fn outcome(view: Explanations, lines: [Str]) -> (Bool, Text) {
  var is_good = true, printed = ""
  for position, text in lines {
    line = Line.parse(text)
    view.explain(position + 1, line, bytes => printed.add(bytes.utf8_lossy()))
    if line.is_mistake() { is_good = false }
  }

  (is_good, printed)
}

// All that's printed for a line, which mustn't have a mistake.
fn explanation(view: Explanations, line: Str) -> Text {
  (is_good, printed) = outcome(view, [line])
  expect is_good
  printed
}

// The text of the rows that have the label, and of the unlabeled ones below them.
fn rows_labeled(view: Explanations, label: Str, line: Str) -> List<Text> {
  var rows = List<Text>(), is_wanted = false
  for row in explanation(view, line).lines() {
    if not row.starts_with("   ") { is_wanted = row.starts_with("  {label} ") }
    if is_wanted { rows.push(row[11..]) }
  }

  rows
}

// For tests in which the clock and the start don't matter.
pub fn usual_explanations() -> Explanations {
  clock = Clock.steady(0)
  Explanations { clock, start: time_on(clock, "2027-01-06 12:00"), runs_to_list: 1 }
}

// The explanations start `delay` minutes after one of the jumps.
fn expect_rows_of_a_daemon(drawn: Drawn, changes: Changes, after_second: Bool, delay: Minutes) {
  job = drawn.job()
  played = changes.played_near(job)
  diary = Diary.keep(job, played.start, played.walls)
  after = played.jumps[Int(after_second)] + delay
  (runs, jumps) = (diary.runs_after(after), diary.jumps_after(after))

  (clock, line) = (clock_of(played.list), drawn.expression())
  start = time_on(clock, time.format(played.start + 1m * after))
  view = Explanations { clock, start, runs_to_list: runs.size }
  expect view.heading() == "Runs after {diary.time_at(after)}\n{diary.stale_warning_at(after)}"
  expect rows_labeled(view, "Runs", line).filter(row => not row.starts_with("Never")) == runs
  expect rows_labeled(view, "Clock", line) == jumps
  expect rows_labeled(Explanations { ..view, runs_to_list: 0 }, "Clock", line) == jumps
}

test "the runs, their remarks and the Clock rows say what a daemon does" (
  original: Drawn,
  is_daily: Bool,
  changes: Changes,
  after_second: Bool,
  delay: Minutes,
) {
  drawn = if is_daily { original.made_daily() } else { original }
  expect_rows_of_a_daemon(drawn, changes, after_second, delay)
}

// What a clock in New York shows at `start`, which is in 2027, and in each minute up to `end`.
fn new_york_walls(start: Moment, end: Moment) -> List<Moment> {
  summer = Date { year: 2027, month: 3, day: 14 }.start_of_day() + 7h
  winter = Date { year: 2027, month: 11, day: 7 }.start_of_day() + 6h
  List.filled_by((end - start).seconds() / 60 + 1, at => {
    now = start + 1m * at
    now - if summer <= now < winter { 4h } else { 5h }
  })
}

// Most drawn clocks run for only hours. This one runs for four days, so the day fields count too.
test "the runs are a daemon's over the days around New York's changes" (
  original: Drawn,
  in_spring: Bool,
  all_year: Bool,
) {
  // Most drawn months would leave nothing to compare.
  var drawn = original
  if all_year { drawn.fields[3].first.form = :star }

  from = if in_spring { "2027-03-12T12:00:00Z" } else { "2027-11-05T12:00:00Z" }
  start = time.parse(from) else panic("bad time")
  end = start + 96h
  expected = Diary.keep(drawn.job(), start, new_york_walls(start, end)).runs_after(0)

  // It asks for one run more, which mustn't be within those days.
  clock = clock_of(new_york_changes)
  view = Explanations { clock, start: time_on(clock, from), runs_to_list: expected.size + 1 }
  listed = rows_labeled(view, "Runs", drawn.expression()).filter(row => {
    row.slice(4, 27) is some(run)
      and time.parse("{run[..16]}:00{run[17..]}") is some(moment)
      and moment <= end
  })

  expect listed == expected
}

fn alone(first: Item) -> Items { Items { first, second: none, third: none } }

test "the rows say what a daemon does when a start or a time is at the very edge of a jump" {
  minute = each(
    Item { form: :range_step, a: 0, b: 59, step: 29 },
    Item { form: :star_step, a: 0, b: 0, step: 29 },
  )
  hour = Item { form: :range, a: 0, b: 23, step: 0 }
  star = alone(Item { ..hour, form: :star })
  drawn = Drawn { fields: [alone(minute), alone(hour), star, star, star] }
  (first, second) = (each(Jump.spring, Jump.fall), each(Jump.spring, Jump.fall))
  for lead in -1..=1 {
    for delay in [-61, -60, -1, 0, 1, 29, 30, 59, 60] {
      expect_rows_of_a_daemon(drawn, Changes { first, lead, second, pause: 0 }, false, delay)
    }
  }
}

test "a list of changes is stale from the minute that its last one jumps to" {
  star = alone(Item { form: :star, a: 0, b: 0, step: 0 })
  drawn = Drawn { fields: [star, star, star, star, star] }
  changes = Changes { first: :spring, lead: 0, second: each(Jump.all), pause: 0 }
  for delay in -1..=1 { expect_rows_of_a_daemon(drawn, changes, true, delay) }
}

test "a damaged line is explained or refused, without a panic" (at: u8, junk: Text) {
  good = "5-50/15,7 */5 29-31 jan-mar fri-sun * command"
  cut = Int(at) % good.size
  clock = clock_of(new_york_changes)
  view = Explanations { clock, start: time_on(clock, "2027-03-13 12:00"), runs_to_list: 2 }
  _ = outcome(view, [good[..cut] + junk + good[cut + 1..]])
}

const no_job = "  Warning  Cron takes this whole line as a setting, so it runs no job.\n"
const other_zone = "  Warning  This time zone isn't applied to the runs listed below.\n"

// A setting gets its warnings and nothing else, or is passed over if it has none.
fn expect_setting(line: Str, rows: Str) {
  heading = if rows.is_empty() { "" } else { "\nLine 1: {line.trim().replace("\t", " ")}\n" }
  expect (line, explanation(usual_explanations(), line)) == (line, heading + rows)
}

fn expect_job_noticed(job: Str) {
  for (name, rows) in [("TZ", ""), ("_path2", ""), ("CRON_TZ", other_zone)] {
    for equals in ["=", " =\t "] {
      for value in ["UTC", "C NICE=5", "it's\t\"a", "a # b"] {
        expect_setting("{name}{equals}{value} {job}", rows + no_job)
        expect_setting(" {name}{equals}{value}\t{job.replace(" ", " \t")} A=1 go", rows + no_job)
        for quote in ["\"", "'"] {
          expect_setting("{name}{equals}{quote}{value} {job} go{quote}", rows)
        }
      }

      // The value's first word doesn't count.
      expect_setting("{name}{equals}{job}", rows)
    }
  }
}

test "any job that follows a setting is noticed, unless the value is quoted" (drawn: Drawn) {
  expect_job_noticed(drawn.expression())
}

test "any shorthand that follows a setting is noticed, unless the value is quoted" {
  expect_job_noticed(
    each("@hourly", "@daily", "@midnight", "@weekly", "@monthly", "@yearly", "@annually", "@reboot")
  )
}

test "a setting is shown just when a schedule comes after its first word" {
  // Each word has the fields that it's valid in, counting from the minute.
  words: List<(Str, List<Int>)> = [
    ("*", [0, 1, 2, 3, 4]),
    ("30", [0, 2]),
    ("@often", []),
    ("@daily", []),
  ]
  size = each(0..=7)
  for choice in 0..1 << (2 * size) {
    value = List.filled_by(size, at => words[(choice >> (2 * at)) & 3])
    var has_schedule = false
    for at in 1..size {
      is_expression =
        at + 5 <= size and [0, 1, 2, 3, 4].all(field => value[at + field].1.has(field))
      if is_expression or value[at].0 == "@daily" { has_schedule = true }
    }

    expect_setting(
      "A={value.map(word => word.0).join(" ")}",
      if has_schedule { no_job } else { "" },
    )
  }
}

test "a line's shorthand is never rewritten as anything longer" {
  (written, compact_row) = each(
    ("@hourly", "@hourly"),
    ("@daily", "@daily"),
    ("@midnight", "@daily"),
    ("@weekly", "@weekly"),
    ("@monthly", "@monthly"),
    ("@yearly", "@yearly"),
    ("@annually", "@yearly"),
  )

  expect explanation(usual_explanations(), "{written} run").contains("\n  Compact  {compact_row}\n")
}

const one_line =
  "  Warning  Cron doesn't end a line at a carriage return, so this is all one line.\n"

// A form feed is read and shown just as a carriage return is, but nobody takes it for a line's end.
test "a carriage return inside any line adds a first row, and changes nothing else" {
  line = each(
    "",
    "# 0 0 * * * off",
    "MAILTO=ops",
    "CRON_TZ=UTC @daily tidy",
    "@reboot agent",
    "@often poll",
    "@daily tidy",
    "61 * * * * broken",
    "*/7 * 31 * mon 5L run",
  )

  padded = " \t{line}\t "
  for at in 0..=padded.size {
    twin = "{padded[..at]}\u{C}{padded[at..]}"
    (is_good, usual) = outcome(usual_explanations(), [twin])
    heading = "\nLine 1: {twin.trim().replace("\u{C}", "\u{FFFD}")}\n"
    is_inside = 2 < at < padded.size - 2
    expected = if is_inside { heading + one_line + usual.trim_prefix(heading) } else { usual }
    expect outcome(usual_explanations(), [twin.replace("\u{C}", "\r")]) == (is_good, expected)
  }
}
