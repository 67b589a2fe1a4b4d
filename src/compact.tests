import zone
import ./drawn { Drawn }

test "a rewrite shortens each field" {
  expect rewrite("0,15,30,45 * 1-31 1,2,3 *") == "*/15 * * 1-3 *"
  expect rewrite("00 09,10,11,12 * JAN-DEC mon,tue,wed,thu,fri") == "0 9-12 * * 1-5"
}

test "what's no longer than its rewrite is left alone" {
  expression = each("*/30 * * * *", "0,30 * * * *", "0 1 * * 7", "5/15 2 * * *", "0 0 30 2 *")
  expect rewrite(expression) == expression
}

test "a star isn't added or dropped if the day rule would change" {
  expect rewrite("0 0 1,11,21,31 1 *") == "0 0 */10 1 *"
  expect rewrite("0 0 1,11,21,31 1 mon") == "0 0 1-31/10 1 1"
  expect rewrite("0 0 */31 * mon") == "0 0 */31 * 1"
}

test "a full day field beside a restricted one comes to every day" {
  expect rewrite(each("0 0 1-31 * mon", "0 0 13 * 0-6")) == "@daily"
  expect rewrite(each("0 1 1-31 * mon", "0 1 13 * 0-6")) == "0 1 * * *"
}

test "a star isn't added or dropped if a clock change would tell" {
  expect rewrite("0,15,30,45 2 * * *") == "0-45/15 2 * * *"
  expect rewrite("0 0-23 * * *") == "0 0-23 * * *"
  expect rewrite("*/60 2 * * *") == "*/60 2 * * *"
  expect rewrite("*/60 0-23 * * *") == "@hourly"
  expect rewrite("*/60 0-23 * * 1") == "0 * * * 1"
}

test "a shorthand isn't used if a clock change would tell" {
  expect rewrite("00 0-11,12-23 * * *") == "0 0-23 * * *"
  expression = each("*/60 0 * * *", "0 */24 * * 0", "0 */24 1 * *", "*/60 0 1 1 *")
  expect rewrite(expression) == expression
}

test "a shorthand isn't used if Vixie cron would read the days differently" {
  expression = each("0 0 */2 * 0-6", "0 0 1-31 * */2", "0 * */2 * 0-6")
  expect rewrite(expression) == expression
}

// The library has its own parser, and reads the day fields as Vixie cron does.
test "the standard library's cron can't tell a rewrite from its original" (drawn: Drawn) {
  original = zone.parse_cron(drawn.expression())
  rewritten = zone.parse_cron(rewrite(drawn.expression()))

  new_york = zone.parse_posix("EST5EDT,M3.2.0,M11.1.0") else panic("bad zone")
  for start in [1_804_993_200, 1_825_560_000] {  // a few hours before each change of 2027
    var after = Moment.from_seconds(start)
    for _ in 0..100 {
      next = original.next(new_york, after)
      expect rewritten.next(new_york, after) == next
      after = next else break
    }
  }
}

// Ways to write a field that picks its lowest value, or all of its values.
const zero: List<Text> = ["0", "00", "0-0", "0,0", "0/60", "0-5/6"]
const first_day: List<Text> = ["1", "01", "1-1", "1/31", "*/31"]
const january: List<Text> = ["1", "Jan", "jan-01", "1-6/6", "*/12"]
const sunday: List<Text> = ["0", "7", "SUN", "0,7", "sun-sun", "0-7/7", "*/7"]
const every_hour: List<Text> = ["*", "*/1", "*,5", "*/2,1/2"]
const every_month: List<Text> = ["*", "*/1", "jan-dec", "1-6,7-12", "2/2,1/2"]

// With a restricted day field beside it, a full one has to begin with a star.
const unrestricted: List<Text> = ["*", "*/1", "*,3", "*/2,*"]

// The last three fields of a job that runs every day.
fn every_date() -> List<Text> {
  combinations([["*", "*/1", "1-31", "1/1"], every_month, ["*", "0-6", "1-7", "mon-sun"]])
    + combinations([["1-31", "3,*"], every_month, ["mon", "0"]])
    + combinations([["1", "2-30/2"], every_month, ["0-7", "1,*"]])
}

fn combinations(fields: [List<Text>]) -> List<Text> {
  var texts = copy fields[0]
  for choices in fields[1..] {
    texts = texts.flat_map(text => choices.map(choice => "{text} {choice}"))
  }

  texts
}

test "each way to spell a shorthand's schedule becomes that shorthand" {
  midnight = combinations([zero, ["0", "00", "0/24"]])
  spelled: List<(Str, List<Text>)> = [
    ("@hourly", combinations([["0", "00", "*/60"], every_hour, every_date()])),
    ("@hourly", combinations([["*/60"], ["0-23", "0/1", "5,*"], every_date()])),
    ("@daily", combinations([midnight, every_date()])),
    ("@weekly", combinations([midnight, unrestricted, every_month, sunday])),
    ("@monthly", combinations([midnight, first_day, every_month, unrestricted])),
    ("@yearly", combinations([midnight, first_day, january, unrestricted])),
  ]

  for (word, expressions) in spelled {
    for expression in expressions {
      expect (expression, rewrite(expression)) == (expression, word)
    }
  }
}

test "a shorthand's fields with one value more or less keep five fields" {
  written = each("0 * * * *", "0 0 * * *", "0 0 * * 0", "0 0 1 * *", "0 0 1 1 *").words().list()
  for position, (low, high) in [(0, 59), (0, 23), (1, 31), (1, 12), (0, 6)] {
    values = List.filled_by(high - low + 1, at => "{low + at}")
    for value in values {
      if value == written[position] { continue }
      var fields: List<Text> = written.map(field => "{field}")
      fields[position] = if written[position] == "*" {
        values.filter(other => other != value).join(",")
      } else {
        "{written[position]},{value}"
      }

      expect rewrite(fields.join(" ")).words().count() == 5
    }
  }
}

fn warned_units(written: Str) -> List<Unit> {
  schedule = Schedule.parse(shorthand(written) else written)
  Unit.all.filter(unit => not uneven_steps_in(schedule, unit).is_empty())
}

fn expect_no_new_warning(expression: Str) {
  (rewritten, before) = (rewrite(expression), warned_units(expression))
  added = warned_units(rewritten).filter(unit => not before.has(unit))
  expect (expression, rewritten, added) == (expression, rewritten, [])
}

// A field that's written out as a list has no steps to be warned of.
test "pasting a rewrite back brings no warning to a field that had none" (
  drawn: Drawn,
  is_listed: [Bool; 5],
) {
  var fields: List<Text> = drawn.expression().words().map(field => "{field}")
  for position in 0..5 {
    if is_listed[position] {
      fields[position] = drawn.values(position).map(value => "{value}").join(",")
    }
  }

  expect_no_new_warning(fields.join(" "))
}

// Never shortening anything would meet the claim.
test "a list that a step picks still gets as short as the step, if that isn't warned of" {
  unit = each(Unit.all)
  for step in 2..=unit.high - unit.low {
    values = List.filled_by((unit.high - unit.low) / step + 1, at => "{unit.low + at * step}")
    (listed, stepped) = (among_stars(unit, values.join(",")), among_stars(unit, "*/{step}"))
    expect_no_new_warning(listed)
    if warned_units(stepped).is_empty() { expect rewrite(listed).size <= stepped.size }
  }
}

fn among_stars(unit: Unit, text: Str) -> Text {
  Unit.all.map(other => if other == unit { "{text}" } else { "*" }).join(" ")
}

test "a list isn't turned into an uneven step, with a star or without" {
  expect rewrite("0 0 1,11,21,31 * *") == "0 0 1,11,21,31 * *"
  expect rewrite("0 0 1,11,21,31 * mon") == "0 0 1,11,21,31 * 1"
}

test "a warning of steps in one field doesn't let a rewrite bring one to another" {
  expect rewrite("*/07 0,10,20 1,15,29 * *") == "*/7 0,10,20 1,15,29 * *"
}

test "an uneven step is still used where the job never has its odd gap" {
  expect rewrite("0 0 1,15,29 1 *") == "0 0 */14 1 *"
}
