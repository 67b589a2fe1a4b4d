import ./calendar
import ./drawn { Drawn }
import ./helpers { new_year, runs_between }
import ./listener { values_in }

const either_day =
  "The day of the month and the weekday are both restricted, so either one is enough."

fn warned(expression: Str, command: Str = "") -> Text {
  about_job(Schedule.parse(expression), command).join(" ")
}

test "impossible dates are named" {
  expect warned("0 0 30 2 *") == "February has no 30th."
  expect warned("0 0 15,31 1,4 mon") == "April has no 31st. {either_day}"
  expect warned("0 0 30,31 * *")
    == "February has no 30th or 31st. April, June, September and November have no 31st."
  expect warned("0 0 29 2 *") == "February has a 29th only in leap years."
}

test "a star doesn't hide an impossible date" {
  (fields, warning) = each(
    ("*/7,30 *", "February has no 30th."),
    ("*/14,31 4", "April has no 31st."),
    ("*/10 4", "April has no 31st."),
  )

  expect about_job(Schedule.parse("0 0 {fields} *"), "").first() == warning
}

test "dates that exist, or that nobody asked for, aren't called impossible" {
  expect warned(each("0 0 28 * *", "0 0 31 1,3 *", "0 0 29 4 *", "0 0 * 2 *", "0 0 1-31 2 *")) == ""
}

test "the either-day rule is pointed out, along with where Vixie cron differs" {
  expect warned("0 0 13 * fri") == either_day
  expect warned("0 0 */2 4 fri")
    == "April has no 31st. Either day field is enough here, but Vixie cron and cronie need both if one begins with *."
}

test "a sixth field is pointed out" {
  word = each("*", "?", "MON-FRI", "2027")
  expect warned("0 0 12 * *", "{word} report")
    == "\"{word}\" looks like a sixth field, but cron takes it as the command."
  expect warned("0 0 12 * *", each("monitor 5", "/bin/true")) == ""
}

const openers: List<Text> = [
  "0", "59", "18446744073709551616", "*", "?", "L", "sun", "MON", "Tue", "wEd", "thU", "FRi", "SaT",
]

const joiners: List<Text> = [",", "-", "/", "#"]
const strangers: List<Text> = ["l", "W", "mo", "day", "jan", ".", "+", "é"]

test "a word is a sixth field just when it's made of a field's pieces, and opens like one" {
  (schedule, pieces) = (Schedule.parse("0 0 12 * *"), openers + joiners + strangers)
  for first in pieces {
    for second in pieces + [""] {
      for third in pieces + [""] {
        word = "{first}{second}{third}"
        var expected = List<Text>()
        if openers.has(first) and not strangers.has(second) and not strangers.has(third) {
          expected.push("\"{word}\" looks like a sixth field, but cron takes it as the command.")
        }

        expect about_job(schedule, "{word}\trun 5") == expected
      }
    }
  }
}

// The months and days on which a job with these two fields runs in the year.
fn dates_run_in(year: Int, days: Str, months: Str) -> Set<(Int, Int)> {
  Set.of(runs_between("0 0 {days} {months} *", new_year(year), new_year(year + 1)).map(reading => {
    date = calendar.date_of(reading)
    (Int(date.month), Int(date.day))
  }))
}

// The warnings have to name each date that was asked for and gets no run, and no other. A day is
// asked for if it's written without a star. One that never gets a run has to be named in any case.
fn expect_missing_dates_named(expression: Str, days: Set<Int>, months: Set<Int>) {
  [_, _, day_field, month_field, _] = expression.words().list() else panic("five")
  in_leap_year = dates_run_in(2028, day_field, month_field)
  in_common_year = dates_run_in(2027, day_field, month_field)
  written = day_field.split(',').filter(item => not item.has('*'))
  in_january = written.flat_map(item => dates_run_in(2028, item, "1").keys())
  asked_days = days.keys().filter(day => {
    in_january.has((1, day)) or not in_leap_year.any(date => date.1 == day)
  })

  asked = Set.of(months.keys().flat_map(month => asked_days.map(day => (month, day))))

  var never_there = List<(Int, Int)>(), seldom_there = List<(Int, Int)>()
  for warning in about_job(Schedule.parse(expression), "") {
    if warning == "February has a 29th only in leap years." { seldom_there.push((2, 29)) }
    (subject, some(dates)) =
      warning.replace(" have no ", " has no ").cut_text(" has no ") else continue
    for month in values_in(:month, subject) {
      for day in values_in(:ordinal, dates.trim_suffix(".")) { never_there.push((month, day)) }
    }
  }

  if days.size == 31 {
    expect never_there + seldom_there == []
  } else {
    expect never_there.sorted() == asked.difference(in_leap_year).keys().sorted()
    expect seldom_there == asked.intersection(in_leap_year).difference(in_common_year).keys()
  }
}

test "the impossible dates are those that get no run" (drawn: Drawn) {
  expect_missing_dates_named(drawn.expression(), drawn.values(2), drawn.values(3))
}

test "the impossible dates get no run, for any last days in any one or two months" {
  for bits in 1..16 {
    days = [28, 29, 30, 31].filter(day => ((bits >> (day - 28)) & 1) == 1)
    for first in 1..=12 {
      for second in first..=12 {
        expression = "0 0 {days.map(day => "{day}").join(",")} {first},{second} *"
        expect_missing_dates_named(expression, Set.of(days), Set.of([first, second]))
      }
    }
  }
}

test "the impossible dates get no run, with a star before or after the day" {
  months = each("1", "2", "4", "1,2", "2,4", "3,4")
  for step in 2..=31 {
    starred = List.filled_by(30 / step + 1, index => 1 + index * step)
    for day in 28..=31 {
      for days in ["*/{step},{day}", "{day},*/{step}"] {
        expect_missing_dates_named(
          "0 0 {days} {months} *",
          Set.of(starred + [day]),
          Set.of(months.split(',').filter_map(month => month.to_int())),
        )
      }
    }
  }
}

// Silence would meet the claim that no warning is repeated.
test "repeating a list's items adds no warning, and loses or moves none" (drawn: Drawn) {
  fields = drawn.expression().words().list()
  repeated = fields.map(field => {
    if field.has(',') {
      "{field},{field.split(',').list().reversed().join(",")}"
    } else {
      copy field
    }
  })

  expect warned(repeated.join(" "), "* run") == warned(drawn.expression(), "* run")
}

test "a repeated warning keeps its first place, and those that differ all stay" {
  found = about_job(Schedule.parse("*/9,*/7,*/9,*/07,*/7 */7,1,*/7 * * *"), "")
  expect found.map(warning => copy warning.cut(' ').0).join(" ") == `"*/9" "*/7" "*/07" "*/7"`
}
