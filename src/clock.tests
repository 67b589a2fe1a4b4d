import ./helpers { clock_of, new_york_changes, time_on }

fn in_new_york(text: Str) -> Text { time_on(clock_of(new_york_changes), text).text() }

test "a local time gets the offset that's in force" {
  expect in_new_york("2027-03-14 01:59") == "2027-03-14 01:59 -05:00"
  expect in_new_york("2027-03-14 03:00") == "2027-03-14 03:00 -04:00"
  expect in_new_york("2027-11-07 02:00") == "2027-11-07 02:00 -05:00"
}

test "a time with an offset is converted" {
  expect in_new_york("2027-11-07 05:59Z") == "2027-11-07 01:59 -04:00"
  expect in_new_york("2027-11-07 06:00Z") == "2027-11-07 01:00 -05:00"
  expect in_new_york("0000-01-01 00:00Z") fails TimeProblem.outside_calendar
}

test "a skipped or repeated time isn't guessed at" {
  expect in_new_york(each("2027-03-14 02:00", "2027-03-14 02:59")) fails TimeProblem.skipped
  expect in_new_york(each("2027-11-07 01:00", "2027-11-07 01:59")) fails TimeProblem.repeated
}

test "a list of changes may be empty" { expect Clock.parse("# none\n") is none }

test "a bad change is refused, with its line" {
  (line, problem) = each(
    ("2027-11-07 02:00 to -05:00", ChangeProblem.malformed),
    ("2027-11-07 02:00 -04:00", ChangeProblem.malformed),
    ("2027-11-07 02:00 -04:00 to EST", ChangeProblem.malformed),
    ("2027-11-07 02:00:30 -04:00 to -05:00", ChangeProblem.malformed),
    ("2027-11-07 02:00 -04:00 to -04:00", ChangeProblem.no_jump),
    ("9999-12-31 23:30 -04:00 to -03:00", ChangeProblem.outside_calendar),
    ("2028-03-12 02:00 -05:00 to -04:00", ChangeProblem.wrong_offset),
    ("2026-11-01 02:00 -04:00 to -05:00", ChangeProblem.out_of_order),
    ("2027-03-14 03:00 -04:00 to -03:00", ChangeProblem.out_of_order),
    ("2027-03-14 03:59 -04:00 to -05:00", ChangeProblem.out_of_order),
  )

  _ = Clock.parse("2027-03-14 02:00 -05:00 to -04:00\n{line}") catch e {
    expect e == ChangeError { line_number: 2, problem }
    return
  }

  panic("it was accepted")
}

test "however a list's lines end, it's read in full or refused where two are joined" {
  lines = new_york_changes.lines().filter(line => not line.is_empty())
  endings: List<Str> = lines.map(_ => each("\n", "\r\n", "\r \t\r\n\r", "\r", " \r\r"))
  var text = ""
  for at, line in lines { text.add(line + endings[at]) }
  joined_at = endings[..lines.size - 1].find_where(ending => not ending.has('\n'))
  parsed = Clock.parse(text) catch e {
    expect joined_at == e.line_number - 1
    return
  }

  expect joined_at is none and parsed == clock_of(new_york_changes)
}

test "any changes are accepted or refused without a panic" (
  first: Offset,
  changes: List<(Reading, Offset)>,
) {
  var text = "", offset = first
  for (reading, next) in changes {
    text.add("{timestamp.text(reading, offset)} to {timestamp.offset_text(next)}\n")
    offset = next
  }

  _ = Clock.parse(text) catch _ { return }
}

// The proofs start from what each line was read as.
test "a change is read as it's written" (change: Change, is_spread_out: Bool) {
  line = "{timestamp.text(change.reading, change.from)} to {timestamp.offset_text(change.to)}"
  written = if is_spread_out { "\t{line.replace(" ", " \t")} # to +01:00" } else { line }
  expect parse_change(written) == change
  expect not is_empty_line(written) and is_empty_line(" # {written}")
}

// The proofs would hold if every list were refused.
test "two changes are accepted unless they're out of order, or share a skipped or repeated time" {
  for first_jump in [-60, -30, 30, 60] {
    for second_jump in [-60, -30, 30, 60] {
      for later_by in [-120, -1, 0, 1, 29, 30, 31, 59, 60, 61, 89, 90, 119, 120, 121] {
        first = Change { reading: 1000, from: 0, to: first_jump }
        second = Change {
          reading: 1000 + later_by + first_jump,
          from: first_jump,
          to: first_jump + second_jump,
        }

        is_fair = later_by > 0 and not jumped_over(first).has_any(jumped_over(second))
        lines = [first, second].map(change => {
          "{timestamp.text(change.reading, change.from)} to {timestamp.offset_text(change.to)}"
        })

        is_accepted = (Clock.parse(lines.join("\n")) is not none) catch _ { false }
        expect (first, second, is_accepted) == (first, second, is_fair)
      }
    }
  }
}

fn jumped_over(change: Change) -> Set<Int> {
  lands_on = change.reading - change.from + change.to
  var readings = Set<Int>()
  for reading in min(change.reading, lands_on)..max(change.reading, lands_on) {
    readings.add(reading)
  }

  readings
}
