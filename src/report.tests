import time { Date }
import ./drawn { Drawn }
import ./examples { clock_of, new_york_changes, time_on }

// A cron daemon in New York, which wakes each minute from one day in 2027 to another. It returns
// the times at which it starts the job.
fn daemon_runs(drawn: Drawn, start: Moment, end: Moment) -> List<Text> {
  summer = Date { year: 2027, month: 3, day: 14 }.start_of_day() + 7h
  winter = Date { year: 2027, month: 11, day: 7 }.start_of_day() + 6h
  [minutes, hours, days, months, weekdays] =
    [0, 1, 2, 3, 4].map(at => drawn.values(at)) else panic("five")
  any_day = drawn.begins_with_star(2) and days.size == 31
  any_weekday = drawn.begins_with_star(4) and weekdays.size == 7
  has_fixed_times = not drawn.begins_with_star(0) and not drawn.begins_with_star(1)

  var started = List<Text>(), now = start, handled: Moment? = none
  while now < end {
    now += 1m
    behind = if summer <= now < winter { 4 } else { 5 }
    wall = now - 1h * behind

    // For fixed times, it catches up on each minute that it hasn't handled yet.
    var due = if has_fixed_times and handled is some(latest) { latest + 1m } else { wall }
    var is_due = false
    while due <= wall {
      (date, clock) = (time.date(due), time.time_of_day(due))
      (on_day, on_weekday) = (days.has(date.day), weekdays.has(date.weekday() % 7))
      on_date = if any_day {
        on_weekday
      } else if any_weekday {
        on_day
      } else {
        on_day or on_weekday
      }

      if on_date
          and months.has(date.month)
          and hours.has(clock.hour)
          and minutes.has(clock.minute) {
        is_due = true
      }

      handled = due
      due += 1m
    }

    if is_due {
      started.push("{time.date(wall)} {time.format(wall)[11..16]} -0{behind}:00")
    }
  }

  started
}

test "lists the runs that a daemon would start" (original: Drawn, in_spring: Bool, all_year: Bool) {
  // Most drawn months would leave nothing to compare.
  var drawn = original
  if all_year { drawn.fields[3].first.form = :star }

  start = (if in_spring {
    time.parse("2027-03-12T12:00:00Z")
  } else {
    time.parse("2027-11-05T12:00:00Z")
  }) else panic("bad time")

  end = start + 96h
  expected = daemon_runs(drawn, start, end)

  clock = clock_of(new_york_changes)
  report = Report { clock, start: time_on(clock, time.format(start)), run_count: expected.size + 1 }
  var listed = List<Text>()
  expect report.explain(1, drawn.expression(), bytes => {
    line = bytes.utf8_lossy()
    if line.slice(15, 38) is some(run)
        and time.parse("{run[..16]}:00{run[17..]}") is some(moment)
        and moment <= end {
      listed.push(run)
    }
  })

  expect listed == expected
}

test "a damaged line is explained or refused, without a panic" (at: u8, junk: Text) {
  good = "5-50/15,7 */5 29-31 jan-mar fri-sun * command"
  cut = Int(at) % good.size
  clock = clock_of(new_york_changes)
  report = Report { clock, start: time_on(clock, "2027-03-13 12:00"), run_count: 2 }
  _ = report.explain(1, good[..cut] + junk + good[cut + 1..], _ => {})
}
