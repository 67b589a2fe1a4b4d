import time
import zone
import ./calendar
import ./helpers { clock_of, new_york_changes, time_on }
import ./timestamp

fn runs_after(schedule: Schedule, clock: Clock, start: Instant, count: Int) -> List<LocalTime> {
  var runs = List<LocalTime>()
  while runs.size < count {
    run = next_run(schedule, clock, runs.last()?.instant() else start) else break
    runs.push(run)
  }

  runs
}

// The next three runs in New York, without their year and month.
fn three_runs(expression: Str, start: Str) -> Text {
  clock = clock_of(new_york_changes)
  runs = runs_after(Schedule.parse(expression), clock, time_on(clock, start).instant(), 3)
  runs.map(run => copy run.text()[8..]).join(", ")
}

test "a fixed time that's skipped runs at the jump, once" {
  expect three_runs(each("30 2 * * *", "0,30 2 * * *"), "2027-03-13 12:00")
    .starts_with("14 03:00 -04:00, 15 02:")
  expect three_runs("0 1-4 * * *", "2027-03-14 00:00")
    == "14 01:00 -05:00, 14 03:00 -04:00, 14 04:00 -04:00"
}

test "a fixed time that's repeated runs the first time" {
  expect three_runs("30 1 * * *", "2027-11-06 12:00")
    == "07 01:30 -04:00, 08 01:30 -05:00, 09 01:30 -05:00"
  expect three_runs("30 1 * * *", "2027-11-07 01:10 -05:00").starts_with("08 01:30")
}

test "a job with a star follows the clock" {
  expect three_runs("30 * * * *", "2027-03-14 01:00")
    == "14 01:30 -05:00, 14 03:30 -04:00, 14 04:30 -04:00"
  expect three_runs("30 * * * *", "2027-11-07 00:30")
    == "07 01:30 -04:00, 07 01:30 -05:00, 07 02:30 -05:00"
}

test "a search can stop short of a run, even one that makes up for a skipped time" {
  (expression, due) = each(
    ("0 23 * * *", "2027-03-13 23:00"),
    ("30 2 * * *", "2027-03-14 03:00"),
    ("0 0 1 12 *", "2027-12-01 00:00"),
  )

  (schedule, clock) = (Schedule.parse(expression), clock_of(new_york_changes))
  (after, run) = (time_on(clock, "2027-03-13 12:00").instant(), time_on(clock, due))
  expect next_run(schedule, clock, after, run.instant()) is none
  expect next_run(schedule, clock, after, run.instant() + 1) == run
}

type Hour = Int where 0 <= it <= 3
type Jump = Int where -6 <= it <= 6  // in quarters of an hour
const minute_fields = ["*", "*/20", "0", "30", "0,45", "0-59"]
const hour_fields = ["*", "*/2", "0", "1", "2", "1-3", "23", "0-23"]
const day_fields = ["* * *", "14 * *", "13 3 *", "* * sun", "15 * sat"]
type Choice { minute: u8, hour: u8, days: u8 }

fn Choice.expression(self) -> Text {
  "{minute_fields[@minute % 6]} {hour_fields[@hour % 8]} {day_fields[@days % 5]}"
}

const saturday = calendar.midnight_of(time.Date { year: 2027, month: 3, day: 13 })

// A clock that starts in UTC, and changes early on Sunday and on Monday. Each change is returned as
// its instant and its new offset.
fn two_changes(hour: Hour, jumps: [Jump; 2]) -> (Clock, List<(Int, Int)>) {
  var text = "", offset = 0, changes = List<(Int, Int)>()
  for day, quarters in jumps {
    if quarters == 0 { continue }
    reading = saturday + (day + 1) * 1440 + hour * 60
    text.add(
      "{timestamp.text(reading, offset)} to {timestamp.offset_text(offset + quarters * 15)}\n"
    )
    changes.push((reading - offset, offset + quarters * 15))
    offset += quarters * 15
  }

  (Clock.parse(text) else Clock.steady(0), changes)
}

fn moment_of(instant: Int) -> Moment { Moment.from_seconds((instant - 719_528 * 1440) * 60) }

test "the runs agree with the standard library's cron" (
  choice: Choice,
  hour: Hour,
  jumps: [Jump; 2],
) {
  (clock, changes) = two_changes(hour, jumps)
  their_zone = zone.Zone.from_changes(
    zone.Offset { seconds: 0, name: "" },
    changes.map(((at, offset)) => (moment_of(at), zone.Offset { seconds: offset * 60, name: "" })),
  )

  theirs = zone.parse_cron(choice.expression())
  ours = Schedule.parse(choice.expression())
  var after = saturday
  while after < saturday + 3 * 1440 {
    run = next_run(ours, clock, after) else panic("no run")
    expect theirs.next(their_zone, moment_of(after)) == moment_of(run.instant())
    after = run.instant()
  }
}
