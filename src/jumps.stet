// Says what the clock's changes do to a job.
import ./calendar { Reading }
import ./clock { Clock, Instant, LocalTime, Period, last_instant }
import ./schedule { Schedule }
import ./search { first_match }
import ./timestamp { date_and_time, time_text }
import ./words { listed }

// Returns a remark for a run that's at an awkward time.
pub fn remark(schedule: Schedule, clock: Clock, run: LocalTime) -> Text? {
  claim terminates

  index = clock.period_index(run.instant())
  period = clock.periods[index]
  if run.instant() == period.start and not schedule.follows_clock() {
    if times_between(schedule, period.jumped_from(), period.jumped_to()) is some(skipped) {
      return "makes up for {skipped}"
    }
  }

  if run.reading < period.jumped_from() { return "the second {time_text(run.reading)}" }
  next = try clock.periods.get(index + 1)
  if run.reading >= next.jumped_to() { "the first {time_text(run.reading)}" } else { none }
}

// Describes each change that skips or repeats one of the job's times after the given instant.
pub fn effects(schedule: Schedule, clock: Clock, after: Instant) -> List<Text> {
  require after < last_instant
  claim terminates

  clock.periods[clock.period_index(after)..].filter_map(period => {
    outcome = try outcome_of(schedule, period, after)
    "{jump_text(period)}. That {outcome}."
  })
}

fn outcome_of(schedule: Schedule, period: Period, after: Instant) -> Text? {
  if period.jumped_to() < period.jumped_from() {
    still_to_come = max(period.start, after + 1) + period.offset
    repeated = try times_between(schedule, still_to_come, period.jumped_from())
    how_often = if schedule.follows_clock() { "both times" } else { "only the first time" }
    return "repeats {repeated}, and the job runs {how_often}"
  }

  if period.start <= after { return none }
  skipped = try times_between(schedule, period.jumped_from(), period.jumped_to())
  if schedule.follows_clock() {
    "skips {skipped}, and the job doesn't make up for it"
  } else {
    "skips {skipped}, so the job runs once at {time_text(period.jumped_to())}"
  }
}

// Whether the period's jump skips a time of the job's that it doesn't make up for.
pub fn loses_a_run(schedule: Schedule, period: Period) -> Bool {
  schedule.follows_clock()
    and first_match(schedule, period.jumped_from(), period.jumped_to()) is not none
}

pub fn jump_text(period: Period) -> Text {
  require period.begins_with_jump()

  (from, to) = (period.jumped_from(), period.jumped_to())
  new_date = if calendar.date_of(to) == calendar.date_of(from) {
    ""
  } else {
    "{calendar.date_of(to)} "
  }

  "{date_and_time(from)} becomes {new_date}{time_text(to)}"
}

// Names the job's times from `from` up to `until`, if it has any.
fn times_between(schedule: Schedule, from: Int, until: Int) -> Text? {
  var times = List<Reading>(), at = from
  while first_match(schedule, at, until) is some(reading) {
    decreases until - at

    times.push(reading)
    at = reading + 1
  }

  match times {
    [] => none
    [first, _, _, .., last] => "{times.size} times from {time_text(first)} to {time_text(last)}"
    else => listed(times.map(reading => time_text(reading)))
  }
}
