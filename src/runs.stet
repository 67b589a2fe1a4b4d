// When a job really runs, on a clock that may jump.
import ./clock { Clock, Instant, LocalTime, Period, last_instant }
import ./schedule { Schedule }
import ./search { first_match, matches }

pub spec fn runs_at(schedule: Schedule, clock: Clock, instant: Int) -> Bool {
  any period in clock.periods { runs_in(schedule, period, instant) }
}

pub spec fn runs_in(schedule: Schedule, period: Period, instant: Int) -> Bool {
  reading = instant + period.offset
  is_repeat = reading < period.jumped_from()
  makes_up = instant == period.start
    and any skipped in period.jumped_from()..period.jumped_to() { matches(schedule, skipped) }

  period.start <= instant < period.end
    and if schedule.has_fixed_times() {
      makes_up or (matches(schedule, reading) and not is_repeat)
    } else {
      matches(schedule, reading)
    }
}

// Returns the first run that's later than `after` and earlier than `before`, if there is one. There
// are none after the year 9999.
pub fn next_run(
  schedule: Schedule,
  clock: Clock,
  after: Instant,
  before: Instant = last_instant,
) -> LocalTime? {
  require after < last_instant

  claim terminates
  claim if result is some(run) {
    after < run.instant() < before and runs_at(schedule, clock, run.instant())
  }

  claim if result is some(run) { clock.shows(run.instant(), run.reading) }
  claim every instant in after + 1..(result?.instant() else before) {
    not runs_at(schedule, clock, instant)
  }

  proof clock.periods_are_in_order()
  for index in clock.period_index(after)..clock.periods.size {
    period = clock.periods[index]
    if period.start >= before { break }
    if next_run_in(schedule, period, after, before) is some(run) { return run }
  }

  none
}

fn next_run_in(schedule: Schedule, period: Period, after: Instant, before: Instant) -> LocalTime? {
  require period.start < before

  claim terminates
  claim if result is some(run) {
    run.offset == period.offset
      and after < run.instant() < before
      and runs_in(schedule, period, run.instant())
  }

  claim every instant in after + 1..(result?.instant() else before) {
    not runs_in(schedule, period, instant)
  }

  var from = max(after + 1, period.start) + period.offset
  if not schedule.follows_clock() {
    if after < period.start
        and first_match(schedule, period.jumped_from(), period.jumped_to()) is not none {
      return LocalTime { reading: period.jumped_to(), offset: period.offset }
    }

    from = max(from, period.jumped_from())
  }

  reading = try first_match(schedule, from, min(period.end, before) + period.offset)
  LocalTime { reading, offset: period.offset }
}

// A job with fixed times only runs when the clock is further on than it has ever been, so it can't
// run twice for one time.
pub proof fn fixed_time_never_runs_twice(
  schedule: Schedule,
  clock: Clock,
  earlier: Int,
  now: Int,
  shown_earlier: Int,
  shown_now: Int,
) {
  require schedule.has_fixed_times() and runs_at(schedule, clock, now)
  require earlier < now and clock.shows(earlier, shown_earlier) and clock.shows(now, shown_now)

  claim shown_earlier < shown_now

  clock.periods_are_in_order()
}

// It runs as soon as the clock first reaches or passes one of its times, so it can't lose a run.
pub proof fn fixed_time_is_never_lost(
  schedule: Schedule,
  clock: Clock,
  due: Int,
  now: Int,
  shown_before: Int,
  shown_now: Int,
) {
  require schedule.has_fixed_times() and matches(schedule, due)
  require clock.shows(now - 1, shown_before) and clock.shows(now, shown_now) and due <= shown_now
  require every earlier: Instant, shown: Int {
    if earlier < now and clock.shows(earlier, shown) { shown < due }
  }

  claim runs_at(schedule, clock, now)

  clock.periods_are_in_order()
  index = clock.period_index(now)
  period = clock.periods[index]

  // Just before this period, the clock showed the minute before the one that it jumped from.
  if index > 0 {
    prove clock.shows(period.start - 1, period.jumped_from() - 1)
  }
}

// Any other job runs just when the clock shows one of its times, so twice or never around a change.
pub proof fn other_jobs_follow_the_clock(schedule: Schedule, clock: Clock, now: Int, shown: Int) {
  require not schedule.has_fixed_times() and clock.shows(now, shown)

  claim runs_at(schedule, clock, now) == matches(schedule, shown)

  clock.periods_are_in_order()
}

// While the clock runs steadily, no job runs at a time that isn't its own.
pub proof fn only_a_jump_moves_a_run(schedule: Schedule, clock: Clock, now: Int, shown: Int) {
  require clock.shows(now - 1, shown - 1) and clock.shows(now, shown)
  require runs_at(schedule, clock, now)

  claim matches(schedule, shown)

  clock.periods_are_in_order()
}
