// A cron daemon that wakes each minute and looks at the clock on the wall. It knows nothing of
// periods. The rows that should be printed are worked out from what it saw and did.
import time
import ./drawn { DrawnJob }

// One minute of real time.
data Tick {
  wall: Moment,
  ran_for: List<Moment>,  // the job's times that it was started for, if it was started
}

pub type Diary { job: DrawnJob, start: Moment, ticks: List<Tick>, showings: Map<Moment, List<Int>> }

// `walls` has what the clock shows at `start`, and at each minute after it.
pub fn Diary.keep(job: DrawnJob, start: Moment, walls: [Moment]) -> Diary {
  var ticks = List<Tick>(), showings = Map<Moment, List<Int>>(), unhandled = walls[0]
  for at, wall in walls {
    from = if job.has_fixed_times { unhandled } else { wall }
    ticks.push(Tick { wall, ran_for: due_times(job, from, wall + 1m) })
    showings.get_or_insert(wall, []).push(at)
    unhandled = max(unhandled, wall + 1m)
  }

  Diary { job, start, ticks, showings }
}

fn due_times(job: DrawnJob, from: Moment, until: Moment) -> List<Moment> {
  var times = List<Moment>(), wall = from
  while wall < until {
    if job.is_due(wall) { times.push(wall) }
    wall += 1m
  }

  times
}

fn clock_face(wall: Moment) -> Text { time.format(wall)[11..16] }

fn named(times: [Moment]) -> Text {
  match times.map(clock_face) {
    [only] => only
    [first, second] => "{first} and {second}"
    [first, second, third] => "{first}, {second} and {third}"
    [first, .., last] => "{times.size} times from {first} to {last}"
    [] => panic("no times")
  }
}

// The runs that came later than the given tick, each with its remark.
pub fn Diary.runs_after(self, after: Int) -> List<Text> {
  var rows = List<Text>()
  for at, tick in @ticks {
    if at <= after or tick.ran_for.is_empty() { continue }
    rows.push(@time_at(at) + @remark(at))
  }

  rows
}

pub fn Diary.time_at(self, at: Int) -> Text {
  wall = @ticks[at].wall
  date = time.date(wall)
  weekday = ["Mon", "Tue", "Wed", "Thu", "Fri", "Sat", "Sun"][date.weekday() - 1]
  ahead = (wall - (@start + 1m * at)).seconds() / 60
  sign = if ahead < 0 { "-" } else { "+" }
  offset = "{sign}{(ahead.abs() / 60).zero_pad(2)}:{(ahead.abs() % 60).zero_pad(2)}"
  "{weekday} {date} {clock_face(wall)} {offset}"
}

pub fn Diary.ran_at(self, at: Int) -> Bool { not @ticks[at].ran_for.is_empty() }

pub fn Diary.remark(self, at: Int) -> Text {
  wall = @ticks[at].wall
  late = @ticks[at].ran_for.filter(due => due != wall)
  if not late.is_empty() { return "  (makes up for {named(late)})" }
  match @showings[wall] {
    [_] => ""
    [first, _] => "  (the {if at == first { "first" } else { "second" }} {clock_face(wall)})"
    else => panic("it was shown three times")
  }
}

// What each jump did to the job's times, if that wasn't over by the given tick.
pub fn Diary.jumps_after(self, after: Int) -> List<Text> {
  var rows = List<Text>()
  for at in 1..@ticks.size {
    (from, to) = (@ticks[at - 1].wall + 1m, @ticks[at].wall)
    outcome = (if to < from { @repeats(to, from, after) } else { @skips(at, after) }) else continue
    rows.push("{@jump_at(at)} That {outcome}.")
  }

  rows
}

pub fn Diary.jump_at(self, at: Int) -> Text {
  (from, to) = (@ticks[at - 1].wall + 1m, @ticks[at].wall)
  new_date = if time.date(to) == time.date(from) { "" } else { "{time.date(to)} " }
  "{time.date(from)} {clock_face(from)} becomes {new_date}{clock_face(to)}."
}

// The line that follows a heading, if the clock has jumped by this tick and never does again.
pub fn Diary.stale_warning_at(self, at: Int) -> Text {
  for jump in reverse 1..@ticks.size {
    from = @ticks[jump - 1].wall + 1m
    if @ticks[jump].wall == from { continue }
    if jump > at { break }
    offset = @time_at(@ticks.size - 1).last_bytes(6)
    return "Warning: the last clock change listed is at {time.date(from)} {clock_face(from)}, so these times assume that the clock stays at {offset}.\n"
  }

  ""
}

// Whether the clock skipped one of the job's times at this tick, and it was never started for it.
pub fn Diary.lost_a_run_at(self, at: Int) -> Bool {
  skipped = due_times(@job, @ticks[at - 1].wall + 1m, @ticks[at].wall)
  skipped.any(due => not @ticks.any(tick => tick.ran_for.has(due)))
}

fn Diary.skips(self, at: Int, after: Int) -> Text? {
  skipped = due_times(@job, @ticks[at - 1].wall + 1m, @ticks[at].wall)
  if at <= after or skipped.is_empty() { return none }
  match @ticks.filter(tick => tick.ran_for.any(due => skipped.has(due))) {
    [] => "skips {named(skipped)}, and the job doesn't make up for it"
    [tick] => "skips {named(skipped)}, so the job runs once at {clock_face(tick.wall)}"
    else => panic("it was made up for twice")
  }
}

fn Diary.repeats(self, from: Moment, until: Moment, after: Int) -> Text? {
  repeated = due_times(@job, from, until).filter(due => @showings[due][1] > after)
  var ran = repeated.map(due => @showings[due].map(at => not @ticks[at].ran_for.is_empty()))
  ran.dedup()
  match ran {
    [] => none
    [[true, true]] => "repeats {named(repeated)}, and the job runs both times"
    [[true, false]] => "repeats {named(repeated)}, and the job runs only the first time"
    else => panic("no row could say what happened")
  }
}
