// Points out what probably doesn't do what its author meant, in a line or in the list of changes.
import time
import ./calendar { leap_year }
import ./carriage_return
import ./clock { Clock, Instant }
import ./crontab { Line, Setting }
import ./field { weekday_names }
import ./gaps
import ./schedule { Schedule }
import ./timestamp { date_and_time, offset_text }
import ./words { listed, month_name, ordinal }

// A list whose changes are all over by the start may be out of date.
pub fn about_clock(clock: Clock, start: Instant) -> Text? {
  last = clock.periods[clock.periods.size - 1]
  if not last.begins_with_jump() or last.start > start { return none }
  (when, offset) = (date_and_time(last.jumped_from()), offset_text(last.offset))
  "the last clock change listed is at {when}, so these times assume that the clock stays at {offset}."
}

spec fn has_no_repeat(warnings: [Text]) -> Bool {
  every later in 0..warnings.size {
    every earlier in 0..later { warnings[earlier] != warnings[later] }
  }
}

// A line's warnings, in order. The explanations put a job's meaning and rewrite between the two.
pub data Warnings { about_text: List<Text>, about_content: List<Text> }

pub fn Warnings.all(take self) -> List<Text> { @about_text + @about_content }

// Both views get a line's warnings from here.
pub fn about_line(line: Line) -> Warnings {
  Warnings {
    about_text: about_text(line.text),
    about_content: match line.kind {
      :job(job) => about_job(job.schedule, job.command)
      :setting(setting) => about_setting(setting)
      :comment | :at_startup | :mistake(_) => []
    },
  }
}

fn about_text(line: Str) -> List<Text> {
  if not carriage_return.is_inside(line) { return [] }
  ["Cron doesn't end a line at a carriage return, so this is all one line."]
}

fn about_job(schedule: Schedule, command: Str) -> List<Text> {
  claim terminates
  claim has_no_repeat(result)

  var found = impossible_dates(schedule) + gaps.uneven_steps(schedule)
  if day_rule(schedule) is some(warning) { found.push(warning) }
  if sixth_field(command) is some(word) {
    found.push("\"{word}\" looks like a sixth field, but cron takes it as the command.")
  }

  // An item may be repeated, as in `*/7,*/7`. A Set keeps each warning in its first place.
  Set.of(found).into_list()
}

fn about_setting(setting: Setting) -> List<Text> {
  claim has_no_repeat(result)

  var found = List<Text>()
  if setting.is_time_zone {
    found.push("This time zone isn't applied to the runs listed below.")
  }

  if setting.looks_like_job {
    found.push("Cron takes this whole line as a setting, so it runs no job.")
  }

  found
}

fn day_rule(schedule: Schedule) -> Str? {
  if not schedule.either_day_is_enough() { return none }
  if schedule.day.begins_with_star() or schedule.weekday.begins_with_star() {
    "Either day field is enough here, but Vixie cron and cronie need both if one begins with *."
  } else {
    "The day of the month and the weekday are both restricted, so either one is enough."
  }
}

const field_chars = ascii_set("0123456789L*?,-/#")

// Some schedulers put seconds first, which moves their weekday here, and some put a year last.
fn sixth_field(command: Str) -> Str? {
  word = try command.words().first()
  if word.get(0) is some(',' | '-' | '/' | '#') { return none }
  if word.split_in(field_chars).all(is_only_weekday_names) { word } else { none }
}

fn is_only_weekday_names(text: Str) -> Bool {
  text.bytes.chunks(3).all(letters => {
    weekday_names.any(name => letters.equals_no_case_ascii(name.first_bytes(3)))
  })
}

fn impossible_dates(schedule: Schedule) -> List<Text> {
  // `*` and `1-31` ask for whatever days the month has.
  if schedule.day.has_every_value() { return [] }

  last_days = [29, 30, 31].filter(day => asks_for(schedule, day))
  var found = List<Text>()
  for length in [29, 30] {
    months = schedule.month.values().filter(month => time.days_in_month(leap_year, month) == length)
    days = last_days.filter(day => day > length)
    if months.is_empty() or days.is_empty() { continue }
    verb = if months.size == 1 { "has" } else { "have" }
    found.push("{listed(months.map(month_name))} {verb} no {listed(days.map(ordinal), "or")}.")
  }

  if schedule.month.has(2) and last_days.has(29) {
    found.push("February has a 29th only in leap years.")
  }

  found
}

// A step such as `*/2` is content with the days that each month has. But the English names all of
// its days, so one that's in none of the chosen months has to be pointed out too.
fn asks_for(schedule: Schedule, day: Int) -> Bool {
  is_written_out = schedule.day.terms.any(term => not term.text.starts_with("*") and term.has(day))
  is_in_no_month = schedule.month.values().all(month => day > time.days_in_month(leap_year, month))
  is_written_out or (schedule.day.has(day) and is_in_no_month)
}
