// A five-field cron expression, and the dates and times of day that it matches.
import time { Date }
import ./field { Field, FieldError, Unit }
import ./notation

pub data Schedule { minute: Field, hour: Field, day: Field, month: Field, weekday: Field }
  where minute.unit is :minute
    and hour.unit is :hour
    and day.unit is :day
    and month.unit is :month
    and weekday.unit is :weekday

pub type ParseError = field_count(Int) | bad_field(FieldError)

pub fn ParseError.message(self) -> Text {
  match self {
    :field_count(count) => "expected five fields, but found {count}"
    :bad_field(error) => error.message()
  }
}

pub fn Schedule.parse(expression: Str) -> Schedule {
  // Any five valid fields are accepted, and each is read as the unit that its position gives it.
  spec written = expression.bytes.word_list()
  claim succeeds
    == (written.size == 5
      and notation.is_valid(:minute, written[0])
      and notation.is_valid(:hour, written[1])
      and notation.is_valid(:day, written[2])
      and notation.is_valid(:month, written[3])
      and notation.is_valid(:weekday, written[4]))
  claim if succeeds {
    result.minute.text == written[0]
      and result.hour.text == written[1]
      and result.day.text == written[2]
      and result.month.text == written[3]
      and result.weekday.text == written[4]
  }

  words = expression.words().list()
  [minute, hour, day, month, weekday] = words else fail ParseError.field_count(words.size)
  Schedule {
    minute: Field.parse(:minute, minute),
    hour: Field.parse(:hour, hour),
    day: Field.parse(:day, day),
    month: Field.parse(:month, month),
    weekday: Field.parse(:weekday, weekday),
  } catch e {
    fail ParseError.bad_field(e)
  }
}

pub fn Schedule.field(self, unit: Unit) -> read Field {
  match unit {
    :minute => @minute
    :hour => @hour
    :day => @day
    :month => @month
    :weekday => @weekday
  }
}

// Only a `*` that leaves nothing out is unrestricted. As in cron, `1-31` counts as a restriction.
pub fn is_restricted(field: Field) -> Bool {
  claim result
    == not (field.text.starts_with("*")
      and every value in field.unit.low..=field.unit.high { field.has(value) })

  not (field.begins_with_star() and field.has_every_value())
}

pub fn Schedule.either_day_is_enough(self) -> Bool {
  is_restricted(@day) and is_restricted(@weekday)
}

// Sunday is weekday 0.
pub fn Schedule.matches_day(self, day: Int, weekday: Int) -> Bool {
  if @either_day_is_enough() {
    @day.has(day) or @weekday.has(weekday)
  } else {
    @day.has(day) and @weekday.has(weekday)
  }
}

// Vixie cron and cronie only look at the first character, so they take `*/2` as unrestricted.
pub fn Schedule.vixie_matches_day(self, day: Int, weekday: Int) -> Bool {
  if @day.begins_with_star() or @weekday.begins_with_star() {
    @day.has(day) and @weekday.has(weekday)
  } else {
    @day.has(day) or @weekday.has(weekday)
  }
}

pub fn Schedule.matches_date(self, date: Date) -> Bool {
  spec day_matches = @day.has(date.day)
  spec weekday_matches = @weekday.has(date.weekday() % 7)
  claim if is_restricted(@day) and is_restricted(@weekday) {
    result == (@month.has(date.month) and (day_matches or weekday_matches))
  } else {
    result == (@month.has(date.month) and day_matches and weekday_matches)
  }

  @month.has(date.month) and @matches_day(date.day, date.weekday() % 7)
}

// README.md's rule for which jobs run once for each of their times, whatever the clock does.
pub spec fn Schedule.has_fixed_times(self) -> Bool {
  @minute.text.bytes.first() != '*' and @hour.text.bytes.first() != '*'
}

// Such a job runs whenever the clock shows a time that matches, so a change can skip or repeat its
// runs. Any other job has fixed times, and runs once for each of them.
pub fn Schedule.follows_clock(self) -> Bool {
  claim result == not @has_fixed_times()

  @minute.begins_with_star() or @hour.begins_with_star()
}
