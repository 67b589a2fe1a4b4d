// A reading is what a clock on the wall shows, as a count of minutes from 0000-01-01 00:00.
import time { Date }

pub const minutes_per_day = 1440
const days_before_1970 = 719_528

// The first reading after the year 9999, where dates end.
pub const end = 3_652_425 * minutes_per_day

// Any would do, where all that matters is how long February is.
pub const leap_year = 2000
pub const common_year = 2001

pub type Reading = Int where 0 <= it < end

pub fn midnight_of(date: Date) -> Reading {
  (date.day_number() + days_before_1970) * minutes_per_day
}

pub fn date_of(reading: Reading) -> Date {
  Date.from_day_number(reading / minutes_per_day - days_before_1970)
}

pub fn hour_of(reading: Reading) -> Int { reading % minutes_per_day / 60 }
pub fn minute_of(reading: Reading) -> Int { reading % 60 }

// Readings are taken apart into just the date and time that they were made from.
pub proof fn readings_round_trip(date: Date, hour: Int, minute: Int) {
  require 0 <= hour < 24 and 0 <= minute < 60

  spec reading = midnight_of(date) + hour * 60 + minute
  claim date_of(reading) == date and hour_of(reading) == hour and minute_of(reading) == minute
}
