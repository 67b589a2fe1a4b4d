// A generated pair of clock changes, and what the clock on the wall shows around them.
import time { Date }
import ./drawn { DrawnJob }
import ./timestamp

pub table Jump | minutes: Int {
  spring       | 60
  fall         | -60
  minute_on    | 1
  minute_back  | -1
  half_on      | 30
  half_back    | -30
  hours_on     | 200
  hours_back   | -200
  day_on       | 1440
  day_back     | -1440
}

pub type Minutes = Int where -70 <= it <= 70
pub type Pause = Int where 0 <= it <= 90

// Two changes in a row. The first comes `lead` minutes after one of the job's times, and the second
// comes `pause` minutes after the soonest that's allowed.
pub data Changes { first: Jump, lead: Minutes, second: Jump, pause: Pause }
  where (first.minutes + second.minutes).abs() < 2 * 1440  // No two offsets are that far apart.

// `walls` has what the clock shows in each minute from `start`, and `jumps` has positions in it.
pub data Played { list: Text, start: Moment, walls: List<Moment>, jumps: List<Int> }

// Plays them at one of the job's times, if it has one around the new year.
pub fn Changes.played_near(self, job: DrawnJob) -> Played {
  new_year = Date { year: 2027, month: 12, day: 31 }.start_of_day()
  var due = new_year
  while not job.is_due(due) and due < new_year + 72h { due += 1m }
  @played(due)
}

fn Changes.played(self, due: Moment) -> Played {
  (first, second) = (@first.minutes, @second.minutes)
  (first_back, second_back) = (max(-first, 0), max(-second, 0))
  var offset = -(max(max(first, first + second), 0) + min(min(first, first + second), 0)) / 2
  var wall = due + 1m * (@lead - first_back - 120)
  var played = Played { list: "", start: wall - 1m * offset, walls: [], jumps: [] }
  for (steady, jump) in [
    (first_back + 120, first),
    (max(first_back + second_back + @pause, 1), second),
    (second_back + 120, 0),
  ] {
    played.walls += List.filled_by(steady, index => wall + 1m * index)
    wall += 1m * steady
    if jump == 0 { break }
    (from, to) = (timestamp.offset_text(offset), timestamp.offset_text(offset + jump))
    played.list.add("{time.format(wall)[..16]} {from} to {to}\n")
    played.jumps.push(played.walls.size)
    (wall, offset) = (wall + 1m * jump, offset + jump)
  }

  played
}
