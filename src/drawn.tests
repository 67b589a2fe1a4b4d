// A generated expression, which knows what it picks without the program's parser.
import time

pub type Form = star | star_step | single | range | range_step | open_step
pub data Item { form: Form, a: u8, b: u8, step: u8 }
pub data Items { first: Item, second: Item?, third: Item? }
pub data Drawn { fields: [Items; 5] }

const limits = [(0, 59), (0, 23), (1, 31), (1, 12), (0, 7)]

// Returns the item's text, and the first value, the limit and the step that it stands for.
fn Item.written(self, low: Int, high: Int) -> (Text, Int, Int, Int) {
  (a, b) = (low + Int(@a) % (high - low + 1), low + Int(@b) % (high - low + 1))
  (first, limit, step) = (min(a, b), max(a, b), Int(@step) % high + 1)
  match @form {
    :star => ("*", low, high, 1)
    :star_step => ("*/{step}", low, high, step)
    :single => ("{a}", a, a, 1)
    :range => ("{first}-{limit}", first, limit, 1)
    :range_step => ("{first}-{limit}/{step}", first, limit, step)
    :open_step => ("{a}/{step}", a, high, step)
  }
}

fn Drawn.items(self, position: Int) -> List<(Text, Int, Int, Int)> {
  (low, high) = limits[position]
  items = @fields[position]
  [some(items.first), items.second, items.third].filter_map(item => item?.written(low, high))
}

pub fn Drawn.expression(self) -> Text {
  [0, 1, 2, 3, 4].map(position => @items(position).map(item => item.0).join(",")).join(" ")
}

// Opens up the day, the month and the weekday, since most drawn dates would leave no runs to
// compare.
pub fn Drawn.made_daily(self) -> Drawn {
  var daily = self
  for position in 2..5 { daily.fields[position].first.form = :star }
  daily
}

fn Drawn.begins_with_star(self, position: Int) -> Bool {
  @fields[position].first.form is :star | :star_step
}

// Sunday is returned as 0.
pub fn Drawn.values(self, position: Int) -> Set<Int> {
  var values = Set<Int>()
  for (_, first, limit, step) in @items(position) {
    var value = first
    while value <= limit {
      values.add(if position == 4 { value % 7 } else { value })
      value += step
    }
  }

  values
}

// When a drawn expression's job is due, by the rules in README.md and NOTES.md.
pub type DrawnJob {
  values: List<Set<Int>>,
  any_day: Bool,
  any_weekday: Bool,
  pub readonly has_fixed_times: Bool,
}

pub fn Drawn.job(self) -> DrawnJob {
  values = [0, 1, 2, 3, 4].map(position => @values(position))
  DrawnJob {
    values,
    any_day: @begins_with_star(2) and values[2].size == 31,
    any_weekday: @begins_with_star(4) and values[4].size == 7,
    has_fixed_times: not @begins_with_star(0) and not @begins_with_star(1),
  }
}

// `wall` is what the clock shows, as though it were in UTC.
pub fn DrawnJob.is_due(self, wall: Moment) -> Bool {
  [minutes, hours, days, months, weekdays] = @values else panic("five")
  (date, clock) = (time.date(wall), time.time_of_day(wall))
  (on_day, on_weekday) = (days.has(date.day), weekdays.has(date.weekday() % 7))
  on_date = if @any_day { on_weekday } else if @any_weekday { on_day } else { on_day or on_weekday }
  on_date and months.has(date.month) and hours.has(clock.hour) and minutes.has(clock.minute)
}
