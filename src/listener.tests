// Understands the program's sentences as a person would, without any of the code that wrote them.
// It panics at one that makes no sense.

const months = [
  "January", "February", "March", "April", "May", "June", "July", "August", "September", "October",
  "November", "December",
]

const weekdays = ["Sunday", "Monday", "Tuesday", "Wednesday", "Thursday", "Friday", "Saturday"]

pub type Kind = number | time | ordinal | month | weekday

// A time is returned as minutes from midnight, and Sunday as 0.
fn value_of(kind: Kind, word: Str) -> Int? {
  match kind {
    :number => word.parse_digits(10)
    :time => {
      (hour, some(minute)) = word.cut(':') else return none
      if hour.size != 2 or minute.size != 2 { return none }
      (try hour.parse_digits(10)) * 60 + (try minute.parse_digits(10))
    }
    :ordinal => {
      day = try word.first_bytes(word.size - 2).parse_digits(10)
      suffix = match day {
        1 | 21 | 31 => "st"
        2 | 22 => "nd"
        3 | 23 => "rd"
        else => "th"
      }

      if word.ends_with(suffix) { day } else { none }
    }
    :month => 1 + try months.find(word)
    :weekday => weekdays.find(word)
  }
}

fn understood(kind: Kind, word: Str) -> Int {
  value_of(kind, word) else panic("\"{word}\" is no {kind}")
}

fn items_in(list: Str) -> List<Text> {
  list.replace(" and ", ", ").replace(" or ", ", ").split_text(", ").map(item => copy item)
}

// Counting has to land on the last number.
fn counted(first: Int, last: Int, step: Int) -> List<Int> {
  require first <= last and (last - first) % step == 0

  List.filled_by((last - first) / step + 1, index => first + index * step)
}

// Understands a list such as "1, 2 and 4 through 6" or "1st, 3rd, 5th, ..., 31st".
pub fn values_in(kind: Kind, list: Str) -> Set<Int> {
  items = items_in(list)
  if items is [first, second, third, "...", last] {
    start = understood(kind, first)
    series = counted(start, understood(kind, last), understood(kind, second) - start)
    if series[2] != understood(kind, third) { panic("{list} isn't a series") }
    return Set.of(series)
  }

  Set.of(items.flat_map(item => {
    (from, to) = item.cut_text(" through ")
    (first, last) = (understood(kind, from), understood(kind, to else from))
    if kind is :weekday and last < first {
      counted(first, last + 7, 1).map(day => day % 7)
    } else {
      counted(first, last, 1)
    }
  }))
}

// Returns the minutes between runs, for "hour" or "15 minutes".
fn interval(words: Str) -> Int {
  match words.words().list() {
    ["minute"] => 1
    ["hour"] => 60
    [count, "minutes"] => understood(:number, count)
    [count, "hours"] => understood(:number, count) * 60
    else => panic("\"{words}\" is no interval")
  }
}

fn times_in(phrase: Str) -> Set<Int> {
  if phrase.strip_prefix("Every ") is some(rest) {
    (often, windows) = rest.cut_text(" from ")
    step = interval(often)
    listed = windows else return Set.of(counted(0, 1440, step).filter(time => time < 1440))
    return Set.of(items_in(listed).flat_map(window => {
      (from, some(to)) = window.trim_prefix("from ").cut_text(" to ") else panic("it has no end")
      counted(understood(:time, from), understood(:time, to), step)
    }))
  }

  rest = phrase.strip_prefix("At ") else panic("\"{phrase}\" is no time")
  (minutes, some(hours)) = rest.cut_text(" of ") else return values_in(:time, rest)
  var times = Set<Int>()
  for hour in if hours == "every hour" {
    Set.of(counted(0, 23, 1))
  } else {
    numbered("hour", hours)
  } {
    for minute in numbered("minute", minutes) { times.add(hour * 60 + minute) }
  }

  times
}

// Understands "hour 5" or "hours 5 and 6".
fn numbered(noun: Str, phrase: Str) -> Set<Int> {
  (word, some(list)) = phrase.cut(' ') else panic("it has no numbers")
  values = values_in(:number, list)
  if word != if values.size == 1 { "{noun}" } else { "{noun}s" } { panic("expected {noun}s") }
  values
}

// The dates in one clause. A part that the clause doesn't limit is none.
type Dates { months: Set<Int>? = none, days: Set<Int>? = none, weekdays: Set<Int>? = none }

fn dates_in(clause: Str) -> Dates {
  if clause.strip_prefix("on the ") is some(rest) {
    (days, some(when)) = rest.cut_text(" of ") else panic("it has no month")
    return Dates {
      days: values_in(:ordinal, days),
      months: if when == "every month" { none } else { values_in(:month, when) },
    }
  }

  (days, when) =
    (clause.strip_prefix("every ") else panic("\"{clause}\" is no date")).cut_text(" in ")
  Dates {
    weekdays: if days == "day" { none } else { values_in(:weekday, days) },
    months: when.map(list => values_in(:month, list)),
  }
}

pub type Meaning { pub readonly times: Set<Int>, clauses: List<Dates> }

pub fn meaning_of(sentence: Str) -> Meaning {
  text = sentence.strip_suffix(".") else panic("it has no period")
  split =
    text.find_bytes(", on the ") else text.find_bytes(", every ") else panic("it has no dates")
  Meaning {
    times: times_in(text[..split]),
    clauses: text[split + 2..].split_text(", and also ").map(clause => dates_in(clause)),
  }
}

pub fn Meaning.names(self, month: Int, day: Int, weekday: Int) -> Bool {
  @clauses.any(dates => {
    (dates.months?.has(month) else true)
      and (dates.days?.has(day) else true)
      and (dates.weekdays?.has(weekday) else true)
  })
}
