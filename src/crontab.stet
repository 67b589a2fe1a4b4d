// Reads a line of a crontab, once, into all that the rest of the program needs of it.
import ./schedule { ParseError, Schedule }

pub data Line { text: Str, kind: Kind }

// A timeline holds every line at once, so the large cases are behind pointers.
pub type Kind =
  | comment  // or a blank line
  | setting(Setting)
  | at_startup
  | mistake(Frozen<Mistake>)
  | job(Frozen<Job>)

// The expression has one space between its five fields, and may have been written as a shorthand.
pub type Job {
  pub readonly expression: Text,
  pub readonly schedule: Schedule,
  pub readonly command: Text,
}
  claim Schedule.parse(@expression) returns parsed and identical(@schedule, parsed)

pub type Mistake = unknown_shorthand(Text) | bad_expression(Text, ParseError)

pub fn Mistake.message(self) -> Text {
  match self {
    :unknown_shorthand(word) => "there's no shorthand \"{word}\""
    :bad_expression(_, error) => error.message()
  }
}

pub data Setting {
  is_time_zone: Bool,  // It moves the jobs below it to another clock.
  looks_like_job: Bool,
}

const blanks = ascii_set(" \t")

pub table Shorthand | word: Str   | fields: Str {
  hourly            | "@hourly"   | "0 * * * *"
  daily             | "@daily"    | "0 0 * * *"
  midnight          | "@midnight" | "0 0 * * *"
  weekly            | "@weekly"   | "0 0 * * 0"
  monthly           | "@monthly"  | "0 0 1 * *"
  yearly            | "@yearly"   | "0 0 1 1 *"
  annually          | "@annually" | "0 0 1 1 *"
}

// Returns the five fields that the word stands for, if it's a shorthand.
pub fn shorthand(word: Str) -> Str? {
  Shorthand.all.first_where(known => known.word == word)?.fields
}

// The five fields that a schedule stands for, whichever way it's written.
pub spec fn five_fields(written: Str) -> Str { shorthand(written) else written }

pub fn Line.parse(text: Str) -> Line {
  claim result.text == text

  // No job is mistaken for a comment or a setting, whatever its command holds.
  spec first = text.trim().bytes.first()
  claim if first is some('0'..='9' | '*') {
    result.kind is :job(_) | :mistake(:bad_expression(_, _))
  }

  claim if first == '@' { result.kind is :job(_) | :at_startup | :mistake(_) }

  // A job is only refused if it can't be read.
  claim if result.kind is :mistake(:bad_expression(expression, _)) {
    Schedule.parse(expression) fails
  }

  Line { text, kind: kind_of(text.trim()) }
}

pub fn Line.is_mistake(self) -> Bool { @kind is :mistake(_) }

// Only a job has one.
pub fn Line.schedule(self) -> read Schedule? {
  claim if @kind is :job(job) {
    result is some(held) and identical(held, job.schedule)
  } else {
    result is none
  }

  if @kind is :job(job) { job.schedule } else { none }
}

fn kind_of(text: Str) -> Kind {
  if text.is_empty() or text.starts_with("#") { return :comment }
  if split_setting(text) is some((name, value)) {
    return :setting(Setting {
      is_time_zone: name == "CRON_TZ",
      looks_like_job: holds_schedule(value),
    })
  }

  if not text.starts_with("@") {
    (expression, command) = split_after_words(text, 5)
    return job_or_mistake(expression, command)
  }

  (word, command) = split_after_words(text, 1)
  if word == "@reboot" { return :at_startup }
  expression = shorthand(word) else return :mistake(Frozen.of(:unknown_shorthand(word)))
  job_or_mistake(expression, command)
}

fn job_or_mistake(take expression: Text, command: Str) -> Kind {
  schedule = Schedule.parse(expression) catch e {
    return :mistake(Frozen.of(:bad_expression(expression, e)))
  }

  :job(Frozen.of(Job { expression, schedule, command }))
}

// Returns MAILTO and root for `MAILTO = root`.
fn split_setting(text: Str) -> (Str, Str)? {
  (before, some(after)) = text.cut('=') else return none
  name = before.trim()
  is_name = name.get(0) is some(first)
    and not first.is_digit()
    and name.bytes.all(byte => byte.is_letter() or byte.is_digit() or byte == '_')

  if is_name { (name, after.trim_start()) } else { none }
}

// Whether a setting's value goes on like a job after its first word, as in `UTC 0 0 * * * backup`.
fn holds_schedule(value: Str) -> Bool {
  claim terminates

  if value.starts_with("\"") or value.starts_with("'") { return false }
  words = value.words().list()
  for at in 1..words.size {
    if words[at] == "@reboot" or shorthand(words[at]) is not none { return true }
    if is_expression(words[at..].first_items(5).join(" ")) { return true }
  }

  false
}

fn is_expression(text: Str) -> Bool {
  _ = Schedule.parse(text) catch _ { return false }
  true
}

// Returns up to `count` words, joined by spaces, and the rest of the text as it was written.
fn split_after_words(text: Str, count: Int) -> (Text, Str) {
  var words = List<Str>(), rest = text
  while words.size < count and not rest.is_empty() {
    end = rest.find_in(blanks) else rest.size
    words.push(rest[..end])
    rest = rest[end..].trim_start()
  }

  (words.join(" "), rest)
}
