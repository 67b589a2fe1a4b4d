// Tells apart the kinds of line in a crontab.
import ./schedule { Schedule }

pub type Line =
  | ignored  // a blank line, a comment, or a setting that has no warning of its own
  | setting(Setting)
  | at_startup
  | unknown_shorthand(Text)
  | job(Job)

// The expression has one space between its fields, which haven't been checked yet.
pub data Job { expression: Text, command: Text }

pub data Setting {
  is_time_zone: Bool,  // It moves the jobs below it to another clock.
  looks_like_job: Bool,
}

const blanks = ascii_set(" \t")

pub table shorthand(word: Str) -> Str? {
  "@hourly"                => "0 * * * *"
  "@daily" or "@midnight"  => "0 0 * * *"
  "@weekly"                => "0 0 * * 0"
  "@monthly"               => "0 0 1 * *"
  "@yearly" or "@annually" => "0 0 1 1 *"
  else                     => none
}

// The five fields that a schedule stands for, whichever way it's written.
pub spec fn five_fields(written: Str) -> Str { shorthand(written) else written }

pub fn Line.parse(line: Str) -> Line {
  // No job is mistaken for a comment or a setting, whatever its command holds.
  spec first = line.trim().bytes.first()
  claim if first is some('0'..='9' | '*') { result is :job(_) }
  claim if first == '@' { result is :job(_) | :at_startup | :unknown_shorthand(_) }

  text = line.trim()
  if text.is_empty() or text.starts_with("#") { return :ignored }
  if split_setting(text) is some((name, value)) {
    setting = Setting { is_time_zone: name == "CRON_TZ", looks_like_job: holds_schedule(value) }
    return if setting.is_time_zone or setting.looks_like_job { :setting(setting) } else { :ignored }
  }

  if not text.starts_with("@") {
    (expression, command) = split_after_words(text, 5)
    return :job(Job { expression, command })
  }

  (word, command) = split_after_words(text, 1)
  if word == "@reboot" { return :at_startup }
  expression = shorthand(word) else return :unknown_shorthand(word)
  :job(Job { expression, command })
}

// Returns MAILTO and root for `MAILTO = root`.
fn split_setting(text: Str) -> (Str, Str)? {
  (before, some(after)) = text.cut('=') else return none
  name = before.trim()
  is_name = name.get(0) is some(first)
    and not first.is_digit()
    and name.bytes.all(byte => byte.is_letter() or byte.is_digit() or byte == '_')

  if is_name { (name, after.trim_start()) } else { none }
}

// Whether a setting's value goes on like a job after its first word, as in `UTC 0 0 * * * backup`.
fn holds_schedule(value: Str) -> Bool {
  claim terminates

  if value.starts_with("\"") or value.starts_with("'") { return false }
  words = value.words().list()
  for at in 1..words.size {
    if words[at] == "@reboot" or shorthand(words[at]) is not none { return true }
    if is_expression(words[at..].first_items(5).join(" ")) { return true }
  }

  false
}

fn is_expression(text: Str) -> Bool {
  _ = Schedule.parse(text) catch _ { return false }
  true
}

// Returns up to `count` words, joined by spaces, and the rest of the text as it was written.
fn split_after_words(text: Str, count: Int) -> (Text, Text) {
  var words = List<Str>(), rest = text
  while words.size < count and not rest.is_empty() {
    end = rest.find_in(blanks) else rest.size
    words.push(rest[..end])
    rest = rest[end..].trim_start()
  }

  (words.join(" "), rest)
}
