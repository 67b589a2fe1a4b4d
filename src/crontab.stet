// Tells apart the kinds of line in a crontab.

pub type Line =
  | ignored    // a blank line, a comment or a setting
  | time_zone  // a setting that moves the jobs below it to another clock
  | at_startup
  | unknown_shorthand(Text)
  | job(Job)

// The expression has one space between its fields, which haven't been checked yet.
pub data Job { expression: Text, command: Text }

const blanks = ascii_set(" \t")

table shorthand(word: Str) -> Str? {
  "@hourly"                => "0 * * * *"
  "@daily" or "@midnight"  => "0 0 * * *"
  "@weekly"                => "0 0 * * 0"
  "@monthly"               => "0 0 1 * *"
  "@yearly" or "@annually" => "0 0 1 1 *"
  else                     => none
}

pub fn Line.parse(line: Str) -> Line {
  // No job is mistaken for a comment or a setting, whatever its command holds.
  spec first = line.trim().bytes.first()
  claim if first is some('0'..='9' | '*') { result is :job(_) }
  claim if first == '@' { result is :job(_) | :at_startup | :unknown_shorthand(_) }

  text = line.trim()
  if text.is_empty() or text.starts_with("#") { return :ignored }
  if setting_name(text) is some(name) {
    return if name == "CRON_TZ" { :time_zone } else { :ignored }
  }

  if not text.starts_with("@") {
    (expression, command) = split_after_words(text, 5)
    return :job(Job { expression, command })
  }

  (word, command) = split_after_words(text, 1)
  if word == "@reboot" { return :at_startup }
  expression = shorthand(word) else return :unknown_shorthand(word)
  :job(Job { expression, command })
}

// Returns MAILTO for `MAILTO = root`.
fn setting_name(text: Str) -> Str? {
  (before, some(_)) = text.cut('=') else return none
  name = before.trim()
  is_name = name.get(0) is some(first)
    and not first.is_digit()
    and name.bytes.all(byte => byte.is_letter() or byte.is_digit() or byte == '_')

  if is_name { name } else { none }
}

// Returns up to `count` words, joined by spaces, and the rest of the text as it was written.
fn split_after_words(text: Str, count: Int) -> (Text, Text) {
  var words = List<Str>(), rest = text
  while words.size < count and not rest.is_empty() {
    end = rest.find_in(blanks) else rest.size
    words.push(rest[..end])
    rest = rest[end..].trim_start()
  }

  (words.join(" "), rest)
}
