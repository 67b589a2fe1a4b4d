// The layout that the explanations and the timeline share.
import io
import printf
import ./calendar
import ./clock { Clock, LocalTime }
import ./crontab { Line }
import ./warnings
import ./words

pub const never_runs = "Never, since none of its dates exists."

// The top of the output, with any warning about the clock below it.
pub fn heading(title: Str, clock: Clock, start: LocalTime) -> Text {
  warning = warnings.about_clock(clock, start.instant()) else return "{title}\n"
  "{title}\nWarning: {warning}\n"
}

// Prints a line that isn't a job. A comment or a setting is shown only if it has a warning.
pub fn print_non_job(line_number: Int, line: Line, add: fn([u8]) fails io.Error) {
  warned = warnings.about_line(line).all()
  if line.kind is :comment | :setting(_) and warned.is_empty() { return }
  print_heading(line_number, line, warned, add)
  match line.kind {
    :at_startup => add(row("Means", "Once, when cron starts."))
    :mistake(mistake) => add(row("Error", mistake.message()))
    :comment | :setting(_) | :job(_) => {}
  }
}

// Begins what's said of a line, with the warnings that come before its other rows.
pub fn print_heading(line_number: Int, line: Line, warned: [Text], add: fn([u8]) fails io.Error) {
  add("\n{line_heading(line_number, line)}\n")
  print_warnings(warned, add)
}

pub fn print_warnings(warned: [Text], add: fn([u8]) fails io.Error) {
  for warning in warned { add(row("Warning", warning)) }
}

pub fn remarked(text: Str, remark: Text?) -> Text {
  if remark is some(said) { "{text}  ({said})" } else { text }
}

pub fn line_heading(line_number: Int, line: Line) -> Text {
  "Line {line_number}: {printable(line.text.trim())}"
}

pub fn row(label: Str, text: Str) -> Text { "  {label.pad_end(9)}{printable(text)}\n" }

// An inherited file could hold anything, including a terminal's escape codes.
fn printable(text: Str) -> Text {
  // Every row comes through here, and most needn't be copied an extra time.
  if not text.has('\t') { return printf.replace_control_chars(text) }
  printf.replace_control_chars(text.replace("\t", " "))
}

pub fn dated(time: LocalTime) -> Text {
  weekday = words.weekday_name(calendar.date_of(time.reading).weekday())
  "{weekday.first_bytes(3)} {time.text()}"
}
