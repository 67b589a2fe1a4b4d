// A panic on one line would stop the others from being explained.
must only panic explicitly

import cli
import io
import system
import ./clock { Clock, LocalTime }
import ./crontab { Line }
import ./explanations { Explanations }
import ./timeline { Timeline }
import ./timestamp { Timestamp }
import ./window { Window }

const default_runs_to_list = 5

// Explains each line of a crontab, and lists its coming runs.
data Options {
  file: cli.FileOrDash?,  // the cron lines, or standard input if it's left out
  from: Text,  // list runs after this time, such as "2027-03-13 12:00 -05:00"
  until: Text?,  // print one timeline of all the runs up to this time, and no explanations
  changes: cli.File?,  // clock changes, one to a line, such as "2027-03-14 02:00 -05:00 to -04:00"
  count: Size?,  // list N runs a line (5 by default), or with --until, fold each job that has more
}

Options is cli.Cli {
  file as "FILE",
  from as "--from TIME",
  until as "--until TIME",
  changes as "--changes FILE",
  count as "-n --count"
}

type BadInput { message: Text }

// Both views list the runs after this time, on this clock.
type Start { clock: Clock, time: LocalTime }

fn read_clock(path: Path) -> Clock? {
  Clock.parse(io.read(path).utf8_lossy()) catch clock.ChangeError(e) {
    fail BadInput { message: "--changes, line {e.line_number}: {e.problem.message}" }
  }
}

fn parse_time(option: Str, text: Str) -> Timestamp {
  timestamp.parse(text)
    else fail BadInput { message: "{option} has to be a time, such as \"2027-03-13 12:00 -05:00\"" }
}

fn locate_time(option: Str, local_clock: Clock, stamp: Timestamp) -> LocalTime {
  local_clock.locate(stamp) catch problem {
    fail BadInput { message: "{option}: {problem.message}" }
  }
}

// With no changes, the clock stays at the offset of --from, or at UTC.
spec fn is_clock_for(local_clock: Clock, lines: [Str], from: Timestamp) -> Bool {
  if every line in lines { clock.is_empty_line(line) } {
    local_clock.stays_at(from.offset else 0)
  } else {
    local_clock.follows(lines)
  }
}

fn prepare_start(options: Options) -> Start {
  // The runs start from the one instant that --from means on the local clock.
  claim if succeeds {
    timestamp.parse(options.from) is some(from) and result.clock.is_time_of(from, result.time)
  }

  // That clock is the one that the file of changes describes.
  claim if succeeds and timestamp.parse(options.from) is some(from) {
    if options.changes is some(file) {
      any io.read(path, _) returned contents {
        path == file.path() and is_clock_for(result.clock, contents.utf8_lossy().lines(), from)
      }
    } else {
      is_clock_for(result.clock, [], from)
    }
  }

  from = parse_time("--from", options.from)
  changing = if options.changes is some(file) { read_clock(file.path()) } else { none }
  local_clock = changing else Clock.steady(from.offset else 0)
  time = locate_time("--from", local_clock, from)
  Start { clock: local_clock, time }
}

fn prepare_window(start: Start, until_text: Str) -> Window {
  // It begins where the explanations would, and ends at the one instant that --until means.
  claim if succeeds {
    result.clock == start.clock
      and result.from == start.time
      and timestamp.parse(until_text) is some(stamp)
      and start.clock.is_time_of(stamp, result.until)
  }

  until = locate_time("--until", start.clock, parse_time("--until", until_text))
  if not window.is_allowed(start.time, until) {
    fail BadInput { message: "--until has to be from one minute to 366 days after --from" }
  }

  Window { clock: start.clock, from: start.time, until }
}

fn read_crontab(file: cli.FileOrDash?) -> Text {
  // It's the whole of the input that was named.
  claim before io.reader_or_stdin(path) { path == file?.path() }
  claim if succeeds {
    any io.Reader.read_all returned contents { result == contents.utf8_lossy() }
  }

  io.reader_or_stdin(file?.path()).read_all().utf8_lossy()
}

spec fn mistakes_in(lines: [Str]) -> Int {
  lines.count(text => Line.parse(text).kind is :mistake(_))
}

// Returns the number of lines that have mistakes.
fn print_explanations(options: Options) -> Int {
  // Each line is explained in turn, under its own number, whatever was wrong with those above it.
  claim before Explanations.explain(view, line_number, line, _) {
    last prepare_start(given) returned prepared
      and given == options
      and view.clock == prepared.clock
      and view.start == prepared.time
      and view.runs_to_list == (options.count else default_runs_to_list)
      and line_number == Explanations.explain.calls.size + 1
      and last read_crontab returned input
      and input.lines().get(line_number - 1) is some(text)
      and line == Line.parse(text)
  }

  claim if succeeds {
    last read_crontab returned input and Explanations.explain.calls.size == input.lines().size
  }

  claim if succeeds {
    last read_crontab returned input and result == mistakes_in(input.lines())
  }

  start = prepare_start(options)
  view = Explanations {
    clock: start.clock,
    start: start.time,
    runs_to_list: options.count else default_runs_to_list,
  }

  input = read_crontab(options.file)
  var mistakes = 0
  io.with_stdout(add => {
    add(view.heading())
    for position, text in input.lines() {
      line = Line.parse(text)
      view.explain(position + 1, line, add)
      if line.is_mistake() { mistakes += 1 }
    }
  })

  mistakes
}

// Returns the number of lines that have mistakes.
fn print_timeline(options: Options, until: Str) -> Int {
  // The one timeline that's printed is of the whole input, in the window that was asked for.
  claim if succeeds { Timeline.print.calls.size == 1 }
  claim before Timeline.print(printed, lines, _) {
    last prepare_start(given) returned prepared
      and given == options
      and last prepare_window(prepared, until) returned asked
      and printed == Timeline { window: asked, fold_above: options.count }
      and last read_crontab returned input
      and lines == input.lines().map(Line.parse)
  }

  claim if succeeds {
    last read_crontab returned input and result == mistakes_in(input.lines())
  }

  timeline = Timeline {
    window: prepare_window(prepare_start(options), until),
    fold_above: options.count,
  }

  input = read_crontab(options.file)
  lines = input.lines().map(Line.parse)
  io.with_stdout(add => timeline.print(lines, add))
  lines.count(line => line.is_mistake())
}

fn run(options: Options) -> Int {
  match options.until {
    some(until) => print_timeline(options, until)
    none => print_explanations(options)
  }
}

fn report_error(exit_code: u8, message: Str) -> u8 {
  io.report(exit_code, "cron-explain: {system.unquoted_line(message)}")
}

fn main() -> u8 {
  options = cli.read<Options>("cron-explain") catch e { return cli.report(e) }
  mistakes = run(options) catch e {
    return match e {
      BadInput(bad) => report_error(2, bad.message)
      io.Error(error) => report_error(2, "{error}")
    }
  }

  if mistakes > 0 {
    report_error(1, "{mistakes.with_noun("line", "lines")} couldn't be read")
  } else {
    0
  }
}
