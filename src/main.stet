// A panic on one line would stop the others from being explained.
must only panic explicitly

import cli
import io
import system
import ./clock { Clock }
import ./report { Report }
import ./timestamp { Timestamp }

// Explains each line of a crontab, and lists its coming runs.
data Options {
  file: cli.FileOrDash?,  // the cron lines, or standard input if it's left out
  from: Text,  // list runs after this time, such as "2027-03-13 12:00 -05:00"
  changes: cli.File?,  // clock changes, one to a line, such as "2027-03-14 02:00 -05:00 to -04:00"
  count: Size = 5,  // how many runs to list for each line
}

Options is cli.Cli {
  file as "FILE", from as "--from TIME", changes as "--changes FILE", count as "-n --count"
}

type BadInput { message: Text }

fn read_clock(path: Path) -> Clock? {
  Clock.parse(io.read(path).utf8_lossy()) catch clock.ChangeError(e) {
    fail BadInput { message: "--changes, line {e.line_number}: {e.problem.message}" }
  }
}

// With no changes, the clock stays at the offset of --from, or at UTC.
spec fn is_clock_for(local_clock: Clock, lines: [Str], from: Timestamp) -> Bool {
  if every line in lines { clock.is_empty_line(line) } {
    local_clock.stays_at(from.offset else 0)
  } else {
    local_clock.follows(lines)
  }
}

fn prepare_report(options: Options) -> Report {
  // The runs start from the one instant that --from means on the report's clock.
  claim if succeeds {
    timestamp.parse(options.from) is some(from)
      and result.clock.is_time_of(from, result.start)
      and result.run_count == options.count
  }

  // That clock is the one that the file of changes describes.
  claim if succeeds and timestamp.parse(options.from) is some(from) {
    if options.changes is some(file) {
      any io.read(path, _) returned contents {
        path == file.path() and is_clock_for(result.clock, contents.utf8_lossy().lines(), from)
      }
    } else {
      is_clock_for(result.clock, [], from)
    }
  }

  from = timestamp.parse(options.from)
    else fail BadInput { message: "--from has to be a time, such as \"2027-03-13 12:00 -05:00\"" }

  changing = if options.changes is some(file) { read_clock(file.path()) } else { none }
  local_clock = changing else Clock.steady(from.offset else 0)
  start = local_clock.locate(from) catch problem {
    fail BadInput { message: "--from: {problem.message}" }
  }

  Report { clock: local_clock, start, run_count: options.count }
}

fn read_crontab(file: cli.FileOrDash?) -> Text {
  // It's the whole of the input that was named.
  claim before io.reader_or_stdin(path) { path == file?.path() }
  claim if succeeds {
    any io.Reader.read_all returned contents { result == contents.utf8_lossy() }
  }

  io.reader_or_stdin(file?.path()).read_all().utf8_lossy()
}

// Returns the number of lines that have mistakes.
fn run(options: Options) -> Int {
  // Each line is explained in turn, under its own number, whatever was wrong with those above it.
  claim before Report.explain(report, line_number, text, _) {
    last prepare_report(given) returned prepared
      and given == options
      and prepared == report
      and line_number == Report.explain.calls.size + 1
      and last read_crontab returned input
      and input.lines().get(line_number - 1) == text
  }

  claim if succeeds {
    last read_crontab returned input and Report.explain.calls.size == input.lines().size
  }

  claim if succeeds { (result > 0) == (Report.explain returned false) }

  report = prepare_report(options)
  input = read_crontab(options.file)
  var mistakes = 0
  io.with_stdout(add => {
    add(report.heading())
    for index, line in input.lines() {
      if not report.explain(index + 1, line, add) { mistakes += 1 }
    }
  })

  mistakes
}

fn report_error(exit_code: u8, message: Str) -> u8 {
  io.report(exit_code, "cron-explain: {system.unquoted_line(message)}")
}

fn main() -> u8 {
  options = cli.read<Options>("cron-explain") catch e { return cli.report(e) }
  mistakes = run(options) catch e {
    return match e {
      BadInput(bad) => report_error(2, bad.message)
      io.Error(error) => report_error(2, "{error}")
    }
  }

  if mistakes > 0 {
    report_error(1, "{mistakes.with_noun("line", "lines")} couldn't be read")
  } else {
    0
  }
}
