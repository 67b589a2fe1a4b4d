// Runs the real main on a simulated machine, for the tests in command/, which has a file for each
// topic.
import server/scenarios { CommandResult, run_command }
import ./helpers { new_york_changes }

const crlf_changes = "{new_york_changes}\n".replace("\n", "\r\n")

const cr_changes =
  "# New York\r2027-03-14 02:00 -05:00 to -04:00\r2027-11-07 02:00 -04:00 to -05:00\r"

const no_november = """
  # November is missing
  2027-03-14 02:00 -05:00 to -04:00
  2028-03-12 02:00 -05:00 to -04:00
  """

const usual_options = "--from '2027-01-06 12:00' -n 1"

fn result_of(input: [u8], options: Str) -> CommandResult {
  files: [(Str, [u8])] = [
    ("crontab", "# nightly\nMAILTO=root\n30 02 * jan-dec * backup\n"),
    ("new-york", new_york_changes),
    ("samoa", "2011-12-30 00:00 -10:00 to +14:00\n"),
    ("crlf-changes", crlf_changes),
    ("cr-changes", cr_changes),
    ("bad-changes", "\n2027-03-14 02:00\n"),
    ("no-november", no_november),
  ]

  var ended = CommandResult {}
  scenarios.run(main, autostart: false, files: files, () => {
    ended = run_command(options, input: input)
  })

  ended
}

pub fn expect_result(input: Str, expected: CommandResult, options: Str = usual_options) {
  expect result_of(input, options) == expected
}

// For a test that looks at only a part of what's printed.
pub fn output_for(input: [u8], options: Str = usual_options) -> Text {
  result_of(input, options).stdout
}
