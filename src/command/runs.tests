// The runs that the explanations list.
import server/scenarios { CommandResult }
import /src/main { expect_result, output_for }

with scenarios

test "explains a file, across a clock change" {
  stdout = """
    Runs after Fri 2027-03-12 12:00 -05:00

    Line 3: 30 02 * jan-dec * backup
      Means    At 02:30, every day.
      Compact  30 2 * * *
      Runs     Sat 2027-03-13 02:30 -05:00
               Sun 2027-03-14 03:00 -04:00  (makes up for 02:30)
               Mon 2027-03-15 02:30 -04:00
      Clock    2027-03-14 02:00 becomes 03:00. That skips 02:30, so the job runs once at 03:00.

    """

  options = "crontab --from '2027-03-12 12:00' --changes new-york -n 3"
  expect_result("", CommandResult { stdout }, options)
}

test "five runs are listed by default" {
  expect output_for("@daily", "--from 2027-01-06T12:00").ends_with("Mon 2027-01-11 00:00 +00:00\n")
}

test "the starting minute itself isn't listed" {
  expect output_for("0 12 * * *").ends_with("Runs     Thu 2027-01-07 12:00 +00:00\n")
}

test "a schedule that never fires is told from one that outlives the calendar" {
  expect output_for("0 0 30 2 *")
    .ends_with("February has no 30th.\n  Runs     Never, since none of its dates exists.\n")
  expect output_for("59 23 * * *", "--from 9999-12-31T00:00-23:59")
    .ends_with("Runs     Fri 9999-12-31 23:59 -23:59\n           No more before the year 10000.\n")
}
