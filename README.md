# Cron Lines Explained

`cron-explain` is for anyone who has inherited a crontab and needs to know what it does. It says in
English when each job runs, rewrites its schedule compactly, and lists its next runs, including the
awkward ones around a clock change. It also warns of likely slips, such as impossible dates and steps
that leave uneven gaps.

## Explaining a crontab
Build the program with `stet build -o tmp/cron-explain`, and give it a file and a starting time:

    $ tmp/cron-explain examples/crontab --from '2027-03-13 12:00' --changes examples/new-york -n 2
    Runs after Sat 2027-03-13 12:00 -05:00

    Line 2: 30 2 * * * backup
      Means    At 02:30, every day.
      Compact  30 2 * * *
      Runs     Sun 2027-03-14 03:00 -04:00  (makes up for 02:30)
               Mon 2027-03-15 02:30 -04:00
      Clock    2027-03-14 02:00 becomes 03:00. That skips 02:30, so the job runs once at 03:00.

    Line 3: 0,15,30,45 * * * mon,tue,wed,thu,fri poll
      Means    Every 15 minutes, every Monday through Friday.
      Compact  */15 * * * 1-5
      Runs     Mon 2027-03-15 00:00 -04:00
               Mon 2027-03-15 00:15 -04:00

    Line 4: */45 9-10 13 * fri remind
      Means    At 09:00, 09:45, 10:00 and 10:45, on the 13th of every month, and also every Friday.
      Compact  */45 9-10 13 * 5
      Warning  "*/45" leaves uneven gaps: 45 minutes, but 15 where it starts again in the next hour.
      Warning  The day of the month and the weekday are both restricted, so either one is enough.
      Runs     Fri 2027-03-19 09:00 -04:00
               Fri 2027-03-19 09:45 -04:00

    Line 5: 0 0 30 2 * close-books
      Means    At 00:00, on the 30th of February.
      Compact  0 0 30 2 *
      Warning  February has no 30th.
      Runs     Never, since none of its dates exists.

With no file, it reads standard input. A field may have `*`, numbers, ranges, lists, steps and
three-letter names, and the file may have comments, settings and shorthands such as `@daily`. You can
paste a Compact row in place of its line's schedule. It's a shorthand wherever one says the same.

- `--from` is the time to list runs after. It's read on the local clock, unless it has an offset, as
  in `2027-03-13T17:00Z`.
- `--changes` names a file of clock changes, in order, such as `2027-03-14 02:00 -05:00 to -04:00`.
  Without one, the clock stays at the offset of `--from`, or at UTC if that has none.
- `-n` says how many runs to list for each line, and is 5 by default.

The program exits with 1 if a line had a mistake, after explaining the rest, and with 2 if it couldn't
use an option or a file. Warnings don't change the exit code.

## Seeing the whole file as a timeline
Add `--until` to see what starts when, and what starts together, in place of the explanations:

    $ tmp/cron-explain examples/night --from '2027-03-13 22:00' --until '2027-03-14 06:00' \
        --changes examples/new-york -n 5
    Runs after Sat 2027-03-13 22:00 -05:00, up to Sun 2027-03-14 06:00 -04:00

    Line 5: */5 * * * * poll
      Runs     84 in all, from Sat 2027-03-13 22:05 -05:00 to Sun 2027-03-14 06:00 -04:00

    Sun 2027-03-14 01:00 -05:00  Line 6: */30 1-2 * * * warm
    Sun 2027-03-14 01:30 -05:00  Line 4: 30 1 * * * expire
                                 Line 6: */30 1-2 * * * warm
    Sun 2027-03-14 03:00 -04:00  Clock: 2027-03-14 02:00 becomes 03:00. No make-up for lines 5 and 6.
                                 Line 1: 0 2 * * * dump  (makes up for 02:00)
                                 Line 2: 30 2 * * * copy  (makes up for 02:30)
                                 Line 3: 0 3 * * * vacuum

    Runs in all: 90
    Busiest minute: Sun 2027-03-14 03:00 -04:00, with lines 1, 2, 3 and 5

The timeline begins after `--from`, and goes up to and including `--until`, which is read in the same
way. Lines that have warnings, or no runs to show, come first. Here `-n` *folds* each job that has
more than that many runs into one row, though the totals still count them. Without `-n`, no job is
folded.

## When the clock changes
| The job | A time that's skipped | A time that's repeated |
|-|-|-|
| Its minute or hour begins with `*` | doesn't run | runs both times |
| Any other, which has *fixed times* | runs once, at the jump | runs the first time |

So a `*` says more than which values match, and a rewrite won't turn `0-45/15 2` into `*/15 2`.

These make-up runs differ from Vixie cron's in two ways. A jump of three hours or more is treated like
any other, and several times that one jump skips are made up by a single run.

## Limits
- A timeline covers from one minute to 366 days of 24 hours.
- You're warned if the last clock change listed doesn't come after `--from`. Later runs can pass the
  end of the list without a warning.
- A rewrite isn't always the shortest possible.
- Cron takes all of `TZ=UTC 0 0 * * * backup` as a setting, so the backup never runs. That gets a
  warning only if the value isn't quoted, and has a valid schedule after its first word. Nothing is
  said of `TZ="UTC" 0 0 * * * backup` or `TZ= @daily backup`.
- Cron takes a sixth field as the command. That gets a warning only if it looks like a field, so `5L`,
  `?`, `MON#1` and `2027-2029` get one, but `5l`, `15W` and `Monday` don't.
- Lines have to end in LF or CRLF. A line with a carriage return inside it is read as one line and
  gets a warning, or is refused if it's in `--changes`.

NOTES.md has the finer rules.

## What's proved
These hold for every input:
- **Fields.** An expression is accepted exactly when it has five valid fields, and each picks just the
  values that it names. When both day fields are restricted, matching either one is enough.
- **Lines.** The whole input is read, and a mistake on one line doesn't stop the others. No line that
  begins with a digit, `*` or `@` is taken for a comment or a setting. A setting gets no runs, and
  isn't counted as a mistake.
- **The clock.** It makes each change that was read, and otherwise moves on a minute at a time. An
  accepted `--from` or `--until` is the one instant that it spells.
- **Runs.** The runs listed are the next ones by the table above, in order, with none left out or made
  up. A job with fixed times never loses a run to a clock change, or runs twice for one time.
- **The timeline.** Every run in it is shown once and in order, or counted in its folded job. The
  totals and the busiest minute are right, whatever is folded.
- **Dead schedules.** A schedule is judged never to run exactly when no minute in the years 0 to 9999
  matches it. That check always ends, and so does the search for a run.
- **Warnings.** No warning about a job's fields or command, or about a setting, is given twice.
- **Panics.** The program's own code can panic only at six internal checks, or if a count outgrows 64
  bits.

**Each rewrite is checked on every call,** by reading it back and comparing it with the original. From
that, it's proved that a Compact row runs at exactly the same minutes on any clock, is no longer than
the schedule on its line, and brings no warning of steps to a field that had none.

The proofs take the standard library's word for the calendar, and for reading a date or a time of day.

## What's only tested
- **Reading the input** is tested on examples and generated text. That covers the command line, the
  limits on a timeline's length, splitting lines into their parts, telling comments and settings
  apart, what each shorthand stands for, and accepting every good time and list of changes.
- **The English** is read back by a separate parser, and has to name just the times that fire.
- **What's said about clock changes,** in either view, is compared with a minute-by-minute model of a
  cron daemon.
- **Which warnings a line gets** is tested in both views. Impossible dates and uneven steps are
  compared with the runs that really occur.
- **A rewrite's brevity** is tested, as is the use of a shorthand wherever one fits. A rewrite is proved
  to keep its meaning under Vixie cron's day rule too, but only tests show that the printed row does.
- **The output** is tested for its wording, messages and exit codes. Apart from runs, rewrites and
  totals, so is which rows appear, such as an Error or a "Never".
- Only tests show that the six checks never fail, and that printing a timeline ends.
