# Cron Lines Explained

`cron-explain` reads a crontab. For each line it says in English when the job runs, rewrites the
expression compactly, and lists the next runs and what each coming clock change does to them. It also
points out impossible dates and steps that leave uneven gaps. With `--until`, it shows the whole file
as one timeline instead.

## Running it
Build it with `stet build -o tmp/cron-explain`, and then:

    $ tmp/cron-explain examples/crontab --from '2027-03-13 12:00' --changes examples/new-york -n 2
    Runs after Sat 2027-03-13 12:00 -05:00

    Line 2: 30 2 * * * backup
      Means    At 02:30, every day.
      Compact  30 2 * * *
      Runs     Sun 2027-03-14 03:00 -04:00  (makes up for 02:30)
               Mon 2027-03-15 02:30 -04:00
      Clock    2027-03-14 02:00 becomes 03:00. That skips 02:30, so the job runs once at 03:00.

    Line 3: 0,15,30,45 * * * mon,tue,wed,thu,fri poll
      Means    Every 15 minutes, every Monday through Friday.
      Compact  */15 * * * 1-5
      Runs     Mon 2027-03-15 00:00 -04:00
               Mon 2027-03-15 00:15 -04:00

    Line 4: */45 9-10 13 * fri remind
      Means    At 09:00, 09:45, 10:00 and 10:45, on the 13th of every month, and also every Friday.
      Compact  */45 9-10 13 * 5
      Warning  "*/45" leaves uneven gaps: 45 minutes, but 15 where it starts again in the next hour.
      Warning  The day of the month and the weekday are both restricted, so either one is enough.
      Runs     Fri 2027-03-19 09:00 -04:00
               Fri 2027-03-19 09:45 -04:00

    Line 5: 0 0 30 2 * close-books
      Means    At 00:00, on the 30th of February.
      Compact  0 0 30 2 *
      Warning  February has no 30th.
      Runs     Never, since none of its dates exists.

- **The lines** come from the file, or from standard input. A field may have `*`, numbers, ranges,
  lists, steps and three-letter names. Commands, comments, settings and shorthands such as `@daily`
  may be there too.
- **`--from`** is the time to list runs after. It's a time on the local clock, unless it has an offset,
  as in `2027-03-13T17:00Z`.
- **`--changes`** names a file of clock changes, in order, such as `2027-03-14 02:00 -05:00 to -04:00`.
  Without one, the clock stays at the offset of `--from`, or at UTC if that has none. If the list has
  changes and none comes after `--from`, a warning below the heading says which offset is assumed from
  then on. Only `--from` is checked, so later runs can pass the list's end unremarked.
- **`-n`** is how many runs to list for each line, and is 5 by default. In a timeline it folds jobs.

It exits with 1 if a line had a mistake, after explaining the rest, and with 2 if it couldn't use an
option or a file. Warnings don't change the exit code.

## A rewrite may be a shorthand
Where a shorthand says the same as a job's schedule, the Compact row is that shorthand, however the
fields are spelled. Any other job's row has five fields.

| The job runs | Compact | For example, from |
|-|-|-|
| At minute 0 of every hour, every day | `@hourly` | `0 */1 * * *` |
| At 00:00, every day | `@daily` | `0 0 * * mon-sun`, `@midnight` |
| At 00:00, every Sunday | `@weekly` | `00 00 * * sun`, `0 0 * * 7` |
| At 00:00, on the 1st of every month | `@monthly` | `0 0 1 1-6,7-12 *` |
| At 00:00, on the 1st of January | `@yearly` | `0 0 01 JAN *`, `@annually` |

A job keeps five fields if the shorthand could run at other times. `0 0-23 * * *` runs once in an hour
that the clock repeats, where `@hourly` runs twice. `*/60 0 * * *` doesn't make up for a skipped
midnight, as `@daily` does. And Vixie cron runs `0 0 */2 * 0-6` only on odd days.

## A rewrite brings no new warning of steps
A field that gets no warning of its steps gets none when the Compact row is pasted back. So
`0 0 1 1,10 *` stays as it is, though `*/9` picks the same months. `jan,apr,jul,oct` becomes `*/3`,
which is even, and `0-59/7`, which is warned of already, becomes `*/7`.

## One timeline for the whole file
`--until` shows what starts when, and what starts together, in place of the explanations:

    $ tmp/cron-explain examples/night --from '2027-03-13 22:00' --until '2027-03-14 06:00' \
        --changes examples/new-york -n 5
    Runs after Sat 2027-03-13 22:00 -05:00, up to Sun 2027-03-14 06:00 -04:00

    Line 5: */5 * * * * poll
      Runs     84 in all, from Sat 2027-03-13 22:05 -05:00 to Sun 2027-03-14 06:00 -04:00

    Sun 2027-03-14 01:00 -05:00  Line 6: */30 1-2 * * * warm
    Sun 2027-03-14 01:30 -05:00  Line 4: 30 1 * * * expire
                                 Line 6: */30 1-2 * * * warm
    Sun 2027-03-14 03:00 -04:00  Clock: 2027-03-14 02:00 becomes 03:00. No make-up for lines 5 and 6.
                                 Line 1: 0 2 * * * dump  (makes up for 02:00)
                                 Line 2: 30 2 * * * copy  (makes up for 02:30)
                                 Line 3: 0 3 * * * vacuum

    Runs in all: 90
    Busiest minute: Sun 2027-03-14 03:00 -04:00, with lines 1, 2, 3 and 5

The window is after `--from`, up to and including `--until`. That's read as `--from` is, on the same
clock, and has to be from one minute to 366 days of 24 hours later.

1. **Lines that have warnings, or get no entry,** come first, in file order. Each has the same warnings
   as in the explanations. Mistakes and `@reboot` get no entry, and nor do jobs that don't run in the
   window, or *folded* jobs. `-n N` folds each job that has more than N runs into one row. Without
   `-n`, none is folded.
2. **The entries** are the other jobs' runs, in the order in which they really happen, and in file order
   within a minute. Each clock change is an entry too, and names the jobs, folded or not, that don't
   make up for a time that it skips.
3. **The totals** count folded jobs too. The busiest minute is the earliest in which most jobs start,
   and is left out if no two start together.

## A setting can't share a line with a job
Cron takes all of `TZ=UTC 0 0 * * * backup` as a setting, so the backup never runs. Such a line is
shown with a warning, and gets no runs. It's noticed only if the value, which follows the first `=`
and any blanks, doesn't begin with `"` or `'`, and has a valid five-field expression or a known
shorthand somewhere after its first word. Other settings are passed over, apart from `CRON_TZ`. So
nothing is said of `TZ="UTC" 0 0 * * * backup`, or of `TZ= @daily backup`.

## A sixth field is taken as the command
`0 0 12 * * 5L cmd` runs at noon in a scheduler that puts seconds first, but cron runs `5L cmd` at
midnight on the 12th. Such a line gets a warning only if the command's first word is made of digits,
three-letter weekday names in any case, capital `L` and the signs `* ? , - / #`, and doesn't begin
with one of `, - / #`. So `?`, `MON#1` and `2027-2029` get one, and `5l`, `15W` and `Monday` don't.

## A carriage return doesn't end a line
Lines may end in LF or CRLF, in both files. A line that has a carriage return inside it, once white
space at its ends is set aside, is still one line to cron. It's shown with a warning as its first row,
even if it's a comment or a setting, and is otherwise read as usual. In `--changes`, such a line is
refused.

## When the clock changes
| The job | A time that's skipped | A time that's repeated |
|-|-|-|
| Its minute or hour begins with `*` | doesn't run | runs both times |
| Any other, which has *fixed times* | runs once, at the jump | runs the first time |

So a `*` says more than which values match, and a rewrite won't turn `0-45/15 2` into `*/15 2`.

Make-up runs differ from Vixie cron's in two ways. A jump of three hours or more is treated like any
other, and several times that one jump skips are made up by a single run.

## What's proved, and what's tested
**Proved,** for every input:
- *Fields.* An expression is accepted exactly when it has five valid fields, and each picks just the
  values that its text names. src/notation.stet says what a text names.
- *Lines.* The whole input is read, and no line that begins with a digit, `*` or `@` is passed over as
  a comment or a setting. A line that's taken as a setting gets no runs, and isn't counted as a
  mistake.
- *The day rule.* When both the day of the month and the weekday are restricted, matching either one
  is enough. A field is restricted unless it begins with `*` and leaves nothing out, so `1-31` is.
- *The clock* makes each change that was read, at its time, and otherwise moves on a minute at a time.
  No line of `--changes` is passed over if its first character is a digit, and no list is accepted if a
  line has a carriage return inside it. With no changes, the clock stays at the offset of `--from`, or
  at UTC.
- *The start.* If `--from` is accepted, it's read as the date, time and offset that it spells, and the
  runs start from the one instant that this means. It's refused as a skipped or repeated time only if
  it is one.
- *Clock changes.* A job has fixed times exactly when neither its minute nor its hour begins with `*`.
  Such a job runs as soon as the clock first reaches or passes one of its times, and never at a time
  that the clock has already passed. Any other runs just when the clock shows one of its times. Only
  a jump makes a job run at a time that isn't its own.
- *The list of runs.* Each is a real run after the start, at the time that the clock then shows.
  They're in order, with none left out, and there are `-n` of them unless there are no more.
- *The timeline.* Its window ends at the one instant that `--until` means. Each job's entry is a real
  run in that window, by the same rule as in the list of runs. They're in order, and in file order
  within a minute. Every run is shown once, unless its job has more than `-n` of them. Such a job has
  no entries, and one row with its true count and its first and last runs.
- *The totals* are those of all the runs in the window, so folding can't change them. The busiest
  minute is the earliest with the most jobs, names just those jobs, and is left out only if no two
  start together.
- *Dead schedules.* A schedule is judged never to run exactly when no minute in the years 0 to 9999
  matches it.
- *No endless search.* The check for a dead schedule always ends. So do the search for a run, and the
  work on the English, the rewrite, the warnings and the remarks.
- *Warnings.* The warnings about a job's fields and command, or about a setting, never include the
  same one twice. That the warning of a carriage return comes just once is only tested.
- *Bad lines.* A mistake on one line doesn't keep the program from going on to each of the others, in
  the explanations or in a timeline. Lost output or a panic would.
- *Panics.* Its own code can panic only at six checks, four in the rewrite and two in the timeline,
  or if a count outgrows 64 bits.

**Checked on every call:** a shorthand or a shorter spelling is compared with the original, and used
only if it matches and adds no warning of steps. From that, it's proved that:
- A job's Compact row runs at exactly the same minutes as the job, on any clock.
- The row is no longer than the job's five fields, or the shorthand that stood for them.
- Read back, the row has no step to be warned of in a field that had none. Which steps are warned of
  is only tested.
- A rewrite keeps its meaning under Vixie cron's day rule too. That the row shows that very rewrite
  is only tested.

**Where the proofs stop.** These are only tested:
- *Reading the crontab:* splitting a line into its five fields and its command, what each shorthand
  stands for, which lines are comments or settings, and which settings look like jobs.
- *Reading the options:* the command line itself, that a well-formed `--from` or `--until` is accepted,
  and the limits on a window's length.
- *Reading the changes:* splitting a line into its time and its offsets, that an indented change isn't
  passed over, and that a good list is accepted.
- *How compact a rewrite is:* that every spelling of a shorthand's schedule is recognized, and how
  short five fields get, which isn't always the shortest possible.
- *Printing:* the text of every row, the messages and the exit codes. Apart from runs, rewrites and
  totals, that also goes for which rows appear and in what order. So it's only tested that a mistake
  gets its Error row, a dead schedule its "Never", and a job with no run in the window the right row.
- That dropping a repeated warning loses no other.
- That the six checks never fail, and that printing a timeline ends.

The proofs also take the standard library's word for the calendar, and for reading a date or a time
of day.

**Only tested,** on chosen and on drawn expressions:
- *The English* is read back by a separate parser, and has to name just the times and dates that fire.
- *The remarks on runs and the Clock rows* are compared with what a minute-by-minute model of a cron
  daemon does, on drawn clocks. The runs are compared with it too, and with the standard library's cron.
- *A timeline's clock changes, remarks and layout* are compared with that model too, folded and not.
- *The warning that a list of changes has run out* is compared with that model too.
- *A timeline's warnings* are compared with those in the explanations, for every kind of line.
- *Impossible dates and uneven steps* are compared with the dates and gaps of the runs that occur.
- *The warning that a setting runs no job* is looked for where the expression follows a setting.
- *The warning of a sixth field* is looked for on words made of allowed pieces and near misses.
- *The warning of a carriage return* is looked for with one at each place in each kind of line.

The other warnings are tested on examples alone.
