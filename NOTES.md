# Notes

## Open questions
None.

## Rules that must always hold
1. When both the day of the month and the weekday are restricted, matching either one is enough.
2. A rewrite fires at exactly the same minutes as the original, even around a clock change, and under
   Vixie cron's day rule too.
3. A rewrite is never longer than the schedule on its line, and pasting it back never brings a warning
   of steps to a field that had none.
4. A schedule that can never fire is reported without an endless search, and no other is called dead.
5. The runs listed are the next ones, in order: none is left out and none is made up.
6. A timeline has exactly the runs that the explanations would list in its window, in the order in
   which they happen. Each is shown once, or counted in its folded job, and folding never changes the
   totals.
7. A clock change never makes a job with a fixed time run twice for that time, or lose its run.
8. A line that can't be read is reported, and doesn't stop the others from being explained.
9. A setting never gets runs, and never changes the exit code.
10. A line has the same warnings in a timeline as in the explanations, and none of them twice.
11. Every gap that a warning gives is a real one, unless it says "by itself".
12. A step with no written end, such as `9/2` or `5/5`, is never passed as a deliberate pause, in any
    field, however long its odd gap is.

## Other rules that a user would notice
### Reading a line
- A day field is unrestricted only if it begins with `*` and leaves nothing out. So `0 0 1-31 * mon`
  runs every day, and `0 0 */2 * mon` on odd days and also on Mondays. Vixie cron and cronie require
  both whenever one begins with `*`, so the second gets a warning that says so.
- Sunday is 0 or 7, and may end a range, as in `fri-sun`. Any other backward range is a mistake, as
  are `?`, `L`, `W` and `#` in a field.
- `5/15` means from 5 to the end of the field.
- `@reboot` is described, and has no rewrite and no runs.
- A setting's name has only letters, digits and `_`, and doesn't begin with a digit. So `MY-VAR=1`
  and quoted names are mistakes, though Vixie cron takes them.
- A setting's value follows the first `=` and any blanks. It counts as quoted if it begins with `"` or
  `'`, and a schedule in it is a valid five-field expression or a known shorthand.
- `CRON_TZ` isn't applied, and gets a warning, which comes before the one that it runs no job. Any
  other setting, or a comment, is shown only if it has a warning.
- A command's first word looks like a sixth field if it's made of digits, three-letter weekday names
  in any case, capital `L` and the signs `* ? , - / #`, and doesn't begin with one of `, - / #`. That
  goes for the word after a shorthand such as `@daily` too, but not after `@reboot`.
- A carriage return is inside a line if it's left once spaces, tabs, form feeds and carriage returns
  are set aside at both ends. Its warning is the first row, even of a comment or a setting.

### Rewrites
- A shorthand is used however the fields are spelled, and under its shorter name, so `@midnight`
  becomes `@daily` and `@annually` becomes `@yearly`. It has to keep rule 2. So `0 0-23 * * *` isn't
  `@hourly` and `*/60 0 * * *` isn't `@daily`, since a clock change tells them apart. Nor is
  `0 0 */2 * 0-6` `@daily`, since Vixie cron runs it only on odd days.
- Any other rewrite has five fields. It keeps the original's spelling unless another is shorter and
  keeps rule 3, so `0 0 1 1,10 *` doesn't become `*/9`, but `0-59/7` does become `*/7`. It never
  introduces the form `5/15`, and keeps impossible dates unless the weekday makes the job run every day.

### Warnings of steps and dates
- A step's odd gap counts only where the job carries on into the next hour, day or month. So
  `*/45 9-10` is uneven, and `*/45 9` isn't. A step that picks just one value is reported in any case,
  unless it fits exactly, as `*/60` does.
- Such a step is said to pick "at most one day in each month" if a chosen month is too short for that
  day, even if only in common years. If all of them always are, only the impossible date is reported.
- A range with a written end that pauses for two steps or more, such as `9-17/2` or `5-59/5`, is taken
  to be meant, and gets no warning.
- Each item of a list is judged by itself. A warning says "by itself" where other items, even a repeat
  of the same one, the other day field or a month that's too short may give the whole job other gaps.
- A repeated item's warning keeps its first place. Items that are spelled differently, such as `*/7`
  and `*/07`, each get their own.
- A list gets no warning of its steps if it's evenly spaced as a whole, and misses no month. Nor does
  a day field, if the other one makes the job run every day.
- Impossible dates aren't reported for a day field that has every day. A day that only a `*/n` picks
  is reported just if none of the chosen months has it.

### Times and clock changes
- Each change has to start from the offset that the last one ended with, and no two may skip or repeat
  the same time. `#` begins a comment in their list.
- Every coming change that skips or repeats one of a job's times is described, however few runs are
  listed.
- A change happens at the minute that it jumps to. So one at `--until` is in the timeline. One at
  `--from` isn't, and if it's the last one, the list has run out. The warning of that is below the
  heading, and says which offset is assumed. A list with no changes doesn't get it.
- A `--from` or `--until` without an offset is refused if the clock skips that time or shows it twice.
- Both lose their seconds before the window is measured, so 12:00:59 to 12:01:00 is one minute.
- Dates end with the year 9999.

### The timeline
- Its first part is in file order. Mistakes and `@reboot` are there, and jobs that are folded, have a
  warning or don't run in the window.
- Runs in the same minute are in file order.
- Each clock change is an entry, and names the jobs that don't make up for a time that it skips, even
  those that are folded, have no run in the window or have one of their own at the jump.
- The busiest minute is the earliest in which most jobs start, folded or not. It's left out if no two
  start together.
- A job that makes up for several times at once is one run in the timeline, and in its totals.
- `-n 0` folds every job that runs. A job with one run then has it as first and last.
