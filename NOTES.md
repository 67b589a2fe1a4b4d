# Notes

## Open questions
None.

## Rules that must always hold
1. When both the day of the month and the weekday are restricted, matching either one is enough.
2. A rewritten expression fires at exactly the same minutes as the original, even around a clock
   change.
3. A schedule that can never fire is reported without an endless search, and no other is called dead.
4. The runs listed are the next ones, in order: none is left out and none is made up.
5. A clock change never makes a job with a fixed time run twice for that time, or lose its run.
6. A line that can't be read is reported, and doesn't stop the others from being explained.
7. A step with no written end is never passed as a deliberate pause.
8. Every gap that a warning gives is a real one, unless it says "by itself".
9. A setting never gets runs, and never changes the exit code.
10. No line is given the same warning twice.
11. The timeline has exactly the runs that the explanations would list in its window, in the order in
    which they happen. Each is shown once, or counted in its folded job.
12. Folding never changes the totals.
13. A Compact row is never longer than the schedule on its line, whether that's five fields or a
    shorthand.
14. Using a shorthand in a Compact row changes nothing else in the output.
15. A line has the same warnings in a timeline as in the explanations.
16. Pasting a Compact row back never brings a warning of steps to a field that had none.

## Other rules that a user would notice
- A day field is unrestricted only if it begins with `*` and leaves nothing out, so `0 0 1-31 * mon`
  runs every day.
- So `*/2` is a restricted day, and `0 0 */2 * mon` runs on odd days and also on Mondays. Vixie cron
  and cronie require both whenever one begins with `*`. Such a line gets a warning, and its rewrite
  keeps its meaning under both readings.
- Sunday is 0 or 7, and may end a range, as in `fri-sun`. Any other backward range is a mistake, as
  are `?`, `L`, `W` and `#` in a field.
- `5/15` means from 5 to the end of the field. A rewrite never introduces that form.
- A five-field rewrite keeps the original's spelling unless another is shorter and keeps rule 16. It
  keeps impossible dates, unless the weekday makes the job run every day.
- A rewrite is `@hourly`, `@daily`, `@weekly`, `@monthly` or `@yearly` wherever one says the same as
  the schedule. `@midnight` becomes `@daily`, and `@annually` becomes `@yearly`.
- To say the same, it has to keep rule 2 and both readings of the day fields. So `0 0-23 * * *` isn't
  `@hourly` and `*/60 0 * * *` isn't `@daily`, since a clock change tells them apart. Nor is
  `0 0 */2 * 0-6` `@daily`, since Vixie cron runs it only on odd days.
- `@reboot` is described, and has no rewrite and no runs.
- A setting's name has only letters, digits and `_`, and doesn't begin with a digit. So `MY-VAR=1`
  and quoted names are mistakes, though Vixie cron takes them.
- `CRON_TZ` isn't applied, and gets a warning. So does a command that looks like a sixth field.
- The first word after a shorthand such as `@daily` is judged as a sixth field too, but not after
  `@reboot`.
- The white space that's set aside at a line's ends, before a carriage return is looked for, is
  spaces, tabs, form feeds and carriage returns.
- A `CRON_TZ` line that also looks like a job is warned of its time zone first.
- A step's odd gap counts only where the job carries on into the next hour, day or month. So
  `*/45 9-10` is uneven, and `*/45 9` isn't. A step that picks just one value is reported in any case,
  unless it fits exactly, as `*/60` does.
- Such a step is said to pick "at most one day in each month" if a chosen month is too short for that
  day, even if only in common years. If all of them always are, only the impossible date is reported.
- A range with a written end that pauses for two steps or more, such as `9-17/2` or `5-59/5`, is taken
  to be meant, and gets no warning. An item such as `9/2` or `5/5` is warned of, in any field, however
  long its odd gap is.
- Each item of a list is judged by itself. A warning says "by itself" where other items, the other
  day field or a month that's too short may give the whole job other gaps.
- A repeated item's warning is printed once, in its first place, and still says "by itself" if it's
  about gaps. Items that are spelled differently, such as `*/7` and `*/07`, each get their own.
- A list gets no warning of its steps if it's evenly spaced as a whole, and misses no month. Nor does
  a day field, if the other one makes the job run every day.
- Impossible dates aren't reported for a day field that has every day. A day that only a `*/n` picks
  is reported just if none of the chosen months has it.
- A job acts at a clock change as README.md says. Unlike in Vixie cron, a jump of three hours or more
  is treated like any other, and several times that one jump skips are made up by a single run.
- Every coming change that skips or repeats one of a job's times is described, however few runs are
  listed.
- Changes have to be in order, each has to start from the offset that the last one ended with, and no
  two may skip or repeat the same time. `#` begins a comment there.
- A change that jumps to the very minute of `--from` doesn't come after it. So if it's the last one,
  the list is warned of as having run out.
- A `--from` or `--until` without an offset is refused if the clock skips that time or shows it twice.
- Both lose their seconds before the window is measured, so 12:00:59 to 12:01:00 is one minute. Its
  limit of 366 days is in real time, whatever the clock does.
- A clock change is in the window if the minute that it jumps to is. So one at `--until` is an entry,
  and one at `--from` isn't.
- "No make-up" names a job even if it has no run in the window, or has one of its own at the jump.
- A job that makes up for several times at once is one run in the timeline, and in its totals.
- With `--until`, `-n 0` folds every job that runs. A job with one run then has it as first and last.
- Dates end with the year 9999.
