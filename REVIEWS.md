# Reviews

## 2027-01-06, at 89c6222
**No bug found.**

### What was tried
- 16,000 drawn expressions, against a separately written model: the next runs, dead schedules, that
  the Compact row means the same under both day rules and is no longer, that a shorthand is used
  where one fits, and that each gap in a warning without "by itself" is real. Nothing differed.
- 400 drawn clocks with 20 jobs each, with jumps from a minute to three hours, some close together:
  the lists of runs, the timeline, folded jobs, the totals and the busiest minute. Nothing differed.
- By hand: Sunday as 0 and 7, huge steps, short months, a start in a repeated hour, a skipped day, the
  years 0 and 9999, settings that look like jobs, six fields, CRLF, a byte order mark, invalid UTF-8,
  escape codes, empty input, and the program's own output as input.
- Size: 200 every-minute jobs folded over 366 days took 8 s. The same jobs explained across 15,946
  clock changes took 17 s. 20,000 dead schedules, and a 20 MB line, each took under a second.

### For the owner to decide
None of these breaks a written rule, but each could mislead a user. The worst is first.
1. **A backup that never runs can go unmentioned.** `TZ="UTC" 0 0 * * * backup` and
   `TZ= @daily backup` print nothing at all, as README.md says. So does `TZ=UTC 0 0 * * backup`, which
   is a field short. Should they get the warning that `TZ=UTC 0 0 * * * backup` does?
2. **A timeline leaves out the jobs' warnings.** With `--from '2027-01-06 12:00' --until
   '2027-01-07 12:00'`, `0 0 */2 * mon d` has an entry on Thursday the 7th, with no word that Vixie
   cron wouldn't run it then. The sixth field of `0 0 * * * * c` isn't pointed out either. The
   explanations warn of both. Should a timeline too?
3. **Some sixth fields get no warning.** `0 0 12 * * 5L cmd`, which is noon on the last Friday where
   seconds come first, is explained as midnight on the 12th without one. Nor is there one for
   `0 0 12 1 * MON#1 cmd` or `0 0 * * * 2027-2029 cmd`, though `?` and `2027` get it.
4. **Make-up runs differ from Vixie cron's, and only NOTES.md says so.** `0,30 2,3 * * *` gets one run
   at 03:00 for 02:00, 02:30 and 03:00 together. `0 12 * * *` gets a make-up run after
   `2011-12-30 00:00 -10:00 to +14:00`, which skips a day. Should the Clock row mention the difference,
   as the warning on the day fields does?

NOTES.md says that a five-field rewrite keeps impossible dates, but `0 0 31 2 1-7` becomes
`0 0 * 2 *`. That runs at the same minutes, and the warning stays, so only the note is too broad.
