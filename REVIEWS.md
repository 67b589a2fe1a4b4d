# Reviews

## 2027-01-06, at 89c6222
**No bug found.**

### What was tried
- 16,000 drawn expressions, against a separately written model: the next runs, dead schedules, that
  the Compact row means the same under both day rules and is no longer, that a shorthand is used
  where one fits, and that each gap in a warning without "by itself" is real. Nothing differed.
- 400 drawn clocks with 20 jobs each, with jumps from a minute to three hours, some close together:
  the lists of runs, the timeline, folded jobs, the totals and the busiest minute. Nothing differed.
- By hand: Sunday as 0 and 7, huge steps, short months, a start in a repeated hour, a skipped day, the
  years 0 and 9999, settings that look like jobs, six fields, CRLF, a byte order mark, invalid UTF-8,
  escape codes, empty input, and the program's own output as input.
- Size: 200 every-minute jobs folded over 366 days took 8 s. The same jobs explained across 15,946
  clock changes took 17 s. 20,000 dead schedules, and a 20 MB line, each took under a second.

### For the owner to decide
None of these breaks a written rule, but each could mislead a user. The worst is first.
1. **A backup that never runs can go unmentioned.** `TZ="UTC" 0 0 * * * backup` and
   `TZ= @daily backup` print nothing at all, as README.md says. So does `TZ=UTC 0 0 * * backup`, which
   is a field short. Should they get the warning that `TZ=UTC 0 0 * * * backup` does?
2. **A timeline leaves out the jobs' warnings.** With `--from '2027-01-06 12:00' --until
   '2027-01-07 12:00'`, `0 0 */2 * mon d` has an entry on Thursday the 7th, with no word that Vixie
   cron wouldn't run it then. The sixth field of `0 0 * * * * c` isn't pointed out either. The
   explanations warn of both. Should a timeline too?
3. **Some sixth fields get no warning.** `0 0 12 * * 5L cmd`, which is noon on the last Friday where
   seconds come first, is explained as midnight on the 12th without one. Nor is there one for
   `0 0 12 1 * MON#1 cmd` or `0 0 * * * 2027-2029 cmd`, though `?` and `2027` get it.
4. **Make-up runs differ from Vixie cron's, and only NOTES.md says so.** `0,30 2,3 * * *` gets one run
   at 03:00 for 02:00, 02:30 and 03:00 together. `0 12 * * *` gets a make-up run after
   `2011-12-30 00:00 -10:00 to +14:00`, which skips a day. Should the Clock row mention the difference,
   as the warning on the day fields does?

NOTES.md says that a five-field rewrite keeps impossible dates, but `0 0 31 2 1-7` becomes
`0 0 * 2 *`. That runs at the same minutes, and the warning stays, so only the note is too broad.

## 2027-01-06, at ec69254
**No bug found.** This review looked where the one above didn't.

### What was tried
- 12,000 drawn expressions, against a separately written model: the English read back as times and
  dates, the impossible dates, and that no uneven `*/n` or `a/n` alone in the minute, hour or day goes
  without its warning where the job carries on. Each Compact row was also fed back in, and kept its
  English. Nothing differed.
- Real clocks: the changes of 309 time zones were all accepted, leaving out offsets with seconds.
  For each of their 75 kinds of jump, 14 jobs were started before it, at it and after it. The runs,
  their remarks and the Clock rows matched a minute-by-minute model.
- By hand: pipes, a link, a folder, a full disk, closed streams, repeated options, odd spellings of
  `--from`, UTF-16, no-break spaces, direction marks, and two files joined together.
- Size: 100,000 weekly jobs were explained in 2 s, and a year's timeline of them took 18 s and 113 MB.
  Listing 5,000,000 runs took 2 s.

### For the owner to decide
None of these breaks a written rule. The worst is first.
1. **A list of changes can run out without a word.** examples/new-york ends in 2027. With it and
   `--from '2028-03-11 12:00'`, `30 2 * * *` is listed at 02:30 on the 12th, which New York skips.
   `--from '2028-07-01 12:00 -04:00'` is shown as `11:00 -05:00`, though its offset hints that the list
   is out of date. Should the output say when it's past the last change?
2. **A file with only CR between its lines can look empty.** `# jobs\r0 0 * * * backup\r` is one
   comment, so it prints just the heading and exits with 0. Cron wouldn't run that backup either, but
   nothing says so. A `--changes` file like that is taken to have no changes, so the clock stays at UTC.
3. **A rewrite can be harder to read, and earn a warning of its own.** `0 0 1 1,10 *` becomes
   `0 0 1 */9 *`, and `0 0 1,15,29 * *` becomes `0 0 */14 * *`. They run at the same minutes, but once
   pasted back they're warned of as uneven steps. Should a rewrite avoid bringing in such a step?
4. **Two spellings escape a warning,** as NOTES.md allows. `*/90,*/90 * * * *` gets none, since the list
   is evenly spaced, though `*/90` alone does. `0 0 */30 1-2 *` is described as "the 1st and 31st of
   January and February", without the "February has no 31st" that `0 0 1,31 1-2 *` gets.
