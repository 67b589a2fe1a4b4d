# Notes

## Open questions
- **Is `*/2` a restricted day?** SPEC.md says that either day field is enough when both are
  restricted. `*/2` does restrict, so here `0 0 */2 * mon` runs on odd days and also on Mondays.
  Vixie cron and cronie require both whenever one begins with `*`. Such a line gets a warning, and
  its rewrite keeps its meaning under both readings.
- **What does a job do when the clock changes?** SPEC.md doesn't say, so this follows Vixie cron's
  rule, which README.md gives. It differs in two ways: a jump of three hours or more is treated like
  any other, and several times that one jump skips are made up by a single run.

## Rules that must always hold
1. When both the day of the month and the weekday are restricted, matching either one is enough.
2. A rewritten expression fires at exactly the same minutes as the original, even around a clock
   change.
3. A schedule that can never fire is reported without an endless search, and no other is called dead.
4. The runs listed are the next ones, in order: none is left out and none is made up.
5. A clock change never makes a job with a fixed time run twice for that time, or lose its run.
6. A line that can't be read is reported, and doesn't stop the others from being explained.
