#!/bin/sh
# Runs the built program, $PROGRAM, on far more than a real crontab holds.
set -eu

expect_count() {
  found=$(grep -cF -- "$2" out || true)
  [ "$found" = "$1" ] || { echo "expected $1 lines with '$2', but found $found"; exit 1; }
}

# Schedules that never fire mustn't each be searched to the end of the calendar.
awk 'BEGIN { for (n = 0; n < 20000; n++) print n % 60, "1,2,3 30,31 feb *" }' > dead
"$PROGRAM" dead --from 2027-01-01T00:00 > out
expect_count 20000 'Never, since'

# A daily job in the skipped hour still runs every day, through 2,000 changes.
awk 'BEGIN {
  for (year = 2027; year < 3027; year++) {
    print year "-03-14 02:00 -05:00 to -04:00"
    print year "-11-07 02:00 -04:00 to -05:00"
  }
}' > changes
echo '30 2 * * *' | "$PROGRAM" --from 2027-01-01T00:00 --changes changes -n 365242 > out
expect_count 1000 'makes up for 02:30'
expect_count 1 '3026-12-31 02:30 -05:00'
expect_count 0 '3027-01-01'

# The largest count stops where the calendar does.
echo '0 0 29 2 *' | "$PROGRAM" --from 0000-01-01T00:00 -n 72057594037927936 > out
expect_count 2425 '-02-29 00:00'
expect_count 1 'No more before the year 10000.'

# One field may be a very long list.
awk 'BEGIN { for (n = 0; n < 200000; n++) printf "%d,", n % 4 * 15; print "0 * * * *" }' > long
"$PROGRAM" long --from 2027-01-01T00:00 > out
expect_count 1 'Compact  */15 * * * *'

# A setting may have very many words that are nearly an expression, before one that is.
awk 'BEGIN { printf "A=1"; for (n = 0; n < 100000; n++) printf " 1 1 1 1 x"; print " 0 0 * * *" }' > setting
"$PROGRAM" setting --from 2027-01-01T00:00 > out
expect_count 1 'so it runs no job'

# Its items may each have a warning, and each be repeated.
awk 'BEGIN { for (n = 0; n < 200000; n++) printf "*/%d,", n % 100000 + 61; print "1 * * * *" }' > steps
"$PROGRAM" steps --from 2027-01-01T00:00 > out
expect_count 100000 'picks just one minute'

# The longest window, with a job in every minute of it and 2,000 that each run daily.
year() { "$PROGRAM" --from 2027-01-01T00:00 --until 2028-01-02T00:00 --changes changes "$@" > out; }
awk 'BEGIN { print "* * * * * poll"; for (n = 0; n < 2000; n++) print n % 60, n % 23, "* * * job" }' > busy
year busy
expect_count 527040 '  Line 1: '
expect_count 366 '  Line 2001: '
expect_count 1 'Runs in all: 1259040'
tail -n 2 out > totals

# Folding all of them leaves the same totals.
year busy -n 365
expect_count 2000 '  366 in all'
tail -n 2 out | cmp - totals

# Nor does a timeline search beyond its window, for jobs that are dead or whose times are all skipped.
awk 'BEGIN { for (n = 0; n < 20000; n++) print "* 2 14 3 *" }' | cat dead - | year
expect_count 20000 'Never, since'
expect_count 20000 'None in this window'
expect_count 1 'No make-up for lines 20001, 20002, '

# A timeline has every warning of a line, however many there are.
year steps -n 0
expect_count 100000 'picks just one minute'

# A whole file may be one line, and a sixth field very long.
{ printf '# jobs\r'; tr '\n' '\r' < dead; } | year
expect_count 1 'so this is all one line'
awk 'BEGIN { printf "0 0 12 * * "; for (n = 0; n < 200000; n++) printf "Mon5L,"; print " run" }' | year -n 0
expect_count 1 'looks like a sixth field'
