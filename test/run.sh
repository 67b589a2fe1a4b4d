#!/bin/sh
# Tests the output and exit codes of the built program, $PROGRAM. It runs in an empty folder.
set -eu

# Runs a command, saves what it prints in the files out and err, and checks its exit code.
expect_exit() {
  expected_code=$1
  shift
  code=0
  "$@" > out 2> err || code=$?
  if [ "$code" != "$expected_code" ]; then
    echo "$*: expected exit code $expected_code, but got $code: $(cat err)"
    exit 1
  fi
}

expect_text() {
  grep -qF -- "$2" "$1" || { echo "expected '$2' in $1, but got: $(cat "$1")"; exit 1; }
}

echo '30 2 * * * backup' > crontab
echo '2027-03-14 02:00 -05:00 to -04:00' > changes
expect_exit 0 "$PROGRAM" crontab --from '2027-03-13 12:00' --changes changes
expect_text out 'Sun 2027-03-14 03:00 -04:00'

echo '61 * * * *' | expect_exit 1 "$PROGRAM" --from 2027-03-13T12:00Z
expect_text out 'the minute has to be from 0 to 59'

expect_exit 2 "$PROGRAM" missing --from 2027-03-13T12:00Z
expect_text err 'no such file or folder'

expect_exit 0 "$PROGRAM" --help
expect_text out usage
