#!/bin/sh
# Tests the output and exit codes of the built program, $PROGRAM. It runs in an empty folder.
set -eu

# Runs a command, saves what it prints in the files out and err, and checks its exit code.
expect_exit() {
  expected_code=$1
  shift
  code=0
  "$@" > out 2> err || code=$?
  if [ "$code" != "$expected_code" ]; then
    echo "$*: expected exit code $expected_code, but got $code: $(cat err)"
    exit 1
  fi
}

expect_text() {
  grep -qF -- "$2" "$1" || { echo "expected '$2' in $1, but got: $(cat "$1")"; exit 1; }
}

printf 'station,date,east_mm,north_mm,up_mm\nA,2010-01-01,1,2,3\n' > positions.csv
printf 'station,date,kind\n' > events.csv
expect_exit 0 "$PROGRAM" positions.csv events.csv
expect_text out '2010-01-01  the station has too few days to fit'

expect_exit 3 sh -c '"$PROGRAM" positions.csv events.csv > /dev/full'
expect_text err 'the output is incomplete'

example=$(dirname "$0")/../example
expect_exit 0 "$PROGRAM" "$example/positions.csv" "$example/events.csv"
expect_text out '2010-02-27 earthquake + 2010-03-04 antenna change'
expect_text out '2009-03-20 to 2009-04-18, 30 days observed'
expect_text out '2008-11-17  it is an outlier'

expect_exit 0 "$PROGRAM" "$example/positions.csv" "$example/events.csv" --find-jumps
expect_text out 'between 2009-03-19 and 2009-03-20'
expect_text out 'between 2009-04-18 and 2009-04-19'

expect_exit 0 "$PROGRAM" "$example/positions.csv" "$example/events.csv" --format jumps
expect_text out 'DEMO,2010-02-27,earthquake,kept,-2899.72,-680.16,-41.12,1.93,0.64,2.36,'
expect_text out ',unseen_settling;unexplained_motion;combined with 2010-03-04 antenna'

expect_exit 1 "$PROGRAM" events.csv positions.csv
expect_text err "there's no column named east_mm"

expect_exit 2 "$PROGRAM" missing events.csv
expect_text err 'no such file or folder'

expect_exit 0 "$PROGRAM" --help
expect_text out usage
