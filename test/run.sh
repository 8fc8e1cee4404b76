#!/bin/sh
# Tests the output and exit codes of the built program, $PROGRAM. It runs in an empty folder.
set -eu

# Runs a command, saves what it prints in the files out and err, and checks its exit code.
expect_exit() {
  expected_code=$1
  shift
  code=0
  "$@" > out 2> err || code=$?
  if [ "$code" != "$expected_code" ]; then
    echo "$*: expected exit code $expected_code, but got $code: $(cat err)"
    exit 1
  fi
}

expect_text() {
  grep -qF -- "$2" "$1" || { echo "expected '$2' in $1, but got: $(cat "$1")"; exit 1; }
}

cat > plan <<PLAN
seats: 20
flight early: 09:30
crew Drill: people 24, on 2 weeks, off 3 weeks, arrive 2027-01-04 early
PLAN
expect_exit 0 "$PROGRAM" plan --from 2027-01-04
expect_text out 'Mon 2027-01-04          0    *24     *24         0'

# Without --from, it has to find the machine's own date.
expect_exit 0 "$PROGRAM" - < plan
expect_text out "$(date +%Y-%m-%d)"

# A report that couldn't be written mustn't pass for a whole one.
if [ -w /dev/full ]; then
  expect_exit 3 sh -c '"$PROGRAM" plan > /dev/full'
  expect_text err 'the report is incomplete'
fi

echo 'meal tea: 16:00' >> plan
expect_exit 1 "$PROGRAM" plan
expect_text err 'line 4: '

expect_exit 2 "$PROGRAM" missing
expect_text err 'no such file or folder'

expect_exit 0 "$PROGRAM" --help
expect_text out usage
