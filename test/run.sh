#!/bin/sh
# Tests the output and exit codes of the built program, $PROGRAM. It runs in an empty folder.
set -eu

# Runs a command, saves what it prints in the files out and err, and checks its exit code.
expect_exit() {
  expected_code=$1
  shift
  code=0
  "$@" > out 2> err || code=$?
  if [ "$code" != "$expected_code" ]; then
    echo "$*: expected exit code $expected_code, but got $code: $(cat err)"
    exit 1
  fi
}

expect_text() {
  grep -qF -- "$2" "$1" || { echo "expected '$2' in $1, but got: $(cat "$1")"; exit 1; }
}

cat > jobs <<'END'
job a every 60 from 0 for 30
job b every 60 from 30 for 30
job c every 61 from 31 for 1
group touching: a b
group drifting: a c
END
expect_exit 1 "$PROGRAM" check jobs
expect_text out 'touching: clear forever'
expect_text out 'drifting: a + c collide at second 1800 (30m), for 1s'
expect_exit 0 "$PROGRAM" check - --within 30m < jobs

cp jobs original
expect_exit 0 "$PROGRAM" place jobs --every 1h --for 10 --avoid a
expect_text out '30 to 50'
expect_exit 0 "$PROGRAM" place jobs --every 1h --for 10 --avoid a --pick
expect_text out 'Start at second 40 (40s).'
expect_exit 1 "$PROGRAM" place jobs --every 1h --for 10
expect_text out 'No offset is safe'
cmp jobs original  # Existing jobs are never moved.

# An answer that was lost mustn't pass for a clear one.
if [ -w /dev/full ]; then
  expect_exit 101 sh -c '"$PROGRAM" check jobs --within 30m > /dev/full'
  expect_exit 101 sh -c '"$PROGRAM" place jobs --every 1h --for 10 --avoid a > /dev/full'
fi

expect_exit 2 "$PROGRAM" check missing
expect_text err 'no such file or folder'

expect_exit 0 "$PROGRAM" --help
expect_text out usage
expect_text out 'pool db holds 10'
expect_exit 0 "$PROGRAM" place --help
expect_text out 'never run at the same time as any one of them'
expect_text out 'never run while all of them are running'
expect_text out 'group or pool'
expect_text out 'the middle of the widest range'
