#!/bin/sh
# Tests the output and exit codes of the built program, $PROGRAM. It runs in an empty folder.
set -eu

# Runs a command, saves what it prints in the files out and err, and checks its exit code.
expect_exit() {
  expected_code=$1
  shift
  code=0
  "$@" > out 2> err || code=$?
  if [ "$code" != "$expected_code" ]; then
    echo "$*: expected exit code $expected_code, but got $code: $(cat err)"
    exit 1
  fi
}

expect_text() {
  grep -qF -- "$2" "$1" || { echo "expected '$2' in $1, but got: $(cat "$1")"; exit 1; }
}

cp "$(dirname "$0")"/../layouts/*.json .

expect_exit 0 "$PROGRAM" run garden.json --stop-at 15000
expect_text out 'Every train is safely parked at tick 17593.'

expect_exit 0 "$PROGRAM" check garden.json
expect_text out '30764 safely parked, 0 failed'

# Each command that a check prints can be pasted into a shell, whatever the file is called, and ends
# in the failure that's printed below it.
coaster() { "$PROGRAM" "$@"; }
for name in "-Ann's ride.json" "$(printf 'caf\351.json')"; do
  cp daredevil.json "./$name"
  expect_exit 1 "$PROGRAM" check -- "$name"
  grep '^  ' out > failures
  [ "$(wc -l < failures)" -eq 4 ]
  while read -r command && read -r failure; do
    expect_exit 1 eval "$command"
    expect_text out "FAILED: $failure."
  done < failures
done

# Only the built program has threads. These checksums are of what it printed before it was tuned,
# when it stepped every tick and every branch.
expect_sum() {
  [ "$(cksum < out)" = "$1" ] || { echo "the output has changed: $(head -n 20 out)"; exit 1; }
}

for cores in 1 2 4; do
  expect_exit 1 env STET_CORES=$cores "$PROGRAM" check club.json
  expect_sum '279030375 3854'
  expect_exit 0 env STET_CORES=$cores "$PROGRAM" run club.json --circuit 12
  expect_sum '3450138919 366236'
  expect_exit 1 env STET_CORES=$cores "$PROGRAM" run club.json --silence 'lift 13.exit=700000'
  expect_sum '1084308156 30975'
done

expect_exit 2 "$PROGRAM" run missing
expect_text err 'no such file or folder'

expect_exit 0 "$PROGRAM" --help
expect_text out usage
