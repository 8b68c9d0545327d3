#!/bin/sh
# Tests the output and exit codes of the built program, $PROGRAM. It runs in an empty folder.
set -eu

examples=$(dirname "$0")/../examples

# Runs a command, saves what it prints in the files out and err, and checks its exit code.
expect_exit() {
  expected_code=$1
  shift
  code=0
  "$@" > out 2> err || code=$?
  if [ "$code" != "$expected_code" ]; then
    echo "$*: expected exit code $expected_code, but got $code: $(cat err)"
    exit 1
  fi
}

expect_text() {
  grep -qF -- "$2" "$1" || { echo "expected '$2' in $1, but got: $(cat "$1")"; exit 1; }
}

expect_exit 0 "$PROGRAM" "$examples/annex.json" steps
expect_text out 'Step 4 of 4'
expect_text steps/step-004.svg 'remove beam-CD1'

expect_exit 1 "$PROGRAM" "$examples/annex-unsafe.json" steps
expect_text err 'halted before step 4: removing col-C1 would overload beam-BC1'
[ "$(echo steps/*)" = "steps/step-000.svg steps/step-001.svg steps/step-002.svg steps/step-003.svg" ]

expect_exit 0 "$PROGRAM" "$examples/annex-propped.json" steps
expect_text out 'Props left standing: P1.'
expect_text steps/step-005.svg 'P1: prop'

expect_exit 0 "$PROGRAM" "$examples/annex-listed.json" steps
expect_text out 'From brace-2:'
expect_text steps/step-001.svg 'Step 1 of 4: remove brace-1, brace-2'

expect_exit 2 "$PROGRAM" missing steps
expect_text err 'no such file or folder'

expect_exit 0 "$PROGRAM" --help
expect_text out usage
