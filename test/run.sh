#!/bin/sh
# Tries the built program, $PROGRAM, on a real disk. It runs in an empty folder.
set -eu
export FRAMECHECK_DATA="$PWD/stolen"

# Runs the program with the remaining arguments, and compares what it prints with the first.
expect_output() {
  expected=$1
  shift
  actual=$("$PROGRAM" "$@")
  [ "$actual" = "$expected" ] || { echo "$*: expected '$expected', but got '$actual'"; exit 1; }
}

"$PROGRAM" registry add 'WTU108?52C' --case MET-41 2>/dev/null || code=$?
[ "${code-0}" = 2 ] && [ ! -e stolen ] || { echo "a number with a ? started a registry"; exit 1; }

expect_output registered registry add "WTU 108-552C" --case MET-41
ls -l stolen/registry.json | grep -q '^-rw-------' || { echo "the registry isn't private"; exit 1; }
expect_output "strong
case: MET-41" check WTU1O8552C
expect_output retired registry retire wtu108552c --case MET-41
expect_output none check WTU108552C

# Runs the program with nowhere to print.
expect_lost_output() {
  code=0
  "$PROGRAM" "$@" >&- 2>/dev/null || code=$?
  [ "$code" = 3 ] || { echo "$*: expected exit code 3 for lost output, but got $code"; exit 1; }
}

expect_lost_output check GX77
expect_lost_output registry add GX77 --case MET-9
expect_lost_output registry retire GX77 --case MET-9
expect_lost_output --help
