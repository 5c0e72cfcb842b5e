#!/bin/sh
# Runs the built program, $PROGRAM, on the example. It starts in an empty folder.
set -eu
example=$(dirname "$0")/../example

expect_exit() {
  expected_code=$1
  shift
  code=0
  "$@" > out 2> err || code=$?
  if [ "$code" != "$expected_code" ]; then
    echo "$*: expected exit code $expected_code, but got $code: $(cat err)"
    exit 1
  fi
}

expect_exit 1 "$PROGRAM" "$example/cut.edl" "$example/log.csv" --rate 29.97 --out keep.csv
diff "$example/report.txt" out
diff "$example/ranges.csv" keep.csv

expect_exit 2 "$PROGRAM" missing.edl "$example/log.csv" --rate 29.97
grep -qF 'no such file or folder' err
