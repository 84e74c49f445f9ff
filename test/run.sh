#!/bin/sh
# Tests the output and exit codes of the built program, $PROGRAM. It runs in an empty folder.
set -eu

# Runs the program with the remaining arguments, and checks its exit code and a part of its output.
expect() {
  expected_code=$1
  expected_text=$2
  shift 2
  code=0
  "$PROGRAM" "$@" > out 2>&1 || code=$?
  if [ "$code" != "$expected_code" ] || ! grep -qF -- "$expected_text" out; then
    echo "expected exit code $expected_code and '$expected_text', but got $code and:"
    tail -n 20 out | cut -c 1-200
    exit 1
  fi
}

echo 'CLK __‾‾' > chart
expect 0 '2  CLK     low -> high' chart
expect 2 'no such file or folder' missing
expect 0 usage --help
