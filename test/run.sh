#!/bin/sh
# Tests the output and exit codes of the built program, $PROGRAM. It runs in an empty folder.
set -eu

# Runs the program, saves what it prints in the file out, and checks its exit code.
expect_exit() {
  expected_code=$1
  shift
  code=0
  "$PROGRAM" "$@" > out 2>&1 || code=$?
  if [ "$code" != "$expected_code" ]; then
    echo "$*: expected exit code $expected_code, but got $code: $(cat out)"
    exit 1
  fi
}

expect_text() {
  grep -qF -- "$1" out || { echo "expected '$1', but got: $(cat out)"; exit 1; }
}

echo 'fee = amount * 0.015 round any to 2 places' > fee.formula
printf 'amount,fee\n3,0.04\n5,0.08\n1.10,0.02\n0.10,0.00\n' > fits.csv
expect_exit 0 fee.formula fits.csv
expect_text 'fee  half_even to 2 places'

# A pipe can't be read in pieces.
cat fits.csv | expect_exit 0 fee.formula /dev/stdin
expect_text 'fee  half_even to 2 places'

printf 'amount,fee\n3,0.07\n' > wrong.csv
expect_exit 1 fee.formula wrong.csv
expect_text 'No candidate reproduces every result'

expect_exit 2 fee.formula missing.csv
expect_text 'no such file or folder'
