#!/bin/sh
# Tests the output and exit codes of the built program, $PROGRAM. It runs in an empty folder.
set -eu

# Runs a command, saves what it prints in the files out and err, and checks its exit code.
expect_exit() {
  expected_code=$1
  shift
  code=0
  "$@" > out 2> err || code=$?
  if [ "$code" != "$expected_code" ]; then
    echo "$*: expected exit code $expected_code, but got $code: $(cat err)"
    exit 1
  fi
}

expect_text() {
  grep -qF -- "$2" "$1" || { echo "expected '$2' in $1, but got: $(cat "$1")"; exit 1; }
}

printf 'table coin: d2\n1: heads\n2: tails\n' > in
expect_exit 0 "$PROGRAM" in
expect_text out 'ok: 1 table'

printf '1/2   50.00%%  heads\n1/2   50.00%%  tails\n' > expected
expect_exit 0 "$PROGRAM" in coin
diff expected out

expect_exit 0 "$PROGRAM" - coin < in
diff expected out

printf 'table coin: d3\n1: heads\n2: tails\n' > gap
expect_exit 1 "$PROGRAM" gap
expect_text err 'gap:1: error: table "coin" has no row for roll 3'

expect_exit 2 "$PROGRAM" missing
expect_text err 'no such file or folder'

# A list that couldn't be written mustn't pass for a whole one.
if [ -w /dev/full ]; then
  expect_exit 3 sh -c '"$PROGRAM" in coin > /dev/full'
  expect_text err 'output was lost'
fi

expect_exit 0 "$PROGRAM" --help
expect_text out usage
