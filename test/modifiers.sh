#!/bin/sh
# Runs large files with modifiers through the built program, $PROGRAM.
set -eu
. "$(dirname "$0")/helpers.sh"

# Checks that table a, with these options, prints just what's on standard input.
expect_printed() {
  timeout 30 "$PROGRAM" tables a "$@" < /dev/null > out 2> err
  diff - out
  [ ! -s err ]
}

# A chain of 100,000 tables, each of which only goes on because of its modifier.
chain '[t1: +1]' '2 or less: end' '3: [NEXT: +1]' '1: end\n2: end' > tables
echo '1/1  100.00%  end' | expect_printed

chain '[t1: +1]' '2 or less: end' '3: [NEXT: +1]' '1: end\n2: [a]' > tables
expect_long_loop

# One table that leads to itself 5,000 times, each time with another modifier, and then stops.
{ echo 'table a: 1'; seq 5000 | sed 's/.*/&: [a: +&]/'; echo '5001: end'; } > tables
echo '1/1  100.00%  end' | expect_printed

# A d1000 with each of 1,000 modifiers has the chances of 2d1000.
totals() { seq 2 2000 | sed 's/.*/&: total &/'; }
{ echo 'table a: 2d1000'; totals; } > plain
{ echo 'table a: d1000'; seq 1000 | sed 's/.*/&: [b: +&]/'; echo 'table b: d1000'; totals; } > tables
echo '1: never' >> tables
"$PROGRAM" plain a | sort > expected
timeout 30 "$PROGRAM" tables a | sort | diff expected -
"$PROGRAM" plain a --count 700 | expect_printed --count 700

# The largest modifiers, on the largest dice that leave room for them.
cat > tables <<'TABLES'
table a: d2
1: [b: +999999999999999999]
2: [c: -999999999999999999]
table b: -d999999999999999998
499999999999999999 or less: low
500000000000000000 or more: high
table c: d999999999999999998
-500000000000000000 or less: low
-499999999999999999 or more: high
TABLES
printf '1/2   50.00%%  low\n1/2   50.00%%  high\n' | expect_printed
