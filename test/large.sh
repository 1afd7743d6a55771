#!/bin/sh
# Runs large files through the built program, $PROGRAM, and adds up the chances that it prints.
set -eu

# Checks that table a has this many outcomes, that they all differ, and that they add up to one.
expect_outcomes() {
  "$PROGRAM" tables a > out
  python3 - "$1" <<'PYTHON'
import sys
from fractions import Fraction

lines = [line.split(None, 2) for line in open("out")]
assert len(lines) == len({line[2] for line in lines}) == int(sys.argv[1]), len(lines)
assert sum(Fraction(line[0]) for line in lines) == 1
PYTHON
}

# Checks that table a is refused in good time, and that the error names this line and table.
expect_too_many() {
  code=0
  timeout 30 "$PROGRAM" tables a > out 2> err || code=$?
  [ "$code" = 4 ]
  [ ! -s out ]
  echo "tables:$1: error: table \"$2\" has more than 1,000,000 outcomes, too many to list" | diff - err
}

hundred() { echo 'table b: d100'; seq 100 | sed 's/.*/&: &/'; }

# Many dice, with a row for each total.
{ echo 'table a: 100d100'; seq 100 10000 | sed 's/.*/&: total &/'; } > tables
expect_outcomes 9901

# Dice with too many faces to go through.
printf 'table a: 3d1000000000000\n1500000000001 or less: low\n1500000000002 or more: high\n' > tables
expect_outcomes 2
[ "$(grep -c '^1/2 ' out)" = 2 ]

# A million outcomes from one row.
{ printf 'table a: d1\n1: [b] [b] [b]\n'; hundred; } > tables
expect_outcomes 1000000

# The same million from a row for each roll, as a spreadsheet writes them, and then one more.
npcs() {
  echo 'table a: d100'
  seq 99 | sed 's/$/: [npc]/'
  printf '100: %s\ntable npc: d1\n1: [b] [b] the [b]\n' "$1"
  hundred
}

npcs '[npc]' > tables
timeout 30 "$PROGRAM" tables a > out
"$PROGRAM" tables npc | cmp - out

npcs nobody > tables
expect_too_many 1 a

# Far too many, from one row and from many rows.
{ printf 'table a: d1\n1: [c] [c] [c]\ntable c: d1\n1: [b] [b] [b]\n'; hundred; } > tables
expect_too_many 1 a

{ echo 'table a: d1000'; seq 1000 | sed 's/.*/&: & [b] [b] [b]/'; hundred; } > tables
expect_too_many 1 a

# Far too many, from 300 tables that each have just a million. Then the last of them has more.
millions() {
  echo 'table a: d300'
  seq 300 | sed 's/.*/&: [t&]/'
  printf 'table t300: d1\n1: [b] [b] [b] %s\n' "$1"
  seq 299 | awk '{ print "table t" $1 ": d1\n1: " $1 " [b] [b] [b]" }'
  hundred
}

millions end > tables
expect_too_many 1 a

millions '[b]' > tables
expect_too_many 302 t300

# A chain of 100,000 tables, and then the same chain closed into a loop.
chain() {
  printf 'table a: d1\n1: [t1]\n'
  seq 100000 | awk '{ print "table t" $1 ": d2\n1: end\n2: [t" $1 + 1 "]" }'
  printf 'table t100001: d1\n1: %s\n' "$1"
}

chain end > tables
expect_outcomes 1

chain '[a]' > tables
code=0
"$PROGRAM" tables a > out 2> err || code=$?
[ "$code" = 1 ]
[ ! -s out ]
[ "$(grep -c ' leads to ' err)" = 100002 ]
