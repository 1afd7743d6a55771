#!/bin/sh
# Runs large files through the built program, $PROGRAM, and adds up the chances that it prints.
set -eu
. "$(dirname "$0")/helpers.sh"

# Checks that table a has this many outcomes, that they all differ, and that they add up to one.
expect_outcomes() {
  "$PROGRAM" tables a > out
  python3 - "$1" <<'PYTHON'
import sys
from fractions import Fraction

lines = [line.split(None, 2) for line in open("out")]
assert len(lines) == len({line[2] for line in lines}) == int(sys.argv[1]), len(lines)
assert sum(Fraction(line[0]) for line in lines) == 1
PYTHON
}

hundred() { echo 'table b: d100'; seq 100 | sed 's/.*/&: &/'; }

# Many dice, with a row for each total.
{ echo 'table a: 100d100'; seq 100 10000 | sed 's/.*/&: total &/'; } > tables
expect_outcomes 9901

# Dice with too many faces to go through.
printf 'table a: 3d1000000000000\n1500000000001 or less: low\n1500000000002 or more: high\n' > tables
expect_outcomes 2
[ "$(grep -c '^1/2 ' out)" = 2 ]

# A million outcomes from one row.
{ printf 'table a: d1\n1: [b] [b] [b]\n'; hundred; } > tables
expect_outcomes 1000000

# The same million from a row for each roll, as a spreadsheet writes them, and then one more.
npcs() {
  echo 'table a: d100'
  seq 99 | sed 's/$/: [npc]/'
  printf '100: %s\ntable npc: d1\n1: [b] [b] the [b]\n' "$1"
  hundred
}

npcs '[npc]' > tables
timeout 30 "$PROGRAM" tables a > out
"$PROGRAM" tables npc | cmp - out

npcs nobody > tables
expect_refusal 1 a "$too_many_outcomes"

# Far too many, from one row and from many rows.
{ printf 'table a: d1\n1: [c] [c] [c]\ntable c: d1\n1: [b] [b] [b]\n'; hundred; } > tables
expect_refusal 1 a "$too_many_outcomes"

{ echo 'table a: d1000'; seq 1000 | sed 's/.*/&: & [b] [b] [b]/'; hundred; } > tables
expect_refusal 1 a "$too_many_outcomes"

# Far too many, from 300 tables that each have just a million. Then the last of them has more.
millions() {
  echo 'table a: d300'
  seq 300 | sed 's/.*/&: [t&]/'
  printf 'table t300: d1\n1: [b] [b] [b] %s\n' "$1"
  seq 299 | awk '{ print "table t" $1 ": d1\n1: " $1 " [b] [b] [b]" }'
  hundred
}

millions end > tables
expect_refusal 1 a "$too_many_outcomes"

millions '[b]' > tables
expect_refusal 302 t300 "$too_many_outcomes"

# A chain of 100,000 tables, and then the same chain closed into a loop.
chain '[t1]' '1: end' '2: [NEXT]' '1: end' > tables
expect_outcomes 1

chain '[t1]' '1: end' '2: [NEXT]' '1: [a]' > tables
expect_long_loop
