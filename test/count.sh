#!/bin/sh
# Counts matches in large files with the built program, $PROGRAM.
set -eu

# Checks that table a has the chances of $1 tries, each of which is a match $2 times in a hundred.
# The other arguments are the options.
expect_tries() {
  tries=$1 percent=$2
  shift 2
  timeout 30 "$PROGRAM" tables a "$@" > out
  python3 - "$tries" "$percent" <<'PYTHON'
import sys
from fractions import Fraction
from itertools import accumulate
from math import comb

tries, percent = int(sys.argv[1]), int(sys.argv[2])
ways = [comb(tries, n) * percent**n * (100 - percent)**(tries - n) for n in range(tries + 1)]
at_least = list(accumulate(reversed(ways)))[::-1]
expected = [(ways[n], f"exactly {n}") for n in range(tries + 1) if ways[n]]
expected += [(at_least[n], f"at least {n}") for n in range(1, tries + 1) if ways[n]]
expected = [(Fraction(weight, 100**tries), text) for weight, text in expected]
expected += [(Fraction(tries * percent, 100), "on average")]
lines = [line.strip().split(None, 2) for line in open("out")]
assert [(Fraction(line[0]), line[2]) for line in lines] == expected
PYTHON
}

expect_too_many() {
  code=0
  timeout 30 "$PROGRAM" tables a --count "$1" > out 2> err || code=$?
  [ "$code" = 4 ]
  [ ! -s out ]
  echo 'tables:1: error: table "a" can have more than 1,000 matches, too many to count' | diff - err
}

# Writes a row of $1 references with $2 after each, to a d100 whose row n is the Python expression $3.
row() {
  python3 -X utf8 - "$1" "$2" > tables <<PYTHON
import sys
print("table a: d1\n1: " + ("[b]" + sys.argv[2]) * int(sys.argv[1]) + "\ntable b: d100")
for n in range(1, 101): print(f"{n}: " + $3)
PYTHON
}

row 100 ' ' 'f"w{n}"'
expect_tries 100 1 --count w1
expect_tries 100 50 $(seq 50 | sed 's/.*/--count w&/')

row 100 '' 'f"w{n}"'
expect_tries 100 0 --count w1

# Words that all end differently: in a Korean syllable, which a letter could join, or in a sign.
row 100 ' ' 'chr(0xac00 + 28 * (n - 1))'
expect_tries 100 1 --count 가

row 100 '' 'chr(0x1f47f + n)'
expect_tries 100 1 --count 💎

# One letter with a hundred accents has more spellings than could ever be kept.
row 100 '' 'chr(0x300 + n)'
sed -i.old '2s/1: /1: é e/' tables
expect_tries 1 100 --count é

# The most matches that can be counted, and one more.
row 1000 ' ' 'f"w{n}"'
expect_tries 1000 1 --count w1

row 1001 ' ' 'f"w{n}"'
expect_too_many w1

# A chain of 100,000 tables, and then the same chain with a match in each.
chain() {
  printf 'table a: d1\n1: [t1]\n'
  seq 100000 | awk -v word="$1" '{ print "table t" $1 ": d2\n1: ruby\n2: " word " [t" $1 + 1 "]" }'
  printf 'table t100001: d1\n1: ruby\n'
}

chain a > tables
expect_tries 1 100 --count ruby

chain ruby > tables
expect_too_many ruby
