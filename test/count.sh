#!/bin/sh
# Counts matches in large files with the built program, $PROGRAM.
set -euf
. "$(dirname "$0")/helpers.sh"

# Checks that table a has the chances of $1 tries, each of which is a match $2 times in a hundred.
# $1 can be a range such as 1-6, for a number of tries that's rolled. The other arguments are the options.
expect_tries() {
  tries=$1 percent=$2
  shift 2
  timeout 30 "$PROGRAM" tables a "$@" > out
  python3 - "$tries" "$percent" <<'PYTHON'
import sys
from fractions import Fraction
from itertools import accumulate

ends, percent = sys.argv[1].split("-"), int(sys.argv[2])
least, tries = int(ends[0]), int(ends[-1])
ways, so_far = [0] * (tries + 1), [1] + [0] * tries
for done in range(tries + 1):
    if done >= least:
        ways = [100 * fewer + now for fewer, now in zip(ways, so_far)]

    so_far = [(100 - percent) * miss + percent * hit for miss, hit in zip(so_far, [0] + so_far)]

total = 100**tries * (tries - least + 1)
at_least = list(accumulate(reversed(ways)))[::-1]
expected = [(ways[n], f"exactly {n}") for n in range(tries + 1) if ways[n]]
expected += [(at_least[n], f"at least {n}") for n in range(1, tries + 1) if ways[n]]
expected = [(Fraction(weight, total), text) for weight, text in expected]
expected += [(Fraction((least + tries) * percent, 200), "on average")]
lines = [line.strip().split(None, 2) for line in open("out")]
assert [(Fraction(line[0]), line[2]) for line in lines] == expected
PYTHON
}

# Prints a table whose row has $1 copies of $2, after any text $3. Then it prints the d100 b, whose
# rows have the lines of standard input.
long_row() {
  printf 'table a: d1\n1: %s' "${3-}"
  yes "$2" | head -n "$1" | tr -d '\n'
  printf '\ntable b: d100\n'
  awk '{ print NR ": " $0 }'
}

words() { seq 100 | sed 's/^/w/'; }

# Prints a hundred characters, whose codes start at $1 and are $2 apart.
characters() {
  python3 -X utf8 - "$1" "$2" <<'PYTHON'
import sys
for n in range(100): print(chr(int(sys.argv[1], 16) + n * int(sys.argv[2])))
PYTHON
}

words | long_row 100 '[b] ' > tables
expect_tries 100 1 --count w1
expect_tries 100 50 $(seq 50 | sed 's/.*/--count w&/')

words | long_row 100 '[b]' > tables
expect_tries 100 0 --count w1

# Words that all end differently: in a Korean syllable, which a letter could join, or in a sign.
characters 0xac00 28 | long_row 100 '[b] ' > tables
expect_tries 100 1 --count 가

characters 0x1f480 1 | long_row 100 '[b]' > tables
expect_tries 100 1 --count 💎

# One letter with a hundred accents has more spellings than could ever be kept.
characters 0x301 1 | long_row 100 '[b]' 'é e' > tables
expect_tries 1 100 --count é

# The most matches that can be counted, and one more.
words | long_row 1000 '[b] ' > tables
expect_tries 1000 1 --count w1

words | long_row 1001 '[b] ' > tables
expect_refusal 1 a "$too_many_matches" --count w1

copies() { yes "[$2]" | head -n "$1"; }

gems() {
  echo 'table hundred: d1'; echo 1: $(copies 10 ten)
  echo 'table ten: d1'; echo 1: $(copies 10 gem)
  printf 'table gem: d100\n1: ruby\n2-100: pearl\n'
}

# The most matches again, from a hundred rows that are all the same.
{ echo 'table a: d100'; seq 100 | sed "s/$/: $(echo $(copies 10 hundred))/"; gems; } > tables
expect_tries 1000 1 --count ruby

# The rubies in d1000 gems. Row 123 is [hundred] [ten] [ten] [gem] [gem] [gem].
{
  echo 'table a: d1000'
  for n in $(seq 1000); do
    echo "$n:" $(copies $((n / 100)) hundred) $(copies $((n / 10 % 10)) ten) $(copies $((n % 10)) gem)
  done
  gems
} > tables
expect_tries 1-1000 1 --count ruby

# A chain of 100,000 tables, and then the same chain with a match in each.
chain '[t1]' '1: ruby' '2: a [NEXT]' '1: ruby' > tables
expect_tries 1 100 --count ruby

chain '[t1]' '1: ruby' '2: ruby [NEXT]' '1: ruby' > tables
expect_refusal 1 a "$too_many_matches" --count ruby
