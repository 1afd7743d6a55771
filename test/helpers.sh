# What the scripts for large files share. Each writes the file "tables", and rolls on its table a.

# Prints a chain from table a through 100,000 tables, each a d2 with the two rows $2 and $3. NEXT in
# a row stands for the next table's name. $1 is the text of a's row, and $4 the last table's rows.
chain() {
  printf 'table a: d1\n1: %s\n' "$1"
  seq 100000 | awk -v rows="$2\n$3" '
    BEGIN { split(rows, around, "NEXT") }
    { print "table t" $1 ": d2\n" around[1] "t" ($1 + 1) around[2] }'
  printf 'table t100001: d1\n%b\n' "$4"
}

# Checks that the program exits in good time with the code $1, and prints no answer. The other
# arguments are its options. What it has to say is left in the file "err".
expect_failure() {
  expected_code=$1 code=0
  shift
  timeout 30 "$PROGRAM" tables a "$@" > out 2> err || code=$?
  [ "$code" = "$expected_code" ]
  [ ! -s out ]
}

too_many_outcomes='has more than 1,000,000 outcomes, too many to list'
too_many_matches='can have more than 1,000 matches, too many to count'

# Checks for a refusal that names line $1 and table $2, for the reason $3. The other arguments are
# the options.
expect_refusal() {
  error="tables:$1: error: table \"$2\" $3"
  shift 3
  expect_failure 4 "$@"
  echo "$error" | diff - err
}

# Checks that a chain which leads back to table a is rejected, and that all of the loop is shown.
expect_long_loop() {
  expect_failure 1
  [ "$(grep -c ' leads to ' err)" = 100002 ]
}
