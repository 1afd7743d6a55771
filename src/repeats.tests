import ./syntax

fn originals(rows: Str) -> Originals { originals_of(syntax.parse("table a: d6\n{rows}")[0].rows) }

test "rows read the same however their references are spelled" {
  expect originals("1: a [gem]\n2: x\n3: a  [ GEM ]\n4: a [Gem: +0]\n5: x\n6: x")
    == [0, 1, 0, 0, 4, 4]
}

test "another modifier, case or space makes another row" {
  expect originals("1: a [gem]\n2: a [gem: +1]\n3: A [gem]\n4: a[gem]\n5: a gem") == [0, 1, 2, 3, 4]
}

test "an original takes the place of its first row that can be reached, and the ways of them all" {
  rolled = syntax.parse("table a: 2d3\n1: [x]\n2: [y]\n4: [x]\n3: [x]\n5: [y]\n6-7: [x]")[0]
  found = originals_of(rolled.rows)
  expect reached(rolled, found, 0) == [1, 0] and reached(rolled, found, -1) == [0, 1]
  expect ways_by_row(rolled, found, 0).map((original, each) => "{original}={each}")
    == ["1=3", "0=6"]
}
