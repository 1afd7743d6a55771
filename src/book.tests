fn errors(file: Str) -> List<Text> {
  _ = check(syntax.parse(file)) catch e {
    return e.errors.map(error => "{error.line}: {error.message}")
  }

  []
}

test "a roll with no row is named, with its table" {
  expect errors("table gems: 2d6+1\n3-7: a\n9-11: b")
    == [`1: table "gems" has no row for roll 8`, `1: table "gems" has no row for rolls 12 to 13`]
}

test "a roll with two rows is named, even if they say the same" {
  expect errors("table gems: d6\n4-6: a\n1-4: a")
    == [`3: table "gems" has two rows for roll 4, on lines 2 and 3`]
}

test "names are matched whatever their case and spacing" {
  book = check(syntax.parse("table a: d1\n1: [ÉPÉE  rack]\ntable Épée Rack: d1\n1: x"))
  expect book.find(" épée   rack") == 1 and book.find("epee rack") is none
}

test "every error is listed, in the order of the file" {
  expect errors("table a: d2\n1: [b]\ntable A: d1\n1: x") == [
    `1: table "a" has no row for roll 2`,
    `2: table "a" refers to "b", but there's no such table`,
    `3: table "A" is already defined on line 1`,
  ]
}

test "a row that can't be reached is only a warning, and one that's partly reached isn't even that" {
  file = "table a: 2d6\n1: never\n0-20: always"
  expect errors(file).is_empty()
  expect warnings(syntax.parse(file)) == [
    Problem { line: 2, message: `no roll can reach this row: table "a" only has rolls 2 to 12` },
  ]
}

test "a row that can't be reached still has to name tables that exist" {
  expect errors("table a: d1\n1: x\n2: [b]")
    == [`3: table "a" refers to "b", but there's no such table`]
}
