// Starts from the file's first table.
fn odds(file: Str, limit: Size = 1000) -> Text {
  found = outcomes_from(book.check(syntax.parse(file)), 0, limit)
  found.weights.map((text, weight) => "{text}={weight}/{found.total}").join(", ")
}

test "summed dice favor the middle rows" {
  expect odds("table a: 2d6+1\n3-7: low\n8: middle\n9 or more: high")
    == "low=5/12, middle=2/12, high=5/12"
}

test "an outcome that's reached by several paths is there once" {
  file = "table a: d4\n1: a ruby\n2-3: a [gem]\n4: [b]\ntable b: d1\n1: a [gem]\ntable gem: d3\n1: ruby\n2-3: opal"
  expect odds(file) == "a ruby=1/2, a opal=1/2"
}

test "each reference is a roll of its own" {
  expect odds("table a: d1\n1: [b] [b]\ntable b: d3\n1: x\n2-3: y")
    == "x x=1/9, x y=2/9, y x=2/9, y y=4/9"
}

test "a blank leaves no spare space, so it matches the same text from elsewhere" {
  file = "table a: d2\n1: a sword\n2: [b] a [b] sword [b]\ntable b: d1\n1:"
  expect odds(file) == "a sword=1/1"
}

test "an outcome is trimmed before it takes a reference's place" {
  file = "table a: d1\n1: x[b]z\ntable b: d1\n1: [c] y [c]\ntable c: d1\n1:"
  expect odds(file) == "xyz=1/1"
}

test "a row that can't be reached adds no outcome, and its references aren't followed" {
  expect odds("table a: 2d6\n1: [a]\n2-12: x\n13: y") == "x=1/1"
}

test "tables that are shared by 2^200 paths are worked out once" {
  var file = ""
  for level in 0..200 {
    file.add("table t{level}: d2\n1-2: [t{level + 1}][t{level + 1}]\n")
  }

  expect odds("{file}table t200: d6\n1-6:") == "=1/1"
}

test "texts that only differ until the row's end are counted once" {
  spaces =
    "table a: d1\n1: [b] [c][d]\ntable b: d2\n1: x\n2: x y\ntable c: d2\n1: y\n2:\ntable d: d1\n1:"
  expect odds(spaces, 3) == "x y=2/4, x=1/4, x y y=1/4"
  expect odds(spaces, 2) fails TooMany { throw: Throw { id: 0, modifier: 0 } }

  accents = "table a: d1\n1: q[b][b]\ntable b: d2\n1: \u{301}\n2: \u{323}"
  expect odds(accents, 3) == "q\u{301}\u{301}=1/4, q\u{323}\u{301}=2/4, q\u{323}\u{323}=1/4"
  expect odds(accents, 2) fails TooMany { throw: Throw { id: 0, modifier: 0 } }
}

test "a row is given up as soon as it's over the limit" {
  for between in ["", " "] {
    file = "table a: d1\n1: {"[b]{between}".repeat(100)}\ntable b: d2\n1: x\n2: y"
    expect odds(file) fails TooMany { throw: Throw { id: 0, modifier: 0 } }
  }
}

// It would take most of an hour to work out the table "slow".
test "a refusal doesn't wait for a table that can't be over the limit" {
  rest = "table slow: 10000d6\n35000 or less: low\n35001+: high\ntable b: d2\n1: x\n2: y"
  expect odds("table a: d1\n1: [b][b][slow]\n{rest}", 3) fails TooMany {
    throw: Throw { id: 0, modifier: 0 },
  }

  expect odds("table a: d4\n1: z\n2: [b]\n3: z[b]\n4: [slow]\n{rest}", 3) fails TooMany {
    throw: Throw { id: 0, modifier: 0 },
  }
}

test "a table that's over the limit is named, even if an earlier row is over it too" {
  file = "table a: d2\n1: [b][b]\n2: [c]\ntable b: d2\n1: x\n2: y\ntable c: d1\n1: [b] [b]"
  expect odds(file, 3) fails TooMany { throw: Throw { id: 2, modifier: 0 } }
}
