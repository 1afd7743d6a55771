import ./names
import ./problems { Problem }
import ./warnings

fn errors(file: Str) -> List<Text> {
  _ = check(syntax.parse(file)) catch e {
    return e.errors.map(error => "{error.line}: {error.message}")
  }

  []
}

test "a roll with no row is named, with its table" {
  expect errors("table gems: 2d6+1\n3-7: a\n9-11: b")
    == [`1: table "gems" has no row for roll 8`, `1: table "gems" has no row for rolls 12 to 13`]
}

test "a roll with two rows is named, even if they say the same" {
  expect errors("table gems: d6\n4-6: a\n1-4: a")
    == [`3: table "gems" has two rows for roll 4, on lines 2 and 3`]
}

test "names are matched whatever their case and spacing" {
  book = check(syntax.parse("table a: d1\n1: [ÉPÉE  rack]\ntable Épée Rack: d1\n1: x"))
  expect book.find(" épée   rack") == 1 and book.find("epee rack") is none
}

test "ß and ss are the same in a name" {
  expect errors("table Maße: d1\n1: x\ntable Masse: d1\n1: x")
    == [`3: table "Masse" is already defined on line 1`]
}

// The proofs take `key` as given, and it decides which table a reference leads to.
table Spelling | written: Str            | reads_as: Str {
  small_e      | "e"                     | "e"
  capital_e    | "E"                     | "e"
  accented     | "\u{e9}"                | "\u{e9}"
  added_accent | "E\u{301}"              | "\u{e9}"
  space        | " "                     | " "
  wide_space   | "\t\u{a0}"              | " "
  hyphen       | "-"                     | "-"
  digit        | "2"                     | "2"
  long_word    | "Treasures_of_the_Deep" | "treasures_of_the_deep"
}

test "two names are the same just if they differ only in case, spacing and how accents are typed" {
  var keys = List<Text>(), plain = List<Text>()
  for a in Spelling.all {
    for b in Spelling.all {
      for c in Spelling.all {
        keys.push(names.key("{a.written}{b.written}{c.written}"))
        plain.push("{a.reads_as}{b.reads_as}{c.reads_as}".words().list().join(" "))
      }
    }
  }

  // Each name is first matched by the same earlier one, in both lists.
  expect keys.map(name => keys.find(name)) == plain.map(name => plain.find(name))
}

test "a repeated name points to the first table that has it" {
  expect errors("table a: d1\n1: x\n\ntable b: d1\n1: x\ntable B: d1\n1: x\ntable b: d1\n1: x")
    == [`6: table "B" is already defined on line 4`, `8: table "b" is already defined on line 4`]
}

test "every error is listed, in the order of the file" {
  expect errors("table a: d2\n1: [b]\ntable A: d1\n1: x") == [
    `1: table "a" has no row for roll 2`,
    `2: table "a" refers to "b", but there's no such table`,
    `3: table "A" is already defined on line 1`,
  ]
}

test "a row that can't be reached is only a warning, and one that's partly reached isn't even that" {
  file = "table a: 2d6\n1: never\n0-20: always"
  expect errors(file).is_empty()
  expect warnings.find(syntax.parse(file)) == [
    Problem { line: 2, message: `no roll can reach this row: table "a" only has rolls 2 to 12` },
  ]
}

test "a row that can't be reached still has to name tables that exist" {
  expect errors("table a: d1\n1: x\n2: [b]")
    == [`3: table "a" refers to "b", but there's no such table`]
}

test "a loop is shown with the rolls that go around it, however unlikely they are" {
  file = """
    table start: d1
      1: [chest]
    table chest: 100d6
      599 or less: gold
      600 or more: a [bag]
    table bag: d2
      1: nothing
      0-0: [start]
      2: [Chest]
    """
  expect errors(file) == [
    """
      3: references can loop forever: "chest" -> "bag" -> "chest"
        line 5: roll 600 on "chest" leads to "bag"
        line 9: roll 2 on "bag" leads to "chest"
      """,
  ]
}

test "separate loops are each shown, along with other errors" {
  file = "table a: d1\n1: [a]\ntable b: d2\n1: [a] and [b]"
  expect errors(file).map(error => error.lines()[0]) == [
    `1: references can loop forever: "a" -> "a"`,
    `3: table "b" has no row for roll 2`,
    `3: references can loop forever: "b" -> "b"`,
  ]
}

test "two paths to one table aren't a loop" {
  file = "table a: d2\n1: [b] [c]\n2: [c]\ntable b: d1\n1: [c]\ntable c: d1\n1: x"
  expect check(syntax.parse(file)).order.map(throw => throw.id) == [2, 1, 0]
}

test "a row that can't be reached can't make a loop" {
  expect errors("table a: 2d6\n1: [a]\n2-12: x").is_empty()
}

test "a modified roll needs one row, though the starting table may never lead to it" {
  gem = "table gem: d6\n1-6: ruby\n6-8: opal"
  expect errors("table a: d1\n1: [gem: +3]\n{gem}").map(error => error.lines()[0]) == [
    `3: table "gem" has no row for roll 9`,
    `5: table "gem" has two rows for roll 6, on lines 4 and 5`,
  ]
}

test "totals between those of two modifiers need no row, and can have two" {
  expect errors("table a: d1\n1: [b: +10]\ntable b: d2\n1-5: x\n5: y\n11-12: z").is_empty()
}

test "a modifier in a row that can't be reached counts for nothing, even if it would reach itself" {
  file = "table a: d2\n1-2: x\n3: [a: +1] [a: +{span.max_roll}]"
  expect errors(file).is_empty()
  expect warnings.find(syntax.parse(file)).map(warning => warning.line) == [3]
}

test "a table can lead to itself, if a modifier keeps it from doing so forever" {
  expect errors("table a: d6\n5 or less: x\n6: y and [a: -1]").is_empty()
  expect errors("table a: 1\n1: [a: +1]\n2: [a: +2]\n3: x").is_empty()
}

test "a modifier can't take a total past 18 digits" {
  gem = "table gem: d6-2\n0 or less: x\n1+: y"
  expect errors("table a: d1\n1: [gem: +999999999999999995] [gem: -999999999999999998]\n{gem}")
    .is_empty()
  expect errors("table a: d2\n2: [gem: +999999999999999996]\n1: [gem: -999999999999999999]\n{gem}")
    == [
      `2: table "gem" at +999999999999999996: numbers and totals can have at most 18 digits`,
      `3: table "gem" at -999999999999999999: numbers and totals can have at most 18 digits`,
    ]
}

test "a modifier doesn't count toward a heading's 10,000 dice" {
  expect errors("table a: d1\n1: [b: +1]\ntable b: 10000d6\n1+: x").is_empty()
}

test "a bad roll that takes a modifier is shown with a reference that can make it" {
  expect errors("table a: d1\n0: [gem: +2]\n1: [gem: -1] [gem: +2]\ntable gem: d6\n1-6: x") == [
    `4: table "gem" has no row for roll 0` + "\n" + `  line 3: "gem" at -1 can roll 0`,
    `4: table "gem" has no row for rolls 7 to 8` + "\n" + `  line 3: "gem" at +2 can roll 7`,
  ]
}

test "a bad roll is reported once, however many modifiers can make it" {
  expect errors("table a: d1\n1: [b: +1] [b: +2] [b: -1]\ntable b: d6\n3 or less: x\n5+: y")
    == [`3: table "b" has no row for roll 4`]
}

test "a loop that takes a modifier is shown with it" {
  expect errors("table a: d1\n1: [b: +2]\ntable b: d6\n1-7: x\n8: [c]\ntable c: d1\n1: [b: +2]")
    == [
      """
        3: references can loop forever: "b" at +2 -> "c" -> "b" at +2
          line 5: roll 8 on "b" at +2 leads to "c"
          line 7: roll 1 on "c" leads to "b" at +2
        """,
    ]
}

test "a warning gives the totals that modifiers add, or the gap that they leave" {
  file = "table a: d1\n1: [b: +10]\ntable b: d6\n1-7: x\n8: y\n11-16: z\n17+: w"
  expect warnings.find(syntax.parse(file)) == [
    Problem { line: 5, message: `no roll can reach this row: table "b" skips rolls 7 to 10` },
    Problem { line: 7, message: `no roll can reach this row: table "b" only has rolls 1 to 16` },
  ]
}
