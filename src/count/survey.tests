import ../book
import ../syntax

// Starts from the file's first table.
fn most(file: Str, written: [Text], limit: Size = 1000) -> Int {
  var reader = Reader(written)
  survey(book.check(syntax.parse(file)), 0, edit reader, limit).most
}

const gems = "table gem: d2\n1: pearl\n2: ruby"

test "a count is refused just if some outcome is over the limit" {
  file = "table a: d100\n1-99: dust\n100: [gem], [gem] and a [gem]\n{gems}"
  expect most(file, ["ruby"], 3) == 3
  expect most(file, ["ruby"], 2) fails TooManyMatches {}
}

test "a row that no roll can reach counts for nothing" {
  expect most("table a: d1\n1: ruby\n2: ruby ruby [a]", ["ruby"], 1) == 1
}

test "a table may be over the limit by itself, and not where it's used" {
  expect most("table a: d1\n1: x[b]x\ntable b: d1\n1: ruby ruby ruby", ["ruby"], 1) == 1
  expect most("table a: d1\n1: [b] ha\ntable b: d1\n1: ha ha ha", ["ha", "ha ha ha ha"], 1) == 1
}

test "a refusal is quick, however far over the limit and however slow the dice" {
  var file = "table a: d1\n1: [slow] [t0]\ntable slow: 10000d6\n35000 or less: low\n35001+: high\n"
  for level in 0..200 {
    file.add("table t{level}: d1\n1: [t{level + 1}] [t{level + 1}]\n")
  }

  file.add("table t200: d1\n1: [gem]\n{gems}")
  expect most(file, ["ruby"]) fails TooManyMatches {}
  expect most(file, ["low"]) == 1
}
