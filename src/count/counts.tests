import ../book
import ../syntax

// Starts from the file's first table.
fn chances(file: Str, phrase: Str) -> Text {
  found = matches_from(book.check(syntax.parse(file)), 0, [phrase], 1000)
  entries = found.weights.entry_list().sorted_by(entry => entry.key.matches)
  entries.map(entry => "{entry.key.matches}={entry.value}/{found.total}").join(", ")
}

const gems = "table gem: d4\n1-3: pearl\n4: ruby"

test "each reference is a roll of its own, and summed dice favor the middle rows" {
  expect chances("table a: d1\n1: [gem] [gem]\n{gems}", "ruby") == "0=9/16, 1=6/16, 2=1/16"
  expect chances("table a: 2d2\n2: ruby\n3: [gem]\n4: x\n5: ruby ruby\n{gems}", "ruby")
    == "0=5/8, 1=3/8"
}

test "a match can run across references, and be spoiled by what's beside one" {
  expect chances("table a: d1\n1: star [gem]\n{gems}", "star ruby") == "0=3/4, 1=1/4"
  expect chances("table a: d1\n1: ru[b]\ntable b: d2\n1: by\n2: ne", "ruby") == "0=1/2, 1=1/2"
  expect chances("table a: d1\n1: [gem]fish\n{gems}", "ruby") == "0=1/1"
}

test "an accent from one table joins a letter from another" {
  file = "table a: d1\n1: [b][c]\ntable b: d1\n1: cafe\ntable c: d3\n1: \u{301}\n2-3:"
  expect chances(file, "café") == "0=2/3, 1=1/3"
  expect chances(file, "cafe") == "0=1/3, 1=2/3"
}

// The table t0 is 2^200 rolls on the table t200, which has these two rows.
fn doubled(first: Str, second: Str) -> Text {
  levels = List.filled_by(200, at => "table t{at}: d1\n1: [t{at + 1}] [t{at + 1}]\n")
  "{levels.join("")}table t200: d2\n1: {first}\n2: {second}"
}

test "rolls that make no difference don't lengthen the fractions" {
  expect chances("table a: d1\n1: [t0] [gem] [t0]\n{gems}\n{doubled("rub", "rubies")}", "ruby")
    == "0=3/4, 1=1/4"
}

test "no chance is worked out if nothing can match" {
  expect chances(doubled("x", ""), "ruby") == "0=1/1"
}
