import ./choices { combinations }

fn Outcomes.shown(self) -> Text {
  @weights.map((text, weight) => "{text}={weight}/{@total}").join(", ")
}

fn Outcomes.then(self, next: Outcomes) -> Outcomes {
  @followed_by(next, 1000) else panic("these rows have few outcomes")
}

fn either(first: Str, second: Str) -> Outcomes {
  var mixture = Mixture()
  mixture.add(Nat.from_u64(1), certain(first))
  mixture.add(Nat.from_u64(1), certain(second))
  mixture.finish(Nat.from_u64(2))
}

test "rows that end in the same text are merged, and the weights are reduced" {
  var mixture = Mixture()
  mixture.add(Nat.from_u64(2), certain("a"))
  mixture.add(Nat.from_u64(4), either("a", "b"))
  expect mixture.finish(Nat.from_u64(6)).shown() == "a=2/3, b=1/3"
}

test "two rolls are independent" {
  expect either("a", "b").then(either("a", "b")).shown() == "aa=1/4, ab=1/4, ba=1/4, bb=1/4"
}

test "different pieces that spell the same text are merged" {
  expect either("a", "ab").then(either("bc", "c")).shown() == "abc=2/4, ac=1/4, abbc=1/4"
}

test "many parts that may be blank don't multiply the texts" {
  var row = certain("")
  for _ in 0..100 { row = row.then(either("", "x")).then(certain(" ")) }

  expect row.weights.size == 101
}

// An accent above and one below read the same in either order.
test "many accents that may come in any order don't multiply the texts" {
  var row = certain("a")
  for _ in 0..12 { row = row.then(either("\u{301}", "\u{323}")) }

  expect row.weights.size == 13
}

// The proofs take `join` as part of what an outcome's text is, so this checks it against plain
// concatenation, on every row of four of these pieces.
test "the spaces that are dropped early would have been tidied away" {
  pieces: List<Text> = ["", " ", "a", " a", "a ", " a b ", "\u{301}", " \u{301}"]
  for chosen in combinations(pieces, 4) {
    var early = "", plain = ""
    for piece in chosen {
      early = join(early, piece)
      plain.add(piece)
    }

    expect syntax.tidy(early) == syntax.tidy(plain)
  }
}

// Each text between the bars could be a part of a row.
const spelling_groups: List<Text> = [
  "| |e| e |\u{e9}|\u{438}|\u{439}",
  "\u{301}| \u{301}|\u{306}|\u{323}|\u{334}",  // Accents that join, swap places or block another.
  "\u{1100}|\u{1161}|\u{11a8}|\u{ac00}",  // Korean letters join with no accent.
  "\u{9c7}|\u{9be}|\u{9cb}",  // So do Bengali vowels,
  "\u{16d63}|\u{16d67}|\u{16d68}",  // and those of Kirat Rai, where the last is two of the second.
]

// The space may or may not be tidied away later, so that's the one difference that has to be kept.
test "a half-read row has one spelling of each text, but for a space at the end" {
  spellings = spelling_groups.flat_map(group => group.split('|').map(piece => copy piece))
  for chosen in combinations(spellings, 4) {
    var row = certain(""), plain = ""
    for piece in chosen {
      row = row.then(certain(piece))
      plain.add(piece)
    }

    for text, _ in row.weights { expect text.trim_suffix(" ") == syntax.tidy(plain) }
  }
}
