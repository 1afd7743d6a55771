import ../model/by_hand
import ../choices { combinations, spellings }
import ../syntax

fn Reader.count(edit self, text: Str) -> Int {
  step = @read(start_of_row(first_state), text)
  step.matches + @finish(step.to)
}

// Tries every text of up to five of the pieces, with each phrase of up to three.
fn expect_agreement(pieces: [Text]) {
  texts = spellings(pieces, 5).map(text => (text, syntax.tidy(text)))
  for phrase in Set.of(spellings(pieces, 3).map(text => syntax.tidy(text))) {
    if by_hand.is_blank(phrase) { continue }
    var reader = Reader([phrase])
    for (text, tidy) in texts {
      expect reader.count(text) == by_hand.matches_in(tidy, [phrase])
    }
  }
}

// Each text between the bars could be a part of a row.
const groups: List<Text> = [
  "a|-| |\u{301}",
  "a|\u{302}|\u{323}|\u{301}",  // Accents that join, swap places or block another.
  "L|l|\u{304}|\u{323}",        // The line above only joins once the dot below has.
  "J|j|\u{30c}|-",              // Only the small letter joins.
  "=|\u{338}|\u{301}|a",        // Signs that take in an accent.
  "\u{a8}|\u{301}|\u{323}|a",
  "\u{3b1}|\u{3b9}|\u{345}|\u{301}",  // An accent that Unicode gives a case.
  "\u{1100}|\u{1161}|\u{11a8}| ",     // Korean letters join with no accent.
  "\u{995}|\u{9c7}|\u{9be}|-",        // Bengali vowels join each other.
  "\u{16d63}|\u{16d67}|\u{16d68}|-",  // So do those of Kirat Rai.
  "1|,|.| ",                          // Signs that join digits.
  "\u{663}|.|\u{301}|\u{b2}",
  "'|‘|’|`",  // Quotes.
  "\"|“|”|'",
  "a|\u{ad}| |-",  // A soft hyphen parts no words, but it keeps spaces and accents apart.
  "1|\u{ad}|,",
  "a|\u{ad}|\u{301}|\u{323}",
  "q|\u{ad}|\u{301}|\u{323}",
  "=|\u{ad}|\u{338}|\u{301}",
  "\u{995}|\u{ad}|\u{9c7}|\u{9be}",
  "\u{1100}|\u{ad}|\u{1161}|\u{11a8}",
]

test "an untidy text has the matches that are found by hand once it's tidied" {
  expect_agreement(groups[each(0..groups.size)].split('|').map(piece => copy piece))
}

test "a reference's outcome is trimmed, and a blank one leaves no trace" {
  short = [""] + spellings(["a", " ", "\u{301}", "\u{ad}"], 2)
  for phrase in ["a", "a a", "aa", "á", "\u{301}"] {
    var reader = Reader([phrase])
    for parts in combinations(short, 3) {
      (before, inner, after) = (parts[0], parts[1], parts[2])
      first = reader.read(start_of_row(first_state), before)
      crossing = reader.cross(first.to)
      row = reader.read(start_of_row(crossing.state()), inner)
      second = crossing.step(row.to.trimmed(), row.matches)
      third = reader.read(second.to, after)
      expect first.matches + second.matches + third.matches + reader.finish(third.to)
        == by_hand.matches_in(syntax.tidy("{before}{inner.trim()}{after}"), [phrase])
    }
  }
}

test "the states don't grow in number with the texts" {
  var reader = Reader(["ruby", "ậ"])
  pieces: List<Text> = ["a", "x", "가", "💎", "\u{301}", "\u{302}", "\u{323}", "\u{334}"]

  // The last state to be met takes five pieces: a match of three, and then two that have to wait.
  for most in [5, 6] {
    for text in spellings(pieces, most) { _ = reader.count(text) }

    expect reader.states.size == 12
  }
}
