import random
import ../model/by_hand
import ../choices { spellings }

fn count(text: Str, written: [Text]) -> Int {
  phrases = Phrases(written)
  var search = Search(), matches = 0
  for char in text.chars { matches += search.read(char, phrases) }

  matches + search.finish(phrases)
}

test "a match has no letter, digit or accent beside it, in any script" {
  expect count(each("Ring", "ring's", "a_ring_", "«ring»", "ring²", "≠ring"), ["ring"]) == 1
  expect count(each("earring", "rings", "ring2", "éring", "ringя", "指ring", "ring٣"), ["ring"])
    == 0
  expect count(each("ring\u{331}", "q\u{301}ring", "ring\u{93e}", "ring\u{20dd}"), ["ring"]) == 0
  expect count("ring,ring-ring", ["ring"]) == 3
  expect count("sword+1, sword +1, sword +12", ["+1"]) == 1
}

test "a comma or a point between two digits is a digit, and nothing else joins them" {
  expect count(each("1,500", "2.500", "500,1", "500.5", "٣,500"), ["500"]) == 0
  expect count(each("500, 600", "ruby,500", "worth 500.", "1 500", "1'500", "1,,500"), ["500"]) == 1
  expect count("1,500", [each("1", "1500", "1,", ",500", ",")]) == 0
  expect count("1,500, 1,500.25", ["1,500"]) == 1
}

test "case doesn't matter, letter for letter, and accents do" {
  expect count("РУБИН, рубин", ["Рубин"]) == 2
  expect count("ΛΙΘΟΣ", ["λιθος"]) == 1
  expect count("STRASSE, STRAẞE", ["straße"]) == 1
  expect count("ríng, RÍNG, ring", ["ríng"]) == 2
  expect count("İ, ı", ["i"]) == 0
  expect count("x\u{345}", ["xι"]) == 0
}

test "curly quotes are straight ones, and soft hyphens aren't there" {
  expect count("dragon's, dragon’s, dragon‘s", [each("dragon's", "dragon’s")]) == 3
  expect count("“Sting” \"Sting\" 'Sting'", [each("\"Sting\"", "”Sting“")]) == 2
  expect count("ear\u{ad}ring", [each("earring", "e\u{ad}arring")]) == 1
  expect count("ear\u{ad}ring 1\u{ad},500", ["ring", "ear", "500"]) == 0
}

test "a phrase is tidied once it has lost its soft hyphens, and an outcome isn't tidied again" {
  expect count("star rubé", ["star \u{ad} rube\u{ad}\u{301}"]) == 1
  expect count(each("star \u{ad} rubé", "star rube\u{ad}\u{301}"), ["star rubé"]) == 0
}

test "a phrase is plain text, and is tidied" {
  expect count("a [gem] \\ b", ["[gem] \\"]) == 1
  expect count("star rubé", ["\tstar \u{a0} rube\u{301}\n"]) == 1
}

test "the longest phrase at the leftmost place is taken, and matches never overlap" {
  expect count("ruby ring", ["ruby", "ring", "ruby ring"]) == 1
  expect count("ruby ringlet", ["ruby", "ring", "ruby ring"]) == 1
  expect count("star ruby ring", ["ruby ring", "ring", "star ruby"]) == 2
  expect count("ha ha ha ha ha", ["ha ha"]) == 2
  expect count("a b c b", ["b", "a b c b d"]) == 2
  expect count("ruby", ["ruby", "RUBY"]) == 1
}

// Tries every text of up to `most` of the pieces, with every two phrases of up to three.
fn expect_agreement(pieces: [Text], most: Int) {
  short = spellings(pieces, 3)
  texts = spellings(pieces, most)
  for at, first in short {
    for second in short[..at + 1] {
      for text in texts {
        expect count(text, [first, second]) == by_hand.matches_in(text, [first, second])
      }
    }
  }
}

test "every short text has the matches that are found by hand, for every two short phrases" {
  expect_agreement(["a", "-"], 8)
}

test "every short text of numbers has the matches that are found by hand, for every two phrases" {
  expect_agreement(["1", ",", "a"], 6)
}

// The phrases are cut from the text, so that many of them begin and overlap.
test "a longer text has the matches that are found by hand" (seed: u64) {
  var rng = random.new(seed)
  pieces = ["a ", "A ", "b ", "a", "-", "a-", "1", "1,", "1."]
  chosen = List.filled_by(30, _ => pieces[rng.below(pieces.size)])
  text = chosen.join("").trim()
  written = List.filled_by(1 + rng.below(6), _ => {
    chosen[rng.below(chosen.size)..].first_items(rng.below(6)).join("")
      + pieces[rng.below(pieces.size)]
  })

  expect count(text, written) == by_hand.matches_in(text, written)
}
