// Counts the matches in a whole outcome as a reader would, by the words of the README. It shares
// no code with the program.
import unicode

fn kind_of(char: Char) -> Str { unicode.category(char).label }

fn is_digit_at(text: [Char], at: Int) -> Bool { kind_of(text.get(at) else return false) == "Nd" }

// A match can't be right beside the character at this position.
fn touches(text: [Char], at: Int) -> Bool {
  char = text.get(at) else return false
  if char is ',' | '.' {
    return is_digit_at(text, at - 1) and is_digit_at(text, at + 1)
  }

  kind = kind_of(char)
  kind.starts_with("L") or kind == "Nd" or kind.starts_with("M")
}

fn is_same(a: Char, b: Char) -> Bool {
  a == b
    or not kind_of(a).starts_with("M")
      and not kind_of(b).starts_with("M")
      and unicode.equals_no_case("{a}", "{b}")
}

fn is_at(text: [Char], start: Int, phrase: [Char]) -> Bool {
  end = start + phrase.size
  if end > text.size or touches(text, start - 1) or touches(text, end) { return false }
  for at, char in phrase {
    if not is_same(text[start + at], char) { return false }
  }

  true
}

fn evened_out(text: Str) -> Text {
  text
    .replace("\u{ad}", "")
    .replace("‘", "'")
    .replace("’", "'")
    .replace("“", "\"")
    .replace("”", "\"")
}

pub fn is_blank(phrase: Str) -> Bool { evened_out(phrase).is_blank() }

pub fn matches_in(outcome: Str, written: [Text]) -> Int {
  text = evened_out(outcome).char_list()
  wanted = written.map(phrase => {
    unicode.nfc(unicode.words(evened_out(phrase)).join(" ")).char_list()
  })

  var at = 0, matches = 0
  while at < text.size {
    longest = wanted.filter(phrase => is_at(text, at, phrase)).map(phrase => phrase.size).max()
    if longest is not none { matches += 1 }
    at += longest else 1
  }

  matches
}
