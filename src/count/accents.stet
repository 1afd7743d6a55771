// An accent at the start of one part of a row changes the end of the part before it, as do some
// Korean letters. This decides how much of a text has to wait for that before it's searched.
//
// It's as little as can be. If the last character always waited, each would need a state of its
// own, and a long run of accents would need one for each outcome.
import unicode
import ./phrases { is_accent, is_word_char, soft_hyphen, without_case }

// Characters with no case, and with each accent apart from its letter.
type Pieces = List<Char>

// `compounds` has each character of the phrases that's made of several pieces, counting any accents
// after it. `leading` has the accents that each phrase starts with, which are usually none.
//
// A soft hyphen can stand before any accent of a match. It's dropped later, but the accents after
// it are sorted as if they were its own, so those make a compound too.
pub type Accents { compounds: Set<Pieces>, leading: Set<Pieces> }

pub fn Accents.new(written: [Text]) -> Accents {
  var compounds = Set<Pieces>(), leading = Set<Pieces>()
  leading.add([])
  for phrase in written {
    var chars = phrases.tidy(phrase).char_list()
    for at, char in chars {
      if not is_accent(char) { continue }
      run = chars[at..]
      end = run.find_where(next => not is_accent(next)) else run.size
      compounds.add([soft_hyphen] + pieces_of(run[..end]))
    }

    while last_base(chars) is some(base) {
      pieces = pieces_of(chars.split_off(base))
      if pieces.size > 1 { compounds.add(pieces) }
    }

    leading.add(pieces_of(chars))
  }

  Accents { compounds, leading }
}

// Returns how many of a tidy text's characters can be searched now. Whatever joins those later
// can't make a match, and searching it by itself spoils the same matches as joining it would.
pub fn Accents.settled(self, text: [Char]) -> Int {
  var accents_from = 0
  if last_base(text) is some(base) {
    last = pieces_of(text[base..])
    if @compounds.any(whole => whole != last and can_become(last, whole)) { return base }
    accents_from = base + 1
  }

  loose = pieces_of(text[accents_from..])
  if not @leading.any(whole => can_become(loose, whole)) { return text.size }
  if accents_from > 0 and can_absorb(text[accents_from - 1]) {
    accents_from - 1
  } else {
    accents_from
  }
}

// A few signs take in an accent and are still signs, as = does to make ≠. A match may follow them.
fn can_absorb(char: Char) -> Bool {
  not is_word_char(char)
    and ['\u{338}', '\u{301}'].any(accent => unicode.compose_chars(char, accent) is not none)
}

fn last_base(text: [Char]) -> Int? { text.find_last_where(char => not is_accent(char)) }

fn pieces_of(text: [Char]) -> Pieces {
  unicode.nfd(text.map(char => "{char}").join("")).char_list().map(char => without_case(char))
}

// The pieces that are missing may belong between those that are there, since accents are sorted.
fn can_become(start: Pieces, whole: Pieces) -> Bool {
  var missing = copy whole
  for piece in start { _ = missing.remove(missing.find(piece) else return false) }

  pieces_of(start + missing) == whole
}
