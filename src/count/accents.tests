fn waiting(text: Str, phrase: Str) -> Int {
  chars = text.char_list()
  chars.size - Accents([phrase]).settled(chars)
}

test "a character only waits if it could become one of a phrase's, or take in an accent" {
  expect waiting(each("ruby", "e", "é", "가", "💎", "≠", "q\u{301}"), "ruby") == 0
  expect waiting(each("cafe", "E", "="), "café") == 1
  expect waiting(each("café", "è", "a"), "café") == 0
  expect waiting(each("a", "â", "ạ"), "ậ") == 1
  expect waiting(each("ᄀ", "가"), "각") == 1
}

// `settled` takes these facts as given, and a later version of Unicode could change them.
test "every character is made of pieces in the way that's expected" {
  for code in u32(0)..0x110000 {
    char = Char.of(code) else continue
    pieces = unicode.nfd("{char}").char_list()
    if unicode.nfc("{char}") != "{char}" { continue }
    expect pieces_of([without_case(char)]) == pieces_of([char])
    expect is_word_char(without_case(char)) == is_word_char(char)
    expect is_word_char(pieces[0]) == is_word_char(char) and is_accent(pieces[0]) == is_accent(char)
    expect pieces[1..].all(piece => is_word_char(piece))
    if pieces.size > 1 and not is_word_char(char) {
      expect pieces.size == 2 and can_absorb(pieces[0]) and not can_absorb(char)
    }
  }
}
