// Counts the matches of some phrases in a tidy text, one character at a time.
//
// A search never looks back at the text. It only keeps what it's still waiting for, so any number
// of different texts leave it in one of a few states.
import unicode
import ../syntax

// One character of a phrase, and the position of the link that has the next.
data Link { char: Char, next: Int? }

// Phrases that end alike share their last links. `firsts` has the longest phrase first. Unless
// a phrase has a digit, a search needs no states for the commas and points in numbers.
pub type Phrases { links: Set<Link>, firsts: List<Int>, has_digit: Bool }

// A match that has begun. `next` is none once its phrase has been read, and then it only needs the
// word to end. `before` is the number of matches before it that haven't been handed over yet.
data Attempt { next: Int?, before: Int }

// What a character is to a match beside it. A comma or a point that follows a digit is held,
// unread, until the next character shows whether it's inside a number.
type Kind = gap | word | digit | held(Char)

// An attempt that succeeds overrules all those after it, since they overlap it or are shorter. If
// none succeeds, there are `found` more matches than have been handed over.
pub type Search { attempts: List<Attempt> = [], found: Int = 0, last: Kind = :gap }

pub fn is_accent(char: Char) -> Bool {
  unicode.category(char) is :nonspacing_mark | :spacing_mark | :enclosing_mark
}

// A match can't have one of these right before or after it.
pub fn is_word_char(char: Char) -> Bool {
  unicode.is_letter(char) or unicode.is_digit(char) or is_accent(char)
}

// Unicode would turn one accent, the iota under a Greek vowel, into a letter.
pub fn without_case(char: Char) -> Char {
  if is_accent(char) { char } else { unicode.fold_char(char) }
}

// Gives one spelling to the characters that match each other.
fn folded(char: Char) -> Char {
  match char {
    '‘' | '’' => '\''
    '“' | '”' => '"'
    else => without_case(char)
  }
}

pub const soft_hyphen: Char = '\u{ad}'

// A phrase loses its soft hyphens before it's tidied, so it may turn out blank.
pub fn tidy(phrase: Str) -> Text { syntax.tidy(phrase.replace("{soft_hyphen}", "")) }

pub fn Phrases.new(written: [Text]) -> Phrases {
  var links = Set<Link>(), firsts = List<Int>()
  for phrase in written.map(text => tidy(text).char_list()).sorted_by(chars => -chars.size) {
    var next: Int? = none
    for char in reverse phrase {
      link = Link { char: folded(char), next }
      links.add(link)
      next = links.position(link)
    }

    firsts.push_unique(next else panic("a blank phrase is a wrong command line"))
  }

  Phrases { links, firsts, has_digit: links.any(link => unicode.is_digit(link.char)) }
}

pub fn Search.new() -> Search { Search {} }

// Hands over the matches that are now sure to count, whatever comes next.
pub fn Search.read(edit self, char: Char, phrases: Phrases) -> Int {
  if char == soft_hyphen { return 0 }
  kind: Kind = if phrases.has_digit and unicode.is_digit(char) {
    :digit
  } else if is_word_char(char) {
    :word
  } else {
    :gap
  }

  match @last {
    :held(sign) => {
      sure = @step(sign, if kind is :digit { :digit } else { :gap }, phrases)
      sure + @step(char, kind, phrases)
    }
    :digit if char is ',' | '.' => {
      @last = :held(char)
      0
    }
    else => @step(char, kind, phrases)
  }
}

fn Search.step(edit self, char: Char, kind: Kind, phrases: Phrases) -> Int {
  if kind is :gap { @end_word() }
  if @last is :gap {
    for first in phrases.firsts { @attempts.push(Attempt { next: first, before: @found }) }
  }

  wanted = folded(char)
  @attempts = @attempts.filter_map(attempt => {
    link = phrases.links.key_at(try attempt.next)
    if link.char == wanted { Attempt { ..attempt, next: link.next } } else { none }
  })

  @last = kind
  sure = @attempts.first()?.before else @found
  for edit attempt in @attempts { attempt.before -= sure }
  @found -= sure
  sure
}

// Hands over the rest of the matches, at the end of the text.
pub fn Search.finish(take self, phrases: Phrases) -> Int {
  sure = if @last is :held(sign) { @step(sign, :gap, phrases) } else { 0 }
  @end_word()
  sure + @found
}

fn Search.end_word(edit self) {
  if @attempts.find_where(attempt => attempt.next is none) is some(at) {
    @found = @attempts[at].before + 1
    @attempts.truncate(at)
  }
}
