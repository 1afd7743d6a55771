// Searches an outcome part by part, and finds what a search of its whole, tidy text would.
import unicode
import ./accents { Accents }
import ./phrases { Phrases, Search }

// `waiting` is the end of the text so far, which hasn't been searched since an accent may change
// it.
data State { search: Search, waiting: Text }

// A space is only read once something follows it in the same row, since outcomes are trimmed.
pub type Ending = blank | space | other

// All that matters of the text so far. `state` is the id of a State, and `ending` is that of the
// row that's being read.
pub data Place { state: Int, ending: Ending }

// Where some text leads, and the matches that it adds.
pub data Step { to: Place, matches: Int }

// Each state is numbered when it's first met, and each character's step from it is worked out once.
pub type Reader {
  phrases: Phrases,
  accents: Accents,
  states: Set<State>,
  steps: Map<(Int, Char), Step> = Map(),
}

// The state in which an outcome begins.
pub const first_state = 0

pub fn Reader.new(written: [Text]) -> Reader {
  Reader {
    phrases: Phrases(written),
    accents: Accents(written),
    states: Set.of([State { search: Search(), waiting: "" }]),
  }
}

pub fn start_of_row(state: Int) -> Place { Place { state, ending: :blank } }

// A space at the end of a row is dropped.
pub fn Place.trimmed(self) -> Place {
  if @ending is :space { Place { ..self, ending: :other } } else { self }
}

// Reads a part of a row. Its only white space is spaces, since the file's lines have been tidied.
pub fn Reader.read(edit self, from: Place, text: Str) -> Step {
  var place = from, matches = 0
  for char in text.chars {
    if char != ' ' {
      spaced = @resume(place)
      step = @read_char(spaced.to.state, char)
      place = step.to
      matches += spaced.matches + step.matches
    } else if place.ending is not :blank {
      place.ending = :space
    }
  }

  Step { to: place, matches }
}

// Reads the space that's owed, if there is one, as more text is about to follow.
fn Reader.resume(edit self, from: Place) -> Step {
  if from.ending is :space { @read_char(from.state, ' ') } else { Step { to: from, matches: 0 } }
}

// A reference that's about to be read from a place. `resumed` is the step over any space before it.
pub type Crossing { from: Place, resumed: Step }

pub fn Reader.cross(edit self, from: Place) -> Crossing {
  Crossing { from, resumed: @resume(from) }
}

// The state in which the outcome that takes the reference's place begins.
pub fn Crossing.state(self) -> Int { @resumed.to.state }

// Returns the step over the reference, for an outcome that ends at `end` and has this many matches.
// If that outcome is blank, nothing has followed the space after all.
pub fn Crossing.step(self, end: Place, matches: Int = 0) -> Step {
  if end.ending is :blank { return Step { to: @from, matches: 0 } }
  Step { to: end, matches: @resumed.matches + matches }
}

// Returns the matches that are left to add, if the whole outcome ends here.
pub fn Reader.finish(self, place: Place) -> Int {
  state = @states.key_at(place.state)
  var search = copy state.search, matches = 0
  for char in state.waiting.chars { matches += search.read(char, @phrases) }

  matches + search.finish(@phrases)
}

fn Reader.read_char(edit self, from: Int, char: Char) -> Step {
  if @steps.get((from, char)) is some(known) { return known }

  text = unicode.nfc("{@states.key_at(from).waiting}{char}").char_list()
  settled = @accents.settled(text)
  var search = copy @states.key_at(from).search, matches = 0
  for each in text[..settled] { matches += search.read(each, @phrases) }

  next = State { search, waiting: text[settled..].map(each => "{each}").join("") }
  @states.add(next)
  state = @states.position(next) else panic("it has just been added")
  step = Step { to: Place { state, ending: :other }, matches }
  @steps[(from, char)] = step
  step
}
