// Finds the states in which a search can come to each table, and refuses a count that would have
// too many matches. It works out no chances, so a refusal never waits for long fractions or many
// dice.
import ../book { Book }
import ./reader { Place, Reader, Step, first_state, start_of_row }
import ../soundness { has_table }
import ../syntax { Part }
import ../throws { Throw }

// Some outcome of the starting table has more matches than the limit.
pub data TooManyMatches {}

// A throw, with the search in this state.
pub data Visit { throw: Throw, state: Int }

// `most` is the most matches in any outcome of the starting table.
pub data Survey { done: Done, most: Int }

// The places that can be reached, each with the most matches on the way there.
pub type Reach = Map<Place, Int>

// Where each visit's outcomes can end.
pub type Done = Map<Visit, Reach>

// A visit that has got as far as this part of this one of its `rows`. `ends` is for those before
// it.
data Progress {
  visit: Visit,
  rows: List<Int>,
  row: Int = 0,
  part: Int = 0,
  here: Reach,
  ends: Reach = Reach(),
}

// Matches are only ever added, so the work ends at the first stretch of an outcome that's over
// `limit`. The visits wait in a list, so that a long chain of tables doesn't use up the stack.
pub fn survey(checked: Book, start: Int, edit reader: Reader, limit: Size) -> Survey {
  first = Visit { throw: Throw { id: start }, state: first_state }
  var done = Done(), waiting: List<Progress> = [begin(first, checked)]
  while waiting.pop() is some(popped) {
    var progress = popped
    if done.has(progress.visit) { continue }
    needed = progress.advance(checked, done, edit reader, limit)
    if needed.is_empty() {
      done[progress.visit] = progress.ends
    } else {
      waiting.push(progress)
      waiting.append(needed.map(visit => begin(visit, checked)))
    }
  }

  most = done[first].map((place, matches) => matches + reader.finish(place)).max()
    else panic("a roll has at least one outcome")
  if most > limit { fail TooManyMatches {} }
  Survey { done, most }
}

fn begin(visit: Visit, checked: Book) -> Progress {
  Progress { visit, rows: checked.rows_to_read(visit.throw), here: before_row(visit) }
}

fn before_row(visit: Visit) -> Reach { Map.of_pairs([(start_of_row(visit.state), 0)]) }

// Goes on to the end of the table, or to a reference that needs visits which aren't done, and
// returns those.
fn Progress.advance(
  edit self,
  checked: Book,
  done: Done,
  edit reader: Reader,
  limit: Size,
) -> List<Visit> {
  rolled = checked.tables[@visit.throw.id]
  while @rows.get(@row) is some(at) {
    for piece in rolled.rows[at].parts[@part..] {
      needed = @read_part(piece, checked, done, edit reader, limit)
      if not needed.is_empty() { return needed }
    }

    for place, matches in @here {
      reach(edit @ends, 0, Step { to: place.trimmed(), matches }, limit)
    }

    @here = before_row(@visit)
    @part = 0
    @row += 1
  }

  []
}

// Stays where it is if it needs visits that aren't done, and returns those.
fn Progress.read_part(
  edit self,
  piece: Part,
  checked: Book,
  done: Done,
  edit reader: Reader,
  limit: Size,
) -> List<Visit> {
  proved require if piece is :reference(name, _) { has_table(name, checked.tables) }

  var next = Reach(), needed = List<Visit>()
  match piece {
    :text(text) => for place, before in @here {
      reach(edit next, before, reader.read(place, text), limit)
    }
    :reference(name, modifier) => {
      throw = checked.target(name, modifier)
      for place, before in @here {
        missing =
          step_over(throw, place, done, edit reader, step => reach(edit next, before, step, limit))
        if missing is some(visit) { needed.push(visit) }
      }
    }
  }

  if needed.is_empty() {
    @here = next
    @part += 1
  }

  needed
}

// Gives `add` a step to each place that a reference to `throw` can lead to, with the most matches
// on the way. If that takes a visit which isn't done, it returns the visit instead.
pub fn step_over<E>(
  throw: Throw,
  from: Place,
  done: Done,
  edit reader: Reader,
  add: fn(Step) fails E,
) -> Visit? {
  crossing = reader.cross(from)
  visit = Visit { throw, state: crossing.state() }
  ends = done.get(visit) else return visit
  for end, matches in ends { add(crossing.step(end, matches)) }

  none
}

fn reach(edit reached: Reach, before: Int, step: Step, limit: Size) {
  matches = before + step.matches
  if matches > limit { fail TooManyMatches {} }
  edit most = reached.get_or_insert(step.to, matches)
  most = max(most, matches)
}
