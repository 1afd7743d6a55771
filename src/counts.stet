// Works out the chance of each number of matches, without going through the outcomes.
import ./book { Book }
import ./reader { Place, Reader, Step, first_state, over_reference, start_of_row }
import ./spread { Spread, certain }
import ./survey { Visit }
import ./syntax { Row }
import ./throws { Throw }
import ./ways

// The one state that's left once an outcome has been read.
pub data Finished {}

// For each throw, and each state that it's visited in, where its outcomes end.
type Known = Map<Throw, Map<Int, Spread<Place>>>

// Fails with `survey.TooManyMatches` if some outcome has more than `limit`.
pub fn matches_from(checked: Book, start: Int, phrases: [Text], limit: Size) -> Spread<Finished> {
  require 0 <= start < checked.tables.size

  var search = Reader(phrases)
  found = survey.survey(checked, start, edit search, limit)
  if found.most == 0 { return certain(Finished {}) }

  visits = found.visits.group_by(visit => visit.throw)
  var known = Known(), references_left = Map<Throw, Int>()
  for throw, _ in visits {
    for next in checked.next_throws(throw) { references_left.increment(next) }
  }

  for throw in checked.order {
    rolled = roll_table(checked, throw, visits.get(throw) else continue, known, edit search)
    known[throw] = rolled

    // The weights can be long, so a throw's are dropped after their last use.
    for next in checked.next_throws(throw) {
      references_left[next] -= 1
      if references_left[next] == 0 { _ = known.swap_remove(next) }
    }
  }

  known[Throw { id: start }][first_state].then(place => certain(Finished {}, search.finish(place)))
}

fn roll_table(
  checked: Book,
  throw: Throw,
  visits: [Visit],
  known: Known,
  edit search: Reader,
) -> Map<Int, Spread<Place>> {
  rolled = checked.tables[throw.id]
  counts = checked.ways_to_rows(throw)
  rows = spread.of_ways(counts.values())
  Map.of(visits, visit => {
    (
      visit.state,
      rows.then(
        at => read_row(rolled.rows[counts.key_at(at)], visit.state, checked, known, edit search)
      ),
    )
  })
}

fn read_row(
  row: Row,
  state: Int,
  checked: Book,
  known: Known,
  edit search: Reader,
) -> Spread<Place> {
  var so_far = certain(start_of_row(state))
  for piece in row.parts {
    so_far = match piece {
      :text(text) => so_far.then(place => taken(search.read(place, text)))
      :reference(name, modifier) => {
        ends = known[checked.target(name, modifier) else panic("every reference names a table")]
        so_far.then(place => {
          resumed = search.resume(place)
          ends[resumed.to.state].then(to => taken(over_reference(place, resumed, Step {
            to,
            matches: 0,
          })))
        })
      }
    }
  }

  so_far.then(place => certain(place.trimmed()))
}

fn taken(step: Step) -> Spread<Place> { certain(step.to, step.matches) }
