// Works out the chance of each number of matches, without going through the outcomes.
//
// A search only remembers what it's still waiting for, so any number of outcomes leave it in one of
// a few states. A count follows those states through the tables, in place of the texts.
//
// Three of this folder's files search text:
// - phrases.stet finds the matches in a tidy text, one character at a time.
// - accents.stet says which characters have to wait, since an accent may yet change them.
// - reader.stet uses both to read a row part by part, from one `Place` to the next.
//
// The other four take a reader through the tables, in two passes:
// - survey.stet is the first. It finds the places that can be reached, or refuses the count.
// - This file is the second. It works out their chances, from the innermost tables outward.
// - spread.stet holds those chances, and does their arithmetic.
// - paths.stet shares the work of the rows that start or end alike.
import big { Nat }
import ../book { Book }
import ./paths { MoveIds }
import ./reader { Place, Reader, Step, first_state, start_of_row }
import ./spread { Spread, certain }
import ./survey { Survey, Visit, step_over }
import ../shelf { Shelf }
import ../soundness { names_only_tables }
import ../syntax { Row }
import ../throws { Throw }

// The one state that's left once an outcome has been read.
pub data Finished {}

// Where a throw's outcomes end, for each state that it's visited in.
type Ends = Map<Int, Spread<Place>>
type Known = Map<Throw, Ends>

// Fails with `survey.TooManyMatches` if some outcome has more than `limit`.
pub fn matches_from(checked: Book, start: Int, phrases: [Text], limit: Size) -> Spread<Finished> {
  require 0 <= start < checked.tables.size

  var reader = Reader(phrases)
  surveyed = survey.survey(checked, start, edit reader, limit)
  if surveyed.most == 0 { return certain(Finished {}) }

  visits = surveyed.done.keys().group_by(visit => visit.throw)
  first = Throw { id: start }
  var kept = shelf.for_throws_from<Ends>(checked, first)
  for throw in checked.order {
    own_visits = visits.get(throw) else continue
    ends = roll_table(checked, throw, own_visits, surveyed, edit kept, edit reader)
    kept.put(throw, ends)
  }

  kept.known[first][first_state].then(place => certain(Finished {}, reader.finish(place)))
}

fn roll_table(
  checked: Book,
  throw: Throw,
  visits: [Visit],
  surveyed: Survey,
  edit kept: Shelf<Ends>,
  edit reader: Reader,
) -> Ends {
  rows = checked.tables[throw.id].rows
  row_ways = checked.ways_by_row(throw)
  ends = Map.of(visits, visit => {
    start = start_of_row(visit.state)
    var all = Set<Move>(), path_ways = Map<MoveIds, Nat>()
    for original, ways in row_ways {
      ids = moves_in(rows[original], start, edit all, checked, surveyed, edit reader)
      edit so_far = path_ways.get_or_insert(ids, Nat.zero())
      so_far = so_far.add(ways)
    }

    costs = all.map(move => move.cost(kept.known))
    ended = paths.follow(certain(start), path_ways, costs, (from, id) => {
      all.key_at(id).make(from, kept.known, edit reader)
    })

    (visit.state, ended.then(place => certain(place.trimmed())))
  })

  for original, _ in row_ways {
    for next in checked.targets(rows[original]) { kept.release(next) }
  }

  ends
}

// What a part of a row does to the search. For a text, that's the step from each place where it can
// begin, so the moves of rows such as "12 gems: [gem]" and "13 gems: [gem]" are usually the same.
type Move = text(List<(Place, Step)>) | roll(Throw)

// Returns the ids of the row's moves, which are their positions in `all`. It adds those that are
// new.
fn moves_in(
  row: Row,
  start: Place,
  edit all: Set<Move>,
  checked: Book,
  surveyed: Survey,
  edit reader: Reader,
) -> MoveIds {
  proved require names_only_tables(row, checked.tables)

  var here = Set.of([start]), ids = MoveIds()
  for piece in row.parts {
    var next = Set<Place>()
    move: Move = match piece {
      :text(text) => {
        steps = here.map(place => (place, reader.read(place, text)))
        for (_, step) in steps { next.add(step.to) }

        :text(steps)
      }
      :reference(name, modifier) => {
        throw = checked.target(name, modifier)
        for place in here {
          missing =
            step_over(throw, place, surveyed.done, edit reader, step => { next.add(step.to) })
          if missing is not none { panic("the survey has done every visit") }
        }

        :roll(throw)
      }
    }

    all.add(move)
    ids.push(all.position(move) else panic("it has just been added"))
    here = next
  }

  ids
}

fn Move.cost(self, known: Known) -> Int {
  :roll(throw) = self else return 1
  known[throw].value_at(0).weights.size
}

fn Move.make(self, from: Spread<Place>, known: Known, edit reader: Reader) -> Spread<Place> {
  match self {
    :text(steps) => {
      step_from = Map.of_pairs(steps)
      from.then(place => taken(step_from[place]))
    }
    :roll(throw) => from.then(place => {
      crossing = reader.cross(place)
      known[throw][crossing.state()].then(end => taken(crossing.step(end)))
    })
  }
}

fn taken(step: Step) -> Spread<Place> { certain(step.to, step.matches) }
