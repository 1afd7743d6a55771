// Works out where a roll on a table ends up, once every reference has been followed.
import graph
import ./book { Book, refers_back }
import ./coverage { has_one_row_each, rows_for }
import ./dice { highest, lowest }
import ./outcomes { Mixture, Outcomes }
import ./routes { no_routes, only, parts_routes, rows_routes, same_chances, table_routes }
import ./shelf { Shelf }
import ./soundness { names_only_tables }
import ./span { Span }
import ./syntax { Row, Table }
import ./throws { Throw }
import ./ways { all_ways, ways_up_to, ways_within }
import ./repeats

part proofs/odds

// This throw has more outcomes than the limit, and no throw that it can lead to has.
pub data TooMany { throw: Throw }

// The outcomes of the throws that have been worked out.
type Known = Map<Throw, Outcomes>

pub spec fn is_right(found: Outcomes, checked: Book, throw: Throw, limit: Size) -> Bool {
  0 <= throw.id < checked.tables.size
    and same_chances(found.routes(), table_routes(checked, throw))
    and found.weights.size <= limit
}

spec fn are_right(known: Known, checked: Book, limit: Size) -> Bool {
  every throw, found in known { is_right(found, checked, throw, limit) }
}

// The state of the throws that the starting table leads to.
type Work {
  kept: Shelf<Outcomes>,
  positions: Map<Throw, Int> = Map(),  // In the book's order.
  // No throw has more outcomes than this. It's exact once it's known.
  most: Map<Throw, Int> = Map(),
}

// Each throw that `start` leads to is worked out once. A throw has at least as many outcomes as any
// that it leads to, so the first that's over `limit` ends the work.
pub fn outcomes_from(checked: Book, start: Int, limit: Size) -> Outcomes {
  require 0 <= start < checked.tables.size

  // Every text has the chance that it would get by following all the routes, one by one.
  claim if succeeds { is_right(result, checked, Throw { id: start }, limit) }

  first = Throw { id: start }
  var work = Work { kept: shelf.for_throws_from<Outcomes>(checked, first) }

  // A throw that could be over the limit is worked out before any that leads to it. The others wait
  // until a row needs them, or a refusal could come after a million outcomes from each.
  for position, throw in checked.order {
    invariant are_right(work.kept.known, checked, limit)

    if not work.kept.needs(throw) { continue }
    work.positions[throw] = position
    if throw != first and most_outcomes(checked, throw, work.most, limit) is some(most) {
      work.most[throw] = most
    } else {
      add_table(checked, throw, edit work, limit)
    }
  }

  work.kept.remove(first) else panic("every table is in the book's order")
}

// Counts a throw's outcomes as if no two were the same. Returns none if that's more than `limit`.
fn most_outcomes(checked: Book, throw: Throw, most: Map<Throw, Int>, limit: Size) -> Int? {
  rolled = checked.tables[throw.id]
  var total = 0
  for at in checked.rows_to_read(throw) {
    var texts = 1
    for piece in rolled.rows[at].parts {
      :reference(name, modifier) = piece else continue
      texts *= most[checked.target(name, modifier)]
      if texts > limit { return none }
    }

    total += texts
    if total > limit { return none }
  }

  total
}

// Works out a throw that has been waiting, and those that it leads to. They're taken in order, so
// that none waits for another, and a long chain doesn't use up the stack.
fn catch_up(checked: Book, throw: Throw, edit work: Work, limit: Size) {
  proved require are_right(work.kept.known, checked, limit)
  claim if succeeds { are_right(work.kept.known, checked, limit) }

  waiting = graph.reachable(
    [throw],
    from => checked.next_throws(from).filter(to => not work.kept.known.has(to)),
  )
  for position in waiting.map(each => work.positions[each]).sorted() {
    add_table(checked, checked.order[position], edit work, limit)
  }
}

fn add_table(checked: Book, throw: Throw, edit work: Work, limit: Size) {
  proved require checked.order.has(throw), are_right(work.kept.known, checked, limit)
  claim if succeeds { are_right(work.kept.known, checked, limit) }

  found = roll_table(checked, throw, edit work, limit)
  work.most[throw] = found.weights.size
  work.kept.put(throw, found)
}

fn roll_table(checked: Book, throw: Throw, edit work: Work, limit: Size) -> Outcomes {
  proved require checked.order.has(throw), are_right(work.kept.known, checked, limit)
  claim if succeeds {
    are_right(work.kept.known, checked, limit) and is_right(result, checked, throw, limit)
  }

  rolled = checked.tables[throw.id]
  thrown = rolled.dice.list()
  row_ways = checked.ways_by_row(throw)
  var mixture = Mixture()
  proof none_done(checked, throw, rolled.rows)
  for at in 0..row_ways.size {
    invariant mixture.ways.value() == row_ways.entry_list()[..at].sum(entry => entry.value.value())
    invariant mixture.weights.size <= limit and are_right(work.kept.known, checked, limit)

    // The mixture has the chances of all the rows whose originals have been added.
    invariant same_chances(
      mixture.routes(),
      done_routes(checked, throw, rolled.rows, row_ways.keys()[..at]),
    )

    original = row_ways.key_at(at)
    its_ways = row_ways.value_at(at)
    prove its_ways.value() == repeats.ways_for(original, row_ways)
    proof original_refers_back(checked, throw, original)
    row = rolled.rows[original]
    found = read_row(row, checked, edit work, throw, limit)
    spec before = mixture.routes()
    mixture.add(its_ways, found)
    if mixture.weights.size > limit { fail TooMany { throw } }
    spec done = row_ways.keys()[..at]
    spec expected = done_routes(checked, throw, rolled.rows, done)
    spec added = parts_routes(checked, throw, row.parts)
    proof routes.with_row_keeps_chances(
      mixture.routes(),
      before,
      expected,
      its_ways.value(),
      found.routes(),
      added,
    )
    proof one_more_done(checked, throw, rolled.rows.size, done, original)
    proof routes.same_chances_carry_over(
      mixture.routes(),
      expected.with_row(its_ways.value(), added),
      done_routes(checked, throw, rolled.rows, done + [original]),
    )
  }

  proof all_done(checked, throw, rolled.rows.size, row_ways.keys())
  spec totals = rolled.dice.totals.plus(throw.modifier) else never
  proof rows_share_all_ways(thrown, throw.modifier, rolled.rows, totals)
  spec mixed = mixture.routes()
  finished = mixture.finish(ways.count_all(thrown))
  proof routes.divided_by_keeps_chances(
    finished.routes(),
    mixed,
    rows_routes(checked, throw, rolled.rows),
    all_ways(thrown),
  )
  finished
}

fn read_row(row: Row, checked: Book, edit work: Work, throw: Throw, limit: Size) -> Outcomes {
  proved require names_only_tables(row, checked.tables), refers_back(checked, throw, row)
  proved require are_right(work.kept.known, checked, limit)
  claim if succeeds { are_right(work.kept.known, checked, limit) }
  claim if succeeds {
    same_chances(result.routes(), parts_routes(checked, throw, row.parts))
  }

  var so_far = outcomes.certain("")
  for at, piece in row.parts {
    // The parts that have been read have their routes' chances, and each kind of part keeps that.
    invariant same_chances(so_far.routes(), parts_routes(checked, throw, row.parts[..at]))
    invariant are_right(work.kept.known, checked, limit)

    spec before = so_far.routes()
    spec expected = parts_routes(checked, throw, row.parts[..at])
    match piece {
      :text(text) => {
        next = outcomes.certain(text)
        so_far = so_far.followed_by(next, limit) else fail TooMany { throw }

        // A text has only one route.
        proof routes.followed_by_keeps_chances(
          so_far.routes(),
          before,
          expected,
          next.routes(),
          only(text),
        )
      }
      :reference(name, modifier) => {
        to = checked.target(name, modifier)
        if not work.kept.known.has(to) { catch_up(checked, to, edit work, limit) }
        so_far = so_far.followed_by(work.kept.known[to], limit) else fail TooMany { throw }
        proof routes.followed_by_keeps_chances(
          so_far.routes(),
          before,
          expected,
          work.kept.known[to].routes(),
          table_routes(checked, to),
        )
        work.kept.release(to)
      }
    }
  }

  so_far
}
