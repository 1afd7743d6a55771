// Works out where a roll on a table ends up, once every reference has been followed.
import graph
import ./book { Book, names_only_tables, refers_back }
import ./coverage { has_one_row_each, rows_for }
import ./dice { highest, lowest }
import ./outcomes { Mixture, Outcomes }
import ./routes { only, parts_routes, rows_routes, same_chances, table_routes }
import ./span { Span }
import ./syntax { Row, Table }
import ./ways { all_ways, ways_up_to, ways_within }

part proofs/odds

// This table has more outcomes than the limit, and no table that it can lead to has.
pub data TooMany { id: Int }

// The outcomes of the tables that have been worked out, by id.
type Known = Map<Int, Outcomes>

pub spec fn is_right(found: Outcomes, checked: Book, id: Int, limit: Size) -> Bool {
  0 <= id < checked.tables.size
    and same_chances(found.routes(), table_routes(checked, id))
    and found.weights.size <= limit
}

spec fn are_right(known: Known, checked: Book, limit: Size) -> Bool {
  every id, found in known { is_right(found, checked, id, limit) }
}

// Each table that `start` leads to is worked out once, after those that it refers to. A table has
// at least as many outcomes as any that it leads to, so the first that's over `limit` ends the
// work.
pub fn outcomes_from(checked: Book, start: Int, limit: Size) -> Outcomes {
  require 0 <= start < checked.tables.size

  // Every text has the chance that it would get by following all the routes, one by one.
  claim if succeeds { is_right(result, checked, start, limit) }

  needed = graph.reachable([start], id => checked.next_tables(id))
  var references_left = Map<Int, Int>()
  for id in needed {
    for next in checked.next_tables(id) { references_left.increment(next) }
  }

  var known = Known()
  for id in checked.order {
    invariant are_right(known, checked, limit)

    if not needed.has(id) { continue }
    known[id] = roll_table(checked, id, known, limit)

    // A table's outcomes can be large, so they're dropped after their last use.
    for next in checked.next_tables(id) {
      references_left[next] -= 1
      if references_left[next] == 0 { _ = known.swap_remove(next) }
    }
  }

  known.swap_remove(start) else panic("every table is in the book's order")
}

fn roll_table(checked: Book, id: Int, known: Known, limit: Size) -> Outcomes {
  require 0 <= id < checked.tables.size
  proved require are_right(known, checked, limit)
  claim if succeeds { is_right(result, checked, id, limit) }

  rolled = checked.tables[id]
  thrown = rolled.dice.list()
  counts = ways.count_within(thrown, rolled.rows.map(row => row.rolls))
  var mixture = Mixture()
  for at, row in rolled.rows {
    invariant mixture.ways.value() == rolled.rows[..at].sum(done => ways_within(thrown, done.rolls))
    invariant same_chances(mixture.routes(), rows_routes(checked, id, rolled.rows[..at]))
    invariant mixture.weights.size <= limit

    if counts[at].is_zero() { continue }
    proof book.references_come_first(checked, id, row)
    found = read_row(row, checked, known, id, limit)
    spec before = mixture.routes()
    mixture.add(counts[at], found)
    if mixture.weights.size > limit { fail TooMany { id } }
    proof routes.with_row_keeps_chances(
      mixture.routes(),
      before,
      rows_routes(checked, id, rolled.rows[..at]),
      counts[at].value(),
      found.routes(),
      parts_routes(checked, id, row.parts),
    )
  }

  proof rows_share_all_ways(thrown, rolled.rows, rolled.dice.totals)
  spec mixed = mixture.routes()
  finished = mixture.finish(ways.count_all(thrown))
  proof routes.divided_by_keeps_chances(
    finished.routes(),
    mixed,
    rows_routes(checked, id, rolled.rows),
    all_ways(thrown),
  )
  finished
}

fn read_row(row: Row, checked: Book, known: Known, table_id: Int, limit: Size) -> Outcomes {
  proved require names_only_tables(row, checked.tables), refers_back(checked, table_id, row)
  proved require are_right(known, checked, limit)
  claim if succeeds {
    same_chances(result.routes(), parts_routes(checked, table_id, row.parts))
  }

  var so_far = outcomes.certain("")
  for at, piece in row.parts {
    // The parts that have been read have their routes' chances, and each kind of part keeps that.
    invariant same_chances(so_far.routes(), parts_routes(checked, table_id, row.parts[..at]))

    spec before = so_far.routes()
    spec expected = parts_routes(checked, table_id, row.parts[..at])
    match piece {
      :text(text) => {
        next = outcomes.certain(text)
        so_far = so_far.followed_by(next, limit) else fail TooMany { id: table_id }

        // A text has only one route.
        proof routes.followed_by_keeps_chances(
          so_far.routes(),
          before,
          expected,
          next.routes(),
          only(text),
        )
      }
      :reference(name) => {
        found = checked.find(name)
        prove found is not none  // The book's claims rule out a reference that names no table.
        to = found else never
        so_far = so_far.followed_by(known[to], limit) else fail TooMany { id: table_id }
        proof routes.followed_by_keeps_chances(
          so_far.routes(),
          before,
          expected,
          known[to].routes(),
          table_routes(checked, to),
        )
      }
    }
  }

  so_far
}
