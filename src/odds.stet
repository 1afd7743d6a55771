// Works out where a roll on a table ends up, once every reference has been followed.
import graph
import ./book { Book, names_only_tables, refers_back }
import ./coverage { has_one_row_each, rows_for }
import ./dice { highest, lowest }
import ./outcomes { Mixture, Outcomes }
import ./routes { only, parts_routes, rows_routes, same_chances, table_routes }
import ./span { Span }
import ./syntax { Row, Table }
import ./ways { all_ways, ways_up_to, ways_within }

part proofs/odds

// This table has more outcomes than the limit, and no table that it can lead to has.
pub data TooMany { id: Int }

// The outcomes of the tables that have been worked out, by id.
type Known = Map<Int, Outcomes>

pub spec fn is_right(found: Outcomes, checked: Book, id: Int, limit: Size) -> Bool {
  0 <= id < checked.tables.size
    and same_chances(found.routes(), table_routes(checked, id))
    and found.weights.size <= limit
}

spec fn are_right(known: Known, checked: Book, limit: Size) -> Bool {
  every id, found in known { is_right(found, checked, id, limit) }
}

// The state of the tables that the starting table leads to, by id.
type Work {
  known: Known = Known(),
  references_left: Map<Int, Int> = Map(),
  positions: Map<Int, Int> = Map(),  // In the book's order.
  most: Map<Int, Int> = Map(),  // No table has more outcomes than this. It's exact once it's known.
}

// Each table that `start` leads to is worked out once. A table has at least as many outcomes as any
// that it leads to, so the first that's over `limit` ends the work.
pub fn outcomes_from(checked: Book, start: Int, limit: Size) -> Outcomes {
  require 0 <= start < checked.tables.size

  // Every text has the chance that it would get by following all the routes, one by one.
  claim if succeeds { is_right(result, checked, start, limit) }

  needed = graph.reachable([start], id => checked.next_tables(id))
  var work = Work {}
  for id in needed {
    for next in checked.next_tables(id) { work.references_left.increment(next) }
  }

  // A table that could be over the limit is worked out before any that leads to it. The others wait
  // until a row needs them, or a refusal could come after a million outcomes from each.
  for position, id in checked.order {
    invariant are_right(work.known, checked, limit)

    if not needed.has(id) { continue }
    work.positions[id] = position
    if id != start and most_outcomes(checked, id, work.most, limit) is some(most) {
      work.most[id] = most
    } else {
      add_table(checked, id, edit work, limit)
    }
  }

  work.known.swap_remove(start) else panic("every table is in the book's order")
}

// Counts a table's outcomes as if no two were the same. Returns none if that's more than `limit`.
fn most_outcomes(checked: Book, id: Int, most: Map<Int, Int>, limit: Size) -> Int? {
  rolled = checked.tables[id]
  var total = 0
  for row in rolled.rows {
    if not rolled.can_reach(row, 0) { continue }
    var texts = 1
    for piece in row.parts {
      :reference(name) = piece else continue
      texts *= most[checked.find(name) else panic("every reference names a table")]
      if texts > limit { return none }
    }

    total += texts
    if total > limit { return none }
  }

  total
}

// Works out a table that has been waiting, and those that it leads to. They're taken in order, so
// that none waits for another, and a long chain doesn't use up the stack.
fn catch_up(checked: Book, id: Int, edit work: Work, limit: Size) {
  proved require are_right(work.known, checked, limit)
  claim if succeeds { are_right(work.known, checked, limit) }

  waiting =
    graph.reachable([id], from => checked.next_tables(from).filter(to => not work.known.has(to)))
  for next in waiting.keys().sorted_by(each => work.positions[each]) {
    add_table(checked, next, edit work, limit)
  }
}

fn add_table(checked: Book, id: Int, edit work: Work, limit: Size) {
  proved require are_right(work.known, checked, limit)
  claim if succeeds { are_right(work.known, checked, limit) }

  found = roll_table(checked, id, edit work, limit)
  work.most[id] = found.weights.size
  work.known[id] = found
}

fn roll_table(checked: Book, id: Int, edit work: Work, limit: Size) -> Outcomes {
  require 0 <= id < checked.tables.size
  proved require are_right(work.known, checked, limit)
  claim if succeeds {
    are_right(work.known, checked, limit) and is_right(result, checked, id, limit)
  }

  rolled = checked.tables[id]
  thrown = rolled.dice.list()
  counts = ways.count_within(thrown, 0, rolled.rows.map(row => row.rolls))
  var mixture = Mixture()
  for at, row in rolled.rows {
    invariant mixture.ways.value()
      == rolled.rows[..at].sum(done => ways_within(thrown, 0, done.rolls))
    invariant same_chances(mixture.routes(), rows_routes(checked, id, rolled.rows[..at]))
    invariant mixture.weights.size <= limit and are_right(work.known, checked, limit)

    if counts[at].is_zero() { continue }
    proof book.references_come_first(checked, id, row)
    found = read_row(row, checked, edit work, id, limit)
    spec before = mixture.routes()
    mixture.add(counts[at], found)
    if mixture.weights.size > limit { fail TooMany { id } }
    proof routes.with_row_keeps_chances(
      mixture.routes(),
      before,
      rows_routes(checked, id, rolled.rows[..at]),
      counts[at].value(),
      found.routes(),
      parts_routes(checked, id, row.parts),
    )
  }

  proof rows_share_all_ways(thrown, rolled.rows, rolled.dice.totals)
  spec mixed = mixture.routes()
  finished = mixture.finish(ways.count_all(thrown))
  proof routes.divided_by_keeps_chances(
    finished.routes(),
    mixed,
    rows_routes(checked, id, rolled.rows),
    all_ways(thrown),
  )
  finished
}

fn read_row(row: Row, checked: Book, edit work: Work, table_id: Int, limit: Size) -> Outcomes {
  proved require names_only_tables(row, checked.tables), refers_back(checked, table_id, row)
  proved require are_right(work.known, checked, limit)
  claim if succeeds { are_right(work.known, checked, limit) }
  claim if succeeds {
    same_chances(result.routes(), parts_routes(checked, table_id, row.parts))
  }

  var so_far = outcomes.certain("")
  for at, piece in row.parts {
    // The parts that have been read have their routes' chances, and each kind of part keeps that.
    invariant same_chances(so_far.routes(), parts_routes(checked, table_id, row.parts[..at]))
    invariant are_right(work.known, checked, limit)

    spec before = so_far.routes()
    spec expected = parts_routes(checked, table_id, row.parts[..at])
    match piece {
      :text(text) => {
        next = outcomes.certain(text)
        so_far = so_far.followed_by(next, limit) else fail TooMany { id: table_id }

        // A text has only one route.
        proof routes.followed_by_keeps_chances(
          so_far.routes(),
          before,
          expected,
          next.routes(),
          only(text),
        )
      }
      :reference(name) => {
        found = checked.find(name)
        prove found is not none  // The book's claims rule out a reference that names no table.
        to = found else never
        if not work.known.has(to) { catch_up(checked, to, edit work, limit) }
        so_far = so_far.followed_by(work.known[to], limit) else fail TooMany { id: table_id }
        proof routes.followed_by_keeps_chances(
          so_far.routes(),
          before,
          expected,
          work.known[to].routes(),
          table_routes(checked, to),
        )

        // A table's outcomes can be large, so they're dropped after their last use.
        work.references_left[to] -= 1
        if work.references_left[to] == 0 { _ = work.known.swap_remove(to) }
      }
    }
  }

  so_far
}
