// Works out where a roll on a table ends up, once every reference has been followed.
//
// `outcomes_from` and `follow_reference` decide when each throw is worked out and dropped.
// `roll_table` and `read_row` work out its chances.
import graph
import ./book { Book, refers_back }
import ./coverage { has_one_row_each, rows_for }
import ./dice { highest, lowest }
import ./outcomes { Mixture, Outcomes }
import ./repeats { RowWays }
import ./routes { Routes, no_routes, only, parts_routes, rows_routes, same_chances, table_routes }
import ./shelf { Shelf }
import ./soundness { names_only_tables }
import ./span { Span }
import ./syntax { Row }
import ./throws { Throw }
import ./ways { all_ways, ways_up_to, ways_within }

part proofs/odds

// This throw has more outcomes than the limit, and no throw that it can lead to has.
pub data TooMany { throw: Throw }

pub spec fn is_right(found: Outcomes, checked: Book, throw: Throw, limit: Size) -> Bool {
  0 <= throw.id < checked.tables.size
    and same_chances(found.routes(), table_routes(checked, throw))
    and found.weights.size <= limit
}

// The state of the throws that the starting table leads to.
type Work {
  kept: Shelf<Outcomes>,
  positions: Map<Throw, Int> = Map(),  // In the book's order.
  // No throw has more outcomes than this. It's exact once it's known.
  most: Map<Throw, Int> = Map(),
}

spec fn Work.is_right(self, checked: Book, limit: Size) -> Bool {
  every throw, found in @kept.known { is_right(found, checked, throw, limit) }
}

// Each throw that `start` leads to is worked out once. A throw has at least as many outcomes as any
// that it leads to, so the first that's over `limit` ends the work.
pub fn outcomes_from(checked: Book, start: Int, limit: Size) -> Outcomes {
  require 0 <= start < checked.tables.size

  // Every text has the chance that it would get by following all the routes, one by one.
  claim if succeeds { is_right(result, checked, Throw { id: start }, limit) }

  first = Throw { id: start }
  var work = Work { kept: shelf.for_throws_from<Outcomes>(checked, first) }

  // A throw that could be over the limit is worked out before any that leads to it. The others wait
  // until a row needs them, or a refusal could come after a million outcomes from each.
  for position, throw in checked.order {
    if not work.kept.needs(throw) { continue }
    work.positions[throw] = position
    if throw != first and most_outcomes(checked, throw, work.most, limit) is some(most) {
      work.most[throw] = most
    } else {
      add_table(checked, throw, edit work, limit)
    }
  }

  work.kept.remove(first) else panic("every table is in the book's order")
}

// Counts a throw's outcomes as if no two were the same. Returns none if that's more than `limit`.
fn most_outcomes(checked: Book, throw: Throw, most: Map<Throw, Int>, limit: Size) -> Int? {
  rolled = checked.tables[throw.id]
  var total = 0
  for at in checked.rows_to_read(throw) {
    var texts = 1
    for piece in rolled.rows[at].parts {
      :reference(name, modifier) = piece else continue
      texts *= most[checked.target(name, modifier)]
      if texts > limit { return none }
    }

    total += texts
    if total > limit { return none }
  }

  total
}

// Works out a throw that has been waiting, and those that it leads to. They're taken in order, so
// that none waits for another, and a long chain doesn't use up the stack.
fn catch_up(checked: Book, throw: Throw, edit work: Work, limit: Size) {
  proved require work.is_right(checked, limit)
  claim if succeeds { work.is_right(checked, limit) }

  waiting = graph.reachable(
    [throw],
    from => checked.next_throws(from).filter(to => not work.kept.known.has(to)),
  )
  for position in waiting.map(each => work.positions[each]).sorted() {
    add_table(checked, checked.order[position], edit work, limit)
  }
}

fn add_table(checked: Book, throw: Throw, edit work: Work, limit: Size) {
  proved require checked.order.has(throw), work.is_right(checked, limit)
  claim if succeeds { work.is_right(checked, limit) }

  found = roll_table(checked, throw, edit work, limit)
  work.most[throw] = found.weights.size
  work.kept.put(throw, found)
}

// Returns `so_far` followed by a roll of the throw `to`, or none if that's sure to be over `limit`.
fn follow_reference(
  so_far: Outcomes,
  to: Throw,
  checked: Book,
  edit work: Work,
  limit: Size,
) -> Outcomes? {
  proved require 0 <= to.id < checked.tables.size, work.is_right(checked, limit)
  claim if succeeds { work.is_right(checked, limit) }
  claim if succeeds and result is some(both) {
    same_chances(both.routes(), so_far.routes().followed_by(table_routes(checked, to)))
  }

  if not work.kept.known.has(to) { catch_up(checked, to, edit work, limit) }
  next = work.kept.known[to]
  both = try so_far.followed_by(next, limit)
  proof next_can_be_swapped(
    both.routes(),
    so_far.routes(),
    next.routes(),
    table_routes(checked, to),
  )
  work.kept.release(to)
  both
}

fn roll_table(checked: Book, throw: Throw, edit work: Work, limit: Size) -> Outcomes {
  proved require checked.order.has(throw), work.is_right(checked, limit)
  claim if succeeds {
    work.is_right(checked, limit) and is_right(result, checked, throw, limit)
  }

  rolled = checked.tables[throw.id]
  row_ways = checked.ways_by_row(throw)
  var mixture = Mixture()
  proof none_done(checked, throw, rolled.rows)
  for at in 0..row_ways.size {
    // The mixture has the chances of the originals so far, and of all their repeats.
    invariant has_first_rows(mixture, at, row_ways, checked, throw)
    invariant mixture.weights.size <= limit and work.is_right(checked, limit)

    proof original_refers_back(checked, throw, row_ways, at)
    found = read_row(rolled.rows[row_ways.key_at(at)], checked, edit work, throw, limit)
    spec before = mixture
    mixture.add(row_ways.value_at(at), found)
    proof one_more_row(before, mixture, found.routes(), at, row_ways, checked, throw)
    if mixture.weights.size > limit { fail TooMany { throw } }
  }

  proof all_rows_are_added(mixture, row_ways, checked, throw)
  mixture.finish(ways.count_all(rolled.dice.list()))
}

fn read_row(row: Row, checked: Book, edit work: Work, throw: Throw, limit: Size) -> Outcomes {
  proved require names_only_tables(row, checked.tables), refers_back(checked, throw, row)
  proved require work.is_right(checked, limit)
  claim if succeeds { work.is_right(checked, limit) }
  claim if succeeds {
    same_chances(result.routes(), parts_routes(checked, throw, row.parts))
  }

  var so_far = outcomes.certain("")
  for at, piece in row.parts {
    invariant same_chances(so_far.routes(), parts_routes(checked, throw, row.parts[..at]))
    invariant work.is_right(checked, limit)

    proof first_can_be_swapped(so_far.routes(), parts_routes(checked, throw, row.parts[..at]))
    longer = match piece {
      :text(text) => follow_text(so_far, text, limit)
      :reference(name, modifier) =>
        follow_reference(so_far, checked.target(name, modifier), checked, edit work, limit)
    }

    so_far = longer else fail TooMany { throw }
  }

  so_far
}

fn follow_text(so_far: Outcomes, text: Str, limit: Size) -> Outcomes? {
  claim if result is some(both) {
    same_chances(both.routes(), so_far.routes().followed_by(only(text)))
  }

  next = outcomes.certain(text)
  both = try so_far.followed_by(next, limit)
  proof next_can_be_swapped(both.routes(), so_far.routes(), next.routes(), only(text))
  both
}
