// Works out where a roll on a table ends up, once every reference has been followed.
import graph
import ./book { Book, names_only_tables }
import ./coverage { has_one_row_each, rows_for }
import ./dice { highest, lowest }
import ./outcomes { Mixture, Outcomes }
import ./span { Span }
import ./syntax { Row, Table }
import ./ways { all_ways, ways_up_to, ways_within }

part proofs/odds

// The outcomes of the tables that have been worked out, by id.
type Known = Map<Int, Outcomes>

// Each table that `start` leads to is worked out once, after those that it refers to.
pub fn outcomes_from(checked: Book, start: Int) -> Outcomes {
  require 0 <= start < checked.tables.size

  needed = graph.reachable([start], id => checked.next_tables(id))
  var references_left = Map<Int, Int>()
  for id in needed {
    for next in checked.next_tables(id) { references_left.increment(next) }
  }

  var known = Known()
  for id in checked.order {
    if not needed.has(id) { continue }
    known[id] = roll_table(checked.tables[id], checked, known)

    // A table's outcomes can be large, so they're dropped after their last use.
    for next in checked.next_tables(id) {
      references_left[next] -= 1
      if references_left[next] == 0 { _ = known.swap_remove(next) }
    }
  }

  known.swap_remove(start) else panic("every table is in the book's order")
}

fn roll_table(rolled: Table, checked: Book, known: Known) -> Outcomes {
  proved require has_one_row_each(rolled.rows, rolled.dice.totals)
  proved require every row in rolled.rows { names_only_tables(row, checked.tables) }

  thrown = rolled.dice.list()
  counts = ways.count_within(thrown, rolled.rows.map(row => row.rolls))
  var mixture = Mixture()
  for at, row in rolled.rows {
    invariant mixture.ways.value() == rolled.rows[..at].sum(done => ways_within(thrown, done.rolls))

    if counts[at].is_zero() { continue }
    mixture.add(counts[at], read_row(row, checked, known))
  }

  proof rows_share_all_ways(thrown, rolled.rows, rolled.dice.totals)
  mixture.finish(ways.count_all(thrown))
}

fn read_row(row: Row, checked: Book, known: Known) -> Outcomes {
  proved require names_only_tables(row, checked.tables)

  var so_far = outcomes.certain("")
  for piece in row.parts {
    so_far = match piece {
      :text(text) => so_far.followed_by(outcomes.certain(text))
      :reference(name) => {
        id = checked.find(name)
        prove id is not none  // The book's claims rule out a reference that names no table.
        so_far.followed_by(known[id else never])
      }
    }
  }

  so_far
}
