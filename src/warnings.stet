// Finds what doesn't reject a file, but is probably a slip.
import ./messages
import ./problems { Problem }
import ./syntax { Row, Table }
import ./throws { Modifiers, Throw, are_all, is_possible }

// Returns the warnings in the order of their lines.
pub fn find(tables: [Table]) -> List<Problem> {
  // A row gets one warning if it can't be reached, and one if it has a comment. There are no
  // others.
  claim is_permutation(
    result.map(warning => warning.line),
    unreached_lines(tables, tables.size) + comment_lines(tables),
  )

  comments = comment_lines(tables).map(line => messages.comment(line))
  (unreached_warnings(tables) + comments).sorted_by(warning => warning.line)
}

fn comment_lines(tables: [Table]) -> List<Int> {
  tables.flat_map(each => each.rows.filter(row => row.has_comment()).map(row => row.line))
}

fn unreached_warnings(tables: [Table]) -> List<Problem> {
  // There's a warning for each row that no possible throw has a way to land on, and for no other.
  claim result.map(warning => warning.line) == unreached_lines(tables, tables.size)

  modifiers = throws.modifiers_in(tables)
  var found = List<Problem>()
  for id, each in tables {
    invariant found.map(warning => warning.line) == unreached_lines(tables, id)

    unreached = unreached_rows(id, tables, modifiers)
    if unreached.is_empty() { continue }
    runs = throws.totals(each, modifiers[id])
    found.append(unreached.map(row => messages.unreached_row(row, each, runs)))
  }

  found
}

fn unreached_rows(id: Int, tables: [Table], modifiers: Modifiers) -> List<Row> {
  proved require 0 <= id < tables.size, are_all(modifiers, tables)
  claim result == tables[id].rows.filter(row => not is_reached(row, id, tables))

  rolled = tables[id]
  var found = List<Row>()
  for row in rolled.rows {
    can_land = modifiers[id].any(modifier => rolled.can_reach(row, modifier))
    prove every modifier in modifiers[id] { is_possible(Throw { id, modifier }, tables) }
    if not can_land { found.push(row) }
  }

  found
}

// The lines of the rows that can't be reached, in the first `count` tables.
pub spec fn unreached_lines(tables: [Table], count: Int) -> [Int] {
  if not 0 < count <= tables.size { return [] }
  unreached_lines(tables, count - 1)
    + tables[count - 1].rows
      .filter(row => not is_reached(row, count - 1, tables))
      .map(row => row.line)
}

pub spec fn is_reached(row: Row, id: Int, tables: [Table]) -> Bool {
  any throw: Throw {
    throw.id == id
      and is_possible(throw, tables)
      and tables.get(id) is some(rolled)
      and rolled.ways_to(row, throw.modifier) > 0
  }
}
