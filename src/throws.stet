// A throw is a roll of a table's dice, with a modifier that's added to their total. Each throw of a
// table has its own chances, and can reach its own rows.
import graph
import ./names { Ids, id_of, is_numbering, key }
import ./span { Roll, Span }
import ./syntax { Part, Row, Table }

// `id` is the table's. With no modifier, the throw is plain.
pub data Throw { id: Int, modifier: Roll = 0 }

// Returns the throw in the words of a message: `"gem"` or `"gem" at +2`.
pub fn Throw.describe(self, tables: [Table]) -> Text { "\"{tables[@id].name}\"{@at_modifier()}" }

// Returns " at +2", or nothing for a plain throw.
pub fn Throw.at_modifier(self) -> Text {
  if @modifier == 0 { "" } else if @modifier > 0 { " at +{@modifier}" } else { " at {@modifier}" }
}

pub spec fn asks_for(row: Row, to: Throw, tables: [Table]) -> Bool {
  any piece in row.parts {
    piece is :reference(name, modifier) and id_of(name, tables) == to.id and modifier == to.modifier
  }
}

// The throw `from` can land on a row that asks for the throw `to`.
pub spec fn leads_to(from: Throw, to: Throw, tables: [Table]) -> Bool {
  tables.get(from.id) is some(rolled) and any row in rolled.rows {
    rolled.can_reach(row, from.modifier) and asks_for(row, to, tables)
  }
}

// A reader can start with a plain throw of any table, and go wherever that leads.
pub spec fn is_possible(throw: Throw, tables: [Table]) -> Bool {
  any steps: Int { is_within(steps, throw, tables) }
}

spec fn is_within(steps: Int, throw: Throw, tables: [Table]) -> Bool {
  decreases max(steps, 0)

  if throw.modifier == 0 { return 0 <= throw.id < tables.size }
  steps > 0 and any from: Throw {
    is_within(steps - 1, from, tables) and leads_to(from, throw, tables)
  }
}

// For each table by id, the modifiers of its possible throws.
pub type Modifiers = List<List<Roll>>

pub spec fn are_all(modifiers: Modifiers, tables: [Table]) -> Bool {
  modifiers.size == tables.size and every throw: Throw {
    is_possible(throw, tables) == (modifiers.get(throw.id) is some(own) and own.has(throw.modifier))
  }
}

// Each table's start with 0, and the others follow from the lowest up.
pub fn modifiers_in(tables: [Table]) -> Modifiers {
  claim are_all(result, tables)

  var modifiers: Modifiers = List.filled_by(tables.size, _ => [0])
  if not tables.any(each => each.rows.any(row => has_modifier(row))) { return modifiers }

  ids = names.number(tables)
  found = graph.reachable(list(modifiers), from => successors(from, tables, ids))
  for throw in found.keys().sorted_by(each => each.modifier) {
    if throw.modifier != 0 { modifiers[throw.id].push(throw.modifier) }
  }

  modifiers
}

fn has_modifier(row: Row) -> Bool {
  row.parts.any(piece => piece is :reference(_, modifier) and modifier != 0)
}

// Returns the throws, in the order of their tables.
pub fn list(modifiers: Modifiers) -> List<Throw> {
  var all = List<Throw>()
  for id, own in modifiers {
    for modifier in own { all.push(Throw { id, modifier }) }
  }

  all
}

// Returns the totals that a table can make with any of the modifiers, lowest first. It leaves out
// a modifier that can make too large a total.
pub fn totals(rolled: Table, modifiers: [Roll]) -> List<Span> {
  span.merged(modifiers.filter_map(modifier => rolled.dice.totals.plus(modifier)))
}

// Returns the first line that asks for each throw, among the rows that `all` can reach.
pub fn first_lines(all: [Throw], tables: [Table], ids: Ids) -> Map<Throw, Int> {
  var lines = Map<Throw, Int>()
  for from in all {
    rolled = tables[from.id]
    for row in rolled.rows {
      if not rolled.can_reach(row, from.modifier) { continue }
      for to in targets(row, ids) { lines[to] = min(row.line, lines.get(to) else row.line) }
    }
  }

  lines
}

// Returns the throws that this one can lead to, once for each reference.
pub fn successors(from: Throw, tables: [Table], ids: Ids) -> List<Throw> {
  proved require is_numbering(ids, tables)
  claim every to: Throw { result.has(to) == leads_to(from, to, tables) }

  rolled = tables[from.id]
  var found = List<Throw>()
  for row in rolled.rows {
    if rolled.can_reach(row, from.modifier) { found.append(targets(row, ids)) }
  }

  found
}

// Returns the throws that a row asks for, leaving out any whose table doesn't exist.
pub fn targets(row: Row, ids: Ids) -> List<Throw> {
  row.parts.filter_map(piece => target(piece, ids))
}

fn target(piece: Part, ids: Ids) -> Throw? {
  :reference(name, modifier) = piece else return none
  Throw { id: try ids.get(key(name)), modifier }
}
