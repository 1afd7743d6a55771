// A throw is a roll of a table's dice, with a modifier that's added to their total. Each throw of a
// table has its own chances, and can reach its own rows.
import ./names { Ids, id_of, is_numbering, key }
import ./repeats
import ./span { Roll, Span }
import ./syntax { Row, Table }

part proofs/throws

// `id` is the table's. With no modifier, the throw is plain.
pub data Throw { id: Int, modifier: Roll = 0 }

// Returns the throw in the words of a message: `"gem"` or `"gem" at +2`.
pub fn Throw.describe(self, tables: [Table]) -> Text { "\"{tables[@id].name}\"{@at_modifier()}" }

// Returns " at +2", or nothing for a plain throw.
pub fn Throw.at_modifier(self) -> Text {
  if @modifier == 0 { "" } else if @modifier > 0 { " at +{@modifier}" } else { " at {@modifier}" }
}

// The throw `from` can make this roll, which lands on the row at this line, which asks for `to`.
pub data Hop { from: Throw, roll: Int, line: Int, to: Throw }

pub spec fn asks_for(row: Row, to: Throw, tables: [Table]) -> Bool {
  any piece in row.parts {
    piece is :reference(name, modifier) and id_of(name, tables) == to.id and modifier == to.modifier
  }
}

// The throw `from` can land on a row that asks for the throw `to`.
pub spec fn leads_to(from: Throw, to: Throw, tables: [Table]) -> Bool {
  tables.get(from.id) is some(rolled) and any row in rolled.rows {
    rolled.can_reach(row, from.modifier) and asks_for(row, to, tables)
  }
}

// A reader can start with a plain throw of any table, and go wherever that leads.
pub spec fn is_possible(throw: Throw, tables: [Table]) -> Bool {
  claim if throw.modifier == 0 { result == (0 <= throw.id < tables.size) } by {
    prove is_within(Depth { steps: 0 }.steps, throw, tables) == (0 <= throw.id < tables.size)
  }

  any depth: Depth { is_within(depth.steps, throw, tables) }
}

spec data Depth { steps: Int }

// The throw is plain, or a reader can come to it from a plain one in at most this many steps.
spec fn is_within(steps: Int, throw: Throw, tables: [Table]) -> Bool {
  decreases max(steps, 0)

  if throw.modifier == 0 { return 0 <= throw.id < tables.size }
  steps > 0 and any from: Throw {
    is_within(steps - 1, from, tables) and leads_to(from, throw, tables)
  }
}

// For each table by id, the modifiers of its possible throws.
pub type Modifiers = List<List<Roll>>

pub spec fn is_among(throw: Throw, modifiers: Modifiers) -> Bool {
  modifiers.get(throw.id) is some(own) and own.has(throw.modifier)
}

pub spec fn are_all(modifiers: Modifiers, tables: [Table]) -> Bool {
  modifiers.size == tables.size
    and every throw: Throw { is_possible(throw, tables) == is_among(throw, modifiers) }
}

// A table's modifiers start with 0, and the others follow from the lowest up.
pub fn modifiers_in(tables: [Table]) -> Modifiers {
  claim are_all(result, tables)

  var modifiers: Modifiers = List.filled_by(tables.size, _ => [0])
  modified = modified_throws(tables).sorted_by(each => each.modifier)
  for at, next in modified {
    invariant every throw: Throw {
      is_among(throw, modifiers)
        == ((throw.modifier == 0 and 0 <= throw.id < tables.size) or modified[..at].has(throw))
    }

    modifiers[next.id].push(next.modifier)
  }

  modifiers
}

fn modified_throws(tables: [Table]) -> List<Throw> {
  claim every throw: Throw {
    result.has(throw) == (throw.modifier != 0 and is_possible(throw, tables))
  }

  if not tables.any(each => each.rows.any(row => has_modifier(row))) { return [] }
  ids = names.number(tables)
  var found = Set.of(List.filled_by(tables.size, id => Throw { id })), done = 0
  while done < found.size {
    invariant 0 <= done <= found.size
    invariant every id in 0..tables.size { found.has(Throw { id }) }
    invariant every throw in found { is_possible(throw, tables) }
    invariant every at in 0..done {
      every to: Throw {
        if leads_to(found.keys()[at], to, tables) { found.has(to) }
      }
    }

    from = found.key_at(done)
    next = successors(from, tables, ids)
    prove every to in next { is_possible(to, tables) } by { leads_on(from, to, tables) }
    spec before = found.keys()
    for to in next {
      invariant found.size >= before.size
        and every at in 0..before.size { found.keys()[at] == before[at] }

      found.add(to)
    }

    done += 1
  }

  proof has_all_possible(found.keys(), tables)
  found.keys().filter(throw => throw.modifier != 0)
}

fn has_modifier(row: Row) -> Bool {
  row.parts.any(piece => piece is :reference(_, modifier) and modifier != 0)
}

// Returns the throws, in the order of their tables.
pub fn list(modifiers: Modifiers) -> List<Throw> {
  claim every throw: Throw { result.has(throw) == is_among(throw, modifiers) }

  var all = List<Throw>()
  for id, own in modifiers { all.append(own.map(modifier => Throw { id, modifier })) }

  all
}

// Returns the totals that a table can make with any of the modifiers, lowest first. It leaves out
// a modifier that can make too large a total.
pub fn totals(rolled: Table, modifiers: [Roll]) -> List<Span> {
  claim every roll: Int {
    span.has_roll(result, roll) == is_total(roll, rolled, modifiers)
  }

  span.merged(modifiers.filter_map(modifier => rolled.dice.totals.plus(modifier)))
}

pub spec fn is_total(roll: Int, rolled: Table, modifiers: [Roll]) -> Bool {
  any modifier in modifiers {
    rolled.dice.totals.plus(modifier) is some(own) and own.has(roll)
  }
}

// Returns the first line that asks for each throw, among the rows that `all` can reach.
pub fn first_lines(all: [Throw], tables: [Table], ids: Ids) -> Map<Throw, Int> {
  var lines = Map<Throw, Int>()
  for from in all {
    rolled = tables[from.id]
    for row in rolled.rows {
      if not rolled.can_reach(row, from.modifier) { continue }
      for to in targets(row, ids) { lines[to] = min(row.line, lines.get(to) else row.line) }
    }
  }

  lines
}

// Returns the throws that this one can lead to, some of them more than once.
pub fn successors(from: Throw, tables: [Table], ids: Ids) -> List<Throw> {
  proved require is_numbering(ids, tables)
  claim every to: Throw { result.has(to) == leads_to(from, to, tables) }

  rolled = tables[from.id]
  var found = List<Throw>()
  for at, row in rolled.rows {
    invariant every to: Throw {
      found.has(to) == any done in rolled.rows[..at] {
        rolled.can_reach(done, from.modifier) and asks_for(done, to, tables)
      }
    }

    proof targets_are_asked_for(row, tables, ids)
    if not rolled.can_reach(row, from.modifier) { continue }

    // A copy leads nowhere new. Other repeats are only looked for once the file has been accepted.
    is_done = repeats.copies_row_above(rolled.rows, at)
      and rolled.can_reach(rolled.rows[at - 1], from.modifier)
    if not is_done { found.append(targets(row, ids)) }
  }

  found
}

// Returns the throws that a row asks for, leaving out any whose table doesn't exist.
pub fn targets(row: Row, ids: Ids) -> List<Throw> {
  claim every to: Throw {
    result.has(to) == any piece in row.parts {
      piece is :reference(name, modifier) and target(name, modifier, ids) == to
    }
  }

  row.parts.filter_map(piece => {
    :reference(name, modifier) = piece else return none
    target(name, modifier, ids)
  })
}

// Returns the throw that a reference asks for, if its table exists.
pub fn target(name: Str, modifier: Roll, ids: Ids) -> Throw? {
  Throw { id: try ids.get(key(name)), modifier }
}
