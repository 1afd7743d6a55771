// Finds the errors in a file's names and rolls. Its loops are found by loops.stet.
import ./coverage { faults_with, is_covered_with }
import ./messages
import ./names { Ids, is_numbering, key }
import ./problems { Problem }
import ./soundness { has_distinct_names, has_known_references, names_only_tables }
import ./span { Roll, Span }
import ./syntax { Table }
import ./throws { Modifiers, Throw }

pub fn repeated_names(tables: [Table], ids: Ids) -> List<Problem> {
  proved require is_numbering(ids, tables)
  claim result.is_empty() == has_distinct_names(tables)

  var errors = List<Problem>()
  for id, each in tables {
    first = ids[key(each.name)]
    if first == id { continue }
    errors.push(messages.repeated_name(each, tables[first]))
  }

  errors
}

pub fn unknown_references(tables: [Table], ids: Ids) -> List<Problem> {
  proved require is_numbering(ids, tables)
  claim result.is_empty() == has_known_references(tables)

  var errors = List<Problem>()
  for id, each in tables {
    invariant errors.is_empty() == every done in tables[..id] {
      every row in done.rows { names_only_tables(row, tables) }
    }

    spec before_table = errors.size
    for at, row in each.rows {
      invariant (errors.size == before_table)
        == every done in each.rows[..at] { names_only_tables(done, tables) }

      for piece in row.parts {
        if piece is :reference(name, _) and not ids.has(key(name)) {
          errors.push(messages.unknown_reference(name, row, each))
        }
      }
    }
  }

  errors
}

// A reference's modifier can't take a total past 18 digits, just as a heading's can't.
pub fn large_totals(all: [Throw], tables: [Table], ids: Ids) -> List<Problem> {
  claim result.is_empty() == every throw in all {
    tables[throw.id].dice.totals.plus(throw.modifier) is not none
  }

  large = all.filter(throw => tables[throw.id].dice.totals.plus(throw.modifier) is none)
  if large.is_empty() { return [] }
  lines = throws.first_lines(all, tables, ids)
  large.map(throw => messages.large_total(throw, lines[throw], tables))
}

pub fn bad_rolls(tables: [Table], modifiers: Modifiers, ids: Ids) -> List<Problem> {
  claim result.is_empty() == every id, each in tables { is_covered_with(each, modifiers[id]) }

  var errors = List<Problem>(), lines = Map<Throw, Int>()
  for id, each in tables {
    faults = faults_with(each, modifiers[id])
    if not faults.is_empty() and modifiers[id].size > 1 and lines.is_empty() {
      lines = throws.first_lines(throws.list(modifiers), tables, ids)
    }

    errors.append(faults.map(fault => {
      error = messages.bad_rolls(fault, each, modifiers[id])
      (roll, modifier) = modified_roll(fault.rolls(), each, modifiers[id]) else return error
      throw = Throw { id, modifier }
      cause = "line {lines[throw]}: {throw.describe(tables)} can roll {roll}"
      Problem { ..error, message: "{error.message}\n  {cause}" }
    }))
  }

  errors
}

// Returns one of the rolls that takes a modifier to make, and a modifier that can make it. It's
// none if a plain throw can make them all.
fn modified_roll(rolls: Span, rolled: Table, modifiers: [Roll]) -> (Int, Roll)? {
  plain = rolled.dice.totals
  roll = if plain.low <= rolls.low <= plain.high { plain.high + 1 } else { rolls.low }
  if roll > rolls.high { return none }
  (roll, try modifiers.first_where(modifier => plain.low <= roll - modifier <= plain.high))
}
