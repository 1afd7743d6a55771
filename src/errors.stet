// Finds the errors in a file's names and rolls. Its loops are found by loops.stet.
import ./coverage { faults_with, is_covered_with }
import ./messages { BadRolls, Cause }
import ./names { Ids, is_numbering, key }
import ./problems { Problem }
import ./soundness { has_distinct_names, has_known_references, names_only_tables }
import ./span { Roll, Span }
import ./syntax { Table }
import ./throws { Modifiers, Throw }

pub fn repeated_names(tables: [Table], ids: Ids) -> List<Problem> {
  proved require is_numbering(ids, tables)
  claim result.is_empty() == has_distinct_names(tables)

  var errors = List<Problem>()
  for id, each in tables {
    first = ids[key(each.name)]
    if first == id { continue }
    errors.push(messages.repeated_name(each, tables[first]))
  }

  errors
}

pub fn unknown_references(tables: [Table], ids: Ids) -> List<Problem> {
  proved require is_numbering(ids, tables)
  claim result.is_empty() == has_known_references(tables)

  var errors = List<Problem>()
  for id, each in tables {
    invariant errors.is_empty() == every done in tables[..id] {
      every row in done.rows { names_only_tables(row, tables) }
    }

    spec before_table = errors.size
    for at, row in each.rows {
      invariant (errors.size == before_table)
        == every done in each.rows[..at] { names_only_tables(done, tables) }

      for piece in row.parts {
        if piece is :reference(name, _) and not ids.has(key(name)) {
          errors.push(messages.unknown_reference(name, row, each))
        }
      }
    }
  }

  errors
}

// A reference's modifier can't take a total past 18 digits, just as a heading's can't.
pub fn large_totals(all: [Throw], tables: [Table], ids: Ids) -> List<Problem> {
  claim result.is_empty() == every throw in all {
    tables[throw.id].dice.totals.plus(throw.modifier) is not none
  }

  large = all.filter(throw => tables[throw.id].dice.totals.plus(throw.modifier) is none)
  if large.is_empty() { return [] }
  lines = throws.first_lines(all, tables, ids)
  large.map(throw => messages.large_total(throw, lines[throw], tables))
}

pub fn bad_rolls(all: [Throw], modifiers: Modifiers, tables: [Table], ids: Ids) -> List<Problem> {
  claim result.is_empty() == every id, each in tables { is_covered_with(each, modifiers[id]) }

  var found = List<BadRolls>()
  for id, each in tables {
    invariant found.is_empty()
      == every done in 0..id { is_covered_with(tables[done], modifiers[done]) }

    found.append(faults_with(each, modifiers[id]).map(fault => {
      BadRolls { id, fault, cause: cause_of(fault.rolls(), each, modifiers[id]) }
    }))
  }

  // Finding the lines goes through the rows of every throw, and only a cause is shown with one.
  has_cause = found.any(bad => bad.cause is not none)
  lines = if has_cause { throws.first_lines(all, tables, ids) } else { Map<Throw, Int>() }
  found.map(bad => messages.bad_rolls(bad, lines, tables, modifiers))
}

// Returns none if a plain throw can make all the rolls.
fn cause_of(rolls: Span, rolled: Table, modifiers: [Roll]) -> Cause? {
  plain = rolled.dice.totals
  roll = if plain.low <= rolls.low <= plain.high { plain.high + 1 } else { rolls.low }
  if roll > rolls.high { return none }
  Cause {
    roll,
    modifier: try modifiers.first_where(each => plain.low <= roll - each <= plain.high),
  }
}
