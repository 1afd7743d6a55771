// Checks that a file's tables make sense, alone and together.
import unicode
import ./coverage { has_one_row_each }
import ./problems { Problem, reject_if_any }
import ./syntax { Table }

// Tables that have passed every check. A table's id is its index.
pub type Book { pub readonly tables: List<Table>, ids: Ids }
  // Every roll that can be made has exactly one row.
  claim every each in @tables { has_one_row_each(each.rows, each.dice.totals) }

// The tables' ids, by the keys of their names.
type Ids = Map<Text, Int>

fn key(name: Str) -> Text { unicode.name_key(syntax.tidy(name)) }

pub fn Book.find(self, name: Str) -> Int? { @ids.get(key(name)) }

// Fails with all the errors that it finds.
pub fn check(tables: [Table]) -> Book {
  claim if succeeds { result.tables == tables }

  ids = number(tables)
  errors = repeated_names(tables, ids) + unknown_references(tables, ids) + coverage_errors(tables)
  reject_if_any(errors)
  Book { tables, ids }
}

// A row that no roll can reach does no harm, but it's probably a slip.
pub fn warnings(tables: [Table]) -> List<Problem> {
  tables.flat_map(each => {
    message =
      "no roll can reach this row: table \"{each.name}\" only has {each.dice.totals.describe()}"
    each.rows.filter(row => not each.can_reach(row)).map(row => Problem { line: row.line, message })
  })
}

// If a name is used twice, it goes to the first table.
fn number(tables: [Table]) -> Ids {
  var ids = Ids()
  for id, each in tables { _ = ids.get_or_insert(key(each.name), id) }
  ids
}

fn repeated_names(tables: [Table], ids: Ids) -> List<Problem> {
  var errors = List<Problem>()
  for id, each in tables {
    first = ids[key(each.name)]
    if first == id { continue }
    message = "table \"{each.name}\" is already defined on line {tables[first].line}"
    errors.push(Problem { line: each.line, message })
  }

  errors
}

fn unknown_references(tables: [Table], ids: Ids) -> List<Problem> {
  var errors = List<Problem>()
  for each in tables {
    for row in each.rows {
      for piece in row.parts {
        if piece is :reference(name) and not ids.has(key(name)) {
          message = "table \"{each.name}\" refers to \"{name}\", but there's no such table"
          errors.push(Problem { line: row.line, message })
        }
      }
    }
  }

  errors
}

fn coverage_errors(tables: [Table]) -> List<Problem> {
  claim result.is_empty() == every each in tables { has_one_row_each(each.rows, each.dice.totals) }

  var errors = List<Problem>()
  for each in tables {
    errors.append(coverage.faults(each.rows, each.dice.totals).map(fault => explain(fault, each)))
  }

  errors
}

fn explain(fault: coverage.Fault, faulty: Table) -> Problem {
  rolls = fault.rolls().describe()
  match fault {
    :no_row(_) => Problem {
      line: faulty.line,
      message: "table \"{faulty.name}\" has no row for {rolls}",
    }
    :two_rows(clash) => {
      (a, b) = clash.lines
      lines = "lines {min(a, b)} and {max(a, b)}"
      Problem {
        line: max(a, b),
        message: "table \"{faulty.name}\" has two rows for {rolls}, on {lines}",
      }
    }
  }
}
