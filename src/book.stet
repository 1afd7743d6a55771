// Checks that a file's tables make sense, alone and together.
import ./coverage { has_one_row_each }
import ./loops { Link, Loop, comes_before }
import ./names { Ids, is_called, is_numbering, key }
import ./problems { Problem }
import ./syntax { Part, Row, Table }
import ./throws { Throw }
import ./ways { can_make }

part proofs/book

// Tables that have passed every check. A table's id is its index.
pub type Book { pub readonly tables: List<Table>, pub readonly order: List<Throw>, ids: Ids }
  // Every roll that can be made has exactly one row.
  claim every each in @tables { has_one_row_each(each.rows, each.dice.totals) }
  // No two tables have one name, and every reference names a table.
  claim is_numbering(@ids, @tables)
    and has_distinct_names(@tables)
    and has_known_references(@tables)
  // `order` has every table's plain throw, and each throw comes after all those that it can lead
  // to.
  claim every id in 0..@tables.size { @order.has(Throw { id }) }
  claim every from in @order {
    every to: Throw {
      if leads_to(from, to, @tables, @ids) { comes_before(@order, to, from) }
    }
  }

pub spec fn has_distinct_names(tables: [Table]) -> Bool {
  every id, each in tables {
    every earlier in 0..id { not is_called(tables[earlier], each.name) }
  }
}

// This counts the rows that no roll can reach, too.
pub spec fn has_known_references(tables: [Table]) -> Bool {
  every each in tables {
    every row in each.rows { names_only_tables(row, tables) }
  }
}

pub spec fn names_only_tables(row: Row, tables: [Table]) -> Bool {
  every piece in row.parts {
    if piece is :reference(name) {
      any named in tables { is_called(named, name) }
    }
  }
}

pub fn Book.find(self, name: Str) -> Int? {
  claim if result is some(id) { 0 <= id < @tables.size and is_called(@tables[id], name) }

  claim every id, each in @tables {
    if is_called(each, name) { result == id }
  }

  @ids.get(key(name))
}

// Returns the throw that a reference asks for.
pub fn Book.target(self, name: Str) -> Throw? { Throw { id: try @find(name) } }

// Returns the throws that this one can lead to, once for each reference.
pub fn Book.next_throws(self, from: Throw) -> List<Throw> { successors(from, @tables, @ids) }

// The throw `from` can land on a row that asks for the throw `to`.
spec fn leads_to(from: Throw, to: Throw, tables: [Table], ids: Ids) -> Bool {
  tables.get(from.id) is some(rolled) and any row in rolled.rows {
    rolled.can_reach(row, from.modifier) and any piece in row.parts { target(piece, ids) == to }
  }
}

// Nobody rolls forever: a chain of references can't be longer than the number of throws.
pub proof fn chains_end(book: Book, chain: [Throw]) {
  require every throw in chain { book.order.has(throw) }
  require every at in 1..chain.size { leads_to(chain[at - 1], chain[at], book.tables, book.ids) }
  claim chain.size <= book.order.size

  loops.chains_end(book.order, chain)
}

// Whatever a throw can send the reader to is earlier in the book's order.
pub proof fn references_come_first(book: Book, from: Throw, row: Row) {
  require book.order.has(from),
    0 <= from.id < book.tables.size,
    book.tables[from.id].rows.has(row),
    book.tables[from.id].ways_to(row, from.modifier) > 0
  claim refers_back(book, from, row)
}

pub spec fn refers_back(book: Book, from: Throw, row: Row) -> Bool {
  every piece in row.parts {
    if piece is :reference(name) and book.target(name) is some(to) {
      comes_before(book.order, to, from)
    }
  }
}

// The throw `from` can make this roll, which lands on the row at this line, which asks for `to`.
pub data Step { from: Throw, roll: Int, line: Int, to: Throw }

pub spec fn can_take(step: Step, tables: [Table]) -> Bool {
  tables.get(step.from.id) is some(from)
    and tables.get(step.to.id) is some(to)
    and can_make(from.dice, step.roll - step.from.modifier)
    and any row in from.rows {
      row.line == step.line and row.rolls.has(step.roll) and refers_to(row, to)
    }
}

pub spec fn refers_to(row: Row, to: Table) -> Bool {
  any piece in row.parts { piece is :reference(name) and is_called(to, name) }
}

// A reader can take these steps one after another, and end up at the throw where they began.
pub spec fn is_loop(steps: [Step], tables: [Table]) -> Bool {
  steps.size > 0
    and (every step in steps { can_take(step, tables) })
    and (every at in 1..steps.size { steps[at - 1].to == steps[at].from })
    and steps[steps.size - 1].to == steps[0].from
}

// All that a file of tables has to be. It's in terms of names and rolls, and not of ids or links.
pub spec fn is_sound(tables: [Table]) -> Bool {
  has_distinct_names(tables)
    and has_known_references(tables)
    and (every each in tables { has_one_row_each(each.rows, each.dice.totals) })
    and every steps: List<Step> { not is_loop(steps, tables) }
}

// Fails with all the errors that it finds.
pub fn check(tables: [Table]) -> Book {
  // A file is only accepted if it's sound, and is only rejected if it isn't.
  claim succeeds == is_sound(tables)
  claim if succeeds { result.tables == tables }

  ids = names.number(tables)
  var errors =
    repeated_names(tables, ids) + unknown_references(tables, ids) + coverage_errors(tables)
  all = List.filled_by(tables.size, id => Throw { id })
  order = loops.dependency_order(all, links(all, tables, ids)) catch found {
    for chain in found.loops {
      errors.push(explain_loop(steps_around(chain, tables, ids), tables))
    }

    fail problems.rejection(errors)
  }

  if not errors.is_empty() { fail problems.rejection(errors) }
  checked = Book { tables, order, ids }
  prove every steps: List<Step> { not is_loop(steps, tables) } by { has_no_loop(checked, steps) }
  checked
}

// A row that no roll can reach does no harm, but it's probably a slip.
pub fn warnings(tables: [Table]) -> List<Problem> {
  // There's a warning for each row that the dice have no way to land on, and for no other.
  claim result.map(warning => warning.line) == tables.flat_map(
    each => each.rows.filter(row => each.ways_to(row, 0) <= 0).map(row => row.line)
  )

  tables.flat_map(each => {
    message =
      "no roll can reach this row: table \"{each.name}\" only has {each.dice.totals.describe()}"
    each.rows
      .filter(row => not each.can_reach(row, 0))
      .map(row => Problem { line: row.line, message })
  })
}

fn repeated_names(tables: [Table], ids: Ids) -> List<Problem> {
  proved require is_numbering(ids, tables)
  claim result.is_empty() == has_distinct_names(tables)

  var errors = List<Problem>()
  for id, each in tables {
    first = ids[key(each.name)]
    if first == id { continue }
    message = "table \"{each.name}\" is already defined on line {tables[first].line}"
    errors.push(Problem { line: each.line, message })
  }

  errors
}

fn unknown_references(tables: [Table], ids: Ids) -> List<Problem> {
  proved require is_numbering(ids, tables)
  claim result.is_empty() == has_known_references(tables)

  var errors = List<Problem>()
  for id, each in tables {
    invariant errors.is_empty() == every done in tables[..id] {
      every row in done.rows { names_only_tables(row, tables) }
    }

    spec before_table = errors.size
    for at, row in each.rows {
      invariant (errors.size == before_table)
        == every done in each.rows[..at] { names_only_tables(done, tables) }

      for piece in row.parts {
        if piece is :reference(name) and not ids.has(key(name)) {
          message = "table \"{each.name}\" refers to \"{name}\", but there's no such table"
          errors.push(Problem { line: row.line, message })
        }
      }
    }
  }

  errors
}

fn coverage_errors(tables: [Table]) -> List<Problem> {
  claim result.is_empty() == every each in tables { has_one_row_each(each.rows, each.dice.totals) }

  var errors = List<Problem>()
  for each in tables {
    errors.append(
      coverage.faults(each.rows, each.dice.totals).map(fault => explain_fault(fault, each))
    )
  }

  errors
}

fn explain_fault(fault: coverage.Fault, faulty: Table) -> Problem {
  proved require coverage.is_real(fault, faulty.rows, faulty.dice.totals)

  rolls = fault.rolls().describe()
  match fault {
    :no_row(_) => Problem {
      line: faulty.line,
      message: "table \"{faulty.name}\" has no row for {rolls}",
    }
    :two_rows(clash) => {
      (a, b) = clash.lines
      lines = "lines {min(a, b)} and {max(a, b)}"
      Problem {
        line: max(a, b),
        message: "table \"{faulty.name}\" has two rows for {rolls}, on {lines}",
      }
    }
  }
}

// Returns none for a text, or for a reference to a table that doesn't exist.
fn target(piece: Part, ids: Ids) -> Throw? {
  :reference(name) = piece else return none
  Throw { id: try ids.get(key(name)) }
}

fn targets(row: Row, ids: Ids) -> List<Throw> {
  claim every to: Throw {
    result.has(to) == any piece in row.parts { target(piece, ids) == to }
  }

  row.parts.filter_map(piece => target(piece, ids))
}

fn successors(from: Throw, tables: [Table], ids: Ids) -> List<Throw> {
  claim every to: Throw { result.has(to) == leads_to(from, to, tables, ids) }

  rolled = tables[from.id]
  rolled.rows.filter(row => rolled.can_reach(row, from.modifier)).flat_map(row => targets(row, ids))
}

fn links(all: [Throw], tables: [Table], ids: Ids) -> List<Link> {
  claim every from in all {
    every to: Throw {
      if leads_to(from, to, tables, ids) { result.has((from, to)) }
    }
  }

  var found = List<Link>()
  for at, from in all {
    invariant every done in all[..at] {
      every to: Throw {
        if leads_to(done, to, tables, ids) { found.has((done, to)) }
      }
    }

    found.append(successors(from, tables, ids).map(to => (from, to)))
  }

  found
}

// The graph library doesn't prove that what it finds is a loop, so each step is looked up here.
fn steps_around(chain: Loop, tables: [Table], ids: Ids) -> List<Step> {
  proved require is_numbering(ids, tables)
  claim is_loop(result, tables)

  var steps = List<Step>()
  for at, from in chain {
    invariant steps.size == at
    invariant every done, step in steps {
      can_take(step, tables)
        and step.from == chain[done]
        and step.to == chain[if done + 1 < chain.size { done + 1 } else { 0 }]
    }

    to = chain.get(at + 1) else chain[0]
    steps.push(find_step(from, to, tables, ids) else panic("each step of a loop is a link"))
  }

  steps
}

// Chooses the first row that leads there, and the lowest roll that lands on it.
fn find_step(from: Throw, to: Throw, tables: [Table], ids: Ids) -> Step? {
  proved require is_numbering(ids, tables)
  claim if result is some(step) {
    step.from == from and step.to == to and can_take(step, tables)
  }

  rolled = tables[from.id]
  row = try rolled.rows.first_where(
    row => rolled.can_reach(row, from.modifier) and targets(row, ids).has(to)
  )
  proof ways.totals_can_be_made(rolled.dice)
  Step {
    from,
    roll: max(row.rolls.low, rolled.dice.totals.low + from.modifier),
    line: row.line,
    to,
  }
}

// Shows the loop, and then the rolls that would take a reader around it.
fn explain_loop(steps: [Step], tables: [Table]) -> Problem {
  proved require is_loop(steps, tables)

  first = tables[steps[0].from.id]
  var names = "", rolls = ""
  for step in steps {
    (from, to) = (tables[step.from.id].name, tables[step.to.id].name)
    names.add("\"{from}\" -> ")
    rolls.add("\n  line {step.line}: roll {step.roll} on \"{from}\" leads to \"{to}\"")
  }

  Problem {
    line: first.line,
    message: "references can loop forever: {names}\"{first.name}\"{rolls}",
  }
}
