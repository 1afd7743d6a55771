// Checks that a file's tables make sense, alone and together.
import big { Nat }
import ./coverage { faults_with, is_covered_with, is_real_with }
import ./dice
import ./loops { Link, Loop, comes_before }
import ./names { Ids, is_called, is_numbering, key }
import ./problems { Problem }
import ./repeats { Originals, are_originals }
import ./soundness {
  can_take, has_distinct_names, has_known_references, is_covered, is_loop, is_sound,
  names_only_tables,
}
import ./syntax { Row, Table }
import ./throws {
  Hop, Modifiers, Throw, are_all, asks_for, is_possible, leads_to, successors, targets,
}
import ./span { Roll, Span }
import ./ways

part proofs/book

// Tables that have passed every check. A table's id is its index.
pub type Book {
  pub readonly tables: List<Table>,
  pub readonly order: List<Throw>,
  pub readonly originals: List<Originals>,
  ids: Ids,
}
  // Every roll that can be made has exactly one row.
  claim every throw in @order { is_covered(throw, @tables) }
  // No two tables have one name, and every reference names a table.
  claim is_numbering(@ids, @tables)
    and has_distinct_names(@tables)
    and has_known_references(@tables)
  // `order` has the throws that a reader can make, and each comes after all those that it can lead
  // to.
  claim every throw: Throw { @order.has(throw) == is_possible(throw, @tables) }
  claim every from in @order {
    every to: Throw {
      if leads_to(from, to, @tables) { comes_before(@order, to, from) }
    }
  }
  // Each row reads the same as its original.
  claim @originals.size == @tables.size
    and every id, each in @tables { are_originals(@originals[id], each.rows) }

pub fn Book.find(self, name: Str) -> Int? {
  claim if result is some(id) { 0 <= id < @tables.size and is_called(@tables[id], name) }

  claim every id, each in @tables {
    if is_called(each, name) { result == id }
  }

  @ids.get(key(name))
}

// Returns the throw that a reference asks for.
pub fn Book.target(self, name: Str, modifier: Roll) -> Throw? {
  Throw { id: try @find(name), modifier }
}

// Returns the positions of the rows that a throw has to read, with one for any that repeat.
pub fn Book.rows_to_read(self, throw: Throw) -> List<Int> {
  repeats.reached(@tables[throw.id], @originals[throw.id], throw.modifier)
}

// Returns the same positions, each with the number of ways to land on it or on a repeat of it.
pub fn Book.ways_to_rows(self, throw: Throw) -> Map<Int, Nat> {
  repeats.ways_to(@tables[throw.id], @originals[throw.id], throw.modifier)
}

// Returns the throws that this one can lead to, once for each reference in those rows.
pub fn Book.next_throws(self, from: Throw) -> List<Throw> {
  @rows_to_read(from).flat_map(at => targets(@tables[from.id].rows[at], @ids))
}

// Nobody rolls forever: a chain of references can't be longer than the number of throws.
pub proof fn chains_end(book: Book, chain: [Throw]) {
  require every throw in chain { book.order.has(throw) }
  require every at in 1..chain.size { leads_to(chain[at - 1], chain[at], book.tables) }
  claim chain.size <= book.order.size

  loops.chains_end(book.order, chain)
}

// Whatever a throw can send the reader to is earlier in the book's order.
pub proof fn references_come_first(book: Book, from: Throw, row: Row) {
  require book.order.has(from),
    0 <= from.id < book.tables.size,
    book.tables[from.id].rows.has(row),
    book.tables[from.id].ways_to(row, from.modifier) > 0
  claim refers_back(book, from, row)

  // A step that names the throw spares the prover a long search.
  names.finds_the_first(book.ids, book.tables)
  prove every piece in row.parts {
    if piece is :reference(name, modifier) and book.target(name, modifier) is some(to) {
      asks_for(row, to, book.tables) and leads_to(from, to, book.tables)
    }
  }
}

pub spec fn refers_back(book: Book, from: Throw, row: Row) -> Bool {
  every piece in row.parts {
    if piece is :reference(name, modifier) and book.target(name, modifier) is some(to) {
      comes_before(book.order, to, from)
    }
  }
}

// Fails with all the errors that it finds.
pub fn check(take tables: List<Table>) -> Book {
  // A file is only accepted if it's sound, and is only rejected if it isn't.
  claim succeeds == is_sound(old tables)
  claim if succeeds { result.tables == old tables }

  ids = names.number(tables)
  modifiers = throws.modifiers_in(tables)
  all = throws.list(modifiers)
  proof coverage_has_two_parts(all, modifiers, tables)
  var errors = repeated_names(tables, ids)
    + unknown_references(tables, ids)
    + large_totals(all, tables, ids)
    + coverage_errors(tables, modifiers, ids)
  order = loops.dependency_order(all, loops.links_from(all, tables, ids)) catch found {
    for chain in found.loops {
      errors.push(explain_loop(loops.hops_around(chain, tables, ids), tables))
    }

    fail problems.rejection(errors)
  }

  if not errors.is_empty() { fail problems.rejection(errors) }
  originals = tables.map(each => repeats.originals_of(each.rows))
  checked = Book { tables, order, originals, ids }
  prove every hops: List<Hop> { not is_loop(hops, checked.tables) } by {
    has_no_loop(checked, hops)
  }

  checked
}

fn repeated_names(tables: [Table], ids: Ids) -> List<Problem> {
  proved require is_numbering(ids, tables)
  claim result.is_empty() == has_distinct_names(tables)

  var errors = List<Problem>()
  for id, each in tables {
    first = ids[key(each.name)]
    if first == id { continue }
    message = "table \"{each.name}\" is already defined on line {tables[first].line}"
    errors.push(Problem { line: each.line, message })
  }

  errors
}

fn unknown_references(tables: [Table], ids: Ids) -> List<Problem> {
  proved require is_numbering(ids, tables)
  claim result.is_empty() == has_known_references(tables)

  var errors = List<Problem>()
  for id, each in tables {
    invariant errors.is_empty() == every done in tables[..id] {
      every row in done.rows { names_only_tables(row, tables) }
    }

    spec before_table = errors.size
    for at, row in each.rows {
      invariant (errors.size == before_table)
        == every done in each.rows[..at] { names_only_tables(done, tables) }

      for piece in row.parts {
        if piece is :reference(name, _) and not ids.has(key(name)) {
          message = "table \"{each.name}\" refers to \"{name}\", but there's no such table"
          errors.push(Problem { line: row.line, message })
        }
      }
    }
  }

  errors
}

// A reference's modifier can't take a total past 18 digits, just as a heading's can't.
fn large_totals(all: [Throw], tables: [Table], ids: Ids) -> List<Problem> {
  claim result.is_empty() == every throw in all {
    tables[throw.id].dice.totals.plus(throw.modifier) is not none
  }

  large = all.filter(throw => tables[throw.id].dice.totals.plus(throw.modifier) is none)
  if large.is_empty() { return [] }
  lines = throws.first_lines(all, tables, ids)
  large.map(throw => Problem {
    line: lines[throw],
    message: "table {throw.describe(tables)}: {dice.Error.too_large.message}",
  })
}

fn coverage_errors(tables: [Table], modifiers: Modifiers, ids: Ids) -> List<Problem> {
  claim result.is_empty() == every id, each in tables { is_covered_with(each, modifiers[id]) }

  var errors = List<Problem>(), lines = Map<Throw, Int>()
  for id, each in tables {
    faults = faults_with(each, modifiers[id])
    if not faults.is_empty() and modifiers[id].size > 1 and lines.is_empty() {
      lines = throws.first_lines(throws.list(modifiers), tables, ids)
    }

    errors.append(faults.map(fault => {
      error = explain_fault(fault, each, modifiers[id])
      (roll, modifier) = modified_roll(fault.rolls(), each, modifiers[id]) else return error
      throw = Throw { id, modifier }
      cause = "line {lines[throw]}: {throw.describe(tables)} can roll {roll}"
      Problem { ..error, message: "{error.message}\n  {cause}" }
    }))
  }

  errors
}

// Returns one of the rolls that takes a modifier to make, and a modifier that can make it. It's
// none if a plain throw can make them all.
fn modified_roll(rolls: Span, rolled: Table, modifiers: [Roll]) -> (Int, Roll)? {
  plain = rolled.dice.totals
  roll = if plain.low <= rolls.low <= plain.high { plain.high + 1 } else { rolls.low }
  if roll > rolls.high { return none }
  (roll, try modifiers.first_where(modifier => plain.low <= roll - modifier <= plain.high))
}

fn explain_fault(fault: coverage.Fault, faulty: Table, modifiers: [Roll]) -> Problem {
  proved require is_real_with(fault, faulty, modifiers)

  rolls = fault.rolls().describe()
  match fault {
    :no_row(_) => Problem {
      line: faulty.line,
      message: "table \"{faulty.name}\" has no row for {rolls}",
    }
    :two_rows(clash) => {
      (a, b) = clash.lines
      lines = "lines {min(a, b)} and {max(a, b)}"
      Problem {
        line: max(a, b),
        message: "table \"{faulty.name}\" has two rows for {rolls}, on {lines}",
      }
    }
  }
}

// Shows the loop, and then the rolls that would take a reader around it.
fn explain_loop(hops: [Hop], tables: [Table]) -> Problem {
  proved require is_loop(hops, tables)

  first = hops[0].from
  var names = "", rolls = ""
  for hop in hops {
    (from, to) = (hop.from.describe(tables), hop.to.describe(tables))
    names.add("{from} -> ")
    rolls.add("\n  line {hop.line}: roll {hop.roll} on {from} leads to {to}")
  }

  Problem {
    line: tables[first.id].line,
    message: "references can loop forever: {names}{first.describe(tables)}{rolls}",
  }
}
