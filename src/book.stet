// A Book is a file's tables, once they're known to be sound. Only `check` can make one.
import ./coverage { is_covered_with }
import ./errors
import ./loops { comes_before }
import ./messages
import ./names { Ids, is_called, is_numbering, key }
import ./problems
import ./repeats { Originals, RowWays, are_originals }
import ./soundness {
  can_take, has_distinct_names, has_known_references, has_table, is_covered, is_loop, is_sound,
}
import ./span { Roll }
import ./syntax { Row, Table }
import ./throws { Hop, Modifiers, Throw, are_all, asks_for, is_possible, leads_to }
import ./ways

part proofs/book

// Tables that have passed every check. A table's id is its index.
pub type Book {
  pub readonly tables: List<Table>,
  pub readonly order: List<Throw>,
  pub readonly originals: List<Originals>,
  ids: Ids,
}
  // Every roll that can be made has exactly one row.
  claim every throw in @order { is_covered(throw, @tables) }
  // No two tables have one name, and every reference names a table.
  claim is_numbering(@ids, @tables)
    and has_distinct_names(@tables)
    and has_known_references(@tables)
  // `order` has the throws that a reader can make, and each comes after all those that it can lead
  // to.
  claim every throw: Throw { @order.has(throw) == is_possible(throw, @tables) }
  claim every from in @order {
    every to: Throw {
      if leads_to(from, to, @tables) { comes_before(@order, to, from) }
    }
  }
  // Each row reads the same as its original.
  claim @originals.size == @tables.size
    and every id, each in @tables { are_originals(@originals[id], each.rows) }

pub fn Book.find(self, name: Str) -> Int? {
  claim if result is some(id) { 0 <= id < @tables.size and is_called(@tables[id], name) }

  claim every id, each in @tables {
    if is_called(each, name) { result == id }
  }

  @ids.get(key(name))
}

// Returns the throw that one of the book's references asks for.
pub fn Book.target(self, name: Str, modifier: Roll) -> Throw {
  proved require has_table(name, @tables)

  found = throws.target(name, modifier, @ids)
  prove found is not none  // So the `never` can't be reached.
  found else never
}

// Returns a throw for each of the row's references.
pub fn Book.targets(self, row: Row) -> List<Throw> { throws.targets(row, @ids) }

// Returns the positions of the rows that a throw has to read, with one for any that repeat.
pub fn Book.rows_to_read(self, throw: Throw) -> List<Int> {
  repeats.reached(@tables[throw.id], @originals[throw.id], throw.modifier)
}

// Returns the same positions, each with the number of ways to land on it or on a repeat of it.
pub fn Book.ways_by_row(self, throw: Throw) -> RowWays {
  repeats.ways_by_row(@tables[throw.id], @originals[throw.id], throw.modifier)
}

// Returns the throws that this one can lead to, once for each reference in those rows.
pub fn Book.next_throws(self, from: Throw) -> List<Throw> {
  @rows_to_read(from).flat_map(at => @targets(@tables[from.id].rows[at]))
}

// Nobody rolls forever: a chain of references can't be longer than the number of throws.
pub proof fn chains_end(book: Book, chain: [Throw]) {
  require every throw in chain { book.order.has(throw) }
  require every at in 1..chain.size { leads_to(chain[at - 1], chain[at], book.tables) }
  claim chain.size <= book.order.size

  loops.chains_end(book.order, chain)
}

// Whatever a throw can send the reader to is earlier in the book's order.
pub proof fn references_come_first(book: Book, from: Throw, row: Row) {
  require book.order.has(from),
    0 <= from.id < book.tables.size,
    book.tables[from.id].rows.has(row),
    book.tables[from.id].ways_to(row, from.modifier) > 0
  claim refers_back(book, from, row)

  names.finds_the_first(book.ids, book.tables)

  // A step that names the throw spares the prover a long search.
  prove every piece in row.parts {
    if piece is :reference(name, modifier) and book.find(name) is some(id) {
      to = Throw { id, modifier }
      asks_for(row, to, book.tables) and leads_to(from, to, book.tables)
    }
  }
}

pub spec fn refers_back(book: Book, from: Throw, row: Row) -> Bool {
  every piece in row.parts {
    if piece is :reference(name, modifier) and book.find(name) is some(id) {
      comes_before(book.order, Throw { id, modifier }, from)
    }
  }
}

// Fails with all the errors that it finds.
pub fn check(take tables: List<Table>) -> Book {
  // A file is only accepted if it's sound, and is only rejected if it isn't.
  claim succeeds == is_sound(old tables)
  claim if succeeds { result.tables == old tables }

  ids = names.number(tables)
  modifiers = throws.modifiers_in(tables)
  all = throws.list(modifiers)
  proof coverage_has_two_parts(all, modifiers, tables)
  var found = errors.repeated_names(tables, ids)
    + errors.unknown_references(tables, ids)
    + errors.large_totals(all, tables, ids)
    + errors.bad_rolls(all, modifiers, tables, ids)
  order = loops.dependency_order(all, loops.links_from(all, tables, ids)) catch e {
    for chain in e.loops {
      found.push(messages.endless_loop(loops.hops_around(chain, tables, ids), tables))
    }

    fail problems.rejection(found)
  }

  if not found.is_empty() { fail problems.rejection(found) }
  originals = tables.map(each => repeats.originals_of(each.rows))
  checked = Book { tables, order, originals, ids }
  prove every hops: List<Hop> { not is_loop(hops, checked.tables) } by {
    has_no_loop(checked, hops)
  }

  checked
}
