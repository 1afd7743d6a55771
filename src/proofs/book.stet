// Why a book's order leaves no room for a loop.
part of book

proof fn hop_goes_back(book: Book, hop: Hop) {
  require book.order.has(hop.from), can_take(hop, book.tables)
  claim comes_before(book.order, hop.to, hop.from)

  ways.totals_can_be_made(book.tables[hop.from.id].dice)
}

proof fn hops_go_back(book: Book, hops: [Hop], last: Int) {
  require 0 <= last < hops.size, book.order.has(hops[0].from)
  require every hop in hops { can_take(hop, book.tables) }
  require every at in 1..hops.size { hops[at - 1].to == hops[at].from }
  claim comes_before(book.order, hops[last].to, hops[0].from)

  if last > 0 { hops_go_back(book, hops, last - 1) }
  hop_goes_back(book, hops[last])
}

proof fn has_no_loop(book: Book, hops: [Hop]) {
  claim not is_loop(hops, book.tables)

  if is_loop(hops, book.tables) { hops_go_back(book, hops, hops.size - 1) }
}

// The two kinds of error about totals leave nothing out between them.
proof fn coverage_has_two_parts(all: [Throw], modifiers: Modifiers, tables: [Table]) {
  require are_all(modifiers, tables)
  require every throw: Throw { all.has(throw) == throws.is_among(throw, modifiers) }
  claim (every throw: Throw {
    if is_possible(throw, tables) { is_covered(throw, tables) }
  })
    == ((every throw in all {
      tables[throw.id].dice.totals.plus(throw.modifier) is not none
    }) and every id, each in tables { is_covered_with(each, modifiers[id]) })

  prove every id in 0..tables.size {
    every modifier in modifiers[id] { is_possible(Throw { id, modifier }, tables) }
  }
}
