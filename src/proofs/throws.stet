// Why a search from the plain throws finds all the possible throws, and no others.
part of throws

pub proof fn targets_are_asked_for(row: Row, tables: [Table], ids: Ids) {
  require is_numbering(ids, tables)
  claim every to: Throw { targets(row, ids).has(to) == asks_for(row, to, tables) }

  names.finds_the_first(ids, tables)
}

// These throws include the plain ones, and all that they lead to.
spec fn is_closed(found: [Throw], tables: [Table]) -> Bool {
  (every id in 0..tables.size { found.has(Throw { id }) }) and every from in found {
    every to: Throw {
      if leads_to(from, to, tables) { found.has(to) }
    }
  }
}

proof fn has_all_within(steps: Int, throw: Throw, found: [Throw], tables: [Table]) {
  require is_closed(found, tables)
  decreases max(steps, 0)
  claim if is_within(steps, throw, tables) { found.has(throw) }

  if steps > 0 {
    prove every from: Throw {
      if is_within(steps - 1, from, tables) { found.has(from) }
    } by {
      has_all_within(steps - 1, from, found, tables)
    }
  }
}

proof fn has_all_possible(found: [Throw], tables: [Table]) {
  require is_closed(found, tables)
  claim every throw: Throw {
    if is_possible(throw, tables) { found.has(throw) }
  }

  prove every throw: Throw {
    every depth: Depth {
      if is_within(depth.steps, throw, tables) { found.has(throw) }
    }
  } by {
    has_all_within(depth.steps, throw, found, tables)
  }
}

proof fn is_possible_within(depth: Depth, throw: Throw, tables: [Table]) {
  claim if is_within(depth.steps, throw, tables) { is_possible(throw, tables) }
}

proof fn leads_on(from: Throw, to: Throw, tables: [Table]) {
  require is_possible(from, tables), leads_to(from, to, tables)
  claim is_possible(to, tables)

  prove every depth: Depth {
    if is_within(depth.steps, from, tables) { is_possible(to, tables) }
  } by {
    one_more_step(depth.steps, from, to, tables)
    is_possible_within(Depth { steps: max(depth.steps, 0) + 1 }, to, tables)
  }
}

proof fn one_more_step(steps: Int, from: Throw, to: Throw, tables: [Table]) {
  require is_within(steps, from, tables), leads_to(from, to, tables)
  claim is_within(max(steps, 0) + 1, to, tables)
}
