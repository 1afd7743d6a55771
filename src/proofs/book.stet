// Why a book's order leaves no room for a loop.
part of book

proof fn step_goes_back(book: Book, step: Step) {
  require book.order.has(step.from), can_take(step, book.tables)
  claim comes_before(book.order, step.to, step.from)

  ways.totals_can_be_made(book.tables[step.from.id].dice)
}

proof fn steps_go_back(book: Book, steps: [Step], last: Int) {
  require 0 <= last < steps.size, book.order.has(steps[0].from)
  require every step in steps { can_take(step, book.tables) }
  require every at in 1..steps.size { steps[at - 1].to == steps[at].from }
  claim comes_before(book.order, steps[last].to, steps[0].from)

  if last > 0 { steps_go_back(book, steps, last - 1) }
  step_goes_back(book, steps[last])
}

proof fn has_no_loop(book: Book, steps: [Step]) {
  claim not is_loop(steps, book.tables)

  if is_loop(steps, book.tables) { steps_go_back(book, steps, steps.size - 1) }
}

proof fn runs_stand_for_throws(runs: [Span], rolled: Table, modifiers: [Roll]) {
  require every roll: Int {
    span.has_roll(runs, roll) == throws.is_total(roll, rolled, modifiers)
  }

  claim is_covered_with(rolled, modifiers)
    == every run in runs { has_one_row_each(rolled.rows, run) }

  prove (every run in runs { has_one_row_each(rolled.rows, run) }) == every roll: Int {
    if span.has_roll(runs, roll) { coverage.rows_for(rolled.rows, roll) == 1 }
  }
}

// The two kinds of error about totals leave nothing out between them.
proof fn coverage_has_two_parts(all: [Throw], modifiers: Modifiers, tables: [Table]) {
  require are_all(modifiers, tables)
  require every throw: Throw { all.has(throw) == throws.is_among(throw, modifiers) }
  claim (every throw: Throw {
    if is_possible(throw, tables) { is_covered(throw, tables) }
  })
    == ((every throw in all {
      tables[throw.id].dice.totals.plus(throw.modifier) is not none
    }) and every id, each in tables { is_covered_with(each, modifiers[id]) })

  prove every id in 0..tables.size {
    every modifier in modifiers[id] { is_possible(Throw { id, modifier }, tables) }
  }
}
