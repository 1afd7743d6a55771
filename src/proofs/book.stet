// Why a book's order leaves no room for a loop.
part of book

proof fn step_goes_back(book: Book, step: Step) {
  require can_take(step, book.tables)
  claim comes_before(book.order, step.to, step.from)

  ways.totals_can_be_made(book.tables[step.from.id].dice)
}

proof fn steps_go_back(book: Book, steps: [Step], last: Int) {
  require 0 <= last < steps.size
  require every step in steps { can_take(step, book.tables) }
  require every at in 1..steps.size { steps[at - 1].to == steps[at].from }
  claim comes_before(book.order, steps[last].to, steps[0].from)

  step_goes_back(book, steps[last])
  if last > 0 { steps_go_back(book, steps, last - 1) }
}

proof fn has_no_loop(book: Book, steps: [Step]) {
  claim not is_loop(steps, book.tables)

  if is_loop(steps, book.tables) { steps_go_back(book, steps, steps.size - 1) }
}
