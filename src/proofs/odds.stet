// Why a table with one row for each roll shares out all the ways that its dice can fall, and why
// the rows that repeat can be added together.
part of odds

// The ways to land on these rows with a total of `limit` or less.
spec fn shared_up_to(thrown: [Span], modifier: Int, rows: [Row], limit: Int) -> Int {
  rows.sum(
    row => ways_up_to(thrown, min(row.rolls.high, limit) - modifier)
      - ways_up_to(thrown, min(row.rolls.low - 1, limit) - modifier)
  )
}

// The ways to make one more total are counted once for each row that has it.
proof fn one_more_total(thrown: [Span], modifier: Int, rows: [Row], limit: Int) {
  claim shared_up_to(thrown, modifier, rows, limit)
    == shared_up_to(thrown, modifier, rows, limit - 1) + rows_for(rows, limit) * (
      ways_up_to(thrown, limit - modifier) - ways_up_to(thrown, limit - 1 - modifier)
    )

  if rows.size > 0 {
    one_more_total(thrown, modifier, rows[..rows.size - 1], limit)
  }
}

proof fn rows_share_ways_up_to(
  thrown: [Span],
  modifier: Int,
  rows: [Row],
  totals: Span,
  limit: Int,
) {
  require has_one_row_each(rows, totals),
    totals.low == lowest(thrown) + modifier,
    limit <= totals.high
  decreases max(limit - totals.low + 1, 0)
  claim shared_up_to(thrown, modifier, rows, limit) == ways_up_to(thrown, limit - modifier)

  if limit >= totals.low {
    rows_share_ways_up_to(thrown, modifier, rows, totals, limit - 1)
    one_more_total(thrown, modifier, rows, limit)
  } else {
    prove every row in rows {
      ways_up_to(thrown, min(row.rolls.high, limit) - modifier) == 0
        and ways_up_to(thrown, min(row.rolls.low - 1, limit) - modifier) == 0
    } by {
      ways.ways_at_the_ends(thrown, min(row.rolls.high, limit) - modifier)
      ways.ways_at_the_ends(thrown, min(row.rolls.low - 1, limit) - modifier)
    }
  }
}

proof fn rows_share_all_ways(thrown: [Span], modifier: Int, rows: [Row], totals: Span) {
  require has_one_row_each(rows, totals),
    totals.low == lowest(thrown) + modifier,
    totals.high == highest(thrown) + modifier
  claim rows.sum(row => ways_within(thrown, modifier, row.rolls)) == all_ways(thrown)

  rows_share_ways_up_to(thrown, modifier, rows, totals, totals.high)
  ways.ways_at_the_ends(thrown, totals.high - modifier)
  prove every row in rows {
    ways_within(thrown, modifier, row.rolls)
      == ways_up_to(thrown, min(row.rolls.high, totals.high) - modifier)
        - ways_up_to(thrown, min(row.rolls.low - 1, totals.high) - modifier)
  } by {
    ways.ways_at_the_ends(thrown, row.rolls.high - modifier)
    ways.ways_at_the_ends(thrown, row.rolls.low - 1 - modifier)
  }
}

// The routes of the table's first rows, but only of those whose originals are done.
spec fn done_routes(checked: Book, throw: Throw, rows: [Row], done: [Int]) -> Routes {
  require 0 <= throw.id < checked.tables.size
  claim result.total > 0

  row = rows.last() else return no_routes()
  before = done_routes(checked, throw, rows[..rows.size - 1], done)
  its_ways = checked.tables[throw.id].ways_to(row, throw.modifier)
  if its_ways > 0
      and checked.originals[throw.id].get(rows.size - 1) is some(original)
      and done.has(original) {
    before.with_row(its_ways, parts_routes(checked, throw, row.parts))
  } else {
    before
  }
}

spec fn ways_like(checked: Book, throw: Throw, rows: [Row], original: Int) -> Int {
  require 0 <= throw.id < checked.tables.size

  repeats.ways_among(
    rows,
    checked.tables[throw.id],
    checked.originals[throw.id],
    throw.modifier,
    original,
  )
}

proof fn none_done(checked: Book, throw: Throw, rows: [Row]) {
  require 0 <= throw.id < checked.tables.size
  claim done_routes(checked, throw, rows, []) == no_routes()

  if rows.size > 0 { none_done(checked, throw, rows[..rows.size - 1]) }
}

proof fn one_more_done(checked: Book, throw: Throw, end: Int, done: [Int], original: Int) {
  require 0 <= throw.id < checked.tables.size

  rolled = checked.tables[throw.id]

  require 0 <= end <= rolled.rows.size, 0 <= original < rolled.rows.size, not done.has(original)

  rows = rolled.rows[..end]
  added = parts_routes(checked, throw, rolled.rows[original].parts)
  claim same_chances(
    done_routes(checked, throw, rows, done + [original]),
    done_routes(checked, throw, rows, done)
      .with_row(ways_like(checked, throw, rows, original), added),
  )

  if end == 0 {
    routes.no_ways_add_nothing(no_routes(), added)
  } else {
    one_more_done(checked, throw, end - 1, done, original)
    (earlier, row) = (rolled.rows[..end - 1], rolled.rows[end - 1])
    made = done_routes(checked, throw, earlier, done + [original])
    before = done_routes(checked, throw, earlier, done)
    (so_far, more) =
      (ways_like(checked, throw, earlier, original), rolled.ways_to(row, throw.modifier))
    ways.overlaps_can_be_made(rolled.dice, throw.modifier, row.rolls)
    if checked.originals[throw.id][end - 1] == original {
      routes.repeats_have_the_same_routes(checked, throw, rolled.rows[original].parts, row.parts)
      routes.ways_add_up(made, before, so_far, more, added)
    } else {
      routes.rows_can_swap(
        made,
        before,
        so_far,
        added,
        more,
        parts_routes(checked, throw, row.parts),
      )
    }
  }
}

proof fn all_done(checked: Book, throw: Throw, end: Int, done: [Int]) {
  require 0 <= throw.id < checked.tables.size

  rolled = checked.tables[throw.id]

  require 0 <= end <= rolled.rows.size

  rows = rolled.rows[..end]

  require every original: Int {
    if not done.has(original) { ways_like(checked, throw, rolled.rows, original) == 0 }
  }

  claim done_routes(checked, throw, rows, done) == rows_routes(checked, throw, rows)

  if end > 0 {
    all_done(checked, throw, end - 1, done)
    originals = checked.originals[throw.id]
    repeats.has_ways_if_reached(rolled.rows, rolled, originals, throw.modifier, originals[end - 1])
  }
}

// What `Book.ways_by_row` returns for the throw.
spec fn are_row_ways(row_ways: RowWays, checked: Book, throw: Throw) -> Bool {
  checked.tables.get(throw.id) is some(rolled)
    and (every _, each in row_ways { each.value() > 0 })
    and (every original: Int {
      repeats.ways_for(original, row_ways) == ways_like(checked, throw, rolled.rows, original)
    })
    and row_ways.entry_list().sum(entry => entry.value.value())
      == rolled.rows.sum(row => rolled.ways_to(row, throw.modifier))
}

// The mixture has the ways and the chances of all the rows whose originals come before `end`.
spec fn has_first_rows(
  mixture: Mixture,
  end: Int,
  row_ways: RowWays,
  checked: Book,
  throw: Throw,
) -> Bool {
  checked.tables.get(throw.id) is some(rolled)
    and 0 <= end <= row_ways.size
    and mixture.ways.value() == row_ways.entry_list()[..end].sum(entry => entry.value.value())
    and same_chances(
      mixture.routes(),
      done_routes(checked, throw, rolled.rows, row_ways.keys()[..end]),
    )
}

// An original may be out of reach itself, but it has the references of a row that isn't.
proof fn original_refers_back(checked: Book, throw: Throw, row_ways: RowWays, at: Int) {
  require checked.order.has(throw), are_row_ways(row_ways, checked, throw), 0 <= at < row_ways.size

  (rolled, original) = (checked.tables[throw.id], row_ways.keys()[at])
  claim 0 <= original < rolled.rows.size and refers_back(checked, throw, rolled.rows[original])

  reached =
    repeats.last_reached(rolled.rows, rolled, checked.originals[throw.id], throw.modifier, original)
  book.references_come_first(checked, throw, rolled.rows[reached])
}

proof fn one_more_row(
  before: Mixture,
  after: Mixture,
  found: Routes,
  at: Int,
  row_ways: RowWays,
  checked: Book,
  throw: Throw,
) {
  require are_row_ways(row_ways, checked, throw), 0 <= at < row_ways.size
  require has_first_rows(before, at, row_ways, checked, throw)

  rows = checked.tables[throw.id].rows
  (original, its_ways) = (row_ways.keys()[at], row_ways.entry_list()[at].value.value())

  require 0 <= original < rows.size

  added = parts_routes(checked, throw, rows[original].parts)

  require same_chances(found, added), after.ways.value() == before.ways.value() + its_ways
  require same_chances(after.routes(), before.routes().with_row(its_ways, found))

  claim has_first_rows(after, at + 1, row_ways, checked, throw)

  done = row_ways.keys()[..at]
  expected = done_routes(checked, throw, rows, done)
  prove its_ways == repeats.ways_for(original, row_ways)
  routes.with_row_keeps_chances(after.routes(), before.routes(), expected, its_ways, found, added)
  one_more_done(checked, throw, rows.size, done, original)
  routes.same_chances_carry_over(
    after.routes(),
    expected.with_row(its_ways, added),
    done_routes(checked, throw, rows, done + [original]),
  )
}

// The mixture can be finished, and will then have the table's chances.
proof fn all_rows_are_added(mixture: Mixture, row_ways: RowWays, checked: Book, throw: Throw) {
  require checked.order.has(throw), are_row_ways(row_ways, checked, throw)
  require has_first_rows(mixture, row_ways.size, row_ways, checked, throw)

  rolled = checked.tables[throw.id]
  thrown = dice.each_die(rolled.dice.groups)
  claim mixture.ways.value() == all_ways(thrown)
  claim every made: Routes {
    if same_chances(made, mixture.routes().divided_by(all_ways(thrown))) {
      same_chances(made, table_routes(checked, throw))
    }
  } by {
    routes.divided_by_keeps_chances(
      made,
      mixture.routes(),
      rows_routes(checked, throw, rolled.rows),
      all_ways(thrown),
    )
  }

  all_done(checked, throw, rolled.rows.size, row_ways.keys())
  totals = rolled.dice.totals.plus(throw.modifier) else never
  rows_share_all_ways(thrown, throw.modifier, rolled.rows, totals)
}

// Either side of `followed_by` can be swapped for routes with the same chances.
proof fn first_can_be_swapped(first: Routes, other: Routes) {
  require same_chances(first, other)
  claim every made: Routes {
    every next: Routes {
      if next.total > 0 and same_chances(made, first.followed_by(next)) {
        same_chances(made, other.followed_by(next))
      }
    }
  } by {
    routes.followed_by_keeps_chances(made, first, other, next, next)
  }
}

proof fn next_can_be_swapped(made: Routes, first: Routes, next: Routes, other: Routes) {
  require first.total > 0, same_chances(made, first.followed_by(next)), same_chances(next, other)
  claim same_chances(made, first.followed_by(other))

  routes.followed_by_keeps_chances(made, first, first, next, other)
}
