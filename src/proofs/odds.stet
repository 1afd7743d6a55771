// Why a table with one row for each roll shares out all the ways that its dice can fall.
part of odds

// The ways to land on these rows with a total of `limit` or less.
spec fn shared_up_to(thrown: [Span], rows: [Row], limit: Int) -> Int {
  rows.sum(
    row => ways_up_to(thrown, min(row.rolls.high, limit))
      - ways_up_to(thrown, min(row.rolls.low - 1, limit))
  )
}

// The ways to make one more total are counted once for each row that has it.
proof fn one_more_total(thrown: [Span], rows: [Row], limit: Int) {
  claim shared_up_to(thrown, rows, limit)
    == shared_up_to(thrown, rows, limit - 1)
      + rows_for(rows, limit) * (ways_up_to(thrown, limit) - ways_up_to(thrown, limit - 1))

  if rows.size > 0 { one_more_total(thrown, rows[..rows.size - 1], limit) }
}

proof fn rows_share_ways_up_to(thrown: [Span], rows: [Row], totals: Span, limit: Int) {
  require has_one_row_each(rows, totals), totals.low == lowest(thrown), limit <= totals.high
  decreases max(limit - totals.low + 1, 0)
  claim shared_up_to(thrown, rows, limit) == ways_up_to(thrown, limit)

  if limit >= totals.low {
    rows_share_ways_up_to(thrown, rows, totals, limit - 1)
    one_more_total(thrown, rows, limit)
  } else {
    prove every row in rows {
      ways_up_to(thrown, min(row.rolls.high, limit)) == 0
        and ways_up_to(thrown, min(row.rolls.low - 1, limit)) == 0
    } by {
      ways.ways_at_the_ends(thrown, min(row.rolls.high, limit))
      ways.ways_at_the_ends(thrown, min(row.rolls.low - 1, limit))
    }
  }
}

proof fn rows_share_all_ways(thrown: [Span], rows: [Row], totals: Span) {
  require has_one_row_each(rows, totals),
    totals.low == lowest(thrown),
    totals.high == highest(thrown)
  claim rows.sum(row => ways_within(thrown, 0, row.rolls)) == all_ways(thrown)

  rows_share_ways_up_to(thrown, rows, totals, totals.high)
  ways.ways_at_the_ends(thrown, totals.high)
  prove every row in rows {
    ways_within(thrown, 0, row.rolls)
      == ways_up_to(thrown, min(row.rolls.high, totals.high))
        - ways_up_to(thrown, min(row.rolls.low - 1, totals.high))
  } by {
    ways.ways_at_the_ends(thrown, row.rolls.high)
    ways.ways_at_the_ends(thrown, row.rolls.low - 1)
  }
}
