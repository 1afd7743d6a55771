// Why a table with one row for each roll shares out all the ways that its dice can fall.
part of odds

// The ways to land on these rows with a total of `limit` or less.
spec fn shared_up_to(thrown: [Span], modifier: Int, rows: [Row], limit: Int) -> Int {
  rows.sum(
    row => ways_up_to(thrown, min(row.rolls.high, limit) - modifier)
      - ways_up_to(thrown, min(row.rolls.low - 1, limit) - modifier)
  )
}

// The ways to make one more total are counted once for each row that has it.
proof fn one_more_total(thrown: [Span], modifier: Int, rows: [Row], limit: Int) {
  claim shared_up_to(thrown, modifier, rows, limit)
    == shared_up_to(thrown, modifier, rows, limit - 1) + rows_for(rows, limit) * (
      ways_up_to(thrown, limit - modifier) - ways_up_to(thrown, limit - 1 - modifier)
    )

  if rows.size > 0 {
    one_more_total(thrown, modifier, rows[..rows.size - 1], limit)
  }
}

proof fn rows_share_ways_up_to(
  thrown: [Span],
  modifier: Int,
  rows: [Row],
  totals: Span,
  limit: Int,
) {
  require has_one_row_each(rows, totals),
    totals.low == lowest(thrown) + modifier,
    limit <= totals.high
  decreases max(limit - totals.low + 1, 0)
  claim shared_up_to(thrown, modifier, rows, limit) == ways_up_to(thrown, limit - modifier)

  if limit >= totals.low {
    rows_share_ways_up_to(thrown, modifier, rows, totals, limit - 1)
    one_more_total(thrown, modifier, rows, limit)
  } else {
    prove every row in rows {
      ways_up_to(thrown, min(row.rolls.high, limit) - modifier) == 0
        and ways_up_to(thrown, min(row.rolls.low - 1, limit) - modifier) == 0
    } by {
      ways.ways_at_the_ends(thrown, min(row.rolls.high, limit) - modifier)
      ways.ways_at_the_ends(thrown, min(row.rolls.low - 1, limit) - modifier)
    }
  }
}

proof fn rows_share_all_ways(thrown: [Span], modifier: Int, rows: [Row], totals: Span) {
  require has_one_row_each(rows, totals),
    totals.low == lowest(thrown) + modifier,
    totals.high == highest(thrown) + modifier
  claim rows.sum(row => ways_within(thrown, modifier, row.rolls)) == all_ways(thrown)

  rows_share_ways_up_to(thrown, modifier, rows, totals, totals.high)
  ways.ways_at_the_ends(thrown, totals.high - modifier)
  prove every row in rows {
    ways_within(thrown, modifier, row.rolls)
      == ways_up_to(thrown, min(row.rolls.high, totals.high) - modifier)
        - ways_up_to(thrown, min(row.rolls.low - 1, totals.high) - modifier)
  } by {
    ways.ways_at_the_ends(thrown, row.rolls.high - modifier)
    ways.ways_at_the_ends(thrown, row.rolls.low - 1 - modifier)
  }
}
