// Why a table's totals can be checked together, and not throw by throw.
part of coverage

proof fn runs_stand_for_throws(runs: [Span], rolled: Table, modifiers: [Roll]) {
  require every roll: Int {
    span.has_roll(runs, roll) == throws.is_total(roll, rolled, modifiers)
  }

  claim is_covered_with(rolled, modifiers)
    == every run in runs { has_one_row_each(rolled.rows, run) }

  prove (every run in runs { has_one_row_each(rolled.rows, run) }) == every roll: Int {
    if span.has_roll(runs, roll) { rows_for(rolled.rows, roll) == 1 }
  }
}
