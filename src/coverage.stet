// Finds the rolls that have no row, or more than one.
import ./span { Roll, Span }
import ./syntax { Row, Table }
import ./throws

part proofs/coverage

pub type Fault = no_row(Span) | two_rows(Clash)
pub data Clash { rolls: Span, lines: (Int, Int) }

pub fn Fault.rolls(self) -> Span {
  match self {
    :no_row(rolls) => rolls
    :two_rows(clash) => clash.rolls
  }
}

pub spec fn rows_for(rows: [Row], roll: Int) -> Int { rows.count(row => row.rolls.has(roll)) }

pub spec fn has_one_row_each(rows: [Row], totals: Span) -> Bool {
  every roll in totals.low..=totals.high { rows_for(rows, roll) == 1 }
}

// The clash's lines are those of two separate rows, and both of them have all of its rolls.
pub spec fn names_its_rows(clash: Clash, rows: [Row]) -> Bool {
  (a, b) = clash.lines
  rows.any(row => row.line == a and row.rolls.contains(clash.rolls))
    and rows.any(row => row.line == b and row.rolls.contains(clash.rolls))
    and rows.count(row => (row.line == a or row.line == b) and row.rolls.contains(clash.rolls)) >= 2
}

// Every roll that the fault names is possible, and does have no row, or at least two.
pub spec fn is_real(fault: Fault, rows: [Row], totals: Span) -> Bool {
  rolls = fault.rolls()
  totals.contains(rolls) and every roll in rolls.low..=rolls.high {
    if fault is :no_row(_) { rows_for(rows, roll) == 0 } else { rows_for(rows, roll) >= 2 }
  }
}

// Sweeps through the rows from the lowest roll up. What they say about impossible rolls is ignored.
pub fn faults(rows: [Row], totals: Span) -> List<Fault> {
  claim result.is_empty() == has_one_row_each(rows, totals)
  claim every fault in result { is_real(fault, rows, totals) }
  claim every fault in result {
    if fault is :two_rows(clash) { names_its_rows(clash, rows) }
  }

  sorted = rows.sorted_by(row => row.rolls.low)
  prove every roll: Int { rows_for(sorted, roll) == rows_for(rows, roll) }

  // `next` is the first roll above all the rows so far, and `furthest` is the row that ends below
  // it.
  var found = List<Fault>(), next: Int = totals.low, furthest = 0
  for at, row in sorted {
    invariant totals.low <= next <= totals.high + 1
    invariant next == totals.low or (0 <= furthest < at and sorted[furthest].rolls.high >= next - 1)
    invariant every roll in next..=totals.high { rows_for(sorted[..at], roll) == 0 }
    invariant if found.is_empty() {
      every roll in totals.low..next { rows_for(sorted[..at], roll) == 1 }
    }

    invariant every fault in found { is_real(fault, sorted, totals) }

    if not row.rolls.overlaps(totals) { continue }
    low = max(row.rolls.low, totals.low)
    high = min(row.rolls.high, totals.high)
    if low > next {
      found.push(:no_row(Span { low: next, high: low - 1 }))
    } else if low < next {
      rolls = Span { low, high: min(high, next - 1) }
      clash = Clash { rolls, lines: (sorted[furthest].line, row.line) }
      found.push(:two_rows(clash))
    }

    if high >= next {
      next = high + 1
      furthest = at
    }
  }

  if next <= totals.high { found.push(:no_row(Span { low: next, high: totals.high })) }
  prove if found.first() is some(fault) { rows_for(rows, fault.rolls().low) != 1 }
  found
}

pub spec fn is_covered_with(rolled: Table, modifiers: [Roll]) -> Bool {
  every modifier in modifiers {
    if rolled.dice.totals.plus(modifier) is some(totals) { has_one_row_each(rolled.rows, totals) }
  }
}

// Each of the fault's rolls can be made with one of the modifiers, and does have no row, or two.
pub spec fn is_real_with(fault: Fault, rolled: Table, modifiers: [Roll]) -> Bool {
  rolls = fault.rolls()
  is_real(fault, rolled.rows, rolls)
    and every roll in rolls.low..=rolls.high { throws.is_total(roll, rolled, modifiers) }
}

// A table's totals are checked together, so a bad one is found once, whichever throws make it.
pub fn faults_with(rolled: Table, modifiers: [Roll]) -> List<Fault> {
  claim result.is_empty() == is_covered_with(rolled, modifiers)
  claim every fault in result { is_real_with(fault, rolled, modifiers) }

  runs = throws.totals(rolled, modifiers)
  var found = List<Fault>()
  for at, run in runs {
    invariant found.is_empty() == every done in runs[..at] { has_one_row_each(rolled.rows, done) }

    found.append(faults(rolled.rows, run))
  }

  proof runs_stand_for_throws(runs, rolled, modifiers)
  found
}
