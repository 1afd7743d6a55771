// Finds the rows of a table that read the same, so that they can be worked out as one. A
// spreadsheet writes a range as a row for each roll.
import big { Nat }
import ./dice { each_die }
import ./names { key }
import ./span { Roll, Span }
import ./syntax { Part, Row, Table }
import ./ways { ways_within }

part proofs/repeats

// For each row of a table, the position of its original: itself, or an earlier row that reads the
// same.
pub type Originals = List<Int>

pub spec fn are_originals(originals: [Int], rows: [Row]) -> Bool {
  originals.size == rows.size and every at, original in originals {
    0 <= original <= at and read_the_same(rows[original].parts, rows[at].parts)
  }
}

// They have the same texts, and references to the same tables with the same modifiers.
pub spec fn read_the_same(a: [Part], b: [Part]) -> Bool {
  a.size == b.size and every at, piece in a {
    b[at] == piece
      or piece is :reference(name, modifier)
        and b[at] is :reference(other, its_modifier)
        and key(name) returns _
        and key(other) returns _
        and key(name) == key(other)
        and modifier == its_modifier
  }
}

pub fn originals_of(rows: [Row]) -> Originals {
  claim are_originals(result, rows)

  var firsts = Map<List<Part>, Int>(), found = Originals()
  for at, row in rows {
    invariant are_originals(found, rows[..at])
    invariant every parts, first in firsts {
      0 <= first < at and is_by_key(parts, rows[first].parts)
    }

    original = if copies_row_above(rows, at) {
      found[at - 1]
    } else if row.parts.any(piece => piece is :reference(_, _)) {
      firsts.get_or_insert(row.parts.map(piece => by_key(piece)), at)
    } else {
      at  // Plain text is as quick to work out again as it is to look up.
    }

    found.push(original)
  }

  found
}

// This is the commonest kind of repeat, and the only one that's found without looking up a name.
pub fn copies_row_above(rows: [Row], at: Int) -> Bool {
  claim if result { at > 0 and read_the_same(rows[at - 1].parts, rows[at].parts) }

  at > 0 and rows[at - 1].parts == rows[at].parts
}

fn by_key(piece: Part) -> Part {
  if piece is :reference(name, modifier) { :reference(key(name), modifier) } else { piece }
}

// What a throw reads of the table's first rows: the original of each that it can reach, once, and
// in the order of those rows.
pub spec fn reached_among(rows: [Row], rolled: Table, originals: [Int], modifier: Int) -> [Int] {
  row = rows.last() else return []
  before = reached_among(rows[..rows.size - 1], rolled, originals, modifier)
  if rolled.ways_to(row, modifier) > 0
      and originals.get(rows.size - 1) is some(original)
      and not before.has(original) {
    before + [original]
  } else {
    before
  }
}

// Returns the rows of `ways_by_row` without their ways, which can be slow to count.
pub fn reached(rolled: Table, originals: Originals, modifier: Roll) -> List<Int> {
  proved require originals.size == rolled.rows.size
  claim result == reached_among(rolled.rows, rolled, originals, modifier)

  var found = List<Int>(), is_found = List.filled(rolled.rows.size, false)
  for at, original in originals {
    invariant every each in 0..is_found.size { is_found[each] == found.has(each) }

    if is_found[original] or not rolled.can_reach(rolled.rows[at], modifier) { continue }
    is_found[original] = true
    found.push(original)
  }

  found
}

// Rows that read the same and whose rolls meet, as the range that they could have been written as.
data Run { original: Int, rolls: Span }

fn runs_of(rolled: Table, originals: Originals, modifier: Roll) -> List<Run> {
  claim originals_in(result) == reached_among(rolled.rows, rolled, originals, modifier)
  claim every run in result { ways_of(run, rolled, modifier) > 0 }
  claim every original: Int {
    ways_in(result, rolled, modifier, original)
      == ways_among(rolled.rows, rolled, originals, modifier, original)
  }

  claim result.sum(run => ways_of(run, rolled, modifier))
    == rolled.rows.sum(row => rolled.ways_to(row, modifier))

  var runs = List<Run>()
  for at, row in rolled.rows {
    invariant every original: Int {
      ways_in(runs, rolled, modifier, original)
        == ways_among(rolled.rows[..at], rolled, originals, modifier, original)
    }

    invariant runs.sum(run => ways_of(run, rolled, modifier))
      == rolled.rows[..at].sum(done => rolled.ways_to(done, modifier))

    proof ways.overlaps_can_be_made(rolled.dice, modifier, row.rolls)
    if not rolled.can_reach(row, modifier) { continue }
    if runs.last() is some(last)
        and last.original == originals[at]
        and last.rolls.joined_to(row.rolls) is some(rolls) {
      runs[runs.size - 1].rolls = rolls
    } else {
      runs.push(Run { original: originals[at], rolls: row.rolls })
    }
  }

  runs
}

// The ways to land on any of the table's first rows that has this original.
pub spec fn ways_among(
  rows: [Row],
  rolled: Table,
  originals: [Int],
  modifier: Int,
  original: Int,
) -> Int {
  row = rows.last() else return 0
  ways_among(rows[..rows.size - 1], rolled, originals, modifier, original)
    + if originals.get(rows.size - 1) == original { rolled.ways_to(row, modifier) } else { 0 }
}

// For each original that a throw can reach, the number of ways to land on it or on a repeat of it.
pub type RowWays = Map<Int, Nat>

pub spec fn ways_for(original: Int, row_ways: RowWays) -> Int {
  if row_ways.get(original) is some(found) { found.value() } else { 0 }
}

pub fn ways_by_row(rolled: Table, originals: Originals, modifier: Roll) -> RowWays {
  // These are the rows of `reached`. Dropping outcomes after their last use depends on that.
  claim result.keys() == reached_among(rolled.rows, rolled, originals, modifier)
  claim every _, each in result { each.value() > 0 }
  claim every original: Int {
    ways_for(original, result) == ways_among(rolled.rows, rolled, originals, modifier, original)
  }

  claim result.entry_list().sum(entry => entry.value.value())
    == rolled.rows.sum(row => rolled.ways_to(row, modifier))

  runs = runs_of(rolled, originals, modifier)
  run_ways = ways.count_within(rolled.dice.list(), modifier, runs.map(run => run.rolls))
  var found = RowWays()
  for at, run in runs {
    invariant found.keys() == originals_in(runs[..at])
    invariant every _, each in found { each.value() > 0 }
    invariant every original: Int {
      ways_for(original, found) == ways_in(runs[..at], rolled, modifier, original)
    }

    invariant found.entry_list().sum(entry => entry.value.value())
      == runs[..at].sum(done => ways_of(done, rolled, modifier))

    found[run.original] = if found.get(run.original) is some(so_far) {
      so_far.add(run_ways[at])
    } else {
      run_ways[at]
    }
  }

  found
}
