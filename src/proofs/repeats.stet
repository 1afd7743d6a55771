// How rows, and then runs of them, add up to the ways to land on each original.
part of repeats

// Each original once, in the order of its first run.
spec fn originals_in(runs: [Run]) -> [Int] {
  run = runs.last() else return []
  before = originals_in(runs[..runs.size - 1])
  if before.has(run.original) { before } else { before + [run.original] }
}

spec fn ways_in(runs: [Run], rolled: Table, modifier: Int, original: Int) -> Int {
  runs.sum(run => if run.original == original { ways_of(run, rolled, modifier) } else { 0 })
}

spec fn ways_of(run: Run, rolled: Table, modifier: Int) -> Int {
  ways_within(each_die(rolled.dice.groups), modifier, run.rolls)
}

// `keyed` is the parts, with the key of each name in its place.
spec fn is_by_key(keyed: [Part], parts: [Part]) -> Bool {
  keyed.size == parts.size and every at, piece in parts {
    match piece {
      :text(_) => keyed[at] == piece
      :reference(name, modifier) => keyed[at] is :reference(name_key, its_modifier)
        and key(name) returns _
        and name_key == key(name)
        and its_modifier == modifier
    }
  }
}

pub proof fn has_ways_if_reached(
  rows: [Row],
  rolled: Table,
  originals: [Int],
  modifier: Int,
  original: Int,
) {
  require rows.size <= originals.size

  its_ways = ways_among(rows, rolled, originals, modifier, original)
  claim its_ways >= 0
  claim (its_ways > 0) == any at, row in rows {
    originals[at] == original and rolled.ways_to(row, modifier) > 0
  }

  if rows.last() is some(last) {
    has_ways_if_reached(rows[..rows.size - 1], rolled, originals, modifier, original)
    ways.overlaps_can_be_made(rolled.dice, modifier, last.rolls)
  }
}

// The position of the last of the rows that has this original and can be reached.
pub spec fn last_reached(
  rows: [Row],
  rolled: Table,
  originals: [Int],
  modifier: Int,
  original: Int,
) -> Int {
  require ways_among(rows, rolled, originals, modifier, original) > 0
  claim 0 <= result < rows.size
    and originals.get(result) == original
    and rolled.ways_to(rows[result], modifier) > 0

  last = rows.size - 1
  if originals.get(last) == original and rolled.ways_to(rows[last], modifier) > 0 { return last }
  last_reached(rows[..last], rolled, originals, modifier, original)
}
