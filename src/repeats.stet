// Finds the rows of a table that read the same, so that they can be worked out as one. A
// spreadsheet writes a range as a row for each roll.
import big { Nat }
import ./names { key }
import ./span { Roll, Span }
import ./syntax { Part, Row, Table }
import ./ways { ways_within }

// For each row of a table, the position of its original: itself, or an earlier row that reads the
// same.
pub type Originals = List<Int>

pub fn originals_of(rows: [Row]) -> Originals {
  var firsts = Map<List<Part>, Int>(), found = Originals()
  for at, row in rows {
    original = if at > 0 and rows[at - 1].parts == row.parts {
      found[at - 1]
    } else if row.parts.any(piece => piece is :reference(_, _)) {
      firsts.get_or_insert(row.parts.map(piece => by_key(piece)), at)
    } else {
      at  // Plain text is as quick to work out again as it is to look up.
    }

    found.push(original)
  }

  found
}

fn by_key(piece: Part) -> Part {
  if piece is :reference(name, modifier) { :reference(key(name), modifier) } else { piece }
}

// Returns the originals of the rows that a throw can reach, in the order of those rows.
pub fn reached(rolled: Table, originals: Originals, modifier: Roll) -> List<Int> {
  var found = List<Int>(), is_found = List.filled(rolled.rows.size, false)
  for at, original in originals {
    if is_found[original] or not rolled.can_reach(rolled.rows[at], modifier) { continue }
    is_found[original] = true
    found.push(original)
  }

  found
}

// Rows that read the same and whose rolls meet, as the range that they could have been written as.
data Run { original: Int, rolls: Span }

fn runs_of(rolled: Table, originals: Originals, modifier: Roll) -> List<Run> {
  var runs = List<Run>()
  for at, row in rolled.rows {
    if not rolled.can_reach(row, modifier) { continue }
    if runs.last() is some(last)
        and last.original == originals[at]
        and last.rolls.joined_to(row.rolls) is some(rolls) {
      runs[runs.size - 1].rolls = rolls
    } else {
      runs.push(Run { original: originals[at], rolls: row.rolls })
    }
  }

  runs
}

// Returns the same originals as `reached`, each with the ways to land on any of its rows.
pub fn ways_to(rolled: Table, originals: Originals, modifier: Roll) -> Map<Int, Nat> {
  runs = runs_of(rolled, originals, modifier)
  counts = ways.count_within(rolled.dice.list(), modifier, runs.map(run => run.rolls))
  var found = Map<Int, Nat>()
  for at, run in runs {
    found[run.original] = if found.get(run.original) is some(so_far) {
      so_far.add(counts[at])
    } else {
      counts[at]
    }
  }

  found
}
