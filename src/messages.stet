// Puts the warnings and errors about a file's tables into words, and gives each its line.
import ./coverage { Fault, is_real_with }
import ./dice
import ./problems { Problem }
import ./soundness { is_loop }
import ./span { Roll, Span }
import ./syntax { Row, Table }
import ./throws { Hop, Modifiers, Throw }

pub fn comment(line: Int) -> Problem {
  message = "this row's # is part of its outcome. A comment needs a line of its own"
  Problem { line, message }
}

// Modifiers can leave gaps between the table's runs of totals, and the row may be in one.
pub fn unreached_row(row: Row, rolled: Table, runs: [Span]) -> Problem {
  below = runs.partition_point(run => run.high < row.rolls.low)
  reason = if 0 < below < runs.size {
    "skips {Span { low: runs[below - 1].high + 1, high: runs[below].low - 1 }.describe()}"
  } else {
    "only has {Span { low: runs[0].low, high: runs[runs.size - 1].high }.describe()}"
  }

  message = "no roll can reach this row: table \"{rolled.name}\" {reason}"
  Problem { line: row.line, message }
}

pub fn repeated_name(repeated: Table, first: Table) -> Problem {
  message = "table \"{repeated.name}\" is already defined on line {first.line}"
  Problem { line: repeated.line, message }
}

pub fn unknown_reference(name: Str, row: Row, rolled: Table) -> Problem {
  message = "table \"{rolled.name}\" refers to \"{name}\", but there's no such table"
  Problem { line: row.line, message }
}

pub fn large_total(throw: Throw, line: Int, tables: [Table]) -> Problem {
  Problem { line, message: "table {throw.describe(tables)}: {dice.Error.too_large.message}" }
}

// A fault in the table `id`.
pub data BadRolls { id: Int, fault: Fault, cause: Cause? }

// One of a fault's rolls that takes a modifier to make, and a modifier that can make it.
pub data Cause { roll: Int, modifier: Roll }

// `lines` has the first line that asks for the cause's throw.
pub fn bad_rolls(
  bad: BadRolls,
  lines: Map<Throw, Int>,
  tables: [Table],
  modifiers: Modifiers,
) -> Problem {
  proved require 0 <= bad.id < tables.size, bad.id < modifiers.size
  proved require is_real_with(bad.fault, tables[bad.id], modifiers[bad.id])

  faulty = tables[bad.id]
  rolls = bad.fault.rolls().describe()
  why = if bad.cause is some(cause) {
    throw = Throw { id: bad.id, modifier: cause.modifier }
    "\n  line {lines[throw]}: {throw.describe(tables)} can roll {cause.roll}"
  } else {
    ""
  }

  match bad.fault {
    :no_row(_) => Problem {
      line: faulty.line,
      message: "table \"{faulty.name}\" has no row for {rolls}{why}",
    }
    :two_rows(clash) => {
      (a, b) = clash.lines
      both = "lines {min(a, b)} and {max(a, b)}"
      Problem {
        line: max(a, b),
        message: "table \"{faulty.name}\" has two rows for {rolls}, on {both}{why}",
      }
    }
  }
}

// Shows the loop, and then the rolls that would take a reader around it.
pub fn endless_loop(hops: [Hop], tables: [Table]) -> Problem {
  proved require is_loop(hops, tables)

  first = hops[0].from
  var names = "", rolls = ""
  for hop in hops {
    (from, to) = (hop.from.describe(tables), hop.to.describe(tables))
    names.add("{from} -> ")
    rolls.add("\n  line {hop.line}: roll {hop.roll} on {from} leads to {to}")
  }

  Problem {
    line: tables[first.id].line,
    message: "references can loop forever: {names}{first.describe(tables)}{rolls}",
  }
}
