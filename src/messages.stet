// Puts the warnings and errors about a file's tables into words, and gives each its line.
import ./coverage { Fault, is_real_with }
import ./dice
import ./problems { Problem }
import ./soundness { is_loop }
import ./span { Roll, Span }
import ./syntax { Row, Table }
import ./throws { Hop, Throw }

pub fn comment(line: Int) -> Problem {
  message = "this row's # is part of its outcome. A comment needs a line of its own"
  Problem { line, message }
}

// Modifiers can leave gaps between the table's runs of totals, and the row may be in one.
pub fn unreached_row(row: Row, rolled: Table, runs: [Span]) -> Problem {
  below = runs.partition_point(run => run.high < row.rolls.low)
  reason = if 0 < below < runs.size {
    "skips {Span { low: runs[below - 1].high + 1, high: runs[below].low - 1 }.describe()}"
  } else {
    "only has {Span { low: runs[0].low, high: runs[runs.size - 1].high }.describe()}"
  }

  message = "no roll can reach this row: table \"{rolled.name}\" {reason}"
  Problem { line: row.line, message }
}

pub fn repeated_name(repeated: Table, first: Table) -> Problem {
  message = "table \"{repeated.name}\" is already defined on line {first.line}"
  Problem { line: repeated.line, message }
}

pub fn unknown_reference(name: Str, row: Row, rolled: Table) -> Problem {
  message = "table \"{rolled.name}\" refers to \"{name}\", but there's no such table"
  Problem { line: row.line, message }
}

pub fn large_total(throw: Throw, line: Int, tables: [Table]) -> Problem {
  Problem { line, message: "table {throw.describe(tables)}: {dice.Error.too_large.message}" }
}

pub fn bad_rolls(fault: Fault, faulty: Table, modifiers: [Roll]) -> Problem {
  proved require is_real_with(fault, faulty, modifiers)

  rolls = fault.rolls().describe()
  match fault {
    :no_row(_) => Problem {
      line: faulty.line,
      message: "table \"{faulty.name}\" has no row for {rolls}",
    }
    :two_rows(clash) => {
      (a, b) = clash.lines
      lines = "lines {min(a, b)} and {max(a, b)}"
      Problem {
        line: max(a, b),
        message: "table \"{faulty.name}\" has two rows for {rolls}, on {lines}",
      }
    }
  }
}

// Shows the loop, and then the rolls that would take a reader around it.
pub fn endless_loop(hops: [Hop], tables: [Table]) -> Problem {
  proved require is_loop(hops, tables)

  first = hops[0].from
  var names = "", rolls = ""
  for hop in hops {
    (from, to) = (hop.from.describe(tables), hop.to.describe(tables))
    names.add("{from} -> ")
    rolls.add("\n  line {hop.line}: roll {hop.roll} on {from} leads to {to}")
  }

  Problem {
    line: tables[first.id].line,
    message: "references can loop forever: {names}{first.describe(tables)}{rolls}",
  }
}
