// dicetables FILE [TABLE] [--count PHRASE]...
//
// Exits with 1 if the file is rejected, with 2 if the command line is wrong or the file can't be
// read, with 3 if output was lost, and with 4 if there are too many outcomes to list or matches to
// count.
import cli
import io
import ./book { Book }
import ./count/phrases
import ./problems { Problem }
import ./report
import ./syntax { Table }
import ./warnings

// Checks a file of linked dice tables, and prints the exact chance of every outcome of one of them.
data Options {
  file: cli.FileOrDash,      // the file of tables, or - for standard input
  start: Text?,              // the table to roll on. Without it, the file is only checked
  count: List<cli.AnyText>,  // print the chance of each number of matches, in place of the list
}
  where start is not none or count.is_empty(), "--count needs a table to roll on",
    count.all(phrase => not phrases.tidy(phrase.text()).is_empty()), "--count can't be blank"

Options is cli.Cli { file as "FILE", start as "TABLE", count as "--count PHRASE" }

fn print_problems(file: cli.FileOrDash, severity: Str, found: [Problem]) {
  for problem in found {
    io.print_error("{file.text()}:{problem.line}: {severity}: {problem.message}")
  }
}

fn load(file: cli.FileOrDash) -> Book {
  tables = syntax.parse(io.reader_or_stdin(file.path()).read_all())
  print_problems(file, "warning", warnings.find(tables))
  book.check(tables)
}

fn report_unknown_table(checked: Book, name: Str) -> u8 {
  names = checked.tables.map(each => "\"{each.name}\"").join(", ")
  io.print_error("dicetables: there's no table \"{name}\". The file has {names}")
  2
}

fn report_too_many(file: cli.FileOrDash, large: Table, excess: Str) -> u8 {
  message = "table \"{large.name}\" {excess}"
  print_problems(file, "error", [Problem { line: large.line, message }])
  4
}

fn main() -> u8 {
  options = cli.read<Options>("dicetables") catch e { return cli.report(e) }
  checked = load(options.file) catch e {
    match e {
      io.Error(reason) => return io.report(2, "dicetables: {reason}")
      problems.Rejected(rejected) => {
        print_problems(options.file, "error", rejected.errors)
        return 1
      }
    }
  }

  output = if options.start is some(name) {
    start = checked.find(name) else return report_unknown_table(checked, name)
    if options.count.is_empty() {
      listed = report.chances(checked, start) catch e {
        outcomes = "{report.max_outcomes.with_commas()} outcomes{e.throw.at_modifier()}"
        excess = "has more than {outcomes}, too many to list"
        return report_too_many(options.file, checked.tables[e.throw.id], excess)
      }

      report.format(listed)
    } else {
      counted = report.count(checked, start, options.count.map(phrase => phrase.text())) catch _ {
        excess = "can have more than {report.max_matches.with_commas()} matches, too many to count"
        return report_too_many(options.file, checked.tables[start], excess)
      }

      report.format_count(counted)
    }
  } else {
    "ok: {checked.tables.size.with_noun("table", "tables")}\n"
  }

  io.with_stdout(add => add(output)) catch e {
    return io.report(3, "dicetables: output was lost: {e}")
  }

  0
}
