fn row(text: Str) -> Row { parse("table t: d6\n{text}")[0].rows[0] }

fn errors(file: [u8]) -> List<Text> {
  _ = parse(file) catch e {
    return e.errors.map(error => "{error.line}: {error.message}")
  }

  []
}

fn row_error(text: Str) -> Text { errors("table t: d6\n{text}").join("\n") }

test "reads tables, and skips comments and blank lines" {
  tables = parse("# loot\n\ntable  Big  hoard : 2d6+1\n  3-13: potion #9: red\nTABLE gem:d4\n")
  expect tables.map(each => (each.line, each.name)) == [(3, "Big hoard"), (5, "gem")]
  expect tables[0].dice.totals == Span { low: 3, high: 13 }
  expect tables[0].rows
    == [Row { line: 4, rolls: Span { low: 3, high: 13 }, parts: [:text("potion #9: red")] }]
  expect tables[1].rows.is_empty()
}

test "reads a file from a word processor" {
  tables = parse("\u{feff}table t: d6 − 1\r\n\t0–5:\u{a0}cafe\u{301}\r\n")
  expect tables[0].rows
    == [Row { line: 2, rolls: Span { low: 0, high: 5 }, parts: [:text("caf\u{e9}")] }]
}

test "each way to write a row's rolls" {
  expect row("07: x").rolls == Span { low: 7, high: 7 }
  expect row("2 - 5: x").rolls == Span { low: 2, high: 5 }
  expect row("-3--1: x").rolls == Span { low: -3, high: -1 }
  expect row("-3-1: x").rolls == Span { low: -3, high: 1 }
  expect row("3 or less: x").rolls == Span { low: -max_roll, high: 3 }
  expect row(each("11 or more: x", "11+: x")).rolls == Span { low: 11, high: max_roll }
}

test "a row's text can have references and escapes, or be empty" {
  expect row("1: [ gem ] and [gem]").parts
    == [:reference("gem", 0), :text(" and "), :reference("gem", 0)]
  expect row(`1: \[a\]\\`).parts == [:text("["), :text("a"), :text("]"), :text("\\")]
  expect row("1:").parts.is_empty()
}

test "a reference can have a modifier" {
  expect row("1: [{each("gem:+2", " gem : + 2 ", "gem:\t+\u{a0}02")}]").parts
    == [:reference("gem", 2)]
  expect row("1: [gem: {each("-", "–", "−")}{each("", " ")}12]").parts == [:reference("gem", -12)]
  expect row("1: [gem: {each("+", "-")}0]") == row("1: [gem]")
  expect row("1: [gem: -{max_roll}]: +2").parts == [:reference("gem", -max_roll), :text(": +2")]
}

test "nothing else can follow a reference's colon" {
  for written in [
    "", "2", "+", "+d4", "+2d4", "+1+1", "+-1", "-+1", "--1", "+1 2", "+1.5", "+1,000", "+1: +1",
    "+²", "—1",
  ] {
    expect row_error("1: [gem:{written}]") == "2: {expected_modifier}"
  }

  expect row_error("1: [: +2]") == "2: a table's name is missing"
  expect row_error("1: [gem: {each("+", "-")}{each("1000000000000000000", "9".repeat(30))}]")
    == "2: numbers and totals can have at most 18 digits"
}

test "mistakes in a row" {
  expect row_error(each("x: a", ": a", "1-: a", "1-2-3: a", "1, 2: a", "1 2: a", "1 or so: a"))
    == "2: {expected_rolls}"
  expect row_error("1 a").starts_with("2: expected a row such as")
  expect row_error("96-00: a") == "2: the range 96 to 0 runs backwards"
  expect row_error(each("1000000000000000000: a", "1-99999999999999999999: a"))
    == "2: numbers and totals can have at most 18 digits"
  expect row_error("1: [gem") == "2: a [ is never closed"
  expect row_error("1: gem]") == "2: a ] has no [ before it"
  expect row_error("1: [ ]") == "2: a table's name is missing"
  expect row_error("1: [a [b]]") == "2: a table's name can't have a bracket or a colon in it"
  expect row_error(`1: a\`) == "2: a backslash has to be followed by [, ] or another backslash"
  expect row_error("1: \u{1b}c") == "2: this line has a control character, U+001B"
}

test "mistakes in a file" {
  expect errors(each("", "# only this\n")) == ["1: the file has no tables"]
  expect errors("1: a\ntable t: d1") == ["1: this row comes before any table"]
  expect errors("table t d6") == ["1: expected a heading such as \"table treasure: 2d6\""]
  expect errors(concat(["table t: d1\n1: ", [0xe9]])) == ["2: this line isn't UTF-8"]
}

test "every bad line is reported, and a bad heading doesn't spoil its rows" {
  expect errors("table t: d0\n1: fine\n2: [\n")
    == ["1: table \"t\": a die has to have at least 1 side", "3: a [ is never closed"]
}

// The proofs take `tidy` as given, and it decides which outcomes are the same.
test tidy {
  ""                               => ""
  " \t\u{a0}"                      => ""
  "  a \t ruby\u{a0}\u{3000}ring " => "a ruby ring"
  "cafe\u{301}"                    => "caf\u{e9}"
  "A Ruby"                         => "A Ruby"
  "a\u{200b}ruby"                  => "a\u{200b}ruby"
  "\u{bd} of x\u{b2}"              => "\u{bd} of x\u{b2}"
}

test "a mark that changes the direction of text is refused, except in a comment" {
  expect row_error("1: a\u{202e}b") == "2: this line has a control character, U+202E"
  expect row_error("# a\u{202e}b") == ""
}

// All that Unicode counts as the end of a line.
table Ending          | text: Str {
  lf                  | "\n"
  cr_lf               | "\r\n"
  cr                  | "\r"
  vertical_tab        | "\u{b}"
  form_feed           | "\u{c}"
  next_line           | "\u{85}"
  line_separator      | "\u{2028}"
  paragraph_separator | "\u{2029}"
}

table Written | text: Str {
  heading     | "table t: d6"
  text_row    | "  1-6: gold"
  blank_row   | "1:"
  comment     | " # a comment"
  blank       | " \t"
}

// The file starts with a heading. Each line comes with the ending of the one before it.
fn expect_no_line_is_lost(lines: [(Ending, Written)]) {
  var file = "table t: d6", expected: List<List<List<Part>>> = [[]]
  for (ending, written) in lines {
    file.add("{ending.text}{written.text}")
    match written {
      :heading => expected.push([])
      :text_row => expected[expected.size - 1].push([:text("gold")])
      :blank_row => expected[expected.size - 1].push([])
      :comment | :blank => {}
    }
  }

  tables = parse(file) catch _ {
    expect lines.any(((ending, _)) => ending is not :lf | :cr_lf)
    return
  }

  expect tables.map(each => each.rows.map(found => found.parts)) == expected
}

test "however its lines end, a file is refused or has just the tables and rows that were written" (
  lines: List<(Ending, Written)>,
) {
  expect_no_line_is_lost(lines)
}

// In a long file, one line that's refused would hide another that's misread.
test "no line is lost after any other, whatever ends it" {
  expect_no_line_is_lost([(:lf, each(Written.all)), (each(Ending.all), each(Written.all))])
}

test "a page break or a spare CR at either end of a line is only white space" {
  tables = parse("table t: d6\r\r\n\u{c}\n\u{c}1-6: gold\u{2029} \n")
  expect tables[0].rows
    == [Row { line: 3, rolls: Span { low: 1, high: 6 }, parts: [:text("gold")] }]
}

fn has_comment(text: Str) -> Bool { parse("table a: d1\n1:{text}")[0].rows[0].has_comment() }

test "a row has a comment if a # stands alone, outside a reference" {
  expect has_comment(each("#", "# x", "x\t#\u{a0}y", "[b] # [b]", "\\[ # \\]", "#3 #"))
  expect not has_comment(
    each("room #3", "C# x", "## x", "[b # c]", "[#]", "[b]# x", "x #[b]", "\\\\#")
  )
}
