// Reads a file of tables as it's written, without judging whether they make sense.
//
//     # A comment.
//     table treasure: 2d6+1
//       5 or less: nothing
//       6-12: a bag of [coins]
//       13: [gem] and [gem: +2]
import scan
import unicode
import ./dice { Dice, each_die }
import ./problems { Problem }
import ./span { Roll, Span, max_roll }
import ./ways { ways_within }

pub data Table { line: Int, name: Text, dice: Dice, rows: List<Row> }
pub data Row { line: Int, rolls: Span, parts: List<Part> }
pub type Part = text(Text) | reference(Text, Roll)  // A table's name and a modifier.

// The number of ways for the table's dice to fall so that, with the modifier, they land on the row.
pub spec fn Table.ways_to(self, row: Row, modifier: Int) -> Int {
  ways_within(each_die(@dice.groups), modifier, row.rolls)
}

pub fn Table.can_reach(self, row: Row, modifier: Roll) -> Bool {
  claim result == (@ways_to(row, modifier) > 0)
  claim result
    == any total in @dice.totals.low..=@dice.totals.high { row.rolls.has(total + modifier) }

  proof ways.overlaps_can_be_made(@dice, modifier, row.rolls)
  is_reached =
    row.rolls.low <= @dice.totals.high + modifier and @dice.totals.low + modifier <= row.rolls.high
  prove if is_reached {
    row.rolls.has(max(row.rolls.low - modifier, @dice.totals.low) + modifier)
  }

  is_reached
}

// The row's own text has a # with a space or an end on each side. A reference is neither of those.
pub fn Row.has_comment(self) -> Bool {
  if not @parts.any(piece => piece is :text(text) and text.has('#')) { return false }
  written = @parts.map(piece => if piece is :text(text) { text[..] } else { "[]" }).join("")
  written.split(' ').has("#")
}

// A mistake in the line that's being read.
type BadLine { message: Text }

// Reports the first mistake on each line.
pub fn parse(file: [u8]) -> List<Table> {
  var tables = List<Table>(), errors = List<Problem>(), has_heading = false
  var line = 0
  for bytes in (file.strip_prefix("\u{feff}") else file).split('\n') {
    line += 1
    {
      text = clean_line(bytes)
      if text.is_empty() { continue }
      if text.bytes.first_items(6).equals_no_case_ascii("table ") {
        has_heading = true
        tables.push(parse_heading(line, text[6..]))
      } else {
        row = parse_row(line, text)
        if not has_heading { fail BadLine { message: "this row comes before any table" } }

        // After a bad heading, the row may have no table or the wrong one, but nothing is returned.
        if edit tables.last() is some(current) { current.rows.push(row) }
      }
    } catch BadLine(mistake) {
      errors.push(Problem { line, message: mistake.message })
    }
  }

  if errors.is_empty() and tables.is_empty() {
    errors.push(Problem { line: 1, message: "the file has no tables" })
  }

  if not errors.is_empty() { fail problems.rejection(errors) }
  tables
}

// Gives one spelling to texts that read the same. Each run of white space becomes one space, with
// none at the ends, and an accent is joined to its letter.
pub fn tidy(text: Str) -> Text { unicode.nfc(unicode.words(text).join(" ")) }

// Returns an empty text for a comment.
fn clean_line(bytes: [u8]) -> Text {
  written = unicode.trim(bytes.utf8() else fail BadLine { message: "this line isn't UTF-8" })

  // Some editors show what follows such a break as a line of its own, and some don't. It may be a
  // row, so it mustn't pass for more of this line, even in a comment.
  for char in written.chars {
    if char is '\r' | '\u{b}' | '\u{c}' | '\u{85}' | '\u{2028}' | '\u{2029}' {
      fail BadLine {
        message: "this line has a line break in it, {code_of(char)}. End lines with LF or CR LF",
      }
    }
  }

  text = tidy(written)
  if text.starts_with("#") { return "" }
  for char in text.chars {
    if char.is_unsafe_to_print() {
      fail BadLine { message: "this line has a control character, {code_of(char)}" }
    }
  }

  text
}

fn code_of(char: Char) -> Text { "U+{Int(char).hex(4).upper_ascii()}" }

// Reads what follows the word "table".
fn parse_heading(line: Int, text: Str) -> Table {
  (before, some(after)) = text.cut(':')
    else fail BadLine { message: "expected a heading such as \"table treasure: 2d6\"" }

  name = parse_name(before)
  thrown = dice.parse(with_plain_dashes(after)) catch e {
    fail BadLine { message: "table \"{name}\": {e.message}" }
  }

  Table { line, name, dice: thrown, rows: [] }
}

fn parse_name(text: Str) -> Text {
  name = text.trim()
  if name.is_empty() { fail BadLine { message: "a table's name is missing" } }
  if name.has('[') or name.has(']') or name.has(':') {
    fail BadLine { message: "a table's name can't have a bracket or a colon in it" }
  }

  name
}

// Books and word processors write ranges with an en dash, and subtraction with a minus sign.
fn with_plain_dashes(text: Str) -> Text {
  if text.is_ascii() { text } else { text.replace("–", "-").replace("−", "-") }
}

fn parse_row(line: Int, text: Str) -> Row {
  (before, some(after)) = text.cut(':') else fail BadLine {
    message: "expected a row such as \"2-5: a ruby\", or a heading such as \"table gems: d6\"",
  }

  Row { line, rolls: parse_rolls(with_plain_dashes(before)), parts: parse_parts(after.trim()) }
}

const expected_rolls = "expected rolls such as \"7\", \"2-5\", \"3 or less\" or \"11 or more\""
const digits = ascii_set("0123456789")

fn parse_rolls(text: Str) -> Span {
  var scanner = scan.new(text)
  first = read_roll(edit scanner)
  if scanner.eat_token("-") {
    last = read_roll(edit scanner)
    if scanner.skip_to_token() is not none { fail BadLine { message: expected_rolls } }
    if last < first {
      fail BadLine { message: "the range {first} to {last} runs backwards" }
    }

    return Span { low: first, high: last }
  }

  match scanner.rest.trim().lower_ascii() {
    "" => Span { low: first, high: first }
    "or less" => Span { low: -max_roll, high: first }
    "or more" | "+" => Span { low: first, high: max_roll }
    else => fail BadLine { message: expected_rolls }
  }
}

fn read_roll(edit scanner: scan.Scanner) -> Roll {
  is_negative = scanner.eat_token("-")
  number = read_number(edit scanner, expected_rolls)
  if is_negative { -number } else { number }
}

// `expected` is the message if no digit comes next.
fn read_number(edit scanner: scan.Scanner, expected: Str) -> Roll {
  written = scanner.eat_while(digits)
  if written.is_empty() { fail BadLine { message: expected } }
  if written.parse_digits(10) is some(number) and number <= max_roll { return number }
  fail BadLine { message: dice.Error.too_large.message }
}

const special = ascii_set("[]\\")

fn parse_parts(result_text: Str) -> List<Part> {
  var scanner = scan.new(result_text), parts = List<Part>()
  while not scanner.is_at_end() {
    if scanner.eat("[") {
      written = scanner.eat_until(']')
      if not scanner.eat("]") { fail BadLine { message: "a [ is never closed" } }
      parts.push(parse_reference(written))
    } else if scanner.eat("]") {
      fail BadLine { message: "a ] has no [ before it" }
    } else if scanner.eat("\\") {
      parts.push(:text(read_escaped(edit scanner)))
    } else {
      parts.push(:text(scanner.eat_until_one_of(special)))
    }
  }

  parts
}

// Reads what's between the brackets.
fn parse_reference(text: Str) -> Part {
  (name, modifier) = text.cut(':')
  :reference(parse_name(name), if modifier is some(written) { parse_modifier(written) } else { 0 })
}

const expected_modifier = "expected a sign and a whole number after the colon, as in \"[gem: +2]\""

fn parse_modifier(text: Str) -> Roll {
  plain = with_plain_dashes(text)
  var scanner = scan.new(plain)
  is_negative = scanner.eat_token("-")
  if not is_negative and not scanner.eat_token("+") { fail BadLine { message: expected_modifier } }
  _ = scanner.skip_to_token()
  number = read_number(edit scanner, expected_modifier)
  if scanner.skip_to_token() is not none { fail BadLine { message: expected_modifier } }
  if is_negative { -number } else { number }
}

fn read_escaped(edit scanner: scan.Scanner) -> Text {
  for escaped in ["[", "]", "\\"] {
    if scanner.eat(escaped) { return escaped }
  }

  fail BadLine { message: "a backslash has to be followed by [, ] or another backslash" }
}
