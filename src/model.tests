// Compares the program with a slow reader who follows the spec by hand. The model writes out every
// roll of the dice and every path through the tables, and shares no code with the program.
import random
import ./book
import ./by_hand
import ./problems { Problem }
import ./report
import ./syntax

// Everything is drawn from a few values, so that rows clash, references loop and outcomes repeat.
// Nothing is put between a row's pieces, so different ones can spell the same text.
type Name = a | b | c | d | e | f
type Piece = x | e | space | accent | bracket | roll_on(Name) | spaced_roll_on(Name)
type Pieces = List<Piece> where it.size <= 5
type Sides = Int where 1 <= it <= 4
type Modifier = Int where -3 <= it <= 3
type End = Int where -12 <= it <= 12
data Die { sides: Sides, is_subtracted: Bool }
data Line { from: End, to: End, pieces: Pieces }
type Lines = List<Line> where it.size <= 4
data Sheet { first: Die, second: Die?, modifier: Modifier, lines: Lines }
type Sheets = List<Sheet> where 1 <= it.size <= 6

// The table that the piece refers to. In a short file, the names wrap around.
fn Piece.target(self, sheets: [Sheet]) -> Int? {
  match self {
    :roll_on(name) | :spaced_roll_on(name) => Int(name) % sheets.size
    else => none
  }
}

// What the piece reads as, if a reference turns into `inner`.
fn Piece.text_around(self, inner: Str) -> Text {
  match self {
    :x => "x"
    :e => "e"
    :space => " "
    :accent => "\u{301}"
    :bracket => "["
    :roll_on(_) => inner
    :spaced_roll_on(_) => " {inner} "
  }
}

fn name_of(id: Int) -> Str { Name.all[id].name }

fn Line.covers(self, roll: Int) -> Bool { @from <= roll <= @to }

// Returns the total for each way that the dice can fall.
fn Sheet.rolls(self) -> List<Int> {
  var totals: List<Int> = [@modifier]
  for die in @dice() {
    faces = List.filled_by(die.sides, at => if die.is_subtracted { -at - 1 } else { at + 1 })
    totals = totals.flat_map(total => faces.map(face => total + face))
  }

  totals
}

fn Sheet.dice(self) -> List<Die> {
  if @second is some(die) { [@first, die] } else { [@first] }
}

fn write(sheets: [Sheet]) -> Text {
  var file = ""
  for id, sheet in sheets {
    file.add("table {name_of(id)}: {sheet.modifier}")
    for die in sheet.dice() {
      file.add("{if die.is_subtracted { "-" } else { "+" }}d{die.sides}")
    }

    for line in sheet.lines {
      file.add("\n{line.from}-{line.to}: ")
      for piece in line.pieces {
        if piece is :bracket { file.add("\\") }
        file.add(piece.text_around("[{name_of(piece.target(sheets) else 0)}]"))
      }
    }

    file.add("\n")
  }

  file
}

// Moves the rows' ends so that they meet, since rows that are drawn freely seldom do.
fn tiled(take sheet: Sheet) -> Sheet {
  var lines = sheet.lines.sorted_by(line => line.from)
  lines.dedup_by(line => line.from)
  if lines.is_empty() { lines.push(Line { from: 0, to: 0, pieces: [:x] }) }
  for at in 1..lines.size { lines[at - 1].to = lines[at].from - 1 }
  lines[0].from = -12
  lines[lines.size - 1].to = 12
  Sheet { ..sheet, lines: lines.reversed() }
}

fn is_covered(sheet: Sheet) -> Bool {
  sheet.rolls().all(roll => sheet.lines.count(line => line.covers(roll)) == 1)
}

fn Sheet.can_land_on(self, line: Line) -> Bool { @rolls().any(roll => line.covers(roll)) }

// Returns the fewest references that a reader can follow to get from one table to the other.
fn distance(sheets: [Sheet], from: Int, to: Int) -> Int? {
  var here: List<Int> = [from]
  for steps in 1..=sheets.size {
    here = here.flat_map(id => {
      sheets[id].lines
        .filter(line => sheets[id].can_land_on(line))
        .flat_map(line => line.pieces.filter_map(piece => piece.target(sheets)))
    })

    here = Set.of(here).keys()
    if here.has(to) { return steps }
  }

  none
}

data Chance { top: Int, bottom: Int }

fn chance(top: Int, bottom: Int) -> Chance {
  Chance { top: top / top.gcd(bottom), bottom: bottom / top.gcd(bottom) }
}

fn Chance.plus(self, other: Chance) -> Chance {
  common = @bottom / @bottom.gcd(other.bottom) * other.bottom
  chance(common / @bottom * @top + common / other.bottom * other.top, common)
}

data Ending { text: Text, chance: Chance }

// Returns the end of every path from a roll on the table, in the order of its rows.
fn endings(sheets: [Sheet], id: Int) -> List<Ending> {
  rolls = sheets[id].rolls()
  var all = List<Ending>()
  for line in sheets[id].lines {
    hits = rolls.count(roll => line.covers(roll))
    if hits == 0 { continue }
    var so_far: List<Ending> = [Ending { text: "", chance: chance(hits, rolls.size) }]
    for piece in line.pieces {
      inners: List<Ending> = if piece.target(sheets) is some(next) {
        endings(sheets, next)
      } else {
        [Ending { text: "", chance: chance(1, 1) }]
      }

      so_far = so_far.flat_map(start => inners.map(inner => Ending {
        text: "{start.text}{piece.text_around(inner.text)}",
        chance: chance(
          start.chance.top * inner.chance.top,
          start.chance.bottom * inner.chance.bottom,
        ),
      }))
    }

    for ending in so_far {
      text = ending.text.words().list().join(" ").replace("e\u{301}", "\u{e9}")
      all.push(Ending { text, chance: ending.chance })
    }
  }

  all
}

// A path with more rolls than this could overflow the model's fractions.
const roll_limit = 8

// The most rolls that one path from the table can take. The tables mustn't loop.
fn most_rolls(sheets: [Sheet], id: Int) -> Int {
  lines = sheets[id].lines.filter(line => sheets[id].can_land_on(line))
  1
    + (lines
        .map(
          line => line.pieces
            .filter_map(piece => piece.target(sheets))
            .sum(next => most_rolls(sheets, next))
        )
        .max()
      else 0)
}

fn expect_chances(sheets: [Sheet], checked: book.Book, id: Int) {
  var found = Map<Text, Chance>()
  for ending in endings(sheets, id) {
    found[ending.text] = ending.chance.plus(found.get(ending.text) else chance(0, 1))
  }

  // The likeliest comes first, and ties stay in order.
  var entries = found.entry_list()
  entries.sort_with(
    (a, b) => i128(a.value.top) * b.value.bottom > i128(b.value.top) * a.value.bottom
  )
  expected = entries.map(entry => "{entry.value.top}/{entry.value.bottom} {entry.key}")

  // The percentage is left out.
  start = checked.find(name_of(id)) else panic("every table can be found")
  printed = report.format(report.chances(checked, start)).lines().map(line => {
    "{line.words().list()[0]} {(line.cut('%').1 else "?").trim_prefix("  ")}"
  })

  expect printed == expected
}

// With a small limit in place of a million, a table is refused just if it has more different
// outcomes than that. The limits that are tried are on both sides of each table's count.
fn expect_refusals(sheets: [Sheet], checked: book.Book, ids: [Int]) {
  counts = Map.of(ids, id => (id, Set.of(endings(sheets, id).map(ending => ending.text)).size))
  limits = Set.of(counts.values() + counts.values().map(count => max(count - 1, 1)))
  for id in ids {
    whole = report.chances(checked, id)
    for limit in limits {
      listed = report.chances(checked, id, limit) catch e {
        // The table that's named is where the trouble starts.
        expect counts[id] > limit and counts[e.throw.id] > limit
        expect e.throw.id == id or distance(sheets, id, e.throw.id) is not none
        expect ids.all(
          other => counts[other] <= limit or distance(sheets, e.throw.id, other) is none
        )
        continue
      }

      expect counts[id] <= limit and listed == whole
    }
  }
}

// A count is what you get by counting the matches at the end of every path, and adding up. It's
// refused just if one of them is over the limit.
fn expect_count(all: [Ending], checked: book.Book, id: Int, phrases: [Text]) {
  var found = Map<Int, Chance>(), average = chance(0, 1)
  for ending in all {
    matches = by_hand.matches_in(ending.text, phrases)
    found[matches] = ending.chance.plus(found.get(matches) else chance(0, 1))
    average = average.plus(chance(ending.chance.top * matches, ending.chance.bottom))
  }

  numbers = found.keys().sorted()
  var expected =
    numbers.map(number => "{found[number].top}/{found[number].bottom} exactly {number}")
  for least in numbers.filter(number => number > 0) {
    var sum = chance(0, 1)
    for number in numbers.filter(number => number >= least) { sum = sum.plus(found[number]) }

    expected.push("{sum.top}/{sum.bottom} at least {least}")
  }

  expected.push("{average.top}/{average.bottom} on average")

  // The rounded figure is left out.
  most = numbers[numbers.size - 1]
  printed = report.format_count(report.count(checked, id, phrases, most)).lines().map(line => {
    words = line.words().list()
    "{words[0]} {words[2..].join(" ")}"
  })

  expect printed == expected
  if most > 0 { expect report.count(checked, id, phrases, most - 1) fails _ }
}

// Drawn phrases would seldom match, so these are cut from the table's own outcomes.
fn expect_counts(sheets: [Sheet], edit rng: random.Rng) {
  checked = book.check(syntax.parse(write(sheets)))
  for id in 0..sheets.size {
    all = endings(sheets, id)
    var phrases = List<Text>()
    for _ in 0..4 {
      chars = all[rng.below(all.size)].text.char_list()
      cut = chars[rng.below(chars.size + 1)..].first_items(1 + rng.below(5))
        .map(char => "{char}")
        .join("")
      phrases.push(if cut.is_blank() { "X" } else { cut })
      expect_count(all, checked, id, phrases)
    }
  }
}

// The line of the file that has the table's heading. Its rows are on the lines after that.
fn heading_line(sheets: [Sheet], id: Int) -> Int {
  1 + sheets[..id].sum(sheet => 1 + sheet.lines.size)
}

fn row_on_line(sheets: [Sheet], id: Int, line: Int) -> Line {
  sheets[id].lines[line - heading_line(sheets, id) - 1]
}

fn numbers_in(message: Str) -> List<Int> {
  message.words().filter_map(word => word.trim_chars(ascii_set(",:")).to_int())
}

fn tables_in(message: Str) -> List<Int> {
  message.split('"').filter_map(word => Name.from_name(word)).map(name => Int(name))
}

fn in_words(low: Int, high: Int) -> Text {
  if low == high { "roll {low}" } else { "rolls {low} to {high}" }
}

// A roll on a table that has no row, or more than one.
data BadRoll { id: Int, roll: Int, has_no_row: Bool }

// The errors name every bad roll and no other, each with its own table and rows.
fn expect_bad_rolls(sheets: [Sheet], errors: [Problem]) {
  var named = Set<BadRoll>()
  for error in errors {
    id = tables_in(error.message)[0]
    has_no_row = error.message.contains("no row")
    numbers = numbers_in(error.message)
    (low, high) = (numbers[0], numbers[numbers.size - if has_no_row { 1 } else { 3 }])
    for roll in low..=high { named.add(BadRoll { id, roll, has_no_row }) }

    start = "table \"{name_of(id)}\" has"
    if has_no_row {
      expect error == Problem {
        line: heading_line(sheets, id),
        message: "{start} no row for {in_words(low, high)}",
      }

      continue
    }

    (first, second) = (numbers[numbers.size - 2], numbers[numbers.size - 1])
    message = "{start} two rows for {in_words(low, high)}, on lines {first} and {second}"
    expect error == Problem { line: second, message } and first < second
    for line in [first, second] {
      expect row_on_line(sheets, id, line).covers(low)
        and row_on_line(sheets, id, line).covers(high)
    }
  }

  var expected = Set<BadRoll>()
  for id, sheet in sheets {
    for roll in sheet.rolls() {
      rows = sheet.lines.count(line => line.covers(roll))
      if rows != 1 { expected.add(BadRoll { id, roll, has_no_row: rows == 0 }) }
    }
  }

  expect named == expected
}

// Among tables that all lead to each other, there's one error: a shortest loop through the first.
fn expect_loops(sheets: [Sheet], errors: [Problem]) {
  ids = List.filled_by(sheets.size, id => id)
  firsts = ids.filter(id => {
    ids.find_where(
      other => distance(sheets, id, other) is not none and distance(sheets, other, id) is not none
    ) == id
  })

  expect errors.map(error => error.line) == firsts.map(id => heading_line(sheets, id))
  for at, error in errors {
    lines = error.message.lines()
    expect distance(sheets, firsts[at], firsts[at]) == lines.size - 1

    // The reader follows the rolls that are shown.
    var here = firsts[at], names = "\"{name_of(here)}\""
    for step in lines[1..] {
      (line, roll, next) = (numbers_in(step)[0], numbers_in(step)[1], tables_in(step)[1])
      expect step
        == "  line {line}: roll {roll} on \"{name_of(here)}\" leads to \"{name_of(next)}\""
      row = row_on_line(sheets, here, line)
      expect sheets[here].rolls().has(roll) and row.covers(roll)
      expect row.pieces.any(piece => piece.target(sheets) == next)
      names.add(" -> \"{name_of(next)}\"")
      here = next
    }

    expect here == firsts[at] and lines[0] == "references can loop forever: {names}"
  }
}

fn expect_warnings(sheets: [Sheet], warnings: [Problem]) {
  var expected = List<Problem>()
  for id, sheet in sheets {
    rolls = sheet.rolls().sorted()
    totals = in_words(rolls[0], rolls[rolls.size - 1])
    message = "no roll can reach this row: table \"{name_of(id)}\" only has {totals}"
    for at, line in sheet.lines {
      if not sheet.can_land_on(line) {
        expected.push(Problem { line: heading_line(sheets, id) + 1 + at, message })
      }
    }
  }

  expect warnings == expected
}

fn expect_agreement(sheets: [Sheet]) {
  ids = List.filled_by(sheets.size, id => id)
  has_bad_roll = not sheets.all(sheet => is_covered(sheet))
  has_loop = ids.any(id => distance(sheets, id, id) is not none)
  tables = syntax.parse(write(sheets))
  expect_warnings(sheets, book.warnings(tables))
  checked = book.check(tables) catch e {
    expect_bad_rolls(sheets, e.errors.filter(error => not error.message.contains("loop forever")))
    expect_loops(sheets, e.errors.filter(error => error.message.contains("loop forever")))
    expect has_bad_roll or has_loop
    return
  }

  expect not has_bad_roll and not has_loop
  short = ids.filter(id => most_rolls(sheets, id) <= roll_limit)
  for id in short { expect_chances(sheets, checked, id) }

  expect_refusals(sheets, checked, short)
}

test "any rows get the model's verdict" (first: Sheet, sheets: Sheets) {
  expect_agreement([ordered(first)] + sheets[1..].map(sheet => tiled(sheet)))
}

test "any rows in any table get the model's verdict" (sheets: Sheets) {
  expect_agreement(sheets.map(sheet => ordered(sheet)))
}

// Drawn files seldom have long loops, or several tangles, so this tries every way for four tables
// to refer to as many as two tables each.
test "every small web of references gets the model's verdict" {
  var choices: List<Pieces> = [[:x]]
  for at, name in Name.all[..4] {
    choices.push([:roll_on(name)])
    for other in Name.all[..at] { choices.push([:roll_on(name), :roll_on(other)]) }
  }

  for number in 0..choices.size.pow(4) {
    expect_agreement(List.filled_by(4, id => Sheet {
      first: Die { sides: 1, is_subtracted: false },
      second: none,
      modifier: 0,
      lines: [
        Line { from: 1, to: 1, pieces: choices[number / choices.size.pow(id) % choices.size] },
      ],
    }))
  }
}

// Drawn files seldom have a row whose texts only merge late, so this tries every row of five parts
// that are a space, or that may be blank and can spell one text in several ways.
test "every short row of parts that may be blank gets the model's verdict" {
  choices: List<Piece> = [:space, :roll_on(:b), :spaced_roll_on(:b), :roll_on(:c), :roll_on(:d)]
  others = [or_blank([:e]), or_blank([:accent]), or_blank([:e, :accent])]
  for number in 0..choices.size.pow(5) {
    pieces = List.filled_by(5, at => choices[number / choices.size.pow(at) % choices.size])
    expect_agreement([or_blank(pieces)] + others)
  }
}

fn or_blank(pieces: Pieces) -> Sheet {
  Sheet {
    first: Die { sides: 2, is_subtracted: false },
    second: none,
    modifier: 0,
    lines: [Line { from: 1, to: 1, pieces }, Line { from: 2, to: 2, pieces: [] }],
  }
}

test "any references get the model's verdict" (sheets: Sheets) {
  expect_agreement(sheets.map(sheet => tiled(sheet)))
}

test "a good file gets the model's chances" (sheets: Sheets, first_done: Name) {
  expect_agreement(without_loops(sheets.map(sheet => tiled(sheet)), Int(first_done)))
}

// Drawn sheets tend to be short, and to have rows that no roll can reach. These have neither fault.
test "a full file gets the model's chances" (seed: u64) {
  var rng = random.new(seed), sheets = List<Sheet>()
  for _ in Name.all { sheets.push(full_sheet(edit rng)) }

  expect_agreement(without_loops(sheets, rng.below(sheets.size)))
}

test "a good file gets the model's counts" (sheets: Sheets, seed: u64) {
  var rng = random.new(seed)
  expect_counts(without_loops(sheets.map(sheet => tiled(sheet)), rng.below(sheets.size)), edit rng)
}

test "a full file gets the model's counts" (seed: u64) {
  var rng = random.new(seed), sheets = List<Sheet>()
  for _ in Name.all { sheets.push(full_sheet(edit rng)) }

  expect_counts(without_loops(sheets, rng.below(sheets.size)), edit rng)
}

test "every short row of parts that may be blank gets the model's counts" {
  choices: List<Piece> = [
    :space,
    :bracket,
    :roll_on(:b),
    :spaced_roll_on(:b),
    :roll_on(:c),
    :roll_on(:d),
  ]
  others: List<Sheet> = [
    or_blank([:e]),
    or_blank([:accent]),
    or_blank([:spaced_roll_on(:b), :roll_on(:c)]),
  ]
  for number in 0..choices.size.pow(4) {
    pieces = List.filled_by(4, at => choices[number / choices.size.pow(at) % choices.size])
    sheets = [or_blank(pieces)] + others
    (all, checked) = (endings(sheets, 0), book.check(syntax.parse(write(sheets))))
    for phrases in ["e", "\u{e9}", "e e", "\u{301}", "[|e|e [", "ee|e \u{301}"] {
      expect_count(all, checked, 0, phrases.split('|').map(phrase => copy phrase))
    }
  }
}

// Returns a table of d3 plus d2, d3 or d4, with three rows that share its rolls.
fn full_sheet(edit rng: random.Rng) -> Sheet {
  var lines = List<Line>()
  for (from, to) in [(2, 2), (3, 4), (5, 7)] {
    var pieces = List<Piece>()
    for _ in 0..rng.below(6) {
      name = Name.all[rng.below(Name.all.size)]
      choices: List<Piece> = [
        :x,
        :e,
        :space,
        :accent,
        :bracket,
        :roll_on(name),
        :spaced_roll_on(name),
      ]
      pieces.push(choices[rng.below(choices.size)])
    }

    lines.push(Line { from, to, pieces })
  }

  Sheet {
    first: Die { sides: 3, is_subtracted: false },
    second: Die { sides: 2 + rng.below(3), is_subtracted: false },
    modifier: 0,
    lines,
  }
}

fn ordered(take sheet: Sheet) -> Sheet {
  lines = sheet.lines.map(line => Line {
    ..line,
    from: min(line.from, line.to),
    to: max(line.from, line.to),
  })

  Sheet { ..sheet, lines }
}

// Goes around the tables, and points each reference at one that's already done, so that there's no
// loop. A reference that would take its row over the limit on rolls becomes a letter.
fn without_loops(take sheets: List<Sheet>, first_done: Int) -> List<Sheet> {
  var done = List<Int>()
  for turn in 0..sheets.size {
    id = (first_done + turn) % sheets.size
    var lines = copy sheets[id].lines
    for edit line in lines {
      var rolls = 1
      for edit piece in line.pieces {
        (:roll_on(name) | :spaced_roll_on(name)) = piece else continue
        to = if done.is_empty() { none } else { done[done.size - 1 - Int(name) % done.size] }
        piece = if to is some(next) and rolls + most_rolls(sheets, next) <= roll_limit {
          rolls += most_rolls(sheets, next)
          if piece is :roll_on(_) {
            :roll_on(Name.all[next])
          } else {
            :spaced_roll_on(Name.all[next])
          }
        } else {
          :x
        }
      }
    }

    sheets[id].lines = lines
    done.push(id)
  }

  sheets
}
