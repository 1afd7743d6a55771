// Compares the program with a slow reader who follows the spec by hand. The model writes out every
// roll of the dice and every path through the tables, and shares no code with the program.
import ./book
import ./report
import ./syntax

// Everything is drawn from a few values, so that rows clash, references loop and outcomes repeat.
// Nothing is put between a row's pieces, so different ones can spell the same text.
type Name = a | b | c | d | e | f
type Piece = x | e | space | accent | bracket | roll_on(Name) | spaced_roll_on(Name)
type Pieces = List<Piece> where it.size <= 5
type Sides = Int where 1 <= it <= 4
type Modifier = Int where -3 <= it <= 3
type End = Int where -12 <= it <= 12
data Die { sides: Sides, is_subtracted: Bool }
data Line { from: End, to: End, pieces: Pieces }
type Lines = List<Line> where it.size <= 4
data Sheet { first: Die, second: Die?, modifier: Modifier, lines: Lines }
type Sheets = List<Sheet> where 1 <= it.size <= 6

// The table that the piece refers to. In a short file, the names wrap around.
fn Piece.target(self, sheets: [Sheet]) -> Int? {
  match self {
    :roll_on(name) | :spaced_roll_on(name) => Int(name) % sheets.size
    else => none
  }
}

// What the piece reads as, if a reference turns into `inner`.
fn Piece.text_around(self, inner: Str) -> Text {
  match self {
    :x => "x"
    :e => "e"
    :space => " "
    :accent => "\u{301}"
    :bracket => "["
    :roll_on(_) => inner
    :spaced_roll_on(_) => " {inner} "
  }
}

fn name_of(id: Int) -> Str { Name.all[id].name }

fn Line.covers(self, roll: Int) -> Bool { @from <= roll <= @to }

// Returns the total for each way that the dice can fall.
fn Sheet.rolls(self) -> List<Int> {
  var totals: List<Int> = [@modifier]
  for die in @dice() {
    faces = List.filled_by(die.sides, at => if die.is_subtracted { -at - 1 } else { at + 1 })
    totals = totals.flat_map(total => faces.map(face => total + face))
  }

  totals
}

fn Sheet.dice(self) -> List<Die> {
  if @second is some(die) { [@first, die] } else { [@first] }
}

fn write(sheets: [Sheet]) -> Text {
  var file = ""
  for id, sheet in sheets {
    file.add("table {name_of(id)}: {sheet.modifier}")
    for die in sheet.dice() {
      file.add("{if die.is_subtracted { "-" } else { "+" }}d{die.sides}")
    }

    for line in sheet.lines {
      file.add("\n{line.from}-{line.to}: ")
      for piece in line.pieces {
        if piece is :bracket { file.add("\\") }
        file.add(piece.text_around("[{name_of(piece.target(sheets) else 0)}]"))
      }
    }

    file.add("\n")
  }

  file
}

// Moves the rows' ends so that they meet, since rows that are drawn freely seldom do.
fn tiled(take sheet: Sheet) -> Sheet {
  var lines = sheet.lines.sorted_by(line => line.from)
  lines.dedup_by(line => line.from)
  if lines.is_empty() { lines.push(Line { from: 0, to: 0, pieces: [:x] }) }
  for at in 1..lines.size { lines[at - 1].to = lines[at].from - 1 }
  lines[0].from = -12
  lines[lines.size - 1].to = 12
  Sheet { ..sheet, lines: lines.reversed() }
}

fn is_covered(sheet: Sheet) -> Bool {
  sheet.rolls().all(roll => sheet.lines.count(line => line.covers(roll)) == 1)
}

fn Sheet.can_land_on(self, line: Line) -> Bool { @rolls().any(roll => line.covers(roll)) }

// Returns the fewest references that a reader can follow to get from one table to the other.
fn distance(sheets: [Sheet], from: Int, to: Int) -> Int? {
  var here: List<Int> = [from]
  for steps in 1..=sheets.size {
    here = here.flat_map(id => {
      sheets[id].lines
        .filter(line => sheets[id].can_land_on(line))
        .flat_map(line => line.pieces.filter_map(piece => piece.target(sheets)))
    })

    here = Set.of(here).keys()
    if here.has(to) { return steps }
  }

  none
}

data Chance { top: Int, bottom: Int }

fn chance(top: Int, bottom: Int) -> Chance {
  Chance { top: top / top.gcd(bottom), bottom: bottom / top.gcd(bottom) }
}

fn Chance.plus(self, other: Chance) -> Chance {
  common = @bottom / @bottom.gcd(other.bottom) * other.bottom
  chance(common / @bottom * @top + common / other.bottom * other.top, common)
}

data Ending { text: Text, chance: Chance }

// Returns the end of every path from a roll on the table, in the order of its rows.
fn endings(sheets: [Sheet], id: Int) -> List<Ending> {
  rolls = sheets[id].rolls()
  var all = List<Ending>()
  for line in sheets[id].lines {
    hits = rolls.count(roll => line.covers(roll))
    if hits == 0 { continue }
    var so_far: List<Ending> = [Ending { text: "", chance: chance(hits, rolls.size) }]
    for piece in line.pieces {
      inners: List<Ending> = if piece.target(sheets) is some(next) {
        endings(sheets, next)
      } else {
        [Ending { text: "", chance: chance(1, 1) }]
      }

      so_far = so_far.flat_map(start => inners.map(inner => Ending {
        text: "{start.text}{piece.text_around(inner.text)}",
        chance: chance(
          start.chance.top * inner.chance.top,
          start.chance.bottom * inner.chance.bottom,
        ),
      }))
    }

    for ending in so_far {
      text = ending.text.words().list().join(" ").replace("e\u{301}", "\u{e9}")
      all.push(Ending { text, chance: ending.chance })
    }
  }

  all
}

// A path with more rolls than this could overflow the model's fractions.
const roll_limit = 8

// The most rolls that one path from the table can take. The tables mustn't loop.
fn most_rolls(sheets: [Sheet], id: Int) -> Int {
  lines = sheets[id].lines.filter(line => sheets[id].can_land_on(line))
  1
    + (lines
        .map(
          line => line.pieces
            .filter_map(piece => piece.target(sheets))
            .sum(next => most_rolls(sheets, next))
        )
        .max()
      else 0)
}

fn expect_chances(sheets: [Sheet], checked: book.Book, id: Int) {
  var found = Map<Text, Chance>()
  for ending in endings(sheets, id) {
    found[ending.text] = ending.chance.plus(found.get(ending.text) else chance(0, 1))
  }

  // The likeliest comes first, and ties stay in order.
  var entries = found.entry_list()
  entries.sort_with(
    (a, b) => i128(a.value.top) * b.value.bottom > i128(b.value.top) * a.value.bottom
  )
  expected = entries.map(entry => "{entry.value.top}/{entry.value.bottom} {entry.key}")

  // The percentage is left out.
  start = checked.find(name_of(id)) else panic("every table can be found")
  printed = report.format(report.chances(checked, start)).lines().map(line => {
    "{line.words().list()[0]} {(line.cut('%').1 else "?").trim_prefix("  ")}"
  })

  expect printed == expected
}

fn expect_agreement(sheets: [Sheet]) {
  ids = List.filled_by(sheets.size, id => id)
  has_bad_roll = not sheets.all(sheet => is_covered(sheet))
  has_loop = ids.any(id => distance(sheets, id, id) is not none)
  checked = book.check(syntax.parse(write(sheets))) catch e {
    expect e.errors.any(error => error.message.contains(" for roll")) == has_bad_roll
    expect e.errors.any(error => error.message.contains("loop forever")) == has_loop
    expect has_bad_roll or has_loop
    return
  }

  expect not has_bad_roll and not has_loop
  for id in ids {
    if most_rolls(sheets, id) <= roll_limit { expect_chances(sheets, checked, id) }
  }
}

test "any rows get the model's verdict" (first: Sheet, sheets: Sheets) {
  expect_agreement([ordered(first)] + sheets[1..].map(sheet => tiled(sheet)))
}

test "any references get the model's verdict" (sheets: Sheets) {
  expect_agreement(sheets.map(sheet => tiled(sheet)))
}

test "a good file gets the model's chances" (sheets: Sheets, first_done: Name) {
  expect_agreement(without_loops(sheets.map(sheet => tiled(sheet)), Int(first_done)))
}

fn ordered(take sheet: Sheet) -> Sheet {
  lines = sheet.lines.map(line => Line {
    ..line,
    from: min(line.from, line.to),
    to: max(line.from, line.to),
  })

  Sheet { ..sheet, lines }
}

// Goes around the tables, and points each reference at one that's already done, so that there's no
// loop. A reference that would take its row over the limit on rolls becomes a letter.
fn without_loops(take sheets: List<Sheet>, first_done: Int) -> List<Sheet> {
  var done = List<Int>()
  for turn in 0..sheets.size {
    id = (first_done + turn) % sheets.size
    var lines = copy sheets[id].lines
    for edit line in lines {
      var rolls = 1
      for edit piece in line.pieces {
        (:roll_on(name) | :spaced_roll_on(name)) = piece else continue
        to = if done.is_empty() { none } else { done[done.size - 1 - Int(name) % done.size] }
        piece = if to is some(next) and rolls + most_rolls(sheets, next) <= roll_limit {
          rolls += most_rolls(sheets, next)
          if piece is :roll_on(_) {
            :roll_on(Name.all[next])
          } else {
            :spaced_roll_on(Name.all[next])
          }
        } else {
          :x
        }
      }
    }

    sheets[id].lines = lines
    done.push(id)
  }

  sheets
}
