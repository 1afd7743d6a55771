// Compares the program with a slow reader who follows the spec by hand. The model writes out every
// roll of the dice and every path through the tables, and shares no code with the program.
import ./book
import ./report
import ./syntax

// Everything is drawn from a few values, so that rows clash, references loop and outcomes repeat.
type Name = a | b | c
type Word = x | y | roll_on(Name)
type Words = List<Word> where it.size <= 2
type Sides = Int where 1 <= it <= 4
type Modifier = Int where -3 <= it <= 3
type End = Int where -12 <= it <= 12
data Die { sides: Sides, is_subtracted: Bool }
data Line { from: End, to: End, words: Words }
type Lines = List<Line> where it.size <= 4
data Sheet { first: Die, second: Die?, modifier: Modifier, lines: Lines }

fn Line.covers(self, roll: Int) -> Bool { @from <= roll <= @to }

// Returns the total for each way that the dice can fall.
fn Sheet.rolls(self) -> List<Int> {
  var totals: List<Int> = [@modifier]
  for die in @dice() {
    faces = List.filled_by(die.sides, at => if die.is_subtracted { -at - 1 } else { at + 1 })
    totals = totals.flat_map(total => faces.map(face => total + face))
  }

  totals
}

fn Sheet.dice(self) -> List<Die> {
  if @second is some(die) { [@first, die] } else { [@first] }
}

fn write(sheets: [Sheet]) -> Text {
  var file = ""
  for name in Name.all {
    sheet = sheets[Int(name)]
    file.add("table {name.name}: {sheet.modifier}")
    for die in sheet.dice() {
      file.add("{if die.is_subtracted { "-" } else { "+" }}d{die.sides}")
    }

    for line in sheet.lines {
      words =
        line.words.map(word => if word is :roll_on(next) { "[{next.name}]" } else { "{word}" })
      file.add("\n{line.from}-{line.to}: {words.join(" ")}")
    }

    file.add("\n")
  }

  file
}

// Moves the rows' ends so that they meet, since rows that are drawn freely seldom do.
fn tiled(take sheet: Sheet) -> Sheet {
  var lines = sheet.lines.sorted_by(line => line.from)
  lines.dedup_by(line => line.from)
  if lines.is_empty() { lines.push(Line { from: 0, to: 0, words: [:x] }) }
  for at in 1..lines.size { lines[at - 1].to = lines[at].from - 1 }
  lines[0].from = -12
  lines[lines.size - 1].to = 12
  Sheet { ..sheet, lines: lines.reversed() }
}

fn is_covered(sheet: Sheet) -> Bool {
  sheet.rolls().all(roll => sheet.lines.count(line => line.covers(roll)) == 1)
}

// With three tables, a reader who can be sent on three times has come back to one of them.
fn can_be_sent_on(sheets: [Sheet], from: Name, times: Int) -> Bool {
  if times == 0 { return true }
  sheet = sheets[Int(from)]
  sheet.lines.any(line => {
    sheet.rolls().any(roll => line.covers(roll))
      and line.words.any(word => word is :roll_on(next) and can_be_sent_on(sheets, next, times - 1))
  })
}

data Chance { top: Int, bottom: Int }

fn chance(top: Int, bottom: Int) -> Chance {
  Chance { top: top / top.gcd(bottom), bottom: bottom / top.gcd(bottom) }
}

fn Chance.plus(self, other: Chance) -> Chance {
  common = @bottom / @bottom.gcd(other.bottom) * other.bottom
  chance(common / @bottom * @top + common / other.bottom * other.top, common)
}

// Replaces the first reference with each row that it can land on, until none is left.
fn follow(sheets: [Sheet], words: [Word], so_far: Chance, edit found: Map<Text, Chance>) {
  for at, word in words {
    :roll_on(name) = word else continue
    rolls = sheets[Int(name)].rolls()
    for line in sheets[Int(name)].lines {
      hits = rolls.count(roll => line.covers(roll))
      if hits == 0 { continue }
      next = chance(so_far.top * hits, so_far.bottom * rolls.size)
      follow(sheets, words[..at] + line.words + words[at + 1..], next, edit found)
    }

    return
  }

  text = words.map(word => "{word}").join(" ")
  found[text] = so_far.plus(found.get(text) else chance(0, 1))
}

fn expect_agreement(sheets: [Sheet]) {
  has_bad_roll = not sheets.all(sheet => is_covered(sheet))
  has_loop = Name.all.any(name => can_be_sent_on(sheets, name, 3))
  checked = book.check(syntax.parse(write(sheets))) catch e {
    expect e.errors.any(error => error.message.contains(" for roll")) == has_bad_roll
    expect e.errors.any(error => error.message.contains("loop forever")) == has_loop
    expect has_bad_roll or has_loop
    return
  }

  expect not has_bad_roll and not has_loop
  for name in Name.all {
    var found = Map<Text, Chance>()
    follow(sheets, [:roll_on(name)], chance(1, 1), edit found)
    expected = found.map((text, each) => "{each.top}/{each.bottom} {text}")

    // The percentage is left out.
    printed = report.format(report.chances(checked, Int(name))).lines().map(line => {
      words = line.words().list()
      "{words[0]} {words[2..].join(" ")}"
    })

    expect printed.sorted() == expected.sorted()
  }
}

test "any rows get the model's verdict" (a: Sheet, b: Sheet, c: Sheet) {
  expect_agreement([ordered(a), tiled(b), tiled(c)])
}

test "any references get the model's verdict" (a: Sheet, b: Sheet, c: Sheet) {
  expect_agreement([tiled(a), tiled(b), tiled(c)])
}

test "a good file gets the model's chances" (a: Sheet, b: Sheet, c: Sheet) {
  expect_agreement([
    leading_to(tiled(a), [:b, :c]),
    leading_to(tiled(b), [:c]),
    leading_to(tiled(c), []),
  ])
}

fn ordered(take sheet: Sheet) -> Sheet {
  lines = sheet.lines.map(line => Line {
    ..line,
    from: min(line.from, line.to),
    to: max(line.from, line.to),
  })

  Sheet { ..sheet, lines }
}

// Points each reference at one of the allowed tables, so that there's no loop.
fn leading_to(take sheet: Sheet, allowed: [Name]) -> Sheet {
  for edit line in sheet.lines {
    for edit word in line.words {
      :roll_on(name) = word else continue
      word = if allowed.is_empty() { :y } else { :roll_on(allowed[Int(name) % allowed.size]) }
    }
  }

  sheet
}
