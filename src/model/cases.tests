// Compares the program with the slow model.
import random
import ./by_hand
import ./model {
  Chance, Ending, all_casts, all_rolls, chance, distance, endings, first_line_with, most_rolls,
  roll_limit,
}
import ./sheets {
  Cast, Die, End, Line, Name, Piece, Pieces, Sheet, Sheets, Sides, Sign, heading_line, name_of,
  row_on_line, write,
}
import ../book
import ../choices { combinations }
import ../problems { Problem }
import ../report
import ../syntax
import ../warnings

// Moves the rows' ends so that they meet, since rows that are drawn freely seldom do.
fn tiled(take sheet: Sheet) -> Sheet {
  var lines = sheet.lines.sorted_by(line => line.from)
  lines.dedup_by(line => line.from)
  if lines.is_empty() { lines.push(Line { from: 0, to: 0, pieces: [:x] }) }
  for at in 1..lines.size { lines[at - 1].to = lines[at].from - 1 }
  lines[0].from = -14
  lines[lines.size - 1].to = 14
  Sheet { ..sheet, lines: lines.reversed() }
}

fn expect_chances(sheets: [Sheet], checked: book.Book, id: Int) {
  var found = Map<Text, Chance>()
  for ending in endings(sheets, Cast { id }) {
    found[ending.text] = ending.chance.plus(found.get(ending.text) else chance(0, 1))
  }

  // The likeliest comes first, and ties stay in order.
  var entries = found.entry_list()
  entries.sort_with(
    (a, b) => i128(a.value.top) * b.value.bottom > i128(b.value.top) * a.value.bottom
  )
  expected = entries.map(entry => "{entry.value.top}/{entry.value.bottom} {entry.key}")

  // The percentage is left out.
  start = checked.find(name_of(id)) else panic("every table can be found")
  printed = report.format(report.chances(checked, start)).lines().map(line => {
    "{line.words().list()[0]} {(line.cut('%').1 else "?").trim_prefix("  ")}"
  })

  expect printed == expected
}

// With a small limit in place of a million, a table is refused just if it has more different
// outcomes than that. The limits that are tried are on both sides of each table's count.
fn expect_refusals(sheets: [Sheet], checked: book.Book, casts: [Cast]) {
  counts =
    Map.of(casts, cast => (cast, Set.of(endings(sheets, cast).map(ending => ending.text)).size))
  limits = Set.of(counts.values() + counts.values().map(count => max(count - 1, 1)))
  for start in casts.filter(cast => cast.bonus == 0) {
    whole = report.chances(checked, start.id)
    for limit in limits {
      listed = report.chances(checked, start.id, limit) catch e {
        // The roll that's named is where the trouble starts.
        named = Cast { id: e.throw.id, bonus: e.throw.modifier }
        expect counts[start] > limit and counts[named] > limit
        expect named == start or distance(sheets, start, named) is not none
        expect casts.all(other => counts[other] <= limit or distance(sheets, named, other) is none)

        // If it starts at several, the first in the book's order is named.
        expect e.throw == checked.order.first_where(throw => {
          cast = Cast { id: throw.id, bonus: throw.modifier }
          (cast == start or distance(sheets, start, cast) is not none) and counts[cast] > limit
        })

        continue
      }

      expect counts[start] <= limit and listed == whole
    }
  }
}

// A count is what you get by counting the matches at the end of every path, and adding up. It's
// refused just if one of them is over the limit.
fn expect_count(all: [Ending], checked: book.Book, id: Int, phrases: [Text]) {
  var found = Map<Int, Chance>(), average = chance(0, 1)
  for ending in all {
    matches = by_hand.matches_in(ending.text, phrases)
    found[matches] = ending.chance.plus(found.get(matches) else chance(0, 1))
    average = average.plus(chance(ending.chance.top * matches, ending.chance.bottom))
  }

  numbers = found.keys().sorted()
  var expected =
    numbers.map(number => "{found[number].top}/{found[number].bottom} exactly {number}")
  for least in numbers.filter(number => number > 0) {
    var sum = chance(0, 1)
    for number in numbers.filter(number => number >= least) { sum = sum.plus(found[number]) }

    expected.push("{sum.top}/{sum.bottom} at least {least}")
  }

  expected.push("{average.top}/{average.bottom} on average")

  // The rounded figure is left out.
  most = numbers[numbers.size - 1]
  printed = report.format_count(report.count(checked, id, phrases, most)).lines().map(line => {
    words = line.words().list()
    "{words[0]} {words[2..].join(" ")}"
  })

  expect printed == expected
  if most > 0 { expect report.count(checked, id, phrases, most - 1) fails _ }
}

// Drawn phrases would seldom match, so these are cut from the table's own outcomes.
fn expect_counts(sheets: [Sheet], edit rng: random.Rng) {
  checked = book.check(syntax.parse(write(sheets)))
  for id in 0..sheets.size {
    all = endings(sheets, Cast { id })
    var phrases = List<Text>()
    for _ in 0..4 {
      chars = all[rng.below(all.size)].text.char_list()
      cut = chars[rng.below(chars.size + 1)..].first_items(1 + rng.below(5))
        .map(char => "{char}")
        .join("")
      phrases.push(if by_hand.is_blank(cut) { "X" } else { cut })
      expect_count(all, checked, id, phrases)
    }
  }
}

fn numbers_in(message: Str) -> List<Int> {
  message.words().filter_map(word => word.trim_chars(ascii_set(",:")).to_int())
}

fn tables_in(message: Str) -> List<Int> {
  message.split('"').filter_map(word => Name.from_name(word)).map(name => Int(name))
}

fn in_words(low: Int, high: Int) -> Text {
  if low == high { "roll {low}" } else { "rolls {low} to {high}" }
}

// A roll on a table that has no row, or more than one.
data BadRoll { id: Int, roll: Int, has_no_row: Bool }

// The errors name every bad roll and no other, each with its own table and rows.
fn expect_bad_rolls(sheets: [Sheet], casts: [Cast], errors: [Problem]) {
  var named = Set<BadRoll>()
  for whole in errors {
    (first_line, shown) = whole.message.cut('\n')
    error = Problem { line: whole.line, message: first_line }
    id = tables_in(error.message)[0]
    has_no_row = error.message.contains("no row")
    numbers = numbers_in(error.message)
    (low, high) = (numbers[0], numbers[numbers.size - if has_no_row { 1 } else { 3 }])
    for roll in low..=high { named.add(BadRoll { id, roll, has_no_row }) }

    // If it takes a bonus to make one of the rolls, a reference that can make it is shown.
    expect (shown is none) == (sheets[id].rolls(0).has(low) and sheets[id].rolls(0).has(high))
    if shown is some(text) {
      [line, bonus, roll] = numbers_in(text) else panic("it has a line, a bonus and a roll")
      cast = Cast { id, bonus }
      expect text == "  line {line}: {cast.in_words()} can roll {roll}"
      expect low <= roll <= high and not sheets[id].rolls(0).has(roll)
      expect sheets[id].rolls(bonus).has(roll) and first_line_with(sheets, casts, cast) == line
    }

    start = "table \"{name_of(id)}\" has"
    if has_no_row {
      expect error == Problem {
        line: heading_line(sheets, id),
        message: "{start} no row for {in_words(low, high)}",
      }

      continue
    }

    (first, second) = (numbers[numbers.size - 2], numbers[numbers.size - 1])
    message = "{start} two rows for {in_words(low, high)}, on lines {first} and {second}"
    expect error == Problem { line: second, message } and first < second
    for line in [first, second] {
      expect row_on_line(sheets, id, line).covers(low)
        and row_on_line(sheets, id, line).covers(high)
    }
  }

  var expected = Set<BadRoll>()
  for id, sheet in sheets {
    for roll in all_rolls(sheets, casts, id) {
      rows = sheet.lines.count(line => line.covers(roll))
      if rows != 1 { expected.add(BadRoll { id, roll, has_no_row: rows == 0 }) }
    }
  }

  expect named == expected
}

// Among rolls that all lead to each other, there's one error: a shortest loop through the first.
fn expect_loops(sheets: [Sheet], casts: [Cast], errors: [Problem]) {
  firsts = casts.filter(cast => {
    casts.first_where(
      other => distance(sheets, cast, other) is not none
        and distance(sheets, other, cast) is not none
    ) == cast
  })

  expect errors.map(error => error.line) == firsts.map(cast => heading_line(sheets, cast.id))
  for at, error in errors {
    lines = error.message.lines()
    expect distance(sheets, firsts[at], firsts[at]) == lines.size - 1

    // The reader follows the rolls that are shown.
    var here = firsts[at], names = here.in_words()
    for step in lines[1..] {
      (line, roll) = (numbers_in(step)[0], numbers_in(step)[1])
      next = Cast {
        id: tables_in(step)[1],
        bonus: numbers_in(step.cut_last('"').1 else "").first() else 0,
      }

      expect step == "  line {line}: roll {roll} on {here.in_words()} leads to {next.in_words()}"
      row = row_on_line(sheets, here.id, line)
      expect sheets[here.id].rolls(here.bonus).has(roll) and row.covers(roll)
      expect row.pieces.any(piece => piece.target(sheets) == next)
      names.add(" -> {next.in_words()}")
      here = next
    }

    expect here == firsts[at] and lines[0] == "references can loop forever: {names}"
  }
}

fn expect_warnings(sheets: [Sheet], casts: [Cast], found: [Problem]) {
  var expected = List<Problem>()
  for id, sheet in sheets {
    rolls = all_rolls(sheets, casts, id)
    for at, line in sheet.lines {
      number = heading_line(sheets, id) + 1 + at
      if not rolls.any(roll => line.covers(roll)) {
        reason = if rolls.last_where(roll => roll < line.from) is some(below)
            and rolls.first_where(roll => roll > line.to) is some(above) {
          "skips {in_words(below + 1, above - 1)}"
        } else {
          "only has {in_words(rolls[0], rolls[rolls.size - 1])}"
        }

        message = "no roll can reach this row: table \"{name_of(id)}\" {reason}"
        expected.push(Problem { line: number, message })
      }

      if line.has_comment() {
        message = "this row's # is part of its outcome. A comment needs a line of its own"
        expected.push(Problem { line: number, message })
      }
    }
  }

  expect found == expected
}

fn expect_agreement(sheets: [Sheet]) {
  casts = all_casts(sheets)
  has_bad_roll = casts.any(cast => {
    sheets[cast.id].rolls(cast.bonus)
      .any(roll => sheets[cast.id].lines.count(line => line.covers(roll)) != 1)
  })

  has_loop = casts.any(cast => distance(sheets, cast, cast) is not none)
  tables = syntax.parse(write(sheets))
  expect_warnings(sheets, casts, warnings.find(tables))
  checked = book.check(tables) catch e {
    expect_bad_rolls(
      sheets,
      casts,
      e.errors.filter(error => not error.message.contains("loop forever")),
    )
    expect_loops(sheets, casts, e.errors.filter(error => error.message.contains("loop forever")))
    expect has_bad_roll or has_loop
    return
  }

  expect not has_bad_roll and not has_loop
  short = casts.filter(cast => most_rolls(sheets, cast) <= roll_limit)
  for cast in short {
    if cast.bonus == 0 { expect_chances(sheets, checked, cast.id) }
  }

  expect_refusals(sheets, checked, short)
}

test "any rows get the model's verdict" (first: Sheet, sheets: Sheets) {
  expect_agreement([ordered(first)] + sheets[1..].map(sheet => tiled(sheet)))
}

test "any rows in any table get the model's verdict" (sheets: Sheets) {
  expect_agreement(sheets.map(sheet => ordered(sheet)))
}

// Drawn files seldom have long loops, or several tangles, so this tries every way for four tables
// to refer to as many as two tables each.
test "every small web of references gets the model's verdict" {
  var choices: List<Pieces> = [[:x]]
  for at, name in Name.all[..4] {
    choices.push([:roll_on(name)])
    for other in Name.all[..at] { choices.push([:roll_on(name), :roll_on(other)]) }
  }

  for rows in combinations(choices, 4) {
    expect_agreement(rows.map(pieces => Sheet {
      first: Die { sides: 1, is_subtracted: false },
      second: none,
      modifier: 0,
      lines: [Line { from: 1, to: 1, pieces }],
    }))
  }
}

// Drawn files seldom have a loop that a modifier opens or closes, so this tries every way for the
// rows of two tables to refer to them. The first has no row for 4.
test "every small web of modifiers gets the model's verdict" {
  choices: List<Piece> = [
    :x,
    :roll_on(:a),
    :roll_at(:a, -1),
    :roll_at(:a, 1),
    :roll_at(:a, 2),
    :roll_on(:b),
    :roll_at(:b, 1),
  ]
  for chosen in combinations(choices, 5) {
    expect_agreement([
      sheet_of(2, [(0, 1, chosen[0]), (2, 2, chosen[1]), (3, 3, chosen[2])]),
      sheet_of(1, [(1, 1, chosen[3]), (2, 2, chosen[4])]),
    ])
  }
}

fn sheet_of(sides: Sides, rows: [(End, End, Piece)]) -> Sheet {
  lines = rows.map(((from, to, piece)) => Line { from, to, pieces: [:e, piece] })
  Sheet { first: Die { sides, is_subtracted: false }, second: none, modifier: 0, lines }
}

// Drawn files seldom have a row whose texts only merge late, so this tries every row of five parts
// that are a space, or that may be blank and can spell one text in several ways.
test "every short row of parts that may be blank gets the model's verdict" {
  choices: List<Piece> = [:space, :roll_on(:b), :spaced_roll_on(:b), :roll_on(:c), :roll_on(:d)]
  others = [or_blank([:e]), or_blank([:accent]), or_blank([:e, :accent])]
  for pieces in combinations(choices, 5) { expect_agreement([or_blank(pieces)] + others) }
}

// The row is tried within reach and out of it. Its references lead to a table with a # of its own.
test "every short row with a # in it gets the model's warnings" {
  choices: List<Piece> = [
    :sign(:hash),
    :space,
    :x,
    :accent,
    :bracket,
    :roll_on(:b),
    :spaced_roll_on(:b),
  ]
  for pieces in combinations(choices, 4) {
    var sheet = or_blank(pieces)
    sheet.lines.push(Line { from: 3, to: 3, pieces })
    expect_agreement([sheet, or_blank([:sign(:hash)])])
  }
}

fn or_blank(pieces: Pieces) -> Sheet {
  Sheet {
    first: Die { sides: 2, is_subtracted: false },
    second: none,
    modifier: 0,
    lines: [Line { from: 1, to: 1, pieces }, Line { from: 2, to: 2, pieces: [] }],
  }
}

test "any references get the model's verdict" (sheets: Sheets) {
  expect_agreement(sheets.map(sheet => tiled(sheet)))
}

test "a good file gets the model's chances" (sheets: Sheets, first_done: Name) {
  expect_agreement(without_loops(sheets.map(sheet => tiled(sheet)), Int(first_done)))
}

// Drawn sheets tend to be short, and to have rows that no roll can reach. These have neither fault.
test "a full file gets the model's chances" (seed: u64) {
  var rng = random.new(seed), sheets = List<Sheet>()
  for _ in Name.all { sheets.push(full_sheet(edit rng)) }

  expect_agreement(without_loops(sheets, rng.below(sheets.size)))
}

test "a good file gets the model's counts" (sheets: Sheets, seed: u64) {
  var rng = random.new(seed)
  expect_counts(without_loops(sheets.map(sheet => tiled(sheet)), rng.below(sheets.size)), edit rng)
}

test "a full file gets the model's counts" (seed: u64) {
  var rng = random.new(seed), sheets = List<Sheet>()
  for _ in Name.all { sheets.push(full_sheet(edit rng)) }

  expect_counts(without_loops(sheets, rng.below(sheets.size)), edit rng)
}

// A row may be reached when an earlier one with its text isn't, and then it keeps its own place.
test "rows that repeat get the model's chances, and so does a row for each roll" (seed: u64) {
  var rng = random.new(seed), drawn = List<Sheet>()
  for _ in Name.all { drawn.push(full_sheet(edit rng)) }

  sheets = without_loops(drawn, rng.below(drawn.size)).map(sheet => {
    var lines = [(-1, 1), (2, 3), (4, 5), (6, 10)].map(((from, to)) => {
      Line { from, to, pieces: sheet.lines[rng.below(2)].pieces }
    })

    rng.shuffle(edit lines)
    Sheet { ..sheet, lines }
  })

  // Moving the rows can make a path too long for the model, in about one file of sixty.
  if all_casts(sheets).any(cast => most_rolls(sheets, cast) > roll_limit) { return }
  expect_agreement(sheets)
  expect_counts(sheets, edit rng)

  split = book.check(syntax.parse(write(sheets, is_split: true)))
  expect split.order == book.check(syntax.parse(write(sheets))).order
  for id in 0..sheets.size { expect_chances(sheets, split, id) }

  expect_refusals(sheets, split, all_casts(sheets))
}

test "rows that start or end alike get the model's counts" (seed: u64) {
  var rng = random.new(seed)
  choices: List<Piece> = [:x, :e, :space, :accent, :roll_on(:b), :spaced_roll_on(:b), :roll_on(:c)]
  stretches = List.filled_by(3, _ => {
    List.filled_by(1 + rng.below(2), _ => choices[rng.below(choices.size)])
  })

  lines = List.filled_by(4, at => {
    pieces = List.filled_by(rng.below(4), _ => rng.below(3)).flat_map(drawn => stretches[drawn])
    Line { from: at + 2, to: at + 2, pieces: pieces.first_items(5) }
  })

  first = Sheet {
    first: Die { sides: 3, is_subtracted: false },
    second: Die { sides: 2, is_subtracted: false },
    modifier: 0,
    lines,
  }

  expect_counts([first, or_blank([:e]), sheet_of(2, [(1, 1, :x), (2, 2, :accent)])], edit rng)
}

test "every short row of parts that may be blank gets the model's counts" {
  choices: List<Piece> = [
    :space,
    :bracket,
    :roll_on(:b),
    :spaced_roll_on(:b),
    :roll_on(:c),
    :roll_on(:d),
  ]
  others: List<Sheet> = [
    or_blank([:e]),
    or_blank([:accent]),
    or_blank([:spaced_roll_on(:b), :roll_on(:c)]),
  ]
  expect_short_rows(choices, others, ["e", "\u{e9}", "e e", "\u{301}", "[|e|e [", "ee|e \u{301}"])
}

test "every short row of numbers that run across references gets the model's counts" {
  (digit, comma) = (Piece.sign(:digit), Piece.sign(:comma))
  expect_short_rows(
    [:space, digit, :sign(:point), :roll_on(:b), :roll_on(:c), :roll_on(:d)],
    [or_blank([digit]), or_blank([comma]), or_blank([:roll_on(:b), comma, :roll_on(:b)])],
    ["1", "11", "1,1", "1,", ",1", "1|1.1", "1 1|,"],
  )
}

test "every short row of soft hyphens gets the model's counts" {
  hyphen = Piece.sign(:soft_hyphen)
  expect_short_rows(
    [:space, :e, :accent, :roll_on(:b), :spaced_roll_on(:b), :roll_on(:c)],
    [or_blank([hyphen]), or_blank([:e, hyphen, :roll_on(:b)])],
    ["e", "ee", "e e", "\u{e9}", "e\u{ad}\u{301}", "e \u{ad} e", "\u{301}"],
  )
}

// Tries every row of four of the choices. The bars in a text of `counts` separate its phrases.
fn expect_short_rows(choices: [Piece], others: [Sheet], counts: [Str]) {
  for pieces in combinations(choices, 4) {
    sheets = [or_blank(pieces)] + others
    (all, checked) = (endings(sheets, Cast { id: 0 }), book.check(syntax.parse(write(sheets))))
    for phrases in counts {
      expect_count(all, checked, 0, phrases.split('|').map(phrase => copy phrase))
    }
  }
}

// Returns a table of d3 plus d2, d3 or d4, with three rows that share its rolls, whatever
// modifier is added.
fn full_sheet(edit rng: random.Rng) -> Sheet {
  var lines = List<Line>()
  for (from, to) in [(-1, 2), (3, 4), (5, 10)] {
    var pieces = List<Piece>()
    for _ in 0..rng.below(6) {
      name = Name.all[rng.below(Name.all.size)]
      choices: List<Piece> = [
        :x,
        :e,
        :space,
        :accent,
        :bracket,
        :sign(Sign.all[rng.below(Sign.all.size)]),
        :roll_on(name),
        :spaced_roll_on(name),
        :roll_at(name, rng.below(7) - 3),
      ]
      pieces.push(choices[rng.below(choices.size)])
    }

    lines.push(Line { from, to, pieces })
  }

  Sheet {
    first: Die { sides: 3, is_subtracted: false },
    second: Die { sides: 2 + rng.below(3), is_subtracted: false },
    modifier: 0,
    lines,
  }
}

fn ordered(take sheet: Sheet) -> Sheet {
  lines = sheet.lines.map(line => Line {
    ..line,
    from: min(line.from, line.to),
    to: max(line.from, line.to),
  })

  Sheet { ..sheet, lines }
}

// Goes around the tables, and points each reference at one that's already done, so that there's no
// loop. A reference that would take its row over the limit on rolls becomes a letter.
fn without_loops(take sheets: List<Sheet>, first_done: Int) -> List<Sheet> {
  var done = List<Int>()
  for turn in 0..sheets.size {
    id = (first_done + turn) % sheets.size
    var lines = copy sheets[id].lines
    for edit line in lines {
      var rolls = 1
      for edit piece in line.pieces {
        (:roll_on(name) | :spaced_roll_on(name) | :roll_at(name, _)) = piece else continue
        bonus = if piece is :roll_at(_, written) { written } else { 0 }
        to = if done.is_empty() {
          none
        } else {
          Cast { id: done[done.size - 1 - Int(name) % done.size], bonus }
        }

        piece = if to is some(next) and rolls + most_rolls(sheets, next) <= roll_limit {
          rolls += most_rolls(sheets, next)
          match piece {
            :roll_on(_) => :roll_on(Name.all[next.id])
            :spaced_roll_on(_) => :spaced_roll_on(Name.all[next.id])
            else => :roll_at(Name.all[next.id], bonus)
          }
        } else {
          :x
        }
      }
    }

    sheets[id].lines = lines
    done.push(id)
  }

  sheets
}
