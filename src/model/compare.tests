// Compares the program's answers for a file of sheets with the slow model's.
import random
import ./by_hand
import ./model {
  Chance, Ending, all_casts, all_rolls, chance, distance, endings, first_line_with, most_rolls,
  roll_limit,
}
import ./sheets { Cast, Name, Sheet, heading_line, name_of, row_on_line, write }
import ../book
import ../problems { Problem }
import ../report
import ../syntax
import ../warnings

pub fn expect_agreement(sheets: [Sheet]) {
  casts = all_casts(sheets)
  has_bad_roll = casts.any(cast => {
    sheets[cast.id].rolls(cast.bonus)
      .any(roll => sheets[cast.id].lines.count(line => line.covers(roll)) != 1)
  })

  has_loop = casts.any(cast => distance(sheets, cast, cast) is not none)
  tables = syntax.parse(write(sheets))
  expect_warnings(sheets, casts, warnings.find(tables))
  checked = book.check(tables) catch e {
    expect_bad_rolls(
      sheets,
      casts,
      e.errors.filter(error => not error.message.contains("loop forever")),
    )
    expect_loops(sheets, casts, e.errors.filter(error => error.message.contains("loop forever")))
    expect has_bad_roll or has_loop
    return
  }

  expect not has_bad_roll and not has_loop
  short = casts.filter(cast => most_rolls(sheets, cast) <= roll_limit)
  for cast in short {
    if cast.bonus == 0 { expect_chances(sheets, checked, cast.id) }
  }

  expect_refusals(sheets, checked, short)
}

fn expect_warnings(sheets: [Sheet], casts: [Cast], found: [Problem]) {
  var expected = List<Problem>()
  for id, sheet in sheets {
    rolls = all_rolls(sheets, casts, id)
    for at, line in sheet.lines {
      number = heading_line(sheets, id) + 1 + at
      if not rolls.any(roll => line.covers(roll)) {
        reason = if rolls.last_where(roll => roll < line.from) is some(below)
            and rolls.first_where(roll => roll > line.to) is some(above) {
          "skips {in_words(below + 1, above - 1)}"
        } else {
          "only has {in_words(rolls[0], rolls[rolls.size - 1])}"
        }

        message = "no roll can reach this row: table \"{name_of(id)}\" {reason}"
        expected.push(Problem { line: number, message })
      }

      if line.has_comment() {
        message = "this row's # is part of its outcome. A comment needs a line of its own"
        expected.push(Problem { line: number, message })
      }
    }
  }

  expect found == expected
}

fn numbers_in(message: Str) -> List<Int> {
  message.words().filter_map(word => word.trim_chars(ascii_set(",:")).to_int())
}

fn tables_in(message: Str) -> List<Int> {
  message.split('"').filter_map(word => Name.from_name(word)).map(name => Int(name))
}

fn in_words(low: Int, high: Int) -> Text {
  if low == high { "roll {low}" } else { "rolls {low} to {high}" }
}

// A roll on a table that has no row, or more than one.
data BadRoll { id: Int, roll: Int, has_no_row: Bool }

// The errors name every bad roll and no other, each with its own table and rows.
fn expect_bad_rolls(sheets: [Sheet], casts: [Cast], errors: [Problem]) {
  var named = Set<BadRoll>()
  for whole in errors {
    (first_line, shown) = whole.message.cut('\n')
    error = Problem { line: whole.line, message: first_line }
    id = tables_in(error.message)[0]
    has_no_row = error.message.contains("no row")
    numbers = numbers_in(error.message)
    (low, high) = (numbers[0], numbers[numbers.size - if has_no_row { 1 } else { 3 }])
    for roll in low..=high { named.add(BadRoll { id, roll, has_no_row }) }

    // If it takes a bonus to make one of the rolls, a reference that can make it is shown.
    expect (shown is none) == (sheets[id].rolls(0).has(low) and sheets[id].rolls(0).has(high))
    if shown is some(text) {
      [line, bonus, roll] = numbers_in(text) else panic("it has a line, a bonus and a roll")
      cast = Cast { id, bonus }
      expect text == "  line {line}: {cast.in_words()} can roll {roll}"
      expect low <= roll <= high and not sheets[id].rolls(0).has(roll)
      expect sheets[id].rolls(bonus).has(roll) and first_line_with(sheets, casts, cast) == line
    }

    start = "table \"{name_of(id)}\" has"
    if has_no_row {
      expect error == Problem {
        line: heading_line(sheets, id),
        message: "{start} no row for {in_words(low, high)}",
      }

      continue
    }

    (first, second) = (numbers[numbers.size - 2], numbers[numbers.size - 1])
    message = "{start} two rows for {in_words(low, high)}, on lines {first} and {second}"
    expect error == Problem { line: second, message } and first < second
    for line in [first, second] {
      expect row_on_line(sheets, id, line).covers(low)
        and row_on_line(sheets, id, line).covers(high)
    }
  }

  var expected = Set<BadRoll>()
  for id, sheet in sheets {
    for roll in all_rolls(sheets, casts, id) {
      rows = sheet.lines.count(line => line.covers(roll))
      if rows != 1 { expected.add(BadRoll { id, roll, has_no_row: rows == 0 }) }
    }
  }

  expect named == expected
}

// Among rolls that all lead to each other, there's one error: a shortest loop through the first.
fn expect_loops(sheets: [Sheet], casts: [Cast], errors: [Problem]) {
  firsts = casts.filter(cast => {
    casts.first_where(
      other => distance(sheets, cast, other) is not none
        and distance(sheets, other, cast) is not none
    ) == cast
  })

  expect errors.map(error => error.line) == firsts.map(cast => heading_line(sheets, cast.id))
  for at, error in errors {
    lines = error.message.lines()
    expect distance(sheets, firsts[at], firsts[at]) == lines.size - 1

    // The reader follows the rolls that are shown.
    var here = firsts[at], names = here.in_words()
    for step in lines[1..] {
      (line, roll) = (numbers_in(step)[0], numbers_in(step)[1])
      next = Cast {
        id: tables_in(step)[1],
        bonus: numbers_in(step.cut_last('"').1 else "").first() else 0,
      }

      expect step == "  line {line}: roll {roll} on {here.in_words()} leads to {next.in_words()}"
      row = row_on_line(sheets, here.id, line)
      expect sheets[here.id].rolls(here.bonus).has(roll) and row.covers(roll)
      expect row.pieces.any(piece => piece.target(sheets) == next)
      names.add(" -> {next.in_words()}")
      here = next
    }

    expect here == firsts[at] and lines[0] == "references can loop forever: {names}"
  }
}

pub fn expect_chances(sheets: [Sheet], checked: book.Book, id: Int) {
  var found = Map<Text, Chance>()
  for ending in endings(sheets, Cast { id }) {
    found[ending.text] = ending.chance.plus(found.get(ending.text) else chance(0, 1))
  }

  // The likeliest comes first, and ties stay in order.
  var entries = found.entry_list()
  entries.sort_with(
    (a, b) => i128(a.value.top) * b.value.bottom > i128(b.value.top) * a.value.bottom
  )
  expected = entries.map(entry => "{entry.value.top}/{entry.value.bottom} {entry.key}")

  // The percentage is left out.
  start = checked.find(name_of(id)) else panic("every table can be found")
  printed = report.format(report.chances(checked, start)).lines().map(line => {
    "{line.words().list()[0]} {(line.cut('%').1 else "?").trim_prefix("  ")}"
  })

  expect printed == expected
}

// With a small limit in place of a million, a table is refused just if it has more different
// outcomes than that. The limits that are tried are on both sides of each table's count.
pub fn expect_refusals(sheets: [Sheet], checked: book.Book, casts: [Cast]) {
  counts =
    Map.of(casts, cast => (cast, Set.of(endings(sheets, cast).map(ending => ending.text)).size))
  limits = Set.of(counts.values() + counts.values().map(count => max(count - 1, 1)))
  for start in casts.filter(cast => cast.bonus == 0) {
    whole = report.chances(checked, start.id)
    for limit in limits {
      listed = report.chances(checked, start.id, limit) catch e {
        // The roll that's named is where the trouble starts.
        named = Cast { id: e.throw.id, bonus: e.throw.modifier }
        expect counts[start] > limit and counts[named] > limit
        expect named == start or distance(sheets, start, named) is not none
        expect casts.all(other => counts[other] <= limit or distance(sheets, named, other) is none)

        // If it starts at several, the first in the book's order is named.
        expect e.throw == checked.order.first_where(throw => {
          cast = Cast { id: throw.id, bonus: throw.modifier }
          (cast == start or distance(sheets, start, cast) is not none) and counts[cast] > limit
        })

        continue
      }

      expect counts[start] <= limit and listed == whole
    }
  }
}

// A count is what you get by counting the matches at the end of every path, and adding up. It's
// refused just if one of them is over the limit.
pub fn expect_count(all: [Ending], checked: book.Book, id: Int, phrases: [Text]) {
  var found = Map<Int, Chance>(), average = chance(0, 1)
  for ending in all {
    matches = by_hand.matches_in(ending.text, phrases)
    found[matches] = ending.chance.plus(found.get(matches) else chance(0, 1))
    average = average.plus(chance(ending.chance.top * matches, ending.chance.bottom))
  }

  numbers = found.keys().sorted()
  var expected =
    numbers.map(number => "{found[number].top}/{found[number].bottom} exactly {number}")
  for least in numbers.filter(number => number > 0) {
    var sum = chance(0, 1)
    for number in numbers.filter(number => number >= least) { sum = sum.plus(found[number]) }

    expected.push("{sum.top}/{sum.bottom} at least {least}")
  }

  expected.push("{average.top}/{average.bottom} on average")

  // The rounded figure is left out.
  most = numbers[numbers.size - 1]
  printed = report.format_count(report.count(checked, id, phrases, most)).lines().map(line => {
    words = line.words().list()
    "{words[0]} {words[2..].join(" ")}"
  })

  expect printed == expected
  if most > 0 { expect report.count(checked, id, phrases, most - 1) fails _ }
}

// Drawn phrases would seldom match, so these are cut from the table's own outcomes.
pub fn expect_counts(sheets: [Sheet], edit rng: random.Rng) {
  checked = book.check(syntax.parse(write(sheets)))
  for id in 0..sheets.size {
    all = endings(sheets, Cast { id })
    var phrases = List<Text>()
    for _ in 0..4 {
      chars = all[rng.below(all.size)].text.char_list()
      cut = chars[rng.below(chars.size + 1)..].first_items(1 + rng.below(5))
        .map(char => "{char}")
        .join("")
      phrases.push(if by_hand.is_blank(cut) { "X" } else { cut })
      expect_count(all, checked, id, phrases)
    }
  }
}
