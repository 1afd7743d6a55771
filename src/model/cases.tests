// The files on which the program has to agree with the slow model.
//
// sheets.tests says what a file is, and makers.tests makes them. model.tests and by_hand.tests work
// out the right answers, and compare.tests checks the program's against those.
import random
import ./compare { expect_agreement, expect_chances, expect_count, expect_counts, expect_refusals }
import ./makers { full_sheet, or_blank, ordered, sheet_of, tiled, without_loops }
import ./model { all_casts, endings, most_rolls, roll_limit }
import ./sheets { Cast, Die, Line, Name, Piece, Pieces, Sheet, Sheets, write }
import ../book
import ../choices { combinations }
import ../syntax

test "any rows get the model's verdict" (first: Sheet, sheets: Sheets) {
  expect_agreement([ordered(first)] + sheets[1..].map(sheet => tiled(sheet)))
}

test "any rows in any table get the model's verdict" (sheets: Sheets) {
  expect_agreement(sheets.map(sheet => ordered(sheet)))
}

// Drawn files seldom have long loops, or several tangles, so this tries every way for four tables
// to refer to as many as two tables each.
test "every small web of references gets the model's verdict" {
  var choices: List<Pieces> = [[:x]]
  for at, name in Name.all[..4] {
    choices.push([:roll_on(name)])
    for other in Name.all[..at] { choices.push([:roll_on(name), :roll_on(other)]) }
  }

  for rows in combinations(choices, 4) {
    expect_agreement(rows.map(pieces => Sheet {
      first: Die { sides: 1, is_subtracted: false },
      second: none,
      modifier: 0,
      lines: [Line { from: 1, to: 1, pieces }],
    }))
  }
}

// Drawn files seldom have a loop that a modifier opens or closes, so this tries every way for the
// rows of two tables to refer to them. The first has no row for 4.
test "every small web of modifiers gets the model's verdict" {
  choices: List<Piece> = [
    :x,
    :roll_on(:a),
    :roll_at(:a, -1),
    :roll_at(:a, 1),
    :roll_at(:a, 2),
    :roll_on(:b),
    :roll_at(:b, 1),
  ]
  for chosen in combinations(choices, 5) {
    expect_agreement([
      sheet_of(2, [(0, 1, chosen[0]), (2, 2, chosen[1]), (3, 3, chosen[2])]),
      sheet_of(1, [(1, 1, chosen[3]), (2, 2, chosen[4])]),
    ])
  }
}

// Drawn files seldom have a row whose texts only merge late, so this tries every row of five parts
// that are a space, or that may be blank and can spell one text in several ways.
test "every short row of parts that may be blank gets the model's verdict" {
  choices: List<Piece> = [:space, :roll_on(:b), :spaced_roll_on(:b), :roll_on(:c), :roll_on(:d)]
  others = [or_blank([:e]), or_blank([:accent]), or_blank([:e, :accent])]
  for pieces in combinations(choices, 5) { expect_agreement([or_blank(pieces)] + others) }
}

// The row is tried within reach and out of it. Its references lead to a table with a # of its own.
test "every short row with a # in it gets the model's warnings" {
  choices: List<Piece> = [
    :sign(:hash),
    :space,
    :x,
    :accent,
    :bracket,
    :roll_on(:b),
    :spaced_roll_on(:b),
  ]
  for pieces in combinations(choices, 4) {
    var sheet = or_blank(pieces)
    sheet.lines.push(Line { from: 3, to: 3, pieces })
    expect_agreement([sheet, or_blank([:sign(:hash)])])
  }
}

test "any references get the model's verdict" (sheets: Sheets) {
  expect_agreement(sheets.map(sheet => tiled(sheet)))
}

test "a good file gets the model's chances" (sheets: Sheets, first_done: Name) {
  expect_agreement(without_loops(sheets.map(sheet => tiled(sheet)), Int(first_done)))
}

// Drawn sheets tend to be short, and to have rows that no roll can reach. These have neither fault.
test "a full file gets the model's chances" (seed: u64) {
  var rng = random.new(seed), sheets = List<Sheet>()
  for _ in Name.all { sheets.push(full_sheet(edit rng)) }

  expect_agreement(without_loops(sheets, rng.below(sheets.size)))
}

test "a good file gets the model's counts" (sheets: Sheets, seed: u64) {
  var rng = random.new(seed)
  expect_counts(without_loops(sheets.map(sheet => tiled(sheet)), rng.below(sheets.size)), edit rng)
}

test "a full file gets the model's counts" (seed: u64) {
  var rng = random.new(seed), sheets = List<Sheet>()
  for _ in Name.all { sheets.push(full_sheet(edit rng)) }

  expect_counts(without_loops(sheets, rng.below(sheets.size)), edit rng)
}

// A row may be reached when an earlier one with its text isn't, and then it keeps its own place.
test "rows that repeat get the model's chances, and so does a row for each roll" (seed: u64) {
  var rng = random.new(seed), drawn = List<Sheet>()
  for _ in Name.all { drawn.push(full_sheet(edit rng)) }

  sheets = without_loops(drawn, rng.below(drawn.size)).map(sheet => {
    var lines = [(-1, 1), (2, 3), (4, 5), (6, 10)].map(((from, to)) => {
      Line { from, to, pieces: sheet.lines[rng.below(2)].pieces }
    })

    rng.shuffle(edit lines)
    Sheet { ..sheet, lines }
  })

  // Moving the rows can make a path too long for the model, in about one file of sixty.
  if all_casts(sheets).any(cast => most_rolls(sheets, cast) > roll_limit) { return }
  expect_agreement(sheets)
  expect_counts(sheets, edit rng)

  split = book.check(syntax.parse(write(sheets, is_split: true)))
  expect split.order == book.check(syntax.parse(write(sheets))).order
  for id in 0..sheets.size { expect_chances(sheets, split, id) }

  expect_refusals(sheets, split, all_casts(sheets))
}

test "rows that start or end alike get the model's counts" (seed: u64) {
  var rng = random.new(seed)
  choices: List<Piece> = [:x, :e, :space, :accent, :roll_on(:b), :spaced_roll_on(:b), :roll_on(:c)]
  stretches = List.filled_by(3, _ => {
    List.filled_by(1 + rng.below(2), _ => choices[rng.below(choices.size)])
  })

  lines = List.filled_by(4, at => {
    pieces = List.filled_by(rng.below(4), _ => rng.below(3)).flat_map(drawn => stretches[drawn])
    Line { from: at + 2, to: at + 2, pieces: pieces.first_items(5) }
  })

  first = Sheet {
    first: Die { sides: 3, is_subtracted: false },
    second: Die { sides: 2, is_subtracted: false },
    modifier: 0,
    lines,
  }

  expect_counts([first, or_blank([:e]), sheet_of(2, [(1, 1, :x), (2, 2, :accent)])], edit rng)
}

test "every short row of parts that may be blank gets the model's counts" {
  choices: List<Piece> = [
    :space,
    :bracket,
    :roll_on(:b),
    :spaced_roll_on(:b),
    :roll_on(:c),
    :roll_on(:d),
  ]
  others: List<Sheet> = [
    or_blank([:e]),
    or_blank([:accent]),
    or_blank([:spaced_roll_on(:b), :roll_on(:c)]),
  ]
  expect_short_rows(choices, others, ["e", "\u{e9}", "e e", "\u{301}", "[|e|e [", "ee|e \u{301}"])
}

test "every short row of numbers that run across references gets the model's counts" {
  (digit, comma) = (Piece.sign(:digit), Piece.sign(:comma))
  expect_short_rows(
    [:space, digit, :sign(:point), :roll_on(:b), :roll_on(:c), :roll_on(:d)],
    [or_blank([digit]), or_blank([comma]), or_blank([:roll_on(:b), comma, :roll_on(:b)])],
    ["1", "11", "1,1", "1,", ",1", "1|1.1", "1 1|,"],
  )
}

test "every short row of soft hyphens gets the model's counts" {
  hyphen = Piece.sign(:soft_hyphen)
  expect_short_rows(
    [:space, :e, :accent, :roll_on(:b), :spaced_roll_on(:b), :roll_on(:c)],
    [or_blank([hyphen]), or_blank([:e, hyphen, :roll_on(:b)])],
    ["e", "ee", "e e", "\u{e9}", "e\u{ad}\u{301}", "e \u{ad} e", "\u{301}"],
  )
}

// Tries every row of four of the choices. The bars in a text of `counts` separate its phrases.
fn expect_short_rows(choices: [Piece], others: [Sheet], counts: [Str]) {
  for pieces in combinations(choices, 4) {
    sheets = [or_blank(pieces)] + others
    (all, checked) = (endings(sheets, Cast { id: 0 }), book.check(syntax.parse(write(sheets))))
    for phrases in counts {
      expect_count(all, checked, 0, phrases.split('|').map(phrase => copy phrase))
    }
  }
}
