// Makes sheets, and turns those that are drawn freely into ones that are worth trying.
import random
import ./model { most_rolls, roll_limit }
import ./sheets { Cast, Die, End, Line, Name, Piece, Pieces, Sheet, Sides, Sign }

pub fn sheet_of(sides: Sides, rows: [(End, End, Piece)]) -> Sheet {
  lines = rows.map(((from, to, piece)) => Line { from, to, pieces: [:e, piece] })
  Sheet { first: Die { sides, is_subtracted: false }, second: none, modifier: 0, lines }
}

pub fn or_blank(pieces: Pieces) -> Sheet {
  Sheet {
    first: Die { sides: 2, is_subtracted: false },
    second: none,
    modifier: 0,
    lines: [Line { from: 1, to: 1, pieces }, Line { from: 2, to: 2, pieces: [] }],
  }
}

// Returns a table of d3 plus d2, d3 or d4, with three rows that share its rolls, whatever
// modifier is added.
pub fn full_sheet(edit rng: random.Rng) -> Sheet {
  var lines = List<Line>()
  for (from, to) in [(-1, 2), (3, 4), (5, 10)] {
    var pieces = List<Piece>()
    for _ in 0..rng.below(6) {
      name = Name.all[rng.below(Name.all.size)]
      choices: List<Piece> = [
        :x,
        :e,
        :space,
        :accent,
        :bracket,
        :sign(Sign.all[rng.below(Sign.all.size)]),
        :roll_on(name),
        :spaced_roll_on(name),
        :roll_at(name, rng.below(7) - 3),
      ]
      pieces.push(choices[rng.below(choices.size)])
    }

    lines.push(Line { from, to, pieces })
  }

  Sheet {
    first: Die { sides: 3, is_subtracted: false },
    second: Die { sides: 2 + rng.below(3), is_subtracted: false },
    modifier: 0,
    lines,
  }
}

pub fn ordered(take sheet: Sheet) -> Sheet {
  lines = sheet.lines.map(line => Line {
    ..line,
    from: min(line.from, line.to),
    to: max(line.from, line.to),
  })

  Sheet { ..sheet, lines }
}

// Moves the rows' ends so that they meet, since rows that are drawn freely seldom do.
pub fn tiled(take sheet: Sheet) -> Sheet {
  var lines = sheet.lines.sorted_by(line => line.from)
  lines.dedup_by(line => line.from)
  if lines.is_empty() { lines.push(Line { from: 0, to: 0, pieces: [:x] }) }
  for at in 1..lines.size { lines[at - 1].to = lines[at].from - 1 }
  lines[0].from = -14
  lines[lines.size - 1].to = 14
  Sheet { ..sheet, lines: lines.reversed() }
}

// Goes around the tables, and points each reference at one that's already done, so that there's no
// loop. A reference that would take its row over the limit on rolls becomes a letter.
pub fn without_loops(take sheets: List<Sheet>, first_done: Int) -> List<Sheet> {
  var done = List<Int>()
  for turn in 0..sheets.size {
    id = (first_done + turn) % sheets.size
    var lines = copy sheets[id].lines
    for edit line in lines {
      var rolls = 1
      for edit piece in line.pieces {
        (:roll_on(name) | :spaced_roll_on(name) | :roll_at(name, _)) = piece else continue
        bonus = if piece is :roll_at(_, written) { written } else { 0 }
        to = if done.is_empty() {
          none
        } else {
          Cast { id: done[done.size - 1 - Int(name) % done.size], bonus }
        }

        piece = if to is some(next) and rolls + most_rolls(sheets, next) <= roll_limit {
          rolls += most_rolls(sheets, next)
          match piece {
            :roll_on(_) => :roll_on(Name.all[next.id])
            :spaced_roll_on(_) => :spaced_roll_on(Name.all[next.id])
            else => :roll_at(Name.all[next.id], bonus)
          }
        } else {
          :x
        }
      }
    }

    sheets[id].lines = lines
    done.push(id)
  }

  sheets
}
