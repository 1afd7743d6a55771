// A small file of tables as the model sees it, and the text that the program is given for it.

// Everything is drawn from a few values, so that rows clash, references loop and outcomes repeat.
// Nothing is put between a row's pieces, so different ones can spell the same text.
pub type Name = a | b | c | d | e | f

// Characters that have rules of their own.
pub table Sign | text: Str {
  digit        | "1"
  comma        | ","
  point        | "."
  soft_hyphen  | "\u{ad}"
  quote        | "'"
  curly_quote  | "’"
  hash         | "#"
}

pub type Piece =
  | x
  | e
  | space
  | accent
  | bracket
  | sign(Sign)
  | roll_on(Name)
  | spaced_roll_on(Name)
  | roll_at(Name, Modifier)

pub type Pieces = List<Piece> where it.size <= 5
pub type Sides = Int where 1 <= it <= 4
pub type Modifier = Int where -3 <= it <= 3
pub type End = Int where -14 <= it <= 14
pub data Die { sides: Sides, is_subtracted: Bool }
pub data Line { from: End, to: End, pieces: Pieces }
pub type Lines = List<Line> where it.size <= 4
pub data Sheet { first: Die, second: Die?, modifier: Modifier, lines: Lines }
pub type Sheets = List<Sheet> where 1 <= it.size <= 6

// A roll on a table, and what's added to its total.
pub data Cast { id: Int, bonus: Int = 0 }

// The roll that the piece asks for. In a short file, the names wrap around.
pub fn Piece.target(self, sheets: [Sheet]) -> Cast? {
  match self {
    :roll_on(name) | :spaced_roll_on(name) => Cast { id: Int(name) % sheets.size }
    :roll_at(name, bonus) => Cast { id: Int(name) % sheets.size, bonus }
    else => none
  }
}

fn signed(number: Int) -> Text {
  if number < 0 { "{number}" } else { "+{number}" }
}

pub fn Cast.in_words(self) -> Text {
  "\"{name_of(@id)}\"" + if @bonus == 0 { "" } else { " at {signed(@bonus)}" }
}

// What the piece reads as, if a reference turns into `inner`.
pub fn Piece.text_around(self, inner: Str) -> Text {
  match self {
    :x => "x"
    :e => "e"
    :space => " "
    :accent => "\u{301}"
    :bracket => "["
    :sign(sign) => sign.text
    :roll_on(_) | :roll_at(_, _) => inner
    :spaced_roll_on(_) => " {inner} "
  }
}

pub fn name_of(id: Int) -> Str { Name.all[id].name }

fn Line.split(self) -> List<Line> {
  List.filled_by(@to - @from + 1, at => Line { ..self, from: @from + at, to: @from + at })
}

pub fn Line.covers(self, roll: Int) -> Bool { @from <= roll <= @to }

// The row has a # with a space or nothing on each side.
pub fn Line.has_comment(self) -> Bool {
  for at, piece in @pieces {
    sides = [at - 1, at + 1].filter_map(side => @pieces.get(side))
    if piece is :sign(:hash) and sides.all(side => side is :space | :spaced_roll_on(_)) {
      return true
    }
  }

  false
}

// Returns the total for each way that the dice can fall.
pub fn Sheet.rolls(self, bonus: Int) -> List<Int> {
  var totals: List<Int> = [@modifier + bonus]
  for die in @dice() {
    faces = List.filled_by(die.sides, at => if die.is_subtracted { -at - 1 } else { at + 1 })
    totals = totals.flat_map(total => faces.map(face => total + face))
  }

  totals
}

pub fn Sheet.can_land_on(self, line: Line, bonus: Int) -> Bool {
  @rolls(bonus).any(roll => line.covers(roll))
}

fn Sheet.dice(self) -> List<Die> {
  if @second is some(die) { [@first, die] } else { [@first] }
}

// With `is_split`, each roll of a range gets a row of its own.
pub fn write(sheets: [Sheet], is_split: Bool = false) -> Text {
  var file = ""
  for id, sheet in sheets {
    file.add("table {name_of(id)}: {sheet.modifier}")
    for die in sheet.dice() {
      file.add("{if die.is_subtracted { "-" } else { "+" }}d{die.sides}")
    }

    for line in if is_split { sheet.lines.flat_map(line => line.split()) } else { sheet.lines } {
      file.add("\n{line.from}-{line.to}: ")
      for piece in line.pieces {
        if piece is :bracket { file.add("\\") }
        name = name_of(piece.target(sheets)?.id else 0)
        file.add(
          piece.text_around(
            if piece is :roll_at(_, bonus) { "[{name}: {signed(bonus)}]" } else { "[{name}]" }
          )
        )
      }
    }

    file.add("\n")
  }

  file
}

// The line of the file that has the table's heading. Its rows are on the lines after that.
pub fn heading_line(sheets: [Sheet], id: Int) -> Int {
  1 + sheets[..id].sum(sheet => 1 + sheet.lines.size)
}

pub fn row_on_line(sheets: [Sheet], id: Int, line: Int) -> Line {
  sheets[id].lines[line - heading_line(sheets, id) - 1]
}
