// A slow reader who follows the spec by hand. The model writes out every roll of the dice and every
// path through the tables, and shares no code with the program.
import ./sheets { Cast, Sheet, heading_line }

// Returns the rolls that a reader can be sent to, one reference on from any of these.
fn onward(sheets: [Sheet], casts: [Cast]) -> List<Cast> {
  Set.of(casts.flat_map(cast => {
    sheets[cast.id].lines
      .filter(line => sheets[cast.id].can_land_on(line, cast.bonus))
      .flat_map(line => line.pieces.filter_map(piece => piece.target(sheets)))
  })).keys()
}

// Returns the rolls that a reader can make, table by table: plain, and then from the lowest bonus.
pub fn all_casts(sheets: [Sheet]) -> List<Cast> {
  var casts = List.filled_by(sheets.size, id => Cast { id })
  loop {
    more = onward(sheets, casts).filter(cast => not casts.has(cast))
    if more.is_empty() {
      return casts.sorted_by(cast => (cast.id, cast.bonus != 0, cast.bonus))
    }

    casts.append(more)
  }
}

// Returns every total that any of the casts can make on the table, lowest first.
pub fn all_rolls(sheets: [Sheet], casts: [Cast], id: Int) -> List<Int> {
  Set.of(casts.filter(cast => cast.id == id).flat_map(cast => sheets[id].rolls(cast.bonus)))
    .keys()
    .sorted()
}

// Returns the fewest references that a reader can follow to get from one roll to the other.
pub fn distance(sheets: [Sheet], from: Cast, to: Cast) -> Int? {
  var here: List<Cast> = [from], seen = Set<Cast>(), steps = 0
  while not here.is_empty() {
    here = onward(sheets, here).filter(cast => seen.add(cast))
    steps += 1
    if here.has(to) { return steps }
  }

  none
}

// The first line that can send a reader to this roll.
pub fn first_line_with(sheets: [Sheet], casts: [Cast], to: Cast) -> Int? {
  casts
    .filter_map(from => {
      sheet = sheets[from.id]
      at = try sheet.lines.find_where(line => {
        sheet.can_land_on(line, from.bonus) and line.pieces.any(piece => piece.target(sheets) == to)
      })

      heading_line(sheets, from.id) + 1 + at
    })
    .min()
}

pub data Chance { top: Int, bottom: Int }

pub fn chance(top: Int, bottom: Int) -> Chance {
  Chance { top: top / top.gcd(bottom), bottom: bottom / top.gcd(bottom) }
}

pub fn Chance.plus(self, other: Chance) -> Chance {
  common = @bottom / @bottom.gcd(other.bottom) * other.bottom
  chance(common / @bottom * @top + common / other.bottom * other.top, common)
}

pub data Ending { text: Text, chance: Chance }

// Returns the end of every path from a roll on the table, in the order of its rows.
pub fn endings(sheets: [Sheet], cast: Cast) -> List<Ending> {
  rolls = sheets[cast.id].rolls(cast.bonus)
  var all = List<Ending>()
  for line in sheets[cast.id].lines {
    hits = rolls.count(roll => line.covers(roll))
    if hits == 0 { continue }
    var so_far: List<Ending> = [Ending { text: "", chance: chance(hits, rolls.size) }]
    for piece in line.pieces {
      inners: List<Ending> = if piece.target(sheets) is some(next) {
        endings(sheets, next)
      } else {
        [Ending { text: "", chance: chance(1, 1) }]
      }

      so_far = so_far.flat_map(start => inners.map(inner => Ending {
        text: "{start.text}{piece.text_around(inner.text)}",
        chance: chance(
          start.chance.top * inner.chance.top,
          start.chance.bottom * inner.chance.bottom,
        ),
      }))
    }

    for ending in so_far {
      text = ending.text.words().list().join(" ").replace("e\u{301}", "\u{e9}")
      all.push(Ending { text, chance: ending.chance })
    }
  }

  all
}

// A path with more rolls than this could overflow the model's fractions.
pub const roll_limit = 8

// The most rolls that one path from the table can take. The tables mustn't loop.
pub fn most_rolls(sheets: [Sheet], cast: Cast) -> Int {
  lines = sheets[cast.id].lines.filter(line => sheets[cast.id].can_land_on(line, cast.bonus))
  1
    + (lines
        .map(
          line => line.pieces
            .filter_map(piece => piece.target(sheets))
            .sum(next => most_rolls(sheets, next))
        )
        .max()
      else 0)
}
