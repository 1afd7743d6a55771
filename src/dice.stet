// Dice notation, such as "2d6 + d4 - 1".
import scan
import ./span { Roll, Span }

// Some dice of one kind. A die is the span of its faces, so a d6 is 1 to 6, and a d6 that's
// subtracted is -6 to -1. A modifier is a die with one face.
pub data Group { count: Int, die: Span } where count >= 1

// The dice are gone through one by one, and a roll of this many already takes about an hour.
const max_dice = 10_000

pub type Dice { pub readonly groups: List<Group>, pub readonly totals: Span, count: Int }
  claim @totals.low == lowest(each_die(@groups)) and @totals.high == highest(each_die(@groups))
  // No number in a file can ask for a list of dice that fills the memory.
  claim @count == each_die(@groups).size and @count <= max_dice

pub table Error | message: Str {
  malformed     | "expected dice such as d20, 2d6+1 or d8-d4"
  no_dice       | "the number of dice has to be at least 1"
  no_sides      | "a die has to have at least 1 side"
  too_large     | "numbers and totals can have at most 18 digits"
  too_many      | "a roll can have at most {max_dice.with_commas()} dice and modifiers"
}

pub spec fn repeated(die: Span, count: Int) -> [Span] {
  claim lowest(result) == max(count, 0) * die.low and highest(result) == max(count, 0) * die.high
  claim result.size == max(count, 0)

  if count <= 0 { [] } else { repeated(die, count - 1) + [die] }
}

pub spec fn each_die(groups: [Group]) -> [Span] {
  last = groups.last() else return []
  each_die(groups[..groups.size - 1]) + repeated(last.die, last.count)
}

pub spec fn lowest(dice: [Span]) -> Int { dice.sum(die => die.low) }
pub spec fn highest(dice: [Span]) -> Int { dice.sum(die => die.high) }

// Returns the dice one by one, so 3d6 gives three.
pub fn Dice.list(self) -> List<Span> {
  claim result == each_die(@groups)

  var dice = List<Span>()
  for at, group in @groups {
    invariant dice == each_die(@groups[..at])

    for done in 0..group.count {
      invariant dice == each_die(@groups[..at]) + repeated(group.die, done)

      dice.push(group.die)
    }
  }

  dice
}

const digits = ascii_set("0123456789")

pub fn parse(text: Str) -> Dice {
  var dice = Dice { groups: [], totals: Span { low: 0, high: 0 }, count: 0 }
  var scanner = scan.new(text)
  var is_subtracted = scanner.eat_token("-")
  loop {
    dice.add(read_group(edit scanner, is_subtracted))
    if scanner.skip_to_token() is none { return dice }
    is_subtracted = scanner.eat("-")
    if not is_subtracted and not scanner.eat("+") { fail Error.malformed }
  }
}

fn Dice.add(edit self, group: Group) {
  low = add_to_total(@totals.low, group.count, group.die.low)
  high = add_to_total(@totals.high, group.count, group.die.high)
  if group.count > max_dice - @count { fail Error.too_many }
  @groups.push(group)
  @count += group.count
  @totals = Span { low, high }
}

fn add_to_total(total: Roll, count: Int, face: Roll) -> Roll {
  added = count.checked_mul(face) else fail Error.too_large
  sum = added.checked_add(total) else fail Error.too_large
  Roll.of(sum) else fail Error.too_large
}

// Reads "3", "d6", "2d6" or "d%".
fn read_group(edit scanner: scan.Scanner, is_subtracted: Bool) -> Group {
  _ = scanner.skip_to_token()
  number = read_number(edit scanner)
  if not scanner.eat("d") and not scanner.eat("D") {
    modifier = number else fail Error.malformed
    return Group { count: 1, die: faces(modifier, modifier, is_subtracted) }
  }

  sides = if scanner.eat("%") { 100 } else { read_number(edit scanner) else fail Error.malformed }
  count = number else 1
  if count < 1 { fail Error.no_dice }
  if sides < 1 { fail Error.no_sides }
  Group { count, die: faces(1, sides, is_subtracted) }
}

fn faces(low: Roll, high: Roll, is_subtracted: Bool) -> Span {
  require low <= high

  if is_subtracted { Span { low: -high, high: -low } } else { Span { low, high } }
}

// Returns none if no digit comes next.
fn read_number(edit scanner: scan.Scanner) -> Roll? {
  written = scanner.eat_while(digits)
  if written.is_empty() { return none }
  number = written.parse_digits(10) else fail Error.too_large
  roll = Roll.of(number) else fail Error.too_large
  roll
}
