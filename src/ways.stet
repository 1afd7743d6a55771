// Counts the ways in which dice can fall.
//
// Nothing here goes through the faces or the totals, so a d1000000000 costs no more than a d6. It
// counts by inclusion and exclusion instead. Imagine an endless die, whose faces are 0, 1, 2 and so
// on. A d6 is an endless die plus 1, without the rolls of an endless die plus 7. Doing that for
// every die leaves only sums of endless dice, and those are counted by binomial coefficients.
import big { Integer, Nat }
import ./dice { Dice, each_die, highest, lowest }
import ./span { Roll, Span }

part proofs/ways

// The number of ways for the dice to fall so that they add up to `total` or less.
pub spec fn ways_up_to(dice: [Span], total: Int) -> Int {
  die = dice.first() else return if total >= 0 { 1 } else { 0 }
  range_list(die.low, die.high + 1).sum(face => ways_up_to(dice[1..], total - face))
}

// The number of ways for their total to be in the span, once the modifier has been added to it.
pub spec fn ways_within(dice: [Span], modifier: Int, totals: Span) -> Int {
  ways_up_to(dice, totals.high - modifier) - ways_up_to(dice, totals.low - 1 - modifier)
}

pub spec fn all_ways(dice: [Span]) -> Int {
  claim result >= 1

  die = dice.first() else return 1
  (die.high - die.low + 1) * all_ways(dice[1..])
}

// The dice can fall so that they add up to exactly `total`.
pub spec fn can_make(dice: Dice, total: Int) -> Bool {
  ways_up_to(each_die(dice.groups), total) > ways_up_to(each_die(dice.groups), total - 1)
}

// Dice can make every total from their lowest to their highest, and no other.
pub proof fn totals_can_be_made(dice: Dice) {
  claim every total: Int { can_make(dice, total) == dice.totals.has(total) } by {
    no_total_is_skipped(each_die(dice.groups), total)
    ways_at_the_ends(each_die(dice.groups), total)
    ways_at_the_ends(each_die(dice.groups), total - 1)
  }
}

// So there's a way to land in a span if it overlaps their totals, and none if it doesn't.
pub proof fn overlaps_can_be_made(dice: Dice, modifier: Int, rolls: Span) {
  (low, high) = (rolls.low - modifier, rolls.high - modifier)
  thrown = each_die(dice.groups)
  claim (ways_within(thrown, modifier, rolls) > 0)
    == (low <= dice.totals.high and dice.totals.low <= high)
  claim ways_within(thrown, modifier, rolls) >= 0

  shared = max(low, dice.totals.low)
  if low <= dice.totals.high and dice.totals.low <= high {
    ways_grow(thrown, low - 1, shared - 1)
    no_total_is_skipped(thrown, shared)
    ways_grow(thrown, shared, high)
  } else {
    ways_at_the_ends(thrown, high)
    ways_at_the_ends(thrown, low - 1)
  }
}

pub fn count_all(dice: [Span]) -> Nat {
  claim result.value() == all_ways(dice)

  var ways = Nat.from_u64(1)
  for die in reverse dice { ways = ways.mul(Nat.from_u64(u64(die.high - die.low + 1))) }

  ways
}

// Returns, for each span, the number of ways for the dice's total plus `modifier` to be in it.
pub fn count_within(dice: [Span], modifier: Roll, spans: [Span]) -> List<Nat> {
  claim result.size == spans.size
  claim every at in 0..spans.size { result[at].value() == ways_within(dice, modifier, spans[at]) }

  terms = expand(dice)
  var endless = EndlessDice { count: dice.size, known: Map() }, found = List<Nat>()
  for at, totals in spans {
    invariant endless.count == dice.size and found.size == at

    (low, high) = (totals.low - modifier, totals.high - modifier)
    up_to_high = add_up(terms, edit endless, high)
    below_low = add_up(terms, edit endless, low - 1)

    // Both are true counts and the first is no smaller, so their difference has no sign to lose.
    proof expansion_counts(dice, high)
    proof expansion_counts(dice, low - 1)
    proof ways_grow(dice, low - 1, high)
    found.push(up_to_high.sub(below_low).magnitude)
  }

  found
}

// For each offset, how many times to count the rolls of the endless dice plus that offset. A
// negative number excludes them.
type Terms = Map<Int, Integer>

fn expand(dice: [Span]) -> Terms {
  claim every total: Int {
    weigh(result.entry_list(), [], dice.size, total) == expansion(dice, dice.size, total)
  }

  var terms = Terms()
  add_term(edit terms, 0, Integer.from_int(1))
  for at, die in dice {
    invariant every total: Int {
      weigh(terms.entry_list(), dice[at..], dice.size, total) == expansion(dice, dice.size, total)
    }

    entries = terms.entry_list()
    var next = Terms()
    for done, term in entries {
      invariant every total: Int {
        weigh(next.entry_list(), dice[at + 1..], dice.size, total)
          == weigh(entries[..done], dice[at..], dice.size, total)
      }

      spec before = next
      add_term(edit next, term.key + die.low, term.value)
      spec between = next
      add_term(edit next, term.key + die.high + 1, term.value.neg())
      proof splitting_keeps_weight(term, dice[at..], dice.size, before, between, next)
    }

    terms = next
  }

  terms
}

fn add_term(edit terms: Terms, offset: Int, times: Integer) {
  claim is_added(old terms, offset, times.value(), terms)

  terms[offset] = if terms.get(offset) is some(so_far) { so_far.add(times) } else { times }
}

fn add_up(terms: Terms, edit endless: EndlessDice, total: Int) -> Integer {
  claim endless.count == old endless.count
  claim result.value() == weigh(terms.entry_list(), [], endless.count, total)

  var ways = Integer.from_int(0)
  for offset, times in terms {
    if offset <= total { ways = ways.add(times.mul(endless.up_to(total - offset))) }
  }

  ways
}

// The rows of a table ask about many of the same totals, so the answers are kept.
type EndlessDice { count: Size, known: Map<Int, Integer> }
  claim every total, ways in @known { ways.value() == endless_up_to(@count, total) }

fn EndlessDice.up_to(edit self, total: Int) -> Integer {
  require total >= 0
  claim @count == old @count and result.value() == endless_up_to(@count, total)

  if @known.get(total) is some(ways) { return ways }
  ways = binomial(@count, total)
  @known[total] = ways
  ways
}

// Returns "total + count choose count".
fn binomial(count: Size, total: Int) -> Integer {
  require total >= 0
  claim result.value() == endless_up_to(count, total)

  var ways = Nat.from_u64(1)
  for done in 0..count {
    // Each step gives the count for one more die, which is why its division is exact.
    invariant ways.value() == endless_up_to(done, total)

    proof one_more_endless_die(done, total)
    product = ways.mul(Nat.from_u64(u64(total + done + 1)))
    division = product.div_rem(Nat.from_u64(u64(done + 1))) else never
    ways = division.quotient
  }

  ways.to_integer()
}
