// The chances of each state and number of matches, part of the way through an outcome.
import big { Nat }
import ../fraction { divide_exactly }

pub data Tally<S: Key + Plain> { state: S, matches: Int }

// A tally's chance is its weight divided by `total`.
pub type Spread<S: Key + Plain> {
  pub readonly weights: Map<Tally<S>, Nat>,
  pub readonly total: Nat,
}
  // The chances add up to exactly one, and none of them is zero.
  claim @total.value() > 0 and sum_of(@weights.entry_list()) == @total.value()
  claim are_positive(@weights)

pub spec fn sum_of<S: Key + Plain>(entries: [MapEntry<Tally<S>, Nat>]) -> Int {
  entries.sum(entry => entry.value.value())
}

pub spec fn are_positive<S: Key + Plain>(weights: Map<Tally<S>, Nat>) -> Bool {
  every _, weight in weights { weight.value() > 0 }
}

pub fn certain<S: Key + Plain>(state: S, matches: Int = 0) -> Spread<S> {
  var weights = Map<Tally<S>, Nat>()
  add_weight(edit weights, Tally { state, matches }, Nat.from_u64(1))
  Spread { weights, total: Nat.from_u64(1) }
}

// Each position is a state, with that many ways to come up.
pub fn of_ways(ways: [Nat]) -> Spread<Int> {
  require ways.any(weight => not weight.is_zero())

  var weights = Map<Tally<Int>, Nat>(), total = Nat.zero()
  for state, weight in ways {
    invariant total.value() >= 0 and every done in ways[..state] { done.value() <= total.value() }

    if weight.is_zero() { continue }
    add_weight(edit weights, Tally { state, matches: 0 }, weight)
    total = total.add(weight)
  }

  Spread { weights, total }
}

// Goes on from each state by a fresh roll, and adds up the matches. `roll` is called once for each.
pub fn Spread.then<S, T: Key + Plain>(self, roll: fn(S) -> Spread<T>) -> Spread<T> {
  var rolls = Map<S, Spread<T>>(), unit = Nat.from_u64(1)
  for tally, _ in @weights {
    invariant unit.value() > 0

    if rolls.has(tally.state) { continue }
    rolled = roll(tally.state)
    unit = unit.mul(divide_exactly(rolled.total, rolled.total.gcd(unit)))
    rolls[tally.state] = rolled
  }

  // Each tally's weight is shared out among those of its roll, in `unit` parts.
  firsts = @weights.entry_list()
  var weights = Map<Tally<T>, Nat>()
  for at, first in firsts {
    invariant are_positive(weights)
    invariant sum_of(weights.entry_list()) == sum_of(firsts[..at]) * unit.value()

    rolled = rolls[first.key.state]
    share = first.value.mul(divide_exactly(unit, rolled.total))
    add_all(edit weights, rolled, first.key.matches, share)
  }

  Spread { weights, total: @total.mul(unit) }.reduced()
}

fn add_all<S: Key + Plain>(
  edit weights: Map<Tally<S>, Nat>,
  added: Spread<S>,
  matches_before: Int,
  scale: Nat,
) {
  proved require are_positive(weights), scale.value() > 0
  claim are_positive(weights)
  claim sum_of(weights.entry_list())
    == sum_of((old weights).entry_list()) + added.total.value() * scale.value()

  entries = added.weights.entry_list()
  for at, entry in entries {
    invariant sum_of(weights.entry_list())
      == sum_of((old weights).entry_list()) + sum_of(entries[..at]) * scale.value()

    tally = Tally { ..entry.key, matches: matches_before + entry.key.matches }
    add_weight(edit weights, tally, entry.value.mul(scale))
  }
}

// Without this, the numbers would grow with every roll, even one that makes no difference.
fn Spread.reduced<S>(take self) -> Spread<S> {
  var common = @total
  for _, weight in @weights {
    common = common.gcd(weight)
    if common == Nat.from_u64(1) { return self }
  }

  entries = @weights.entry_list()
  var weights = Map<Tally<S>, Nat>()
  for at, entry in entries {
    invariant sum_of(weights.entry_list()) * common.value() == sum_of(entries[..at])

    add_weight(edit weights, entry.key, divide_exactly(entry.value, common))
  }

  Spread { weights, total: divide_exactly(@total, common) }
}

fn add_weight<S: Key + Plain>(edit weights: Map<Tally<S>, Nat>, tally: Tally<S>, weight: Nat) {
  proved require are_positive(weights), weight.value() > 0
  claim are_positive(weights)
  claim sum_of(weights.entry_list()) == sum_of((old weights).entry_list()) + weight.value()

  weights[tally] = if weights.get(tally) is some(so_far) { so_far.add(weight) } else { weight }
}
