// The chances of each state and number of matches, part of the way through an outcome.
import big { Nat }
import ./fraction { divide_exactly }

pub data Tally<S: Key + Plain> { state: S, matches: Int }

// A tally's chance is its weight divided by `total`.
pub type Spread<S: Key + Plain> {
  pub readonly weights: Map<Tally<S>, Nat>,
  pub readonly total: Nat,
}

pub fn certain<S: Key + Plain>(state: S, matches: Int = 0) -> Spread<S> {
  var weights = Map<Tally<S>, Nat>()
  add_weight(edit weights, Tally { state, matches }, Nat.from_u64(1))
  Spread { weights, total: Nat.from_u64(1) }
}

// Each position is a state, with that many ways to come up.
pub fn of_ways(ways: [Nat]) -> Spread<Int> {
  var weights = Map<Tally<Int>, Nat>(), total = Nat.zero()
  for state, weight in ways {
    if weight.is_zero() { continue }
    add_weight(edit weights, Tally { state, matches: 0 }, weight)
    total = total.add(weight)
  }

  Spread { weights, total }
}

// Goes on from each state by a fresh roll, and adds up the matches. `roll` is called once for each.
pub fn Spread.then<S, T: Key + Plain>(self, roll: fn(S) -> Spread<T>) -> Spread<T> {
  var rolls = Map<S, Spread<T>>(), unit = Nat.from_u64(1)
  for tally, _ in @weights {
    if rolls.has(tally.state) { continue }
    rolled = roll(tally.state)
    unit = unit.mul(divide_exactly(rolled.total, rolled.total.gcd(unit)))
    rolls[tally.state] = rolled
  }

  for _, edit rolled in rolls { rolled = rolled.scaled_to(unit) }

  var weights = Map<Tally<T>, Nat>()
  for first, first_weight in @weights {
    for second, second_weight in rolls[first.state].weights {
      both = Tally { state: second.state, matches: first.matches + second.matches }
      add_weight(edit weights, both, first_weight.mul(second_weight))
    }
  }

  Spread { weights, total: @total.mul(unit) }.reduced()
}

fn Spread.scaled_to<S>(self, total: Nat) -> Spread<S> {
  factor = divide_exactly(total, @total)
  var weights = Map<Tally<S>, Nat>()
  for tally, weight in @weights { add_weight(edit weights, tally, weight.mul(factor)) }

  Spread { weights, total }
}

// Without this, the numbers would grow with every roll, even one that makes no difference.
fn Spread.reduced<S>(take self) -> Spread<S> {
  var common = @total
  for _, weight in @weights {
    common = common.gcd(weight)
    if common == Nat.from_u64(1) { return self }
  }

  var weights = Map<Tally<S>, Nat>()
  for tally, weight in @weights {
    add_weight(edit weights, tally, divide_exactly(weight, common))
  }

  Spread { weights, total: divide_exactly(@total, common) }
}

fn add_weight<S: Key + Plain>(edit weights: Map<Tally<S>, Nat>, tally: Tally<S>, weight: Nat) {
  weights[tally] = if weights.get(tally) is some(so_far) { so_far.add(weight) } else { weight }
}
