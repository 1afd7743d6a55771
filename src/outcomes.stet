// The texts that a roll can end in, and how likely each is.
import big { Nat }
import ./fraction { divide_exactly }
import ./syntax

// An outcome's chance is its weight divided by `total`.
pub type Outcomes { pub readonly weights: Weights, pub readonly total: Nat }
  // The chances add up to exactly one.
  claim @total.value() > 0 and total_weight(@weights.entry_list()) == @total.value()

pub type Weights = Map<Text, Nat>

pub spec fn total_weight(entries: [MapEntry<Text, Nat>]) -> Int {
  entries.sum(entry => entry.value.value())
}

// A row's outcomes, and the number of ways for the dice to land on that row.
pub data Branch { ways: Nat, outcomes: Outcomes }

pub fn certain(text: Str) -> Outcomes {
  var weights = Weights()
  add_weight(edit weights, text, Nat.from_u64(1))
  Outcomes { weights, total: Nat.from_u64(1) }
}

// Rolls for both, independently, and joins their texts.
pub fn Outcomes.followed_by(self, next: Outcomes) -> Outcomes {
  firsts = @weights.entry_list()
  seconds = next.weights.entry_list()
  var weights = Weights()
  for i, first in firsts {
    invariant total_weight(weights.entry_list()) == total_weight(firsts[..i]) * next.total.value()

    for j, second in seconds {
      invariant total_weight(weights.entry_list())
        == total_weight(firsts[..i]) * next.total.value()
          + first.value.value() * total_weight(seconds[..j])

      add_weight(edit weights, join(first.key, second.key), first.value.mul(second.value))
    }
  }

  Outcomes { weights, total: @total.mul(next.total) }
}

// Spare spaces are dropped right away, or a row with many parts that may be blank would have a
// version of each text for every way to place the blanks.
fn join(first: Str, second: Str) -> Text {
  if first.is_empty() or first.ends_with(" ") {
    "{first}{second.trim_start()}"
  } else {
    "{first}{second}"
  }
}

// Rolls dice that can fall in `all_ways` ways, and takes the branch that they land on.
pub fn one_of(branches: [Branch], all_ways: Nat) -> Outcomes {
  proved require all_ways.value() > 0
    and branches.sum(branch => branch.ways.value()) == all_ways.value()

  common = common_total(branches)
  var weights = Weights()
  for i, branch in branches {
    invariant total_weight(weights.entry_list())
      == branches[..i].sum(done => done.ways.value()) * common.value()

    add_scaled(
      edit weights,
      branch.outcomes,
      branch.ways.mul(divide_exactly(common, branch.outcomes.total)),
    )
  }

  Outcomes { weights, total: all_ways.mul(common) }.reduced()
}

// Returns the least common multiple of the branches' totals.
fn common_total(branches: [Branch]) -> Nat {
  claim result.value() > 0

  var common = Nat.from_u64(1)
  for branch in branches {
    invariant common.value() > 0

    total = branch.outcomes.total
    common = common.mul(divide_exactly(total, total.gcd(common)))
  }

  common
}

fn add_scaled(edit weights: Weights, added: Outcomes, scale: Nat) {
  claim total_weight(weights.entry_list())
    == total_weight((old weights).entry_list()) + added.total.value() * scale.value()

  entries = added.weights.entry_list()
  for at, entry in entries {
    invariant total_weight(weights.entry_list())
      == total_weight((old weights).entry_list()) + total_weight(entries[..at]) * scale.value()

    add_weight(edit weights, syntax.tidy(entry.key), entry.value.mul(scale))
  }
}

// This is where the paths to one outcome are merged.
fn add_weight(edit weights: Weights, text: Str, weight: Nat) {
  claim total_weight(weights.entry_list())
    == total_weight((old weights).entry_list()) + weight.value()

  weights[text] = if weights.get(text) is some(so_far) { so_far.add(weight) } else { weight }
}

// Without this, the numbers could double in length at each table, even if the chances stay simple.
fn Outcomes.reduced(self) -> Outcomes {
  entries = @weights.entry_list()
  var common = @total
  for entry in entries { common = common.gcd(entry.value) }

  var weights = Weights()
  for at, entry in entries {
    invariant total_weight(weights.entry_list()) * common.value() == total_weight(entries[..at])

    add_weight(edit weights, entry.key, divide_exactly(entry.value, common))
  }

  Outcomes { weights, total: divide_exactly(@total, common) }
}
