// The texts that a roll can end in, and how likely each is.
import big { Nat }
import ./fraction { divide_exactly }
import ./syntax

// An outcome's chance is its weight divided by `total`.
pub type Outcomes { pub readonly weights: Weights, pub readonly total: Nat }
  // The chances add up to exactly one.
  claim @total.value() > 0 and total_weight(@weights.entry_list()) == @total.value()

pub type Weights = Map<Text, Nat>

pub spec fn total_weight(entries: [MapEntry<Text, Nat>]) -> Int {
  entries.sum(entry => entry.value.value())
}

pub fn certain(text: Str) -> Outcomes {
  var weights = Weights()
  add_weight(edit weights, text, Nat.from_u64(1))
  Outcomes { weights, total: Nat.from_u64(1) }
}

// Rolls for both, independently, and joins their texts.
pub fn Outcomes.followed_by(self, next: Outcomes) -> Outcomes {
  firsts = @weights.entry_list()
  seconds = next.weights.entry_list()
  var weights = Weights()
  for i, first in firsts {
    invariant total_weight(weights.entry_list()) == total_weight(firsts[..i]) * next.total.value()

    for j, second in seconds {
      invariant total_weight(weights.entry_list())
        == total_weight(firsts[..i]) * next.total.value()
          + first.value.value() * total_weight(seconds[..j])

      add_weight(edit weights, join(first.key, second.key), first.value.mul(second.value))
    }
  }

  Outcomes { weights, total: @total.mul(next.total) }
}

// Spare spaces are dropped right away, or a row with many parts that may be blank would have a
// version of each text for every way to place the blanks.
fn join(first: Str, second: Str) -> Text {
  if first.is_empty() or first.ends_with(" ") {
    "{first}{second.trim_start()}"
  } else {
    "{first}{second}"
  }
}

// A table's outcomes, while its rows are being added. `ways` counts the ways for the dice to land
// on the rows so far, and each of those ways has a weight of `unit` to share out.
pub type Mixture { pub readonly ways: Nat, unit: Nat, weights: Weights }
  claim @unit.value() > 0 and total_weight(@weights.entry_list()) == @ways.value() * @unit.value()

pub fn Mixture.new() -> Mixture {
  claim result.ways.value() == 0

  Mixture { ways: Nat.zero(), unit: Nat.from_u64(1), weights: Weights() }
}

// Adds a row that the dice can land on in `ways` ways.
pub fn Mixture.add(edit self, ways: Nat, row: Outcomes) {
  claim @ways.value() == (old @ways).value() + ways.value()

  // The unit grows to the least multiple of itself that the row's total divides.
  growth = divide_exactly(row.total, row.total.gcd(@unit))
  if growth != Nat.from_u64(1) {
    var rescaled = Weights()
    add_scaled(edit rescaled, @weights, growth)
    @weights = rescaled
    @unit = @unit.mul(growth)
  }

  add_scaled(edit @weights, row.weights, ways.mul(divide_exactly(@unit, row.total)))
  @ways = @ways.add(ways)
}

// The rows have to account for all the ways that the dice can fall, so a chance is never made to
// fit by scaling it.
pub fn Mixture.finish(take self, all_ways: Nat) -> Outcomes {
  proved require all_ways.value() > 0 and @ways.value() == all_ways.value()

  Outcomes { total: all_ways.mul(@unit), weights: take @weights }.reduced()
}

fn add_scaled(edit weights: Weights, added: Weights, scale: Nat) {
  claim total_weight(weights.entry_list())
    == total_weight((old weights).entry_list()) + total_weight(added.entry_list()) * scale.value()

  entries = added.entry_list()
  for at, entry in entries {
    invariant total_weight(weights.entry_list())
      == total_weight((old weights).entry_list()) + total_weight(entries[..at]) * scale.value()

    add_weight(edit weights, syntax.tidy(entry.key), entry.value.mul(scale))
  }
}

// This is where the paths to one outcome are merged.
fn add_weight(edit weights: Weights, text: Str, weight: Nat) {
  claim total_weight(weights.entry_list())
    == total_weight((old weights).entry_list()) + weight.value()

  weights[text] = if weights.get(text) is some(so_far) { so_far.add(weight) } else { weight }
}

// Without this, the numbers could double in length at each table, even if the chances stay simple.
fn Outcomes.reduced(self) -> Outcomes {
  entries = @weights.entry_list()
  var common = @total
  for entry in entries { common = common.gcd(entry.value) }

  var weights = Weights()
  for at, entry in entries {
    invariant total_weight(weights.entry_list()) * common.value() == total_weight(entries[..at])

    add_weight(edit weights, entry.key, divide_exactly(entry.value, common))
  }

  Outcomes { weights, total: divide_exactly(@total, common) }
}
