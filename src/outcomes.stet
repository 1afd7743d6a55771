// The texts that a roll can end in, and how likely each is.
import big { Nat }
import unicode
import ./fraction { divide_exactly }
import ./routes {
  Route, Routes, joined, joined_weight, no_routes, only, same_chances, tidied, tidy_text,
  weight_after, weight_of,
}
import ./syntax

part proofs/outcomes

// An outcome's chance is its weight divided by `total`.
pub type Outcomes { pub readonly weights: Weights, pub readonly total: Nat }
  // The chances add up to exactly one.
  claim @total.value() > 0 and total_weight(@weights.entry_list()) == @total.value()
  // Nothing that's here has a chance of zero.
  claim are_positive(@weights)

pub type Weights = Map<Text, Nat>

pub spec fn total_weight(entries: [MapEntry<Text, Nat>]) -> Int {
  entries.sum(entry => entry.value.value())
}

pub spec fn are_positive(weights: Weights) -> Bool {
  every _, weight in weights { weight.value() > 0 }
}

// The outcomes, as if each had just one route.
pub spec fn Outcomes.routes(self) -> Routes {
  Routes { list: as_routes(@weights.entry_list()), total: @total.value() }
}

pub spec fn as_routes(entries: [MapEntry<Text, Nat>]) -> [Route] {
  entries.map(entry => Route { text: entry.key, weight: entry.value.value() })
}

pub fn certain(text: Str) -> Outcomes {
  claim same_chances(result.routes(), only(text))

  var weights = Weights()
  add_weight(edit weights, text, Nat.from_u64(1))
  Outcomes { weights, total: Nat.from_u64(1) }
}

// Rolls for both, independently, and joins their texts. It stops and returns none as soon as a row
// that starts this way is sure to have more than `limit` outcomes.
//
// Texts that differ still do once the rest of the row is added and they're tidied, unless they only
// differ by a space at the end. So those with a space there are counted apart from the others.
pub fn Outcomes.followed_by(self, next: Outcomes, limit: Size) -> Outcomes? {
  claim if result is some(both) {
    same_chances(both.routes(), @routes().followed_by(next.routes()))
  }

  firsts = @weights.entry_list()
  seconds = next.weights.entry_list()
  var weights = Weights(), with_space = 0
  for i, first in firsts {
    invariant are_positive(weights)
    invariant total_weight(weights.entry_list()) == total_weight(firsts[..i]) * next.total.value()
    invariant every route: Route {
      weight_in(weights, route.text)
        == joined_weight(as_routes(firsts[..i]), as_routes(seconds), route.text)
    }

    spec before = weights
    for j, second in seconds {
      invariant total_weight(weights.entry_list())
        == total_weight(firsts[..i]) * next.total.value()
          + first.value.value() * total_weight(seconds[..j])
      invariant every route: Route {
        weight_in(weights, route.text)
          == weight_in(before, route.text)
            + first.value.value() * weight_after(first.key, as_routes(seconds[..j]), route.text)
      }

      text = join(first.key, second.key)
      had = weights.size
      add_weight(edit weights, text, first.value.mul(second.value))
      if weights.size > had and text.ends_with(" ") { with_space += 1 }
      if max(with_space, weights.size - with_space) > limit { return none }
    }
  }

  prove every route: Route {
    weight_in(weights, route.text)
      == weight_of(@routes().followed_by(next.routes()).list, route.text)
  } by {
    routes.followed_by_weight(@routes(), next.routes(), route.text)
  }

  Outcomes { weights, total: @total.mul(next.total) }
}

// Spare spaces are dropped and accents are joined right away, or a row with many parts would have a
// version of each text for every way to place its blanks or spell its accents.
fn join(first: Str, second: Str) -> Text {
  claim result == joined(first, second)

  if first.is_empty() or first.ends_with(" ") {
    "{first}{second.trim_start()}"
  } else if second.get(0) is some(byte) and byte >= 0x80 {
    unicode.nfc("{first}{second}")
  } else {
    "{first}{second}"  // An ASCII character never joins what's before it.
  }
}

// A table's outcomes, while its rows are being added. `ways` counts the ways for the dice to land
// on the rows so far, and each of those ways has a weight of `unit` to share out.
pub type Mixture { pub readonly ways: Nat, unit: Nat, pub readonly weights: Weights }
  claim @unit.value() > 0 and total_weight(@weights.entry_list()) == @ways.value() * @unit.value()
  claim are_positive(@weights)

// The rows so far. Their chances add up to `ways`, until `finish` divides them.
pub spec fn Mixture.routes(self) -> Routes {
  Routes { list: as_routes(@weights.entry_list()), total: @unit.value() }
}

pub fn Mixture.new() -> Mixture {
  claim result.ways.value() == 0
  claim same_chances(result.routes(), no_routes())

  Mixture { ways: Nat.zero(), unit: Nat.from_u64(1), weights: Weights() }
}

// Adds a row that the dice can land on in `ways` ways.
pub fn Mixture.add(edit self, ways: Nat, row: Outcomes) {
  proved require ways.value() > 0
  claim @ways.value() == (old @ways).value() + ways.value()
  claim same_chances(@routes(), (old self).routes().with_row(ways.value(), row.routes()))

  spec before = @routes()

  // The unit grows to the least multiple of itself that the row's total divides.
  growth = divide_exactly(row.total, row.total.gcd(@unit))
  if growth != Nat.from_u64(1) {
    @weights = multiplied(@weights, growth)
    @unit = @unit.mul(growth)
  }

  spec grown = Routes { list: as_routes(@weights.entry_list()), total: @unit.value() }
  prove same_chances(grown, before)
  share = divide_exactly(@unit, row.total)
  add_tidied(edit @weights, row.weights, ways.mul(share))
  @ways = @ways.add(ways)
  spec after = Routes { list: as_routes(@weights.entry_list()), total: @unit.value() }
  proof row_is_added(before, grown, after, ways.value(), share.value(), row.routes())
}

// The rows have to account for all the ways that the dice can fall, so a chance is never made to
// fit by scaling it.
pub fn Mixture.finish(take self, all_ways: Nat) -> Outcomes {
  proved require all_ways.value() > 0 and @ways.value() == all_ways.value()
  claim same_chances(result.routes(), @routes().divided_by(all_ways.value()))
  claim result.weights.size <= @weights.size

  Outcomes { total: all_ways.mul(@unit), weights: take @weights }.reduced()
}

fn multiplied(weights: Weights, factor: Nat) -> Weights {
  proved require are_positive(weights), factor.value() > 0
  claim are_positive(result)
  claim total_weight(result.entry_list()) == total_weight(weights.entry_list()) * factor.value()
  claim every route: Route {
    weight_in(result, route.text) == weight_in(weights, route.text) * factor.value()
  }

  entries = weights.entry_list()
  var products = Weights()
  for at, entry in entries {
    invariant total_weight(products.entry_list()) == total_weight(entries[..at]) * factor.value()
    invariant every route: Route {
      weight_in(products, route.text)
        == weight_of(as_routes(entries[..at]), route.text) * factor.value()
    }

    add_weight(edit products, entry.key, entry.value.mul(factor))
    proof one_more_entry(entries, at)
  }

  products
}

fn add_tidied(edit weights: Weights, added: Weights, scale: Nat) {
  proved require are_positive(weights), are_positive(added), scale.value() > 0
  claim are_positive(weights)
  claim total_weight(weights.entry_list())
    == total_weight((old weights).entry_list()) + total_weight(added.entry_list()) * scale.value()
  claim every route: Route {
    weight_in(weights, route.text)
      == weight_in(old weights, route.text)
        + weight_of(tidied(as_routes(added.entry_list())), route.text) * scale.value()
  }

  entries = added.entry_list()
  for at, entry in entries {
    invariant are_positive(weights)
    invariant total_weight(weights.entry_list())
      == total_weight((old weights).entry_list()) + total_weight(entries[..at]) * scale.value()
    invariant every route: Route {
      weight_in(weights, route.text)
        == weight_in(old weights, route.text)
          + weight_of(tidied(as_routes(entries[..at])), route.text) * scale.value()
    }

    text = syntax.tidy(entry.key)
    prove text == tidy_text(entry.key) by { unfold tidy_text(entry.key) }
    add_weight(edit weights, text, entry.value.mul(scale))
    proof one_more_entry(entries, at)
  }
}

// This is where the paths to one outcome are merged.
fn add_weight(edit weights: Weights, text: Str, weight: Nat) {
  proved require are_positive(weights), weight.value() > 0
  claim are_positive(weights)
  claim total_weight(weights.entry_list())
    == total_weight((old weights).entry_list()) + weight.value()
  claim every route: Route {
    weight_in(weights, route.text)
      == weight_in(old weights, route.text) + if route.text == text { weight.value() } else { 0 }
  }

  weights[text] = if weights.get(text) is some(so_far) { so_far.add(weight) } else { weight }
}

// Without this, the numbers could double in length at each table, even if the chances stay simple.
fn Outcomes.reduced(self) -> Outcomes {
  claim same_chances(result.routes(), @routes())
  claim result.weights.size <= @weights.size

  entries = @weights.entry_list()
  var common = @total
  for entry in entries { common = common.gcd(entry.value) }

  var weights = Weights()
  for at, entry in entries {
    invariant total_weight(weights.entry_list()) * common.value() == total_weight(entries[..at])
    invariant every route: Route {
      weight_in(weights, route.text) * common.value()
        == weight_of(as_routes(entries[..at]), route.text)
    }

    add_weight(edit weights, entry.key, divide_exactly(entry.value, common))
  }

  Outcomes { weights, total: divide_exactly(@total, common) }
}
