// Why inclusion and exclusion gives the same count as going through every face of every die.
part of ways

// The number of ways for `count` endless dice to add up to `total` or less, by Pascal's rule.
spec fn endless_up_to(count: Int, total: Int) -> Int {
  decreases max(count, 0) + max(total + 1, 0)

  if total < 0 { return 0 }
  if count <= 0 { return 1 }
  endless_up_to(count, total - 1) + endless_up_to(count - 1, total)
}

proof fn one_more_endless_die(count: Int, total: Int) {
  require count >= 0, total >= 0
  decreases count + total
  claim (count + 1) * endless_up_to(count + 1, total)
    == (total + count + 1) * endless_up_to(count, total)

  if total > 0 { one_more_endless_die(count, total - 1) }
  if count > 0 { one_more_endless_die(count - 1, total) }
}

// What inclusion and exclusion makes of the dice, in terms of `count` endless ones.
spec fn expansion(dice: [Span], count: Int, total: Int) -> Int {
  die = dice.first() else return endless_up_to(count, total)
  expansion(dice[1..], count, total - die.low) - expansion(dice[1..], count, total - die.high - 1)
}

// What the terms add up to, while `rest` has yet to be expanded.
spec fn weigh(terms: [MapEntry<Int, Integer>], rest: [Span], count: Int, total: Int) -> Int {
  terms.sum(term => term.value.value() * expansion(rest, count, total - term.key))
}

spec fn is_added(before: Terms, offset: Int, times: Int, after: Terms) -> Bool {
  so_far = if before.get(offset) is some(found) { found.value() } else { 0 }
  after.get(offset) is some(sum)
    and sum.value() == so_far + times
    and after.entry_list() == map_with_entry(before.entry_list(), offset, sum)
}

proof fn adding_adds_weight(
  before: Terms,
  offset: Int,
  times: Int,
  after: Terms,
  rest: [Span],
  count: Int,
  total: Int,
) {
  require is_added(before, offset, times, after)
  claim weigh(after.entry_list(), rest, count, total)
    == weigh(before.entry_list(), rest, count, total)
      + times * expansion(rest, count, total - offset)

  map_sum_with(
    before.entry_list(),
    offset,
    after[offset],
    term => term.value.value() * expansion(rest, count, total - term.key),
  )
}

// Expanding the first of the dice splits a term in two, which together weigh what it did.
proof fn splitting_keeps_weight(
  term: MapEntry<Int, Integer>,
  dice: [Span],
  count: Int,
  before: Terms,
  between: Terms,
  after: Terms,
) {
  require dice.size > 0
  require is_added(before, term.key + dice[0].low, term.value.value(), between)
  require is_added(between, term.key + dice[0].high + 1, -term.value.value(), after)
  claim every total: Int {
    weigh(after.entry_list(), dice[1..], count, total)
      == weigh(before.entry_list(), dice[1..], count, total)
        + term.value.value() * expansion(dice, count, total - term.key)
  } by {
    times = term.value.value()
    adding_adds_weight(before, term.key + dice[0].low, times, between, dice[1..], count, total)
    adding_adds_weight(between, term.key + dice[0].high + 1, -times, after, dice[1..], count, total)
  }
}

proof fn pascals_rule(dice: [Span], count: Int, total: Int) {
  require count >= 0
  claim expansion(dice, count + 1, total)
    == expansion(dice, count + 1, total - 1) + expansion(dice, count, total)

  if dice.first() is some(die) {
    pascals_rule(dice[1..], count, total - die.low)
    pascals_rule(dice[1..], count, total - die.high - 1)
  }
}

proof fn expansion_counts(dice: [Span], total: Int) {
  decreases (dice.size, 0)
  claim ways_up_to(dice, total) == expansion(dice, dice.size, total)

  if dice.first() is some(die) { faces_count(dice[1..], die.low, die.high + 1, total) }
}

proof fn faces_count(rest: [Span], from: Int, to: Int, total: Int) {
  require from <= to
  decreases (rest.size, to - from + 1)
  claim range_list(from, to).sum(face => ways_up_to(rest, total - face))
    == expansion(rest, rest.size + 1, total - from) - expansion(rest, rest.size + 1, total - to)

  if from < to {
    faces_count(rest, from, to - 1, total)
    expansion_counts(rest, total - (to - 1))
    pascals_rule(rest, rest.size, total - (to - 1))
  }
}

proof fn ways_grow(dice: [Span], low: Int, high: Int) {
  require low <= high
  claim ways_up_to(dice, low) <= ways_up_to(dice, high)

  if dice.first() is some(die) {
    prove every face in die.low..die.high + 1 {
      ways_up_to(dice[1..], low - face) <= ways_up_to(dice[1..], high - face)
    } by {
      ways_grow(dice[1..], low - face, high - face)
    }
  }
}

// No total is below the lowest or above the highest.
pub proof fn ways_at_the_ends(dice: [Span], total: Int) {
  claim if total < lowest(dice) { ways_up_to(dice, total) == 0 }
  claim if total >= highest(dice) { ways_up_to(dice, total) == all_ways(dice) }

  if dice.first() is some(die) {
    faces = range_list(die.low, die.high + 1)
    prove every face in faces {
      (total >= lowest(dice) or ways_up_to(dice[1..], total - face) == 0)
        and (total < highest(dice) or ways_up_to(dice[1..], total - face) == all_ways(dice[1..]))
    } by {
      ways_at_the_ends(dice[1..], total - face)
    }

    if total >= highest(dice) {
      sum_bounds(
        faces,
        face => ways_up_to(dice[1..], total - face),
        all_ways(dice[1..]),
        all_ways(dice[1..]),
      )
    }
  }
}

// The first die takes the lowest face that leaves a total which the others can make.
proof fn no_total_is_skipped(dice: [Span], total: Int) {
  claim if lowest(dice) <= total <= highest(dice) {
    ways_up_to(dice, total - 1) < ways_up_to(dice, total)
  }

  if dice.first() is some(die) and lowest(dice) <= total <= highest(dice) {
    chosen = max(die.low, total - highest(dice[1..]))
    no_total_is_skipped(dice[1..], total - chosen)
    one_face_gains(dice[1..], die.low, die.high + 1, chosen, total)
  }
}

proof fn one_face_gains(rest: [Span], from: Int, to: Int, chosen: Int, total: Int) {
  require from <= to, ways_up_to(rest, total - chosen - 1) < ways_up_to(rest, total - chosen)
  decreases to - from
  claim range_list(from, to).sum(face => ways_up_to(rest, total - face))
    >= range_list(from, to).sum(face => ways_up_to(rest, total - 1 - face))
      + if from <= chosen < to { 1 } else { 0 }

  if from < to {
    one_face_gains(rest, from, to - 1, chosen, total)
    ways_grow(rest, total - to, total - to + 1)
  }
}
