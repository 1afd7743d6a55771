// Why routes can be merged, and their fractions reduced, at any stage without changing a chance.
part of routes

import ../repeats

// The sum of each route's weight times a number that only depends on its text.
spec fn weighed(list: [Route], score: fn([u8]) -> Int) -> Int {
  list.sum(route => route.weight * score(route.text))
}

spec fn without_text(list: [Route], text: [u8]) -> [Route] {
  list.filter(route => route.text != text)
}

proof fn text_splits_off(list: [Route], text: [u8], score: fn([u8]) -> Int) {
  claim weighed(list, score)
    == weighed(without_text(list, text), score) + weight_of(list, text) * score(text)

  if list.size > 0 { text_splits_off(list[..list.size - 1], text, score) }
}

proof fn other_texts_stay(list: [Route], text: [u8], other: [u8]) {
  claim weight_of(without_text(list, text), other)
    == if other == text { 0 } else { weight_of(list, other) }

  if list.size > 0 { other_texts_stay(list[..list.size - 1], text, other) }
}

pub proof fn same_chance_of(a: Routes, b: Routes, text: [u8]) {
  require same_chances(a, b)
  claim weight_of(a.list, text) * b.total == weight_of(b.list, text) * a.total

  route = Route { text, weight: 0 }
  prove weight_of(a.list, route.text) * b.total == weight_of(b.list, route.text) * a.total
}

// Such a sum only depends on each text's chance. The proof takes away one text at a time.
proof fn weighs_the_same(a: Routes, b: Routes, score: fn([u8]) -> Int) {
  require same_chances(a, b)
  decreases a.list.size + b.list.size
  claim weighed(a.list, score) * b.total == weighed(b.list, score) * a.total

  if (a.list + b.list).first() is some(first) {
    rest_a = Routes { list: without_text(a.list, first.text), total: a.total }
    rest_b = Routes { list: without_text(b.list, first.text), total: b.total }
    prove every route: Route {
      weight_of(rest_a.list, route.text) * b.total == weight_of(rest_b.list, route.text) * a.total
    } by {
      other_texts_stay(a.list, first.text, route.text)
    }

    weighs_the_same(rest_a, rest_b, score)
    same_chance_of(a, b, first.text)
    text_splits_off(a.list, first.text, score)
    text_splits_off(b.list, first.text, score)
  }
}

// The weight of the routes of `next` that turn `first` into `text`.
pub spec fn weight_after(first: [u8], next: [Route], text: [u8]) -> Int {
  weighed(next, second => if joined(first, second) == text { 1 } else { 0 })
}

pub spec fn joined_weight(firsts: [Route], next: [Route], text: [u8]) -> Int {
  weighed(firsts, first => weight_after(first, next, text))
}

proof fn continued_weight(first: Route, next: [Route], text: [u8]) {
  claim weight_of(continued(first, next), text)
    == first.weight * weight_after(first.text, next, text)

  if next.size > 0 { continued_weight(first, next[..next.size - 1], text) }
}

pub proof fn followed_by_weight(a: Routes, next: Routes, text: [u8]) {
  decreases a.list.size
  claim weight_of(a.followed_by(next).list, text) == joined_weight(a.list, next.list, text)

  if a.list.last() is some(last) {
    followed_by_weight(Routes { list: a.list[..a.list.size - 1], total: a.total }, next, text)
    continued_weight(last, next.list, text)
  }
}

proof fn same_next(firsts: [Route], b: Routes, other_b: Routes, text: [u8]) {
  require same_chances(b, other_b)
  claim joined_weight(firsts, b.list, text) * other_b.total
    == joined_weight(firsts, other_b.list, text) * b.total

  if firsts.last() is some(last) {
    same_next(firsts[..firsts.size - 1], b, other_b, text)
    weighs_the_same(b, other_b, second => if joined(last.text, second) == text { 1 } else { 0 })
  }
}

// In this lemma and the two like it, `made` is what the program made of `a` and the rest. It would
// have the same chances if it had been made of other routes with the same chances as theirs.
pub proof fn followed_by_keeps_chances(
  made: Routes,
  a: Routes,
  other_a: Routes,
  b: Routes,
  other_b: Routes,
) {
  require same_chances(made, a.followed_by(b)), same_chances(a, other_a), same_chances(b, other_b)
  claim same_chances(made, other_a.followed_by(other_b))

  prove every route: Route {
    weight_of(a.followed_by(b).list, route.text) * (other_a.total * other_b.total)
      == weight_of(other_a.followed_by(other_b).list, route.text) * (a.total * b.total)
  } by {
    followed_by_weight(a, b, route.text)
    weighs_the_same(a, other_a, first => weight_after(first, b.list, route.text))
    same_next(other_a.list, b, other_b, route.text)
  }
}

proof fn scaled_weight(list: [Route], factor: Int, text: [u8]) {
  claim weight_of(scaled(list, factor), text) == weight_of(list, text) * factor

  if list.size > 0 { scaled_weight(list[..list.size - 1], factor, text) }
}

proof fn tidied_weight(list: [Route], text: [u8]) {
  claim weight_of(tidied(list), text)
    == weighed(list, raw => if tidy_text(raw) == text { 1 } else { 0 })

  if list.size > 0 { tidied_weight(list[..list.size - 1], text) }
}

pub proof fn with_row_weight(a: Routes, ways: Int, row: Routes, text: [u8]) {
  claim weight_of(a.with_row(ways, row).list, text)
    == weight_of(a.list, text) * row.total + weight_of(tidied(row.list), text) * (ways * a.total)

  scaled_weight(a.list, row.total, text)
  scaled_weight(tidied(row.list), ways * a.total, text)
}

pub proof fn with_row_keeps_chances(
  made: Routes,
  a: Routes,
  other_a: Routes,
  ways: Int,
  row: Routes,
  other_row: Routes,
) {
  require same_chances(made, a.with_row(ways, row))
  require same_chances(a, other_a), same_chances(row, other_row)
  claim same_chances(made, other_a.with_row(ways, other_row))

  prove every route: Route {
    weight_of(a.with_row(ways, row).list, route.text) * (other_a.total * other_row.total)
      == weight_of(other_a.with_row(ways, other_row).list, route.text) * (a.total * row.total)
  } by {
    with_row_weight(a, ways, row, route.text)
    with_row_weight(other_a, ways, other_row, route.text)
    tidied_weight(row.list, route.text)
    tidied_weight(other_row.list, route.text)
    weighs_the_same(row, other_row, raw => if tidy_text(raw) == route.text { 1 } else { 0 })
  }
}

pub proof fn divided_by_keeps_chances(made: Routes, a: Routes, other_a: Routes, divisor: Int) {
  require same_chances(made, a.divided_by(divisor)), same_chances(a, other_a), divisor > 0
  claim same_chances(made, other_a.divided_by(divisor))
}

pub proof fn has_weight_if_listed(list: [Route], text: [u8]) {
  require are_possible(list)
  claim weight_of(list, text) >= 0
  claim (weight_of(list, text) > 0) == any route in list { route.text == text }

  if list.size > 0 { has_weight_if_listed(list[..list.size - 1], text) }
}

// The next three lemmas let rows be added in any order, and those that are the same all at once.
pub proof fn no_ways_add_nothing(a: Routes, row: Routes) {
  require a.total > 0, row.total > 0
  claim same_chances(a, a.with_row(0, row))

  prove every route: Route {
    weight_of(a.with_row(0, row).list, route.text) == weight_of(a.list, route.text) * row.total
  } by {
    with_row_weight(a, 0, row, route.text)
  }
}

pub proof fn ways_add_up(made: Routes, a: Routes, ways: Int, more: Int, row: Routes) {
  require same_chances(made, a.with_row(ways, row)), a.total > 0, row.total > 0
  claim same_chances(made.with_row(more, row), a.with_row(ways + more, row))

  prove every route: Route {
    weight_of(made.with_row(more, row).list, route.text) * (a.total * row.total)
      == weight_of(a.with_row(ways + more, row).list, route.text) * (made.total * row.total)
  } by {
    with_row_weight(a, ways, row, route.text)
    with_row_weight(made, more, row, route.text)
    with_row_weight(a, ways + more, row, route.text)
  }
}

pub proof fn rows_can_swap(
  made: Routes,
  a: Routes,
  ways: Int,
  row: Routes,
  more: Int,
  next: Routes,
) {
  require same_chances(made, a.with_row(ways, row)), a.total > 0, row.total > 0, next.total > 0

  swapped = a.with_row(more, next).with_row(ways, row)
  claim same_chances(made.with_row(more, next), swapped)

  prove every route: Route {
    weight_of(made.with_row(more, next).list, route.text) * (a.total * next.total * row.total)
      == weight_of(swapped.list, route.text) * (made.total * next.total)
  } by {
    with_row_weight(a, ways, row, route.text)
    with_row_weight(made, more, next, route.text)
    with_row_weight(a, more, next, route.text)
    with_row_weight(a.with_row(more, next), ways, row, route.text)
  }
}

pub proof fn same_chances_carry_over(a: Routes, b: Routes, c: Routes) {
  require same_chances(a, b), same_chances(c, b)
  claim same_chances(a, c)
}

pub proof fn repeats_have_the_same_routes(checked: Book, throw: Throw, a: [Part], b: [Part]) {
  require repeats.read_the_same(a, b)
  claim parts_routes(checked, throw, a) == parts_routes(checked, throw, b)

  if a.size > 0 {
    repeats_have_the_same_routes(checked, throw, a[..a.size - 1], b[..b.size - 1])
  }
}
