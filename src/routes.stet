// What "the chance of an outcome" means. These are definitions for claims, and none of them runs.
//
// They write out every route that a reader can take, one by one. Unlike the program, they never
// merge two routes or reduce a fraction.
import ./syntax

part proofs/routes

// One choice of a row for every roll that's made, and the text that it ends in.
pub spec data Route { text: List<u8>, weight: Int }

// A route's chance is its weight divided by `total`.
pub spec data Routes { list: List<Route>, total: Int }

// A text's chance is the sum of the chances of the routes that end in it.
pub spec fn weight_of(list: [Route], text: [u8]) -> Int {
  list.sum(route => if route.text == text { route.weight } else { 0 })
}

// Both give every possible text the same chance.
pub spec fn same_chances(a: Routes, b: Routes) -> Bool {
  a.total > 0 and b.total > 0 and every route: Route {
    weight_of(a.list, route.text) * b.total == weight_of(b.list, route.text) * a.total
  }
}

pub spec fn no_routes() -> Routes { Routes { list: [], total: 1 } }

pub spec fn only(text: [u8]) -> Routes { Routes { list: [Route { text, weight: 1 }], total: 1 } }

// The two are rolled independently, so any route of one can be followed by any of the other, and
// their chances are multiplied.
pub spec fn Routes.followed_by(self, next: Routes) -> Routes {
  Routes { list: @list.flat_map(first => continued(first, next.list)), total: @total * next.total }
}

spec fn continued(first: Route, next: [Route]) -> [Route] {
  next.map(second => Route {
    text: joined(first.text, second.text),
    weight: first.weight * second.weight,
  })
}

// Adds a row's routes, each `ways` times. As when any two fractions are added, each side is scaled
// by the other's total.
pub spec fn Routes.with_row(self, ways: Int, row: Routes) -> Routes {
  Routes {
    list: scaled(@list, row.total) + scaled(tidied(row.list), ways * @total),
    total: @total * row.total,
  }
}

pub spec fn Routes.divided_by(self, all_ways: Int) -> Routes {
  Routes { list: @list, total: @total * all_ways }
}

spec fn scaled(list: [Route], factor: Int) -> [Route] {
  list.map(route => Route { text: route.text, weight: route.weight * factor })
}

pub spec fn tidied(list: [Route]) -> [Route] {
  list.map(route => Route { text: tidy_text(route.text), weight: route.weight })
}

// One text after the other, with no white space added at the start or after a space.
pub spec fn joined(first: [u8], second: [u8]) -> [u8] {
  opaque

  if first.size > 0 and first[first.size - 1] != ' ' { return first + second }
  first + second[second.find_where(byte => not byte.is_space()) else second.size..]
}

// This is `syntax.tidy`, for any text that a program can hold.
pub spec fn tidy_text(text: [u8]) -> [u8] {
  opaque

  if text.size <= Size.max_items() and is_utf8(text) and tidy_if_it_fits(text) is some(tidy) {
    tidy
  } else {
    text
  }
}

// To a proof, this is none if memory runs out.
fn tidy_if_it_fits(text: Str) -> Text? { syntax.tidy(text) }
