// What "the chance of an outcome" means. These are definitions for claims, and none of them runs.
//
// They write out every route that a reader can take, one by one. Unlike the program, they never
// merge two routes or reduce a fraction.
import unicode
import ./book { Book }
import ./dice { each_die }
import ./loops { comes_before }
import ./syntax { Part, Row }
import ./throws { Throw }
import ./ways { all_ways }

part proofs/routes

// One choice of a row for every roll that's made, and the text that it ends in.
pub spec data Route { text: List<u8>, weight: Int }

// A route's chance is its weight divided by `total`.
pub spec data Routes { list: List<Route>, total: Int }

// A text's chance is the sum of the chances of the routes that end in it.
pub spec fn weight_of(list: [Route], text: [u8]) -> Int {
  list.sum(route => if route.text == text { route.weight } else { 0 })
}

pub spec fn are_possible(list: [Route]) -> Bool {
  every route in list { route.weight > 0 }
}

// Both give every possible text the same chance.
pub spec fn same_chances(a: Routes, b: Routes) -> Bool {
  a.total > 0 and b.total > 0 and every route: Route {
    weight_of(a.list, route.text) * b.total == weight_of(b.list, route.text) * a.total
  }
}

// All the routes from a throw. Each way for the dice to fall is as likely as any other.
pub spec fn table_routes(checked: Book, throw: Throw) -> Routes {
  require 0 <= throw.id < checked.tables.size
  decreases (checked.order.find(throw) else 0, 2, 0)
  claim result.total > 0 and are_possible(result.list)

  rolled = checked.tables[throw.id]
  rows_routes(checked, throw, rolled.rows).divided_by(all_ways(each_die(rolled.dice.groups)))
}

// A row of the throw's table counts once for each way that the throw can land on it.
pub spec fn rows_routes(checked: Book, throw: Throw, rows: [Row]) -> Routes {
  require 0 <= throw.id < checked.tables.size
  decreases (checked.order.find(throw) else 0, 1, rows.size)
  claim result.total > 0 and are_possible(result.list)

  row = rows.last() else return no_routes()
  before = rows_routes(checked, throw, rows[..rows.size - 1])
  ways = checked.tables[throw.id].ways_to(row, throw.modifier)
  if ways > 0 {
    before.with_row(ways, parts_routes(checked, throw, row.parts))
  } else {
    before
  }
}

// A row is read from left to right, and each reference is a fresh roll on the table that it names,
// with its own modifier and no other.
pub spec fn parts_routes(checked: Book, throw: Throw, parts: [Part]) -> Routes {
  decreases (checked.order.find(throw) else 0, 0, parts.size)
  claim result.total > 0 and are_possible(result.list)

  piece = parts.last() else return only("")
  next = match piece {
    :text(text) => only(text)
    // The test only shows that this definition ends. It's true in every row that can be reached.
    :reference(name, modifier) => if checked.find(name) is some(id)
        and 0 <= id < checked.tables.size
        and comes_before(checked.order, Throw { id, modifier }, throw) {
      table_routes(checked, Throw { id, modifier })
    } else {
      no_routes()
    }
  }

  parts_routes(checked, throw, parts[..parts.size - 1]).followed_by(next)
}

pub spec fn no_routes() -> Routes { Routes { list: [], total: 1 } }

pub spec fn only(text: [u8]) -> Routes { Routes { list: [Route { text, weight: 1 }], total: 1 } }

// The two are rolled independently, so any route of one can be followed by any of the other, and
// their chances are multiplied.
pub spec fn Routes.followed_by(self, next: Routes) -> Routes {
  Routes { list: @list.flat_map(first => continued(first, next.list)), total: @total * next.total }
}

spec fn continued(first: Route, next: [Route]) -> [Route] {
  next.map(second => Route {
    text: joined(first.text, second.text),
    weight: first.weight * second.weight,
  })
}

// Adds a row's routes, each `ways` times. As when any two fractions are added, each side is scaled
// by the other's total.
pub spec fn Routes.with_row(self, ways: Int, row: Routes) -> Routes {
  Routes {
    list: scaled(@list, row.total) + scaled(tidied(row.list), ways * @total),
    total: @total * row.total,
  }
}

pub spec fn Routes.divided_by(self, divisor: Int) -> Routes {
  Routes { list: @list, total: @total * divisor }
}

spec fn scaled(list: [Route], factor: Int) -> [Route] {
  list.map(route => Route { text: route.text, weight: route.weight * factor })
}

pub spec fn tidied(list: [Route]) -> [Route] {
  list.map(route => Route { text: tidy_text(route.text), weight: route.weight })
}

// One text after the other, with no white space added at the start or after a space, and with
// any accent that starts the second joined to the first.
pub spec fn joined(first: [u8], second: [u8]) -> [u8] {
  opaque

  if first.size > 0 and first[first.size - 1] != ' ' {
    may_join = second.size > 0 and second[0] >= 0x80
    return if may_join { unicode.nfc_spec(first + second) } else { first + second }
  }

  first + second[second.find_where(byte => not byte.is_space()) else second.size..]
}

// This is `syntax.tidy`, for any text that a program can hold.
pub spec fn tidy_text(text: [u8]) -> [u8] {
  opaque

  if text.size <= Size.max_items() and is_utf8(text) and tidy_if_it_fits(text) is some(tidy) {
    tidy
  } else {
    text
  }
}

// To a proof, this is none if memory runs out.
fn tidy_if_it_fits(text: Str) -> Text? { syntax.tidy(text) }
