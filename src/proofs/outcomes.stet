// How a Map of weights stands for a list of routes.
part of outcomes

spec fn weight_in(weights: Weights, text: [u8]) -> Int {
  weight_of(as_routes(weights.entry_list()), text)
}

proof fn one_more_entry(entries: [MapEntry<Text, Nat>], at: Int) {
  require 0 <= at < entries.size
  claim as_routes(entries[..at + 1])
    == as_routes(entries[..at])
      + [Route { text: entries[at].key, weight: entries[at].value.value() }]
}

// `grown` has the chances of `before`, over a total that's `share` times the row's.
proof fn row_is_added(
  before: Routes,
  grown: Routes,
  after: Routes,
  ways: Int,
  share: Int,
  row: Routes,
) {
  require same_chances(grown, before), row.total > 0
  require after.total == grown.total, share * row.total == grown.total
  require every route: Route {
    weight_of(after.list, route.text)
      == weight_of(grown.list, route.text)
        + weight_of(tidied(row.list), route.text) * (ways * share)
  }

  claim same_chances(after, before.with_row(ways, row))

  prove every route: Route {
    weight_of(after.list, route.text) * (before.total * row.total)
      == weight_of(before.with_row(ways, row).list, route.text) * after.total
  } by {
    routes.with_row_weight(before, ways, row, route.text)
  }
}
