// Why outcomes with the same chances as some routes have an entry for just those routes' texts.
part of report

proof fn entries_stand_for_routes(found: Outcomes, all: Routes) {
  require same_chances(found.routes(), all), are_possible(all.list)

  entries = found.weights.entry_list()
  claim every entry in entries {
    entry.value.value() * all.total == weight_of(all.list, entry.key) * found.total.value()
      and any route in all.list { route.text == entry.key }
  } by {
    entry_has_its_weight(entries, entry)
    routes.same_chance_of(found.routes(), all, entry.key)
    routes.has_weight_if_listed(all.list, entry.key)
  }

  claim every route in all.list {
    any entry in entries { entry.key == route.text }
  } by {
    routes.same_chance_of(found.routes(), all, route.text)
    routes.has_weight_if_listed(all.list, route.text)
    routes.has_weight_if_listed(as_routes(entries), route.text)
  }
}

proof fn entry_has_its_weight(entries: [MapEntry<Text, Nat>], entry: MapEntry<Text, Nat>) {
  require every i in 0..entries.size {
    every j in 0..i { entries[i].key != entries[j].key }
  }

  claim if entries.has(entry) {
    weight_of(as_routes(entries), entry.key) == entry.value.value()
  }

  claim if every other in entries { other.key != entry.key } {
    weight_of(as_routes(entries), entry.key) == 0
  }

  if entries.size > 0 { entry_has_its_weight(entries[..entries.size - 1], entry) }
}
