// Why outcomes with the same chances as some routes have an entry for just those routes' texts.
part of report

proof fn entries_stand_for_routes(found: Outcomes, all: Routes) {
  require same_chances(found.routes(), all), are_possible(all.list)

  entries = found.weights.entry_list()
  claim every entry in entries {
    entry.value.value() * all.total == weight_of(all.list, entry.key) * found.total.value()
      and any route in all.list { route.text == entry.key }
  } by {
    entry_has_its_weight(entries, entry)
    routes.same_chance_of(found.routes(), all, entry.key)
  }

  claim every route in all.list {
    any entry in entries { entry.key == route.text }
  } by {
    routes.has_weight_if_listed(all.list, route.text)
  }
}

proof fn entry_has_its_weight(entries: [MapEntry<Text, Nat>], entry: MapEntry<Text, Nat>) {
  require every i in 0..entries.size {
    every j in 0..i { entries[i].key != entries[j].key }
  }

  claim if entries.has(entry) {
    weight_of(as_routes(entries), entry.key) == entry.value.value()
  }

  claim if every other in entries { other.key != entry.key } {
    weight_of(as_routes(entries), entry.key) == 0
  }

  if entries.size > 0 { entry_has_its_weight(entries[..entries.size - 1], entry) }
}

spec fn is_share(chance: Chance, entry: MapEntry<Text, Nat>, total: Int) -> Bool {
  chance.text == entry.key
    and chance.fraction.numerator.value() * total
      == entry.value.value() * chance.fraction.denominator.value()
}

// Each entry has its text's share of the routes, and each line has its entry's.
proof fn shares_carry_over(
  entries: [MapEntry<Text, Nat>],
  total: Int,
  listed: [Chance],
  all: Routes,
) {
  require total > 0, all.total > 0, listed.size == entries.size
  require every at, entry in entries {
    is_share(listed[at], entry, total)
      and entry.value.value() > 0
      and entry.value.value() * all.total == weight_of(all.list, entry.key) * total
  }

  claim every chance in listed {
    is_exact(chance, all) and chance.fraction.numerator.value() > 0
  }

  claim listed.sum(chance => weight_of(all.list, chance.text)) * total
    == total_weight(entries) * all.total

  if listed.last() is some(chance) {
    last = listed.size - 1
    shares_carry_over(entries[..last], total, listed[..last], all)
  }
}
