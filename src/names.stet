// Finds tables by their names.
import unicode
import ./syntax { Table }

// The tables' ids, by the keys of their names.
pub type Ids = Map<Text, Int>

pub fn key(name: Str) -> Text { unicode.name_key(syntax.tidy(name)) }

pub spec fn is_called(named: Table, name: Str) -> Bool { key(named.name) == key(name) }

// A name stands for the first table that's called by it.
pub spec fn id_of(name: Str, tables: [Table]) -> Int? {
  tables.find_where(each => is_called(each, name))
}

// Each name has the id of the first table that's called by it, and no other name has an id.
pub spec fn is_numbering(ids: Ids, tables: [Table]) -> Bool {
  (every name_key, id in ids { 0 <= id < tables.size and key(tables[id].name) == name_key })
    and every id, each in tables { ids.get(key(each.name)) is some(first) and first <= id }
}

pub proof fn finds_the_first(ids: Ids, tables: [Table]) {
  require is_numbering(ids, tables)
  claim every name: Text { ids.get(key(name)) == id_of(name, tables) }
}

// If a name is used twice, it goes to the first table.
pub fn number(tables: [Table]) -> Ids {
  claim is_numbering(result, tables)

  var ids = Ids()
  for id, each in tables { _ = ids.get_or_insert(key(each.name), id) }

  ids
}
