// What a file has to be, to be accepted. These are definitions for claims, and none of them runs.
import ./coverage { has_one_row_each }
import ./names { is_called }
import ./syntax { Row, Table }
import ./throws { Hop, Throw, asks_for, is_possible }
import ./ways { can_make }

// All that a file of tables has to be. It's in terms of names and rolls, and not of ids or links.
pub spec fn is_sound(tables: [Table]) -> Bool {
  has_distinct_names(tables)
    and has_known_references(tables)
    and (every throw: Throw {
      if is_possible(throw, tables) { is_covered(throw, tables) }
    })
    and every hops: List<Hop> { not is_loop(hops, tables) }
}

pub spec fn has_distinct_names(tables: [Table]) -> Bool {
  every id, each in tables {
    every earlier in 0..id { not is_called(tables[earlier], each.name) }
  }
}

// This counts the rows that no roll can reach, too.
pub spec fn has_known_references(tables: [Table]) -> Bool {
  every each in tables {
    every row in each.rows { names_only_tables(row, tables) }
  }
}

pub spec fn names_only_tables(row: Row, tables: [Table]) -> Bool {
  every piece in row.parts {
    if piece is :reference(name, _) { has_table(name, tables) }
  }
}

pub spec fn has_table(name: Str, tables: [Table]) -> Bool {
  any named in tables { is_called(named, name) }
}

// Every total that the throw can make has at most 18 digits, and exactly one row.
pub spec fn is_covered(throw: Throw, tables: [Table]) -> Bool {
  tables.get(throw.id) is some(rolled)
    and rolled.dice.totals.plus(throw.modifier) is some(totals)
    and has_one_row_each(rolled.rows, totals)
}

// A reader can take these hops one after another, and end up at the throw where they began.
pub spec fn is_loop(hops: [Hop], tables: [Table]) -> Bool {
  hops.size > 0
    and is_possible(hops[0].from, tables)
    and (every hop in hops { can_take(hop, tables) })
    and (every at in 1..hops.size { hops[at - 1].to == hops[at].from })
    and hops[hops.size - 1].to == hops[0].from
}

pub spec fn can_take(hop: Hop, tables: [Table]) -> Bool {
  tables.get(hop.from.id) is some(from)
    and can_make(from.dice, hop.roll - hop.from.modifier)
    and any row in from.rows {
      row.line == hop.line and row.rolls.has(hop.roll) and asks_for(row, hop.to, tables)
    }
}
