// A throw is a roll of a table's dice, with a modifier that's added to their total. Each throw of a
// table has its own chances, and can reach its own rows.
import ./span { Roll }

// `id` is the table's. With no modifier, the throw is plain.
pub data Throw { id: Int, modifier: Roll = 0 }
