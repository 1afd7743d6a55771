// Puts linked tables in order, or finds the loops that prevent it. Tables are only numbers here.
import graph { Graph }

// A link is a pair of the table that refers and the table that it refers to.
pub type Link = (Int, Int)

// Each loop lists its tables once, in the order that they lead to each other.
pub type Loop = List<Int> where it.size > 0
pub data Found { loops: List<Loop> } where loops.size > 0

pub spec fn comes_before(order: [Int], first: Int, second: Int) -> Bool {
  order.find(first) is some(a) and order.find(second) is some(b) and a < b
}

pub proof fn chains_end(order: [Int], chain: [Int]) {
  require every at in 1..chain.size { comes_before(order, chain[at], chain[at - 1]) }
  claim chain.size <= 1 or (order.find(chain[0]) is some(position) and chain.size <= position + 1)

  if chain.size > 2 { chains_end(order, chain[1..]) }
}

// Returns all the tables, each after those that it refers to.
pub fn dependency_order(table_count: Size, links: [Link]) -> List<Int> {
  claim if succeeds { result.size == table_count }
  claim if succeeds {
    every link in links { comes_before(result, link.1, link.0) }
  }

  linked = Graph.from_edges(table_count, links) else panic("a link joins two of the tables")
  order = linked.reverse_toposort() catch _ { fail Found { loops: shortest_loops(linked) } }
  ids = order.map(id => Int(id))
  prove every link in links { comes_before(ids, link.1, link.0) } by {
    prove linked.has_edge(link.0, u32.wrap(link.1))
    spec at = ids.find(link.0) else never
    prove linked.all_successors_in(link.0, order, at)
  }

  ids
}

// A few tables that all lead to each other can make millions of loops. So this gives one for each
// such tangle: the shortest through its first table.
fn shortest_loops(linked: Graph) -> List<Loop> {
  var loops = List<Loop>(), reported = Set<Int>()
  for start, tangle in linked.cycles() {
    if tangle is some(id) and reported.add(id) {
      path = linked.shortest_path(start, next => next == start) else panic("it's on a cycle")
      loops.push(path[..path.size - 1])
    }
  }

  loops
}
