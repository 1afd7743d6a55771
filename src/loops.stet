// Puts linked throws in order, or finds the loops that prevent it.
import graph { Graph }
import ./throws { Throw }

// A link is a pair of a throw and one that it can lead to.
pub type Link = (Throw, Throw)

// Each loop lists its throws once, in the order that they lead to each other.
pub type Loop = List<Throw> where it.size > 0
pub data Found { loops: List<Loop> } where loops.size > 0

pub spec fn comes_before(order: [Throw], first: Throw, second: Throw) -> Bool {
  order.find(first) is some(a) and order.find(second) is some(b) and a < b
}

pub proof fn chains_end(order: [Throw], chain: [Throw]) {
  require every at in 1..chain.size { comes_before(order, chain[at], chain[at - 1]) }
  claim chain.size <= 1 or (order.find(chain[0]) is some(position) and chain.size <= position + 1)

  if chain.size > 2 { chains_end(order, chain[1..]) }
}

// Returns all the throws, each after those that it leads to.
pub fn dependency_order(all: [Throw], links: [Link]) -> List<Throw> {
  claim if succeeds {
    every throw: Throw { result.has(throw) == all.has(throw) }
  }

  claim if succeeds {
    every link in links { comes_before(result, link.1, link.0) }
  }

  nodes = Set.of(all)
  edges = links.map(link => (node_of(link.0, nodes), node_of(link.1, nodes)))
  linked = Graph.from_edges(nodes.size, edges) else panic("an edge joins two of the nodes")
  order = linked.reverse_toposort() catch _ { fail Found { loops: shortest_loops(linked, nodes) } }
  order.map(node => nodes.key_at(Int(node)))
}

fn node_of(throw: Throw, nodes: Set<Throw>) -> Int {
  nodes.position(throw) else panic("a link joins two of the throws")
}

// A few throws that all lead to each other can make millions of loops. So this gives one for each
// such tangle: the shortest through its first throw.
fn shortest_loops(linked: Graph, nodes: Set<Throw>) -> List<Loop> {
  var loops = List<Loop>(), reported = Set<Int>()
  for start, tangle in linked.cycles() {
    if tangle is some(id) and reported.add(id) {
      path = linked.shortest_path(start, next => next == start) else panic("it's on a cycle")
      loops.push(path[..path.size - 1].map(node => nodes.key_at(node)))
    }
  }

  loops
}
