// Puts linked throws in order, or finds the loops that prevent it.
import graph { Graph }
import ./names { Ids, is_numbering }
import ./soundness { can_take, is_loop }
import ./syntax { Table }
import ./throws { Hop, Throw, is_possible, leads_to, successors, targets }
import ./ways

// A link is a pair of a throw and one that it can lead to.
pub type Link = (Throw, Throw)

// Each loop lists its throws once, in the order that they lead to each other.
pub type Loop = List<Throw> where it.size > 0
pub data Found { loops: List<Loop> } where loops.size > 0

pub spec fn comes_before(order: [Throw], first: Throw, second: Throw) -> Bool {
  order.find(first) is some(a) and order.find(second) is some(b) and a < b
}

pub proof fn chains_end(order: [Throw], chain: [Throw]) {
  require every at in 1..chain.size { comes_before(order, chain[at], chain[at - 1]) }
  claim chain.size <= 1 or (order.find(chain[0]) is some(position) and chain.size <= position + 1)

  if chain.size > 2 { chains_end(order, chain[1..]) }
}

pub fn links_from(all: [Throw], tables: [Table], ids: Ids) -> List<Link> {
  proved require is_numbering(ids, tables)
  claim every from in all {
    every to: Throw {
      if leads_to(from, to, tables) { result.has((from, to)) }
    }
  }

  var found = List<Link>()
  for at, from in all {
    invariant every done in all[..at] {
      every to: Throw {
        if leads_to(done, to, tables) { found.has((done, to)) }
      }
    }

    found.append(successors(from, tables, ids).map(to => (from, to)))
  }

  found
}

// Returns all the throws, each after those that it leads to.
pub fn dependency_order(all: [Throw], links: [Link]) -> List<Throw> {
  claim if succeeds {
    every throw: Throw { result.has(throw) == all.has(throw) }
  }

  claim if succeeds {
    every link in links { comes_before(result, link.1, link.0) }
  }

  claim if fails Found(found) {
    every chain in found.loops { all.has(chain[0]) }
  }

  nodes = Set.of(all)
  edges = links.map(link => (node_of(link.0, nodes), node_of(link.1, nodes)))
  linked = Graph.from_edges(nodes.size, edges) else panic("an edge joins two of the nodes")
  order = linked.reverse_toposort() catch _ { fail Found { loops: shortest_loops(linked, nodes) } }
  ids = order.map(id => Int(id))
  prove every edge in edges {
    ids.find(edge.1) is some(a) and ids.find(edge.0) is some(b) and a < b
  } by {
    prove linked.has_edge(edge.0, u32.wrap(edge.1))
    spec at = ids.find(edge.0) else never
    prove linked.all_successors_in(edge.0, order, at)
  }

  prove every node in 0..nodes.size { ids.has(node) }
  sorted = throws_at(ids, nodes)
  prove every throw in all { sorted.has(throw) } by {
    spec node = nodes.keys().find(throw) else never
    prove ids.has(node) and nodes.keys()[node] == throw
  }

  sorted
}

fn throws_at(ids: [Int], nodes: Set<Throw>) -> List<Throw> {
  claim result.size == ids.size
  claim every throw in result { nodes.has(throw) }
  claim every node in 0..nodes.size { result.find(nodes.keys()[node]) == ids.find(node) }

  var found = List<Throw>()
  for at, id in ids {
    invariant found.size == at

    found.push(nodes.key_at(id))
  }

  found
}

fn node_of(throw: Throw, nodes: Set<Throw>) -> Int {
  claim 0 <= result < nodes.size and nodes.keys()[result] == throw

  nodes.position(throw) else panic("a link joins two of the throws")
}

// A few throws that all lead to each other can make millions of loops. So this gives one for each
// such tangle: the shortest through its first throw.
fn shortest_loops(linked: Graph, nodes: Set<Throw>) -> List<Loop> {
  claim every chain in result { nodes.has(chain[0]) }

  var loops = List<Loop>(), reported = Set<Int>()
  for start, tangle in linked.cycles() {
    if tangle is some(id) and reported.add(id) {
      path = linked.shortest_path(start, next => next == start) else panic("it's on a cycle")
      loops.push(throws_at(path[..path.size - 1], nodes))
    }
  }

  loops
}

// The graph library doesn't prove that what it finds is a loop, so each hop is looked up here.
pub fn hops_around(chain: Loop, tables: [Table], ids: Ids) -> List<Hop> {
  proved require is_numbering(ids, tables), is_possible(chain[0], tables)
  claim is_loop(result, tables)

  var hops = List<Hop>()
  for at, from in chain {
    invariant hops.size == at
    invariant every done, hop in hops {
      can_take(hop, tables)
        and hop.from == chain[done]
        and hop.to == chain[if done + 1 < chain.size { done + 1 } else { 0 }]
    }

    to = chain.get(at + 1) else chain[0]
    hops.push(find_hop(from, to, tables, ids) else panic("each hop of a loop is a link"))
  }

  hops
}

// Chooses the first row that leads there, and the lowest roll that lands on it.
fn find_hop(from: Throw, to: Throw, tables: [Table], ids: Ids) -> Hop? {
  proved require is_numbering(ids, tables)
  claim if result is some(hop) { hop.from == from and hop.to == to and can_take(hop, tables) }

  rolled = tables[from.id]
  row = try rolled.rows.first_where(
    row => rolled.can_reach(row, from.modifier) and targets(row, ids).has(to)
  )
  proof ways.totals_can_be_made(rolled.dice)
  proof throws.targets_are_asked_for(row, tables, ids)
  Hop { from, roll: max(row.rolls.low, rolled.dice.totals.low + from.modifier), line: row.line, to }
}
