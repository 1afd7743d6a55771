// Follows one of several paths, chosen by a roll, and makes the moves that they share only once.
//
// Paths that start alike are followed together until they part. Paths that end alike are joined
// before they end. So if each row of a table is another row and one more gem, it only costs a gem.
import big { Nat }
import ./reader { Place }
import ./spread { Spread }

// A move is what one part of a row does, and is a `Move` in counts.stet. Paths only need its id.
pub type MoveId = Int
pub type MoveIds = List<MoveId>

// What's left of a path, and the number of ways to choose it.
data Path { ids: [MoveId], ways: Nat }

// The end at which paths are compared, to sort them into groups.
type End = first | last

// `ways` has the number of ways to choose each path, and `costs` a rough cost for each move.
pub fn follow(
  from: Spread<Place>,
  ways: Map<MoveIds, Nat>,
  costs: [Int],
  make: fn(Spread<Place>, MoveId) -> Spread<Place>,
) -> Spread<Place> {
  paths = ways.map((ids, path_ways) => Path { ids, ways: path_ways })
  is_last_cheaper = paths.size > 1 and cost(paths, :last, costs) <= cost(paths, :first, costs)
  follow_group(from, paths, if is_last_cheaper { :last } else { :first }, make)
}

// Returns the id of the move that's this far in from the end.
fn Path.id_from(self, end: End, depth: Int) -> MoveId? {
  @ids.get(if end is :first { depth } else { @ids.size - 1 - depth })
}

// Adds up the moves that have to be made, if paths share as many as they can at this end.
fn cost(paths: [Path], end: End, costs: [Int]) -> Int {
  // Each move that's made, with the position of the one that it's reached from.
  var made = Set<(Int?, MoveId)>(), total = 0
  for path in paths {
    var from: Int? = none, depth = 0
    while path.id_from(end, depth) is some(id) {
      if made.add((from, id)) { total += costs[id] }
      from = made.position((from, id))
      depth += 1
    }
  }

  total
}

// The paths all differ. It only goes deeper where they part, and each time with fewer and shorter
// ones, so a depth of n takes a table of about n * n / 2 parts.
fn follow_group(
  take from: Spread<Place>,
  paths: [Path],
  end: End,
  make: fn(Spread<Place>, MoveId) -> Spread<Place>,
) -> Spread<Place> {
  ids = paths[0].ids
  shortest = paths.map(path => path.ids.size).min() else panic("a group has a path")
  tail = shared(paths, :last, shortest)
  head = shared(paths, :first, shortest - tail)
  var so_far = from
  for id in ids[..head] { so_far = make(so_far, id) }

  if paths.size > 1 {
    groups = paths
      .map(path => Path { ..path, ids: path.ids[head..path.ids.size - tail] })
      .group_by(path => path.id_from(end, 0))
    chosen = spread.of_ways(groups.map((_, group) => all_ways(group)))
    so_far = chosen.then(at => follow_group(so_far, groups.value_at(at), end, make))
  }

  for id in ids.last_items(tail) { so_far = make(so_far, id) }

  so_far
}

// Returns how many moves all the paths have in common at this end, up to `most`.
fn shared(paths: [Path], end: End, most: Int) -> Int {
  for depth in 0..most {
    id = paths[0].id_from(end, depth)
    if paths.any(path => path.id_from(end, depth) != id) { return depth }
  }

  most
}

fn all_ways(paths: [Path]) -> Nat {
  var total = Nat.zero()
  for path in paths { total = total.add(path.ways) }

  total
}
