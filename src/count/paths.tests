import ../choices { combinations }

type Id = Int where 0 <= it <= 2
type Drawn = List<Id> where it.size <= 6
type Ways = Int where 1 <= it <= 9

// A place's state spells out the moves that led to it, so each path ends at a place of its own.
fn after(place: Place, id: Int) -> Place { Place { ..place, state: place.state * 10 + id + 1 } }

test "each path's moves are made in order, with its chance" (
  first: (Drawn, Ways),
  others: List<(Drawn, Ways)>,
  costs: [u8; 3],
) {
  start = reader.start_of_row(0)
  var ways = Map<MoveIds, Nat>()
  for (ids, path_ways) in [first] + others {
    ways[ids.map(id => Int(id))] = Nat.from_u64(u64(path_ways))
  }

  found = follow(spread.certain(start), ways, costs.map(cost => Int(cost)), (from, id) => {
    from.then(place => spread.certain(after(place, id)))
  })

  expected = spread.of_ways(ways.values()).then(at => {
    var place = start
    for id in ways.key_at(at) { place = after(place, id) }

    spread.certain(place)
  })

  expect found.weights == expected.weights and found.total == expected.total
}

// Returns how often each move is made, for the paths of up to nine of each, in this order.
fn moves_made(order: [Int]) -> List<Int> {
  var ways = Map<MoveIds, Nat>(), made: List<Int> = [0, 0, 0]
  for copies in combinations(List.filled_by(10, n => n), 3) {
    ways[order.flat_map(id => List.filled(copies[id], id))] = Nat.from_u64(1)
  }

  _ = follow(spread.certain(reader.start_of_row(0)), ways, [1, 20, 400], (from, id) => {
    made[id] += 1
    from
  })

  made
}

test "the dearest moves are shared, whichever end they're at" {
  expect moves_made([2, 1, 0]) == [900, 90, 9]
  expect moves_made([0, 1, 2]) == [900, 90, 9]
}
