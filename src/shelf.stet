// Keeps what has been worked out for each throw until its last use. A list's outcomes and a count's
// weights are both too large to keep for longer.
import ./book { Book }
import ./throws { Throw }

// A throw has a use for each time that it's in the `next_throws` of one that's needed.
pub type Shelf<T> { pub readonly known: Map<Throw, T>, uses_left: Map<Throw, Int> }

// Returns an empty shelf for `first` and the throws that it leads to.
pub fn for_throws_from<T>(checked: Book, first: Throw) -> Shelf<T> {
  claim result.known.is_empty()

  var uses_left: Map<Throw, Int> = Map.of_pairs([(first, 0)]), done = 0
  while done < uses_left.size {
    for next in checked.next_throws(uses_left.key_at(done)) { uses_left.increment(next) }
    done += 1
  }

  Shelf { known: Map(), uses_left }
}

pub fn Shelf.needs<T>(self, throw: Throw) -> Bool { @uses_left.has(throw) }

pub fn Shelf.put<T>(edit self, throw: Throw, take found: T) { @known[throw] = found }

pub fn Shelf.remove<T>(edit self, throw: Throw) -> T? { @known.swap_remove(throw) }

// Crosses off one of the throw's uses.
pub fn Shelf.release<T>(edit self, throw: Throw) {
  @uses_left[throw] -= 1
  if @uses_left[throw] == 0 { _ = @remove(throw) }
}
