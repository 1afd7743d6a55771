import ./syntax

test "a throw is kept until its last use, and rows that repeat or can't be reached add none" {
  file = "table a: d3\n1: [b] [b]\n2: [b]\n3: [B] [b]\n4: [b] [c]\n"
    + "table b: d1\n1: x\ntable c: d1\n1: [b]"
  (a, b, c) = (Throw { id: 0 }, Throw { id: 1 }, Throw { id: 2 })
  var kept = for_throws_from<Int>(book.check(syntax.parse(file)), a)
  expect kept.needs(a) and kept.needs(b) and not kept.needs(c)

  kept.put(b, 7)
  for _ in 0..3 {
    expect kept.known.get(b) == 7
    kept.release(b)
  }

  expect kept.known.is_empty()
}
