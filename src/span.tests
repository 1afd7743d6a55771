fn spans(ends: [(Int, Int)]) -> List<Span> { ends.map(((low, high)) => Span { low, high }) }

test "a modifier moves both ends, unless that takes one past 18 digits" {
  d6 = Span { low: 1, high: 6 }
  expect d6.plus(-2) == Span { low: -1, high: 4 }
  expect d6.plus(max_roll - 6) == Span { low: max_roll - 5, high: max_roll }
  expect d6.plus(max_roll - 5) is none
  expect Span { low: -1, high: 6 }.plus(-max_roll) is none
}

test "spans are merged if they overlap or touch, in any order" {
  expect merged([]).is_empty()
  expect merged(spans([(3, 8), (1, 6), (1, 2), (4, 4)])) == spans([(1, 8)])
  expect merged(spans([(7, 12), (14, 19), (1, 6)])) == spans([(1, 12), (14, 19)])
}
