import ./dice as notation

fn ways(text: Str, low: Int, high: Int, modifier: Int = 0) -> Text {
  count_within(notation.parse(text).list(), modifier, [Span { low, high }])[0].decimal()
}

test "some totals are likelier than others" {
  expect ways("2d6", 2, 2) == "1" and ways("2d6", 7, 7) == "6" and ways("2d6", 10, 99) == "6"
  expect ways("3d6", 10, 10) == "27"
  expect ways("2d6+1", 8, 8) == "6"
  expect ways("d6-d6", 0, 0) == "6"
  expect ways("d6", 7, 9) == "0"
}

test "a modifier moves the totals, on top of the dice's own" {
  expect ways("d6", 7, 99, modifier: 2) == "2" and ways("d6", 1, 2, modifier: 2) == "0"
  expect ways("2d6+1", 6, 6, modifier: -2) == "6"
  expect ways(
    "d6",
    -span.max_roll,
    span.max_roll,
    modifier: each(6 - span.max_roll, span.max_roll - 6),
  ) == "6"
}

test "counts can outgrow an Int" {
  expect count_all(notation.parse("30d6").list()).decimal() == "221073919720733357899776"
  expect ways("30d6", 30, 180) == "221073919720733357899776"
  expect ways("2d1000000000000", 2, 1_000_000_000_001) == "500000000000500000000000"
  expect ways("d999999999999999999-d999999999999999999", 0, 0) == "999999999999999999"
}

type Small = Int where -4 <= it <= 4
type SmallDice = List<(Small, Small)> where it.size <= 4

test "agrees with writing out every roll" (ends: SmallDice, modifier: Small, a: Small, b: Small) {
  thrown = ends.map(((x, y)) => Span { low: min(x, y), high: max(x, y) })
  var totals: List<Int> = [0]
  for die in thrown {
    var next = List<Int>()
    for total in totals {
      for face in die.low..=die.high { next.push(total + face) }
    }

    totals = next
  }

  wanted = Span { low: min(a, b), high: max(a, b) }
  expected = totals.count(total => wanted.low <= total + modifier <= wanted.high)
  expect count_within(thrown, modifier, [wanted])[0].decimal() == "{expected}"
  expect count_all(thrown).decimal() == "{totals.size}"
}
