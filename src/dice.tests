fn totals(text: Str) -> (Int, Int) {
  dice = parse(text)
  (dice.totals.low, dice.totals.high)
}

test "dice are summed, subtracted and modified" {
  expect totals("d6") == (1, 6)
  expect totals("3D6") == (3, 18)
  expect totals("d%") == (1, 100)
  expect totals("2d6+1") == (3, 13)
  expect totals(" 2d6 + d4 - 10 ") == (-7, 6)
  expect totals("d8-d4") == (-3, 7)
  expect totals("-2d4") == (-8, -2)
  expect totals("10 - d6") == (4, 9)
  expect totals("5") == (5, 5)
}

test "anything else is refused" {
  expect parse(
    each("", "d", "2d", "d6+", "d6 d6", "2 d6", "d6*2", "d6+-1", "4d6kh3", "d6.5")
  ) fails :malformed
  expect parse("0d6") fails :no_dice
  expect parse("2d0") fails :no_sides
}

test "a number or a total that's too large is refused, and doesn't wrap" {
  expect totals("d999999999999999999") == (1, 999_999_999_999_999_999)
  expect parse(
    each(
      "d1000000000000000000",
      "d99999999999999999999",
      "d999999999999999999+1",
      "-d999999999999999999-1",
      "4294967296d4294967296",
      "999999999999999999+9d999999999999999999",
    )
  ) fails :too_large
}

test "a roll can have 10,000 dice and modifiers in all, and no more" {
  expect parse(each("10000d6", "9999d6+1", "5000d6-5000d4")).list().size == 10_000
  expect parse(
    each("10001d6", "10000d6+1", "5000d6-5001d4", "999999999999999999d1")
  ) fails :too_many
}

// Different dice can have the same totals, as 2d6 and d11+1 do, so this looks at each die.
type Small = Int where 1 <= it <= 120
type Count = Int where 1 <= it <= 6000
type Term = dice(count: Count, sides: Small) | die(Small) | percentile | number(Small)

test "dice are read as they were written" (first: (Term, Bool), more: List<(Term, Bool)>) {
  var text = "", expected = List<Group>()
  for (term, is_subtracted) in [first] + more {
    (written, count, low, high) = match term {
      :dice(count, sides) => ("{count}d{sides}", count, 1, sides)
      :die(sides) => ("d{sides}", 1, 1, sides)
      :percentile => ("d%", 1, 1, 100)
      :number(number) => ("{number}", 1, number, number)
    }

    text.add("{if is_subtracted { "-" } else if text.is_empty() { "" } else { " + " }}{written}")
    die = if is_subtracted { Span { low: -high, high: -low } } else { Span { low, high } }
    expected.push(Group { count, die })
  }

  if expected.sum(group => group.count) <= 10_000 {
    expect parse(text).groups == expected
  } else {
    expect parse(text) fails :too_many
  }
}
