fn fraction(numerator: u64, denominator: u64) -> Fraction {
  Fraction(Nat.from_u64(numerator), Nat.from_u64(denominator))
}

test "a fraction is in lowest terms" {
  expect fraction(6, 36).text() == "1/6"
  expect fraction(5, 36).text() == "5/36"
  expect fraction(36, 36).text() == "1/1"
}

test "a percentage is rounded, but never to impossible or certain" {
  expect fraction(1, 36).percent() == "2.78%"
  expect fraction(1, 3).percent() == "33.33%"
  expect fraction(1, 800).percent() == "0.13%"
  expect fraction(1, 1).percent() == "100.00%"
  expect fraction(1, 20_000).percent() == "0.01%"
  expect fraction(1, 20_001).percent() == "<0.01%"
  expect fraction(19_999, 20_000).percent() == ">99.99%"
}
