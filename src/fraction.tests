fn fraction(numerator: u64, denominator: u64) -> Fraction {
  Fraction(Nat.from_u64(numerator), Nat.from_u64(denominator))
}

test "a fraction is in lowest terms" {
  expect fraction(6, 36).text() == "1/6"
  expect fraction(5, 36).text() == "5/36"
  expect fraction(36, 36).text() == "1/1"
}

test "a percentage is rounded, but never to impossible or certain" {
  expect fraction(1, 36).percent() == "2.78%"
  expect fraction(1, 3).percent() == "33.33%"
  expect fraction(1, 800).percent() == "0.13%"
  expect fraction(1, 1).percent() == "100.00%"
  expect fraction(1, 20_000).percent() == "0.01%"
  expect fraction(1, 20_001).percent() == "<0.01%"
  expect fraction(19_999, 20_000).percent() == ">99.99%"
}

test "an average has two places, with halves going up, and is never rounded to 0" {
  expect fraction(0, 7).text() == "0/1" and fraction(0, 7).two_places() == "0.00"
  expect fraction(1, 201).two_places() == "<0.01"
  expect fraction(1, 200).two_places() == "0.01"
  expect fraction(9, 8).two_places() == "1.13"
  expect fraction(199, 200).two_places() == "1.00"
  expect fraction(99_999, 1000).two_places() == "100.00"
  expect fraction(1000, 1).two_places() == "1000.00"
}

test "any chance is in lowest terms, and its percentage is the nearest" (a: u32, b: u32) {
  (top, bottom) = (Int(min(a, b)) + 1, Int(max(a, b)) + 1)
  chance = fraction(u64(top), u64(bottom))
  expect chance.text() == "{top / top.gcd(bottom)}/{bottom / top.gcd(bottom)}"

  hundredths = top * 10_000 / bottom + if top * 10_000 % bottom * 2 >= bottom { 1 } else { 0 }
  expect chance.percent() == match hundredths {
    0 => "<0.01%"
    10_000 if top < bottom => ">99.99%"
    else => "{hundredths / 100}.{(hundredths % 100).zero_pad(2)}%"
  }
}

// The library's gcd isn't proved, and works differently on numbers that outgrow a machine word.
test "a common factor of any length is taken out" (a: u64, b: u64, factors: List<u64>) {
  var common = Nat.from_u64(1)
  for factor in factors { common = common.mul(Nat.from_u64(max(factor, 1))) }

  // Two numbers in a row have no factor in common.
  top = Nat.from_u64(a).mul(Nat.from_u64(b))
  bottom = top.add(Nat.from_u64(1))
  expect Fraction(top.mul(common), bottom.mul(common)).text() == "{top}/{bottom}"
}
