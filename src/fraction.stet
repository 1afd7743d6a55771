// Exact fractions, and how they're shown.
import big { Nat }

// It's always in lowest terms.
pub type Fraction { pub readonly numerator: Nat, pub readonly denominator: Nat }
  claim @denominator.value() > 0

pub fn Fraction.new(numerator: Nat, denominator: Nat) -> Fraction {
  require not denominator.is_zero()
  claim result.numerator.value() * denominator.value()
    == numerator.value() * result.denominator.value()

  common = numerator.gcd(denominator)
  Fraction {
    numerator: divide_exactly(numerator, common),
    denominator: divide_exactly(denominator, common),
  }
}

// The library doesn't prove that its gcd divides anything, so that's checked here.
pub fn divide_exactly(number: Nat, divisor: Nat) -> Nat {
  claim divisor.value() > 0 and result.value() * divisor.value() == number.value()

  division = number.div_rem(divisor) else panic("a common divisor isn't 0")
  if not division.remainder.is_zero() { panic("a common divisor leaves no remainder") }
  division.quotient
}

pub fn Fraction.text(self) -> Text {
  claim result == decimal(@numerator.value()) + "/" + decimal(@denominator.value())

  "{@numerator}/{@denominator}"
}

// What's only nearly impossible or nearly certain doesn't show as 0.00% or 100.00%.
pub fn Fraction.percent(self) -> Text {
  rounded = @times_to_two_places(100)
  if rounded == "100.00" and @numerator.compare(@denominator) < 0 { return ">99.99%" }
  rounded + "%"
}

pub fn Fraction.two_places(self) -> Text { @times_to_two_places(1) }

// Halves go up, and only 0 shows as 0.00.
fn Fraction.times_to_two_places(self, factor: u8) -> Text {
  scaled = @numerator.mul(Nat.from_u64(u64(factor) * 200)).add(@denominator)
  division = scaled.div_rem(@denominator.add(@denominator)) else never
  hundredths = division.quotient.decimal().pad_start(3, '0')
  if hundredths == "000" and not @numerator.is_zero() { return "<0.01" }
  "{hundredths[..hundredths.size - 2]}.{hundredths[hundredths.size - 2..]}"
}
