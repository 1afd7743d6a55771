// Exact fractions, and how they're shown.
import big { Nat }

// It's always in lowest terms.
pub type Fraction { pub readonly numerator: Nat, pub readonly denominator: Nat }
  claim @denominator.value() > 0

pub fn Fraction.new(numerator: Nat, denominator: Nat) -> Fraction {
  require not denominator.is_zero()
  claim result.numerator.value() * denominator.value()
    == numerator.value() * result.denominator.value()

  common = numerator.gcd(denominator)
  Fraction {
    numerator: divide_exactly(numerator, common),
    denominator: divide_exactly(denominator, common),
  }
}

// The library doesn't prove that its gcd divides anything, so that's checked here.
pub fn divide_exactly(number: Nat, divisor: Nat) -> Nat {
  claim divisor.value() > 0 and result.value() * divisor.value() == number.value()

  division = number.div_rem(divisor) else panic("a common divisor isn't 0")
  if not division.remainder.is_zero() { panic("a common divisor leaves no remainder") }
  division.quotient
}

pub fn Fraction.text(self) -> Text {
  claim result == decimal(@numerator.value()) + "/" + decimal(@denominator.value())

  "{@numerator}/{@denominator}"
}

// Rounds to two places, with halves going up. What's only nearly impossible or nearly certain
// doesn't show as 0.00% or 100.00%.
pub fn Fraction.percent(self) -> Text {
  hundredths = @rounded(10_000) else return "<0.01%"
  if hundredths == "10000" and @numerator.compare(@denominator) < 0 { return ">99.99%" }
  with_point(hundredths, "%")
}

pub fn Fraction.two_places(self) -> Text { with_point(@rounded(100) else return "<0.01", "") }

// Multiplies by `factor`, and returns three digits or more, or none if only rounding makes it 0.
fn Fraction.rounded(self, factor: u16) -> Text? {
  scaled = @numerator.mul(Nat.from_u64(u64(factor) * 2)).add(@denominator)
  division = scaled.div_rem(@denominator.add(@denominator)) else never
  if division.quotient.is_zero() and not @numerator.is_zero() { return none }
  division.quotient.decimal().pad_start(3, '0')
}

fn with_point(hundredths: Str, unit: Str) -> Text {
  "{hundredths[..hundredths.size - 2]}.{hundredths[hundredths.size - 2..]}{unit}"
}
