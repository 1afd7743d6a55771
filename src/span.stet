// Runs of consecutive rolls, such as the faces of a die or the rolls that a row covers.

// The largest number of 18 digits. It leaves room in an Int to add or subtract any two rolls.
pub const max_roll = 999_999_999_999_999_999

pub type Roll = Int where -max_roll <= it <= max_roll

// Both ends are included, so a Span is never empty.
pub data Span { low: Roll, high: Roll } where low <= high

pub spec fn Span.has(self, roll: Int) -> Bool { @low <= roll <= @high }

pub spec fn Span.contains(self, other: Span) -> Bool { @low <= other.low and other.high <= @high }

pub fn Span.overlaps(self, other: Span) -> Bool { @low <= other.high and other.low <= @high }

// Returns none if a roll would be too large.
pub fn Span.plus(self, modifier: Roll) -> Span? {
  claim (result is none) == (@low + modifier < -max_roll or @high + modifier > max_roll)
  claim if result is some(moved) {
    every roll: Int { moved.has(roll) == @has(roll - modifier) }
  }

  Span { low: try Roll.of(@low + modifier), high: try Roll.of(@high + modifier) }
}

// Returns none unless one of the two starts right after the other's end.
pub fn Span.joined_to(self, other: Span) -> Span? {
  if @high + 1 != other.low and other.high + 1 != @low { return none }
  Span { low: min(@low, other.low), high: max(@high, other.high) }
}

// Returns the same rolls in as few spans as can hold them, lowest first.
pub fn merged(spans: [Span]) -> List<Span> {
  claim every roll: Int { has_roll(result, roll) == has_roll(spans, roll) }

  sorted = spans.sorted_by(span => span.low)
  var runs = List<Span>()
  for at, span in sorted {
    invariant every roll: Int { has_roll(runs, roll) == has_roll(sorted[..at], roll) }

    if runs.last() is some(last) and last.low <= span.low <= last.high + 1 {
      runs[runs.size - 1] = Span { low: last.low, high: max(last.high, span.high) }
    } else {
      runs.push(span)
    }
  }

  runs
}

pub spec fn has_roll(spans: [Span], roll: Int) -> Bool {
  any span in spans { span.has(roll) }
}

// Returns the span in the words of a message: "roll 7" or "rolls 2 to 5".
pub fn Span.describe(self) -> Text {
  if @low == @high { "roll {@low}" } else { "rolls {@low} to {@high}" }
}

expect Span { low: 1, high: 3 }.overlaps(Span { low: 3, high: 9 })
expect not Span { low: 4, high: 9 }.overlaps(Span { low: 1, high: 3 })
expect Span { low: 7, high: 7 }.describe() == "roll 7"
expect Span { low: -2, high: 5 }.describe() == "rolls -2 to 5"
