// Runs of consecutive rolls, such as the faces of a die or the rolls that a row covers.

// The largest number of 18 digits. It leaves room in an Int to add or subtract any two rolls.
pub const max_roll = 999_999_999_999_999_999

pub type Roll = Int where -max_roll <= it <= max_roll

// Both ends are included, so a Span is never empty.
pub data Span { low: Roll, high: Roll } where low <= high

pub spec fn Span.has(self, roll: Int) -> Bool { @low <= roll <= @high }

pub spec fn Span.contains(self, other: Span) -> Bool { @low <= other.low and other.high <= @high }

pub fn Span.overlaps(self, other: Span) -> Bool { @low <= other.high and other.low <= @high }

// Returns the span in the words of a message: "roll 7" or "rolls 2 to 5".
pub fn Span.describe(self) -> Text {
  if @low == @high { "roll {@low}" } else { "rolls {@low} to {@high}" }
}

expect Span { low: 1, high: 3 }.overlaps(Span { low: 3, high: 9 })
expect not Span { low: 4, high: 9 }.overlaps(Span { low: 1, high: 3 })
expect Span { low: 7, high: 7 }.describe() == "roll 7"
expect Span { low: -2, high: 5 }.describe() == "rolls -2 to 5"
