// Lays out the chances for a reader.
import big { Nat }
import ./fraction { Fraction }
import ./outcomes { Outcomes, total_weight }

const percent_width = ">99.99%".size

// The likeliest outcome comes first. Ties stay in the order of the rows that first lead to them.
fn ranked(found: Outcomes) -> List<MapEntry<Text, Nat>> {
  // Each outcome is listed once with its own weight, and the chances that are listed add up to one.
  claim is_permutation(result, found.weights.entry_list())
  claim every i in 0..result.size {
    every j in 0..i { result[i].key != result[j].key }
  }

  claim total_weight(result) == found.total.value()

  var entries = found.weights.entry_list()
  entries.sort_with((a, b) => a.value.compare(b.value) > 0)
  entries
}

// Returns a line for each outcome, with its exact chance, a percentage and its text.
pub fn format(found: Outcomes) -> Text {
  entries = ranked(found)
  chances = entries.map(entry => Fraction(entry.value, found.total))
  exact = chances.map(chance => chance.text())
  width = exact.map(text => text.size).max() else panic("a roll has at least one outcome")

  var output = ""
  for at, entry in entries {
    output.add("{exact[at].pad_start(width)}  {chances[at].percent().pad_start(percent_width)}")
    output.add(if entry.key.is_empty() { "\n" } else { "  {entry.key}\n" })
  }

  output
}
