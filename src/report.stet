// Lays out the chances for a reader.
import big { Nat }
import ./book { Book }
import ./count/counts { Finished }
import ./fraction { Fraction }
import ./odds
import ./outcomes { Outcomes, as_routes, total_weight }
import ./routes { Routes, are_possible, same_chances, table_routes, weight_of }
import ./count/spread { Spread, Tally, sum_of }
import ./throws { Throw }

part proofs/report

pub data Chance { text: Text, fraction: Fraction }

// The most lines that a list can have. This limit comes from the project's owner.
pub const max_outcomes = 1_000_000

// The fraction is the sum of the chances of the routes that end in the text.
pub spec fn is_exact(chance: Chance, all: Routes) -> Bool {
  chance.fraction.numerator.value() * all.total
    == weight_of(all.list, chance.text) * chance.fraction.denominator.value()
}

// Returns all the lines of the report for a roll on the table `start`, or fails with
// `odds.TooMany`. Only tests give a limit of their own.
pub fn chances(checked: Book, start: Int, limit: Size = max_outcomes) -> List<Chance> {
  require 0 <= start < checked.tables.size

  spec all = table_routes(checked, Throw { id: start })

  // No list is too long to be of use.
  claim if succeeds { result.size <= limit }

  // Every outcome that can be rolled is listed, and nothing else is.
  claim if succeeds {
    every route in all.list {
      any chance in result { chance.text == route.text }
    }
  }

  claim if succeeds {
    every chance in result {
      any route in all.list { route.text == chance.text }
    }
  }

  // Each is listed once, with its exact chance, which isn't zero.
  claim if succeeds {
    every i in 0..result.size {
      every j in 0..i { result[i].text != result[j].text }
    }
  }

  claim if succeeds {
    every chance in result {
      is_exact(chance, all) and chance.fraction.numerator.value() > 0
    }
  }

  // The chances add up to exactly one, and the likeliest comes first.
  claim if succeeds {
    result.sum(chance => weight_of(all.list, chance.text)) == all.total
  }

  claim if succeeds {
    every at in 1..result.size {
      weight_of(all.list, result[at - 1].text) >= weight_of(all.list, result[at].text)
    }
  }

  found = odds.outcomes_from(checked, start, limit)
  entries = ranked(found)
  var listed = List<Chance>()
  for entry in entries {
    invariant every done, chance in listed { is_share(chance, entries[done], found.total.value()) }

    listed.push(Chance { text: entry.key, fraction: Fraction(entry.value, found.total) })
  }

  proof entries_stand_for_routes(found, all)
  proof shares_carry_over(entries, found.total.value(), listed, all)
  listed
}

const percent_width = ">99.99%".size

// The likeliest outcome comes first. Ties stay in the order of the rows that first lead to them.
fn ranked(found: Outcomes) -> List<MapEntry<Text, Nat>> {
  // Each outcome is listed once with its own weight, and the chances that are listed add up to one.
  claim is_permutation(result, found.weights.entry_list())
  claim every i in 0..result.size {
    every j in 0..i { result[i].key != result[j].key }
  }

  claim total_weight(result) == found.total.value()
  claim every at in 1..result.size { result[at - 1].value.value() >= result[at].value.value() }

  var entries = found.weights.entry_list()
  entries.sort_with((a, b) => a.value.compare(b.value) > 0)
  entries
}

// Returns a line for each outcome, with its exact chance, a percentage and its text.
pub fn format(listed: [Chance]) -> Text { lay_out(listed, at => listed[at].fraction.percent()) }

fn lay_out(lines: [Chance], rounded: fn(Int) -> Text) -> Text {
  exact = lines.map(line => line.fraction.text())
  width = exact.map(text => text.size).max() else panic("a roll has at least one outcome")

  var output = ""
  for at, line in lines {
    output.add("{exact[at].pad_start(width)}  {rounded(at).pad_start(percent_width)}")
    output.add(if line.text.is_empty() { "\n" } else { "  {line.text}\n" })
  }

  output
}

// The most matches that can be counted in an outcome. This limit comes from the project's owner.
pub const max_matches = 1000

// A number of matches that can happen. Its chances are these weights divided by the count's total.
pub data Number { matches: Int, exactly: Nat, at_least: Nat }

// `numbers` has the smallest first. The average is `all_matches` divided by `total`.
pub data Count { numbers: List<Number>, all_matches: Nat, total: Nat }

// Counts the phrases in a roll on the table `start`, or fails with `survey.TooManyMatches`. Only
// tests give a limit of their own.
pub fn count(checked: Book, start: Int, phrases: [Text], limit: Size = max_matches) -> Count {
  require 0 <= start < checked.tables.size

  // Each number is there once, smallest first, and its chance isn't zero.
  claim if succeeds {
    every at in 1..result.numbers.size {
      result.numbers[at - 1].matches < result.numbers[at].matches
    }
  }

  claim if succeeds {
    every number in result.numbers { number.exactly.value() > 0 }
  }

  // The "exactly" lines add up to exactly one, and the other lines follow from them.
  claim if succeeds {
    result.numbers.sum(number => number.exactly.value()) == result.total.value()
  }

  claim if succeeds {
    every at, number in result.numbers {
      number.at_least.value() == result.numbers[at..].sum(other => other.exactly.value())
    }
  }

  claim if succeeds {
    result.all_matches.value()
      == result.numbers.sum(number => number.matches * number.exactly.value())
  }

  found = counts.matches_from(checked, start, phrases, limit)
  entries = fewest_first(found)
  var numbers = List<Number>(), at_least = Nat.zero(), all_matches = Nat.zero()
  for at, entry in reverse entries {
    invariant numbers.size == entries.size - at
    invariant every done, number in numbers {
      number.matches == entries[at + done].key.matches
        and number.exactly == entries[at + done].value
    }

    invariant at_least.value() == sum_of(entries[at..])
    invariant at_least.value() == numbers.sum(number => number.exactly.value())
    invariant every done, number in numbers {
      number.at_least.value() == numbers[done..].sum(other => other.exactly.value())
    }

    at_least = at_least.add(entry.value)
    all_matches = all_matches.add(entry.value.mul(Nat.from_u64(u64(entry.key.matches))))
    numbers.insert(0, Number { matches: entry.key.matches, exactly: entry.value, at_least })
  }

  Count { numbers, all_matches, total: found.total }
}

fn fewest_first(found: Spread<Finished>) -> List<MapEntry<Tally<Finished>, Nat>> {
  claim is_permutation(result, found.weights.entry_list())
  claim every i in 0..result.size {
    every j in 0..i { result[i].key != result[j].key }
  }

  claim sum_of(result) == found.total.value()
  claim every at in 1..result.size { result[at - 1].key.matches <= result[at].key.matches }

  var entries = found.weights.entry_list()
  entries.sort_by(entry => entry.key.matches)
  entries
}

// Returns the "exactly" lines, the "at least" lines and the average, in a list's columns.
pub fn format_count(counted: Count) -> Text {
  var lines = counted.numbers.map(number => Chance {
    text: "exactly {number.matches}",
    fraction: Fraction(number.exactly, counted.total),
  })

  for number in counted.numbers {
    if number.matches == 0 { continue }
    lines.push(Chance {
      text: "at least {number.matches}",
      fraction: Fraction(number.at_least, counted.total),
    })
  }

  average = Fraction(counted.all_matches, counted.total)
  lines.push(Chance { text: "on average", fraction: average })
  lay_out(lines, at => if at < lines.size - 1 {
    lines[at].fraction.percent()
  } else {
    average.two_places()
  })
}
