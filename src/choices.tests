// Makes every short input from a few choices.

// Returns every list of `size` of the choices, in which any of them can come more than once.
pub fn combinations<T: Copy + Owned>(choices: [T], size: Int) -> List<List<T>> {
  var all: List<List<T>> = [[]]
  for _ in 0..size {
    all = all.flat_map(start => choices.map(choice => start + [choice]))
  }

  all
}

// Returns every text of one to `most` of these pieces.
pub fn spellings(pieces: [Text], most: Int) -> List<Text> {
  var all = List<Text>()
  for size in 1..=most {
    all.append(combinations(pieces, size).map(chosen => chosen.join("")))
  }

  all
}

test "every combination is made once" {
  expect spellings(["a", "b"], 2) == ["a", "b", "aa", "ab", "ba", "bb"]
  made = combinations([1, 2, 3], 4)
  expect made.size == 81 and Set.of(made).size == 81
}
