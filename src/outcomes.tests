fn Outcomes.shown(self) -> Text {
  @weights.map((text, weight) => "{text}={weight}/{@total}").join(", ")
}

fn branch(ways: u64, take outcomes: Outcomes) -> Branch {
  Branch { ways: Nat.from_u64(ways), outcomes }
}

fn either(first: Str, second: Str) -> Outcomes {
  one_of([branch(1, certain(first)), branch(1, certain(second))], Nat.from_u64(2))
}

test "branches that end in the same text are merged, and the weights are reduced" {
  branches = [branch(2, certain("a")), branch(4, either("a", "b"))]
  expect one_of(branches, Nat.from_u64(6)).shown() == "a=2/3, b=1/3"
}

test "two rolls are independent" {
  expect either("a", "b").followed_by(either("a", "b")).shown() == "aa=1/4, ab=1/4, ba=1/4, bb=1/4"
}

test "different pieces that spell the same text are merged" {
  expect either("a", "ab").followed_by(either("bc", "c")).shown() == "abc=2/4, ac=1/4, abbc=1/4"
}

test "many parts that may be blank don't multiply the texts" {
  var row = certain("")
  for _ in 0..100 {
    row = row.followed_by(either("", "x")).followed_by(certain(" "))
  }

  expect row.weights.size == 101
}
