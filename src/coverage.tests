fn rolls(low: Int, high: Int) -> Span { Span { low, high } }

// The rows are on lines 1, 2, 3 and so on.
fn faults_on_2d6(ranges: [(Int, Int)]) -> List<Fault> {
  rows = List.filled_by(ranges.size, at => Row {
    line: at + 1,
    rolls: rolls(ranges[at].0, ranges[at].1),
    parts: [],
  })

  faults(rows, rolls(2, 12))
}

test "rows can be in any order, and can run past the dice" {
  expect faults_on_2d6([(8, 99), (1, 6), (7, 7)]).is_empty()
}

test "rows can share an impossible roll" {
  expect faults_on_2d6([(1, 1), (0, 12), (13, 14), (14, 15)]).is_empty()
}

test "finds gaps at the start, in the middle and at the end" {
  expect faults_on_2d6([]) == [:no_row(rolls(2, 12))]
  expect faults_on_2d6([(3, 6), (9, 11)])
    == [:no_row(rolls(2, 2)), :no_row(rolls(7, 8)), :no_row(rolls(12, 12))]
}

test "names both rows of a clash, even if they aren't neighbors" {
  expect faults_on_2d6([(2, 12), (4, 5), (12, 20)]) == [
    :two_rows(Clash { rolls: rolls(4, 5), lines: (1, 2) }),
    :two_rows(Clash { rolls: rolls(12, 12), lines: (1, 3) }),
  ]
}

test "a gap and a clash of the same size don't cancel out" {
  expect faults_on_2d6([(2, 6), (6, 11)])
    == [:two_rows(Clash { rolls: rolls(6, 6), lines: (1, 2) }), :no_row(rolls(12, 12))]
}
