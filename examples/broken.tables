# This file has a gap, a clash, a loop and a row that no roll can reach.
table chest: d6
  1-3: gold
  3-4: a [bag]
  7: a crown

table bag: 2d6
  2-11: dust
  12: a tiny [chest]
