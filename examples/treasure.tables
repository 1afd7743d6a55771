# What the party finds in the goblins' den.
table treasure: 2d6+1
  5 or less: nothing
  6-9: a pouch of [coins]
  10-11: a [gem]
  12: a ruby
  13: a [gem] in a pouch of [coins]

table coins: d6
  1-4: copper
  5-6: silver

table gem: d4
  1-3: pearl
  4: ruby
