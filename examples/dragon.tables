table dragon: d2
  1: a [gem]
  2: a [gem: +2]

table gem: d6
  2 or less: quartz
  3-5: pearl
  6: ruby
  7+: diamond
