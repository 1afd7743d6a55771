# Notes

## Open questions about the spec
- **Is it worth a slow refusal to be told where the trouble starts?** To name a table, the program has
  to know that none that it leads to is over the limit. Adding and multiplying usually shows that. But a
  table that's only under the limit because its texts repeat has to be worked out, so twenty such tables
  of a million each take 8 s and 2 GB before the refusal. Here the table that's named is always the
  right one. Naming any table that's over the limit would let the program stop sooner.

## Rules that must always hold
1. I get the whole list or none of it. In a list, every outcome that I can roll is there with its
   exact chance, and nothing else is.
2. The chances add up to exactly one.
3. An outcome is listed once, however many paths lead to it.
4. If my file is accepted, every roll that I can make has exactly one row.
5. If my file is accepted, I can't be kept rolling forever.
6. An error names a real fault: a roll that I can make and that has no row or two, or a loop that I
   can follow.
7. I'm told that a table has too many outcomes only if it really has more than 1,000,000.
8. The limit changes nothing in a list of up to 1,000,000 outcomes.

## Other rules
- Two outcomes are the same if their texts are, once runs of white space have become one space, the
  ends have been trimmed and accents have been joined to their letters.
- Texts that differ in case, or in a character that can't be seen, are different outcomes.
- The same things in another order are a different outcome.
- An outcome is trimmed before it takes a reference's place, so `x[b]z` is "xyz" even if b's row is
  `[blank] y [blank]`.
- Outcomes with equal chances are listed in the order of the rows that first lead to them.
- A blank outcome's line ends after its percentage.
- A percentage that would round to 0 or 100 without being so is shown as `<0.01%` or `>99.99%`.
- A row may run past what the dice can roll, with no warning. Two rows may share an impossible roll.
- Two rows for one roll are an error even if their texts are the same.
- Two tables with one name are an error. So is a reference to a table that doesn't exist, even in a
  row that no roll can reach.
- Every malformed line is reported. Rolls, names and loops are only checked once there are none.
- A fault anywhere rejects the file, even if the starting table never leads to it.
- A loop through a row that no roll can reach doesn't count. The row gets a warning.
- Among tables that all lead to each other, one loop is shown: the shortest through the first of them.
- A file has to be UTF-8 and have a table. Outside comments, it can't have control characters other
  than white space, or marks that change the direction of text.
- Lines end with LF or CR LF. Any other line break, such as a lone CR or U+2028, is an error in the
  middle of a line, even a comment. At either end of one, it's white space.
- An en dash or a minus sign works as a hyphen in dice and rolls.
- `d66` is a die with 66 sides, and not two d6 that are read as digits.
