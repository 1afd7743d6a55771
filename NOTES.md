# Notes

## Open questions about the spec
- **Should a file that's too large to work out be refused?** Here only a roll of more than 10,000 dice
  and modifiers is, and the spec doesn't give that number. The spec asks for every outcome, so a row
  with five references to a table of 100 texts runs until the memory is gone. So do 30 large dice of
  different sizes in one roll. A limit would give a message instead, but would also refuse some files
  that a large machine can finish.
- **Are texts that differ only in case, or in a character that can't be seen, the same outcome?** Here
  they aren't, so "ruby" is listed twice if one of them has a soft hyphen or a zero-width space. Such
  characters could be dropped or refused, but emoji and Persian need some of them.
- **Should the space beside a blank survive into the row that refers to it?** Here it doesn't. An
  outcome is trimmed before it takes a reference's place, so `x[b]z` is "xyz" even if b's row is
  `[blank] y [blank]`. Trimming only at the very end would give "x y z".
- **Is "a ruby and an opal" the same outcome as "an opal and a ruby"?** Here it isn't. An outcome is
  the text that the reader ends up with, and the program can't tell a list from a sentence.
- **Does a loop count if it runs through a row that no roll can reach?** Here it doesn't, since it
  can't keep anyone rolling. The row gets a warning.
- **Does a fault count if the starting table never leads to it?** Here it does. The spec rejects
  "the file", so every table is checked, whichever one is chosen.

## Rules that must always hold
1. Every outcome that I can roll is listed with its exact chance, and nothing else is listed.
2. The chances add up to exactly one.
3. An outcome is listed once, however many paths lead to it.
4. If my file is accepted, every roll that I can make has exactly one row.
5. If my file is accepted, I can't be kept rolling forever.
6. An error names a real fault: a roll that I can make and that has no row or two, or a loop that I
   can follow.

## Other rules
- Two outcomes are the same if their texts are, once runs of white space have become one space, the
  ends have been trimmed and accents have been joined to their letters.
- Outcomes with equal chances are listed in the order of the rows that first lead to them.
- A blank outcome's line ends after its percentage.
- A percentage that would round to 0 or 100 without being so is shown as `<0.01%` or `>99.99%`.
- A row may run past what the dice can roll, with no warning. Two rows may share an impossible roll.
- Two rows for one roll are an error even if their texts are the same.
- Two tables with one name are an error. So is a reference to a table that doesn't exist, even in a
  row that no roll can reach.
- Every malformed line is reported. Rolls, names and loops are only checked once there are none.
- Among tables that all lead to each other, one loop is shown: the shortest through the first of them.
- A file has to be UTF-8 and have a table. Outside comments, it can't have control characters other
  than white space, or marks that change the direction of text.
- Lines end with LF or CR LF. Any other line break, such as a lone CR or U+2028, is an error in the
  middle of a line, even a comment. At either end of one, it's white space.
- An en dash or a minus sign works as a hyphen in dice and rolls.
- `d66` is a die with 66 sides, and not two d6 that are read as digits.
