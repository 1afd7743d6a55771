# Notes

## Open questions about the spec
None.

## Rules that must always hold

### Checking a file
1. If my file is accepted, every roll that I can make, plain or modified, has exactly one row, and I
   can't be kept rolling forever.
2. An error names a real fault: a roll that I can make and that has no row or two, or a loop that I
   can follow.

### Lists
3. I get the whole list or none of it. Every outcome that I can roll is there once, however many paths
   lead to it, and nothing else is. The chances are exact, and add up to exactly one.
4. I'm told that a table has too many outcomes only if it really has more than 1,000,000.

### Counts
5. A count's chances are exactly what I'd get by counting the matches in every line of the full list,
   however long it would be, and adding up. So its "exactly" lines add up to exactly one.
6. A count is refused just if some outcome of the starting table has more than 1,000 matches.
7. The work of a count doesn't grow with the number of outcomes.

### Modifiers and ranges
8. A modifier changes only the roll that it's written on, and the chances stay exact.
9. Writing a range as one row for each roll changes no chance. It adds little more time than it takes to
   read those rows, but may cost more with many dice and rows in no order, or with thousands of modifiers.

## Other rules

### Reading a file
- A file has to be UTF-8 and have a table. Outside comments, it can't have control characters other
  than white space, or marks that change the direction of text.
- Lines end with LF or CR LF. Any other line break, such as a lone CR or U+2028, is an error in the
  middle of a line, even a comment. At either end of one, it's white space.
- An en dash or a minus sign works as a hyphen in dice, rolls and modifiers.
- `d66` is a die with 66 sides, and not two d6 that are read as digits.
- Every malformed line is reported. Rolls, names and loops are only checked once there are none.
- A fault anywhere rejects the file, even if the starting table never leads to it. So a modifier counts
  if a roll on any table can lead to it.

### Names
- Two tables with one name are an error. So is a reference to a table that doesn't exist, even in a
  row that no roll can reach.
- "Maße" and "Masse" are one table name, though a count keeps those words apart.

### Rolls and loops
- A row may run past what the dice can roll, with no warning. Two rows may share an impossible roll.
- Two rows for one roll are an error even if their texts are the same.
- A bad roll is reported once, however many modifiers can make it. If only modified rolls can make some
  of an error's rolls, it shows one reference that can.
- A modifier can't take a total past 18 digits, even if a row such as `7+` would have that total. The
  error is on the first row that can be reached and asks for it.
- A loop through a row that no roll can reach doesn't count.
- Among rolls that all lead to each other, one loop is shown: the shortest through the first of their
  tables, rolled plain if that's among them, or else with its lowest modifier.

### Warnings
- Warnings come in the order of their lines. If a row has both, the one about its comment is second.
- A `#` that touches a reference, as in `[gem]#`, doesn't stand alone, whatever the reference turns into.

### Outcomes and lists
- Two outcomes are the same if their texts are, once runs of white space have become one space, the
  ends have been trimmed and accents have been joined to their letters. Texts that differ in case, in
  order, or in a character that can't be seen, are different outcomes.
- An outcome is trimmed before it takes a reference's place, so `x[b]z` is "xyz" even if b's row is
  `[blank] y [blank]`.
- Outcomes with equal chances are listed in the order of the rows that first lead to them.
- A blank outcome's line ends after its percentage.
- A percentage that would round to 0 or 100 without being so is shown as `<0.01%` or `>99.99%`.
- A list's refusal names the table where the trouble starts, even when that's slow.

### Counts
- Whatever follows `--count` is the phrase, even if it starts with a dash. A phrase that's given twice
  is counted once. A wrong `--count` is reported before the file is read.
- Beside a match, a letter is any of Unicode's letters, a digit is a decimal digit, so not ² or ½, and an
  accent is any combining mark, such as a Hindi vowel sign or an emoji's variation selector. That goes
  for a phrase that starts or ends with a sign too, so "+1" isn't in "sword+1".
- A comma or a point joins the digits of any script, and does so even with a soft hyphen beside it.
- Case is ignored one printed character at a time. So "ς" matches "Σ", but "ß" doesn't match "SS", and
  "İ" doesn't match "i". An accent has no case.
- An outcome isn't tidied again once a count has dropped its soft hyphens. One that stands between two
  spaces leaves both, and one between a letter and its accent leaves them apart, so "é" isn't found there.
