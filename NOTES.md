# Notes

## Open questions about the spec
None.

## Rules that must always hold
1. I get the whole list or none of it. In a list, every outcome that I can roll is there with its
   exact chance, and nothing else is.
2. The chances add up to exactly one.
3. An outcome is listed once, however many paths lead to it.
4. If my file is accepted, every roll that I can make, plain or modified, has exactly one row.
5. If my file is accepted, I can't be kept rolling forever.
6. An error names a real fault: a roll that I can make and that has no row or two, or a loop that I
   can follow.
7. I'm told that a table has too many outcomes only if it really has more than 1,000,000.
8. The limit changes nothing in a list of up to 1,000,000 outcomes.
9. A count's chances are exactly what I'd get by counting the matches in every line of the full list,
   however long it would be, and adding up.
10. A count's "exactly" lines add up to exactly one.
11. A count is refused just if some outcome of the starting table has more than 1,000 matches.
12. The work of a count doesn't grow with the number of outcomes.
13. A modifier changes only the roll that it's written on, and the chances stay exact.
14. A file with no modifier gets the same answers as it would if there were no modifiers, and no slower.
15. Working out rows together changes no list, nor its order, nor the table that a refusal names.
16. Writing a range as one row for each roll changes no chance, and adds little more time than it takes
    to read those rows.

## Other rules
- Two outcomes are the same if their texts are, once runs of white space have become one space, the
  ends have been trimmed and accents have been joined to their letters.
- Texts that differ in case, or in a character that can't be seen, are different outcomes.
- The same things in another order are a different outcome.
- An outcome is trimmed before it takes a reference's place, so `x[b]z` is "xyz" even if b's row is
  `[blank] y [blank]`.
- Outcomes with equal chances are listed in the order of the rows that first lead to them.
- A blank outcome's line ends after its percentage.
- A percentage that would round to 0 or 100 without being so is shown as `<0.01%` or `>99.99%`.
- A row may run past what the dice can roll, with no warning. Two rows may share an impossible roll.
- Two rows for one roll are an error even if their texts are the same.
- Two tables with one name are an error. So is a reference to a table that doesn't exist, even in a
  row that no roll can reach.
- Every malformed line is reported. Rolls, names and loops are only checked once there are none.
- A fault anywhere rejects the file, even if the starting table never leads to it.
- A loop through a row that no roll can reach doesn't count. The row gets a warning.
- Warnings come in the order of their lines. If a row has both, the one about its comment is second.
- A `#` that touches a reference, as in `[gem]#`, doesn't stand alone, whatever the reference turns into.
- Among rolls that all lead to each other, one loop is shown: the shortest through the first of their
  tables, rolled plain if that's among them, or else with its lowest modifier.
- A modifier counts if a roll on any table can lead to it, even if the starting table never does.
- A bad roll is reported once, however many modifiers can make it. If only modified rolls can make some
  of an error's rolls, it shows one reference that can.
- A modifier can't take a total past 18 digits, even if a row such as `7+` would have that total.
- An error for a total of more than 18 digits is on the first row that can be reached and asks for it.
- A file has to be UTF-8 and have a table. Outside comments, it can't have control characters other
  than white space, or marks that change the direction of text.
- Lines end with LF or CR LF. Any other line break, such as a lone CR or U+2028, is an error in the
  middle of a line, even a comment. At either end of one, it's white space.
- An en dash or a minus sign works as a hyphen in dice, rolls and modifiers.
- `d66` is a die with 66 sides, and not two d6 that are read as digits.
- A list's refusal names the table where the trouble starts, even when that's slow.
- A count may be slow when one outcome takes millions of rolls that may be blank.
- Beside a match, a letter is any of Unicode's letters, a digit is a decimal digit, so not ² or ½, and an
  accent is any combining mark, such as a Hindi vowel sign or an emoji's variation selector.
- That goes for a phrase that starts or ends with a sign too, so "+1" isn't in "sword+1".
- A comma or a point joins the digits of any script, and does so even with a soft hyphen beside it.
- Case is ignored one printed character at a time. So "ς" matches "Σ", but "ß" doesn't match "SS", and
  "İ" doesn't match "i". An accent has no case.
- An outcome isn't tidied again once a count has dropped its soft hyphens. One that stands between two
  spaces leaves both, and one between a letter and its accent leaves them apart, so "é" isn't found there.
- A phrase that's given twice is counted once.
- Whatever follows `--count` is the phrase, even if it starts with a dash.
- A wrong `--count` is reported before the file is read.
