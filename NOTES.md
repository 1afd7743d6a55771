# Notes

## Open questions about the spec
- **Is "a ruby and an opal" the same outcome as "an opal and a ruby"?** Here it isn't. An outcome is
  the text that the reader ends up with, and the program can't tell a list from a sentence.
- **Does a loop count if it runs through a row that no roll can reach?** Here it doesn't, since it
  can't keep anyone rolling. The row gets a warning.
- **Does a fault count if the starting table never leads to it?** Here it does. The spec rejects
  "the file", so every table is checked, whichever one is chosen.

## Rules that must always hold
1. Every outcome that I can roll is listed with its exact chance, and nothing else is listed.
2. The chances add up to exactly one.
3. An outcome is listed once, however many paths lead to it.
4. If my file is accepted, every roll that I can make has exactly one row.
5. If my file is accepted, I can't be kept rolling forever.
6. An error names a real fault: a roll that I can make and that has no row or two, or a loop that I
   can follow.
