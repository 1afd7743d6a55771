# Reviews

## 2027-01-06, at 3fcbc6f
One bug, which is about time. I found no wrong chance, no wrong verdict on a file and no panic.

### What I tried
- About 93,000 random files of up to four tables, against a separate model in Python: exit codes, warnings'
  lines, lists and counts. They had summed and subtracted dice, modifiers, gaps, clashes, loops, blanks,
  escapes, and accents and letters that join across references in four scripts. All agreed.
- By hand: totals and modifiers at 18 digits, `00`, `d66`, rows that look like headings or comments, a table
  given twice, two files joined, a file cut short, a link, a full disk, the program piped into itself, and
  phrases that look like options or aren't UTF-8.
- Large files: a million outcomes, counts of up to 1,000 matches built in several ways, and many modifiers.

### Bug: a long list or a refusal takes minutes if many rows have the same reference
This writes a d100 with a line for each roll, as a spreadsheet would, and three plain d100 tables of words:

    {
      echo 'table a: d100'; seq 100 | sed 's/$/: [npc]/'
      printf 'table npc: d1\n1: [first] [last] the [job]\n'
      for t in first last job; do echo "table $t: d100"; seq 100 | sed "s/.*/&: $t&/"; done
    } > npc.tables
    tmp/main npc.tables a > out

**The right answer** is the list of 1,000,000 outcomes, in a few seconds. README.md says "That many take about
a second", and that a refusal takes about as long as such a list. Repeated rows aren't among the things that it
says can be slow. The same table written with a range shows that seconds would do.

**The program** gives the right output, but takes nearly a second more for each row, and prints nothing meanwhile:

| Rows of table a | Answer | Time |
|-|-|-|
| `1-100: [npc]` | the list | 3 s |
| 100 rows of `[npc]`, as above | the same list, byte for byte | 84 s |
| 200 rows of `[npc]`, on a d200 | the list | 165 s |
| `1-99: [npc]` and `100: nobody` | too many, exit code 4 | 2 s |
| 99 rows of `[npc]` and `100: nobody` | too many, exit code 4 | 79 s |

README.md's exception for refusals doesn't cover the last, since "npc" has no text that repeats.

### Gaps that are known, for the owner to decide
README.md or NOTES.md names each of these, or it follows from a rule there.
- **A count can miss matches without warning, in text that's pasted from a book.** `--count "dragon's egg"`
  doesn't find "dragon’s egg" with a curly apostrophe. "ruby" isn't found if there's a zero-width space in
  it, and "ring" is found in "earring" if there's a soft hyphen before it. Should those be evened out?
- **A count misses words in scripts that have no spaces.** "红宝石" (ruby) isn't found in "红宝石戒指" (ruby ring).
- **Modifiers can be slow with a small table too.** Each costs a copy of its table, even when they all reach
  the same rows. 100 modifiers for a two-row table of a million outcomes take 185 s, and 20 take 31 s.
  README.md's example for this has 1,000 modifiers in 2 s, which suggests much less.
- **Nothing limits an outcome's length.** 28 tables that each refer twice to the next print one line of 268 MB
  and use 1 GB, so a file of under 100 lines could fill the memory.
- **Many dice are slow.** A list for 3000d6 with two rows takes 93 s, and a heading may have 10,000 dice.

A total past 18 digits, the open question in NOTES.md, gets a clear error on the right line and does no harm.
