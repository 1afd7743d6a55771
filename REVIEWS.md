# Reviews

## 2027-01-06, at 3fcbc6f
One bug, which is about time. I found no wrong chance, no wrong verdict on a file and no panic.

### What I tried
- About 93,000 random files of up to four tables, against a separate model in Python: exit codes, warnings'
  lines, lists and counts. They had summed and subtracted dice, modifiers, gaps, clashes, loops, blanks,
  escapes, and accents and letters that join across references in four scripts. All agreed.
- By hand: totals and modifiers at 18 digits, `00`, `d66`, rows that look like headings or comments, a table
  given twice, two files joined, a file cut short, a link, a full disk, the program piped into itself, and
  phrases that look like options or aren't UTF-8.
- Large files: a million outcomes, counts of up to 1,000 matches built in several ways, and many modifiers.

### Bug: a long list or a refusal takes minutes if many rows have the same reference
This writes a d100 with a line for each roll, as a spreadsheet would, and three plain d100 tables of words:

    {
      echo 'table a: d100'; seq 100 | sed 's/$/: [npc]/'
      printf 'table npc: d1\n1: [first] [last] the [job]\n'
      for t in first last job; do echo "table $t: d100"; seq 100 | sed "s/.*/&: $t&/"; done
    } > npc.tables
    tmp/main npc.tables a > out

**The right answer** is the list of 1,000,000 outcomes, in a few seconds. README.md says "That many take about
a second", and that a refusal takes about as long as such a list. Repeated rows aren't among the things that it
says can be slow. The same table written with a range shows that seconds would do.

**The program** gives the right output, but takes nearly a second more for each row, and prints nothing meanwhile:

| Rows of table a | Answer | Time |
|-|-|-|
| `1-100: [npc]` | the list | 3 s |
| 100 rows of `[npc]`, as above | the same list, byte for byte | 84 s |
| 200 rows of `[npc]`, on a d200 | the list | 165 s |
| `1-99: [npc]` and `100: nobody` | too many, exit code 4 | 2 s |
| 99 rows of `[npc]` and `100: nobody` | too many, exit code 4 | 79 s |

README.md's exception for refusals doesn't cover the last, since "npc" has no text that repeats.

### Gaps that are known, for the owner to decide
README.md or NOTES.md names each of these, or it follows from a rule there.
- **A count can miss matches without warning, in text that's pasted from a book.** `--count "dragon's egg"`
  doesn't find "dragon’s egg" with a curly apostrophe. "ruby" isn't found if there's a zero-width space in
  it, and "ring" is found in "earring" if there's a soft hyphen before it. Should those be evened out?
- **A count misses words in scripts that have no spaces.** "红宝石" (ruby) isn't found in "红宝石戒指" (ruby ring).
- **Modifiers can be slow with a small table too.** Each costs a copy of its table, even when they all reach
  the same rows. 100 modifiers for a two-row table of a million outcomes take 185 s, and 20 take 31 s.
  README.md's example for this has 1,000 modifiers in 2 s, which suggests much less.
- **Nothing limits an outcome's length.** 28 tables that each refer twice to the next print one line of 268 MB
  and use 1 GB, so a file of under 100 lines could fill the memory.
- **Many dice are slow.** A list for 3000d6 with two rows takes 93 s, and a heading may have 10,000 dice.

A total past 18 digits, the open question in NOTES.md, gets a clear error on the right line and does no harm.

## 2027-01-06, again, at 164ec7d
One more bug, also about time, but in a count. I found no wrong chance, no wrong verdict and no panic.
The code hasn't changed since the review above, so its bug is still open.

### What I tried
- Counts where the dice decide how many gems there are, written in several ways, and counts of up to 1,000
  words in Latin, Korean and Chinese letters.
- 60,000 random files against a separate model in Python, for lists and counts. Their letters came from all
  over Unicode, and were split from their accents across references. All agreed.
- The ticket's "no slower": 14 large files with no modifier, against the program at 24cc0fd. The output was the
  same, and the best of five runs took from 0.68 to 1.15 times the CPU time, and never 0.1 s more.
- Lists near the limit, with long fractions, long texts, long chains and other scripts.
- By hand: names that differ in case or spelling, UTF-16 and Windows-1252 files, odd command lines, closed
  standard streams, a named pipe, and input that stops for 35 s halfway.

### Bug: counting the rubies in "d1000 gems" takes four minutes
Row n gives n gems, so row 123 is `[hundred] [ten] [ten] [gem] [gem] [gem]`:

    copies() { yes "[$2]" | head -n "$1"; }
    {
      echo 'table hoard: d1000'
      for n in $(seq 1000); do
        echo "$n:" $(copies $((n / 100)) hundred) $(copies $((n / 10 % 10)) ten) $(copies $((n % 10)) gem)
      done
      echo 'table hundred: d1'; echo 1: $(copies 10 ten)
      echo 'table ten: d1'; echo 1: $(copies 10 gem)
      printf 'table gem: d100\n1: ruby\n2-100: pearl\n'
    } > hoard.tables
    tmp/main hoard.tables hoard --count ruby > out

**The right answer** is the chances of 0 to 1,000 rubies, in seconds. It's within the limit of 1,000 matches,
and it's none of the slow counts that README.md and NOTES.md name: there's one word to find, and no roll is
blank or makes no difference. The same hoard written another way shows that seconds would do.

**The program** gives the right chances, but prints nothing for 231 s. Smaller hoards are quick: the first
100 rows on a d100 take 0.1 s, and the first 300 on a d300 take 3 s.

| Rows of table hoard | Answer | Time |
|-|-|-|
| 1,000 rows, as above | the count | 231 s |
| `n: [gems n]`, where "gems n" is `[gem] [gems n-1]` | the same, byte for byte | 6 s |
| A d100 with 100 separate rows, each of ten `[hundred]` | the count for 1,000 gems | 96 s |
| The same with one row, `1-100` | the same, byte for byte | 1.4 s |

The third is like the bug above, but for a count. In the first, no two rows are the same.

### For the owner to decide
The first three follow from the rules as they're written, and give no warning.
- **A count finds a number inside a larger one.** With the rows `1: 500 gp` and `2: 1,500 gp` on a d2,
  `--count "500 gp"` says that a match is certain. "5 gp" is found in "2.5 gp" too. Should a comma or a point
  between digits be part of the number?
- **A comment after a row is part of its outcome.** `1: pearl # was ruby` is listed apart from "pearl", and
  `--count ruby` finds a ruby in it. After a heading, such a comment is an error. Should a row get a warning?
- **Names and counts ignore case differently.** `[Maße]` rolls on a table "Masse", which is another word, and a
  file can't have both. A count keeps those apart, but it misses "ẖnmw" for "H̱nmw", which differs only in case.
- **A long list can be slow with no repeated rows.** The million outcomes of "npc", in the first review, take 2 s.
  Reached through 20 tables that each just refer to the next, they take 32 s. Followed in their row by 30
  references to a table of one word, they take 36 s, or 6 s if those 30 are in a table of their own. README.md
  says "about a second". These are worth trying when the first review's bug is mended.
