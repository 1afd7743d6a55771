# dicetables

dicetables is for people who write random tables for tabletop games. You give it a text file of tables,
whose rows can send the reader on to other tables, and it prints the exact chance of every outcome. It
rejects a file in which a possible roll has no row or two, or in which a reader could be kept rolling
forever. It can also say how many of something to expect, such as the rubies in a hoard.

## Listing the chances
The file examples/treasure.tables has three tables. A name in brackets means "roll on that table".

    # What the party finds in the goblins' den.
    table treasure: 2d6+1
      5 or less: nothing
      6-9: a pouch of [coins]
      10-11: a [gem]
      12: a ruby
      13: a [gem] in a pouch of [coins]

    table coins: d6
      1-4: copper
      5-6: silver

    table gem: d4
      1-3: pearl
      4: ruby

From this folder, build the program, and then give it the file and the table to start from:

    stet build
    tmp/main examples/treasure.tables treasure

The likeliest outcome comes first. The fractions are exact, and the percentages are rounded. There
are two paths to "a ruby", and it's listed once.

    10/27   37.04%  a pouch of copper
     5/27   18.52%  a pouch of silver
      1/6   16.67%  nothing
     7/48   14.58%  a pearl
     5/48   10.42%  a ruby
     1/72    1.39%  a pearl in a pouch of copper
    1/144    0.69%  a pearl in a pouch of silver
    1/216    0.46%  a ruby in a pouch of copper
    1/432    0.23%  a ruby in a pouch of silver

If you leave out the table, the file is only checked. Give `-` as the file to read standard input.

## Writing tables
- **A table** starts with `table NAME: DICE`. Tables can come in any order. A name can have spaces,
  but no colon or square bracket, and its case doesn't matter.
- **Dice** and whole numbers are added and subtracted: `d20`, `3d6`, `d%`, `2d6+1`, `d8 + d4 - 2`.
- **A row** is one line, `ROLLS: TEXT`. The rolls are `7`, `2-5`, `-3--1`, `3 or less`, `11 or more`
  or `11+`. Write 100 as `100`, and not `00`. Rows can come in any order, and the text can be blank.
- **A reference** such as `[gem]` is replaced by the outcome of a fresh roll on that table. A row can
  have any number of them. Write `\[`, `\]` and `\\` for those characters themselves.
- Blank lines, indentation and lines that start with `#` are ignored. A `#` in a row is part of its text.

## Modifiers
`[gem: +2]` rolls gem's own dice, adds 2 to the total, and reads the row for that number. `[gem: -1]`
takes 1 away. examples/dragon.tables is:

    table dragon: d2
      1: a [gem]
      2: a [gem: +2]

    table gem: d6
      2 or less: quartz
      3-5: pearl
      6: ruby
      7+: diamond

So "dragon" gives:

    1/2   50.00%  a pearl
    1/6   16.67%  a quartz
    1/6   16.67%  a ruby
    1/6   16.67%  a diamond

- **A modifier** is a sign and one whole number. Spaces around the colon and the sign don't matter, and
  `+0` changes nothing. Anything else, as in `[gem: 2]`, `[gem: +d4]` or `[gem:]`, is an error.
- **It's for that one roll,** on top of any modifier in the table's heading. References in the row that
  it lands on have their own modifiers, or none. The starting table is rolled plain. The same goes for
  `--count`.
- **Every total needs exactly one row,** whether it's made plain or with a modifier. A total past the
  last row isn't moved back to it, so write `7+` or `2 or less`. Any table can be the starting one, so
  each needs rows for its plain rolls too.
- **A row that only a modified roll can reach,** such as the diamond's, gets no warning. A modifier in a
  row that no roll can reach counts for nothing.
- **A loop** has to come back to the same table with the same modifier. So a d6 table "gem" can have the
  row `6: a ruby and [gem: -1]`, since that roll can't make 6 again.

## Mistakes
Errors and warnings go to standard error. `tmp/main examples/broken.tables` prints:

    examples/broken.tables:5: warning: no roll can reach this row: table "chest" only has rolls 1 to 6
    examples/broken.tables:2: error: table "chest" has no row for rolls 5 to 6
    examples/broken.tables:2: error: references can loop forever: "chest" -> "bag" -> "chest"
      line 4: roll 3 on "chest" leads to "bag"
      line 9: roll 12 on "bag" leads to "chest"
    examples/broken.tables:4: error: table "chest" has two rows for roll 3, on lines 3 and 4

A row that no roll can reach gets a warning, and adds no outcome. The file is still accepted.

A row that seems to end in a comment, such as `1: pearl # was ruby`, gets a warning and keeps its text.
That's any `#` outside a reference with white space or an end of the text on each side, so not `room #3`.

| Exit code | Meaning |
|-|-|
| 0 | The file is accepted. |
| 1 | The file is rejected. |
| 2 | The command line is wrong, the starting table is unknown, or the file can't be read. |
| 3 | Output was lost. |
| 4 | There are too many outcomes to list or matches to count. |
| 141 | The pipe that the output went to was closed. |

## Counting
`--count PHRASE` prints the chance of each number of matches in the outcome, in place of the list. It
needs a starting table and a phrase that isn't blank. Repeat it to count several phrases together.
`tmp/main examples/treasure.tables treasure --count ruby --count silver` prints:

    301/432   69.68%  exactly 0
     65/216   30.09%  exactly 1
      1/432    0.23%  exactly 2
    131/432   30.32%  at least 1
      1/432    0.23%  at least 2
      11/36     0.31  on average

There's an "exactly" line for each number that can happen, and an "at least" line for each of those
above 0. The average's decimal is `<0.01` if it would round to 0 without being so.
- **The phrase** is plain text, in which brackets and backslashes stand for themselves. Its white space
  and accents are tidied as an outcome's are. Case doesn't matter, letter for letter. Accents do.
- **Pasted text** is evened out. ‘ and ’ are the same as ', and “ and ” are the same as ". A phrase
  loses its soft hyphens (U+00AD) before it's tidied, so it may turn out blank. Lists keep all of these.
- **A match** has no letter, digit or accent, in any script, right before or after it. So "ring" is in
  "Ring" and "ring's", but not in "earring" or "rings".
- **A comma or a point** with a digit right on each side counts as a digit there. So "500" is in
  "500, 600", "ruby,500" and "worth 500.", but not in "1,500" or "2.500". "1500" doesn't match "1,500".
- **What's searched** is the outcome as a list would print it, less its soft hyphens. So a match can run
  across references. `star [gem]` can give "star ruby", and `[gem]fish` gives no "ruby".
- **Matches never overlap.** The outcome is read from the left. Where several phrases match at one
  place, the longest is taken, and the search goes on after its end.

A count has these limits, and gives no warning of them:
- **Other invisible characters** are searched like any sign. A zero-width space in "ruby" hides it, and
  one after "ear" makes "earring" a match for "ring".
- **Numbers grouped by spaces** are separate numbers, so "500" is found in "1 500".
- **Scripts without spaces** have no word breaks to go by. "红宝石" (ruby) isn't found in "红宝石戒指".

A count doesn't go through the outcomes, so there can be any number of them. But if one has more than
1,000 matches, nothing goes to standard output, the exit code is 4, and there's one error, after any
warnings. It names the starting table, and comes quickly however far over that is:

    loot.tables:1: error: table "hoard" can have more than 1,000 matches, too many to count

## Size
A number or a total can have up to 18 digits, even with a modifier, and a heading can have up to 10,000
dice and modifiers. Fractions can be any length.

A list has at most 1,000,000 lines, however many paths lead to them. That many take 2 or 3 seconds and
330 MB. If there would be more, nothing goes to standard output, and there's one error, after any warnings:

    names.tables:1: error: table "name" has more than 1,000,000 outcomes, too many to list

It names the starting table or one that it leads to, which is over the limit though no table that it
leads to is. Each modifier counts as a table of its own, so the error may say "outcomes at +2". Such a
file still checks as `ok`, and its smaller tables can be listed. A refusal takes about as long as a list
of a million, unless it first has to work out tables that are only under the limit because texts repeat.

Rows that repeat are worked out once, so a range can usually be written as a row for each roll at little
cost. Nothing limits time or memory, though, and these can take a lot:
- **Many dice.** 1000d6 takes about 3 seconds with just the rows `3500 or less` and `3501+`, and 3000d6
  takes a minute and a half. Each new size of large dice in one roll can double the work.
- **Many modifiers for a large table.** Each costs about as much as a copy of the table.
- **A long list that's built many times.** A million outcomes cost a second or two for each table that
  they pass through, each part that follows them in a row, and each different row that leads to them.
- **Long outcomes.** Their length can double with each table that refers twice to the next.
- **A count of hundreds of matches,** from rows that neither start nor end alike. Each row can cost a second.
- **A count of many rolls or phrases.** It takes up to 8 seconds if one outcome has a million rolls that
  may be blank, or if a hundred phrases run across a hundred references.

## What's proved, and what's tested
The proofs cover the work between reading the file and wording the answer. They say that any answer is
right, and not that the program will finish. These are proved:
- **A list** has every outcome that can be rolled, once, and nothing else. Each chance is what you'd get by
  following every path through the tables, and every face of every die, with each reference's own
  modifier. The chances add up to exactly one, the likeliest comes first, and no list is over the limit.
  See `chances` in src/report.stet.
- **An accepted file** has exactly one row for each possible roll, plain or modified. It has no total of
  more than 18 digits, no heading of more than 10,000 dice and modifiers, no two tables with one name, no
  reference without a table, and no loop that a reader can follow. Once its tables have been read, a
  file is only rejected if one of those is false. See `check` in src/book.stet.
- **A roll that's found to have no row, or two,** is possible and does have that fault.
- **A warning** is on the line of each row that no roll can reach, and of each that's found to have a
  comment. There are no others.
- **A count adds up.** Its "exactly" lines go from the smallest number up, with no number twice and no
  chance of zero. Their chances add up to exactly one, and the other lines follow from them.

Two things are checked on every call instead, and the program would panic sooner than get them wrong: a
loop that's reported can really be followed, and reducing a fraction doesn't change its value.

Everything else is only tested. That includes:
- What matches a phrase, the chance of each number of matches, and when a count is refused.
- That a list is refused only if it's over the limit, and that the limit is 1,000,000.
- Which names are the same, and how white space and accents are tidied as an outcome is put together.
  The proofs take those as given.
- Reading the file, finding comments, choosing the starting table, and the exit codes.
- The wording and layout, the percentages, lowest terms, and the order of equal chances.
- That every fault is reported, which table, line and modifier an error names, and that the loop that's
  shown is a shortest one.
- That the program finishes in good time, and without a panic.

`stet prove` checks the proofs, and `stet test --scripts` runs the tests. Those in src/model/ compare the
program with a slow model on small files, and the scripts in test/ try large ones.
