# dicetables

Checks a file of linked dice tables, and prints the exact chance of every outcome of one of them.
It rejects a file in which a possible roll has no row or two, or in which references can loop.
It can also say how many of something to expect, with `--count`.

    stet build                                   # writes tmp/main
    tmp/main examples/treasure.tables            # only checks the file
    tmp/main examples/treasure.tables treasure   # checks it, and rolls on "treasure"

That file is:

    # What the party finds in the goblins' den.
    table treasure: 2d6+1
      5 or less: nothing
      6-9: a pouch of [coins]
      10-11: a [gem]
      12: a ruby
      13: a [gem] in a pouch of [coins]

    table coins: d6
      1-4: copper
      5-6: silver

    table gem: d4
      1-3: pearl
      4: ruby

The likeliest outcome comes first. The fractions are exact, and the percentages are rounded. There
are two paths to "a ruby", and it's listed once.

    10/27   37.04%  a pouch of copper
     5/27   18.52%  a pouch of silver
      1/6   16.67%  nothing
     7/48   14.58%  a pearl
     5/48   10.42%  a ruby
     1/72    1.39%  a pearl in a pouch of copper
    1/144    0.69%  a pearl in a pouch of silver
    1/216    0.46%  a ruby in a pouch of copper
    1/432    0.23%  a ruby in a pouch of silver

Give `-` as the file to read standard input. The exit code is 0 if the file is accepted, 1 if it's
rejected, 2 for a wrong command line, an unknown starting table or a file that can't be read, 3 if
output was lost, 4 if there are too many outcomes to list or matches to count, and 141 if the pipe
that the output went to was closed.

## Counting
`--count PHRASE` prints the chance of each number of matches in the outcome, in place of the list. It
needs a starting table and a phrase that isn't blank. Repeat it to count several phrases together.
`tmp/main examples/treasure.tables treasure --count ruby --count silver` prints:

    301/432   69.68%  exactly 0
     65/216   30.09%  exactly 1
      1/432    0.23%  exactly 2
    131/432   30.32%  at least 1
      1/432    0.23%  at least 2
      11/36     0.31  on average

There's an "exactly" line for each number that can happen, and an "at least" line for each of those
above 0. The average's decimal is `<0.01` if it would round to 0 without being so.
- **The phrase** is plain text, in which brackets and backslashes stand for themselves. Its white space
  and accents are tidied as an outcome's are. Case doesn't matter, letter for letter. Accents do.
- **Pasted text** is evened out. ‘ and ’ are the same as ', and “ and ” are the same as ". A phrase
  loses its soft hyphens (U+00AD) before it's tidied, so it may turn out blank. Lists keep all of these.
- **A match** has no letter, digit or accent, in any script, right before or after it. So "ring" is in
  "Ring" and "ring's", but not in "earring" or "rings".
- **A comma or a point** with a digit right on each side counts as a digit there. So "500" is in
  "500, 600", "ruby,500" and "worth 500.", but not in "1,500" or "2.500". "1500" doesn't match "1,500".
- **What's searched** is the outcome as a list would print it, less its soft hyphens. So a match can run
  across references. `star [gem]` can give "star ruby", and `[gem]fish` gives no "ruby".
- **Matches never overlap.** The outcome is read from the left. Where several phrases match at one
  place, the longest is taken, and the search goes on after its end.

A count has these limits, and gives no warning of them:
- **Other invisible characters** are searched like any sign. A zero-width space in "ruby" hides it, and
  one after "ear" makes "earring" a match for "ring".
- **Numbers grouped by spaces** are separate numbers, so "500" is found in "1 500".
- **Scripts without spaces** have no word breaks to go by. "红宝石" (ruby) isn't found in "红宝石戒指".

A count doesn't go through the outcomes, so there can be any number of them. But if one has more than
1,000 matches, nothing goes to standard output, the exit code is 4, and there's one error, after any
warnings. It names the starting table, and comes quickly however far over that is:

    loot.tables:1: error: table "hoard" can have more than 1,000 matches, too many to count

## Writing tables
- **A table** starts with `table NAME: DICE`. Tables can come in any order. A name can have spaces,
  but no colon or square bracket, and its case doesn't matter.
- **Dice** and whole numbers are added and subtracted: `d20`, `3d6`, `d%`, `2d6+1`, `d8 + d4 - 2`.
- **A row** is one line, `ROLLS: TEXT`. The rolls are `7`, `2-5`, `-3--1`, `3 or less`, `11 or more`
  or `11+`. Write 100 as `100`, and not `00`. Rows can come in any order, and the text can be blank.
- **A reference** such as `[gem]` is replaced by the outcome of a fresh roll on that table. A row can
  have any number of them. Write `\[`, `\]` and `\\` for those characters themselves.
- Blank lines, indentation and lines that start with `#` are ignored. A `#` in a row is part of its text.

## Modifiers
`[gem: +2]` rolls gem's own dice, adds 2 to the total, and reads the row for that number. `[gem: -1]`
takes 1 away. examples/dragon.tables is:

    table dragon: d2
      1: a [gem]
      2: a [gem: +2]

    table gem: d6
      2 or less: quartz
      3-5: pearl
      6: ruby
      7+: diamond

So "dragon" gives:

    1/2   50.00%  a pearl
    1/6   16.67%  a quartz
    1/6   16.67%  a ruby
    1/6   16.67%  a diamond

- **A modifier** is a sign and one whole number. Spaces around the colon and the sign don't matter, and
  `+0` changes nothing. Anything else, as in `[gem: 2]`, `[gem: +d4]` or `[gem:]`, is an error.
- **It's for that one roll,** on top of any modifier in the table's heading. References in the row that
  it lands on have their own modifiers, or none. The starting table is rolled plain. The same goes for
  `--count`.
- **Every total needs exactly one row,** whether it's made plain or with a modifier. A total past the
  last row isn't moved back to it, so write `7+` or `2 or less`. Any table can be the starting one, so
  each needs rows for its plain rolls too.
- **A row that only a modified roll can reach,** such as the diamond's, gets no warning. A modifier in a
  row that no roll can reach counts for nothing.
- **A loop** has to come back to the same table with the same modifier. So a d6 table "gem" can have the
  row `6: a ruby and [gem: -1]`, since that roll can't make 6 again.

## Mistakes
Errors and warnings go to standard error. `tmp/main examples/broken.tables` prints:

    examples/broken.tables:5: warning: no roll can reach this row: table "chest" only has rolls 1 to 6
    examples/broken.tables:2: error: table "chest" has no row for rolls 5 to 6
    examples/broken.tables:2: error: references can loop forever: "chest" -> "bag" -> "chest"
      line 4: roll 3 on "chest" leads to "bag"
      line 9: roll 12 on "bag" leads to "chest"
    examples/broken.tables:4: error: table "chest" has two rows for roll 3, on lines 3 and 4

A row that no roll can reach gets a warning, and adds no outcome. The file is still accepted.

A row that seems to end in a comment, such as `1: pearl # was ruby`, gets a warning and keeps its text.
That's any `#` outside a reference with white space or an end of the text on each side, so not `room #3`.

## Size
A list has at most 1,000,000 outcomes. That many take 2 or 3 seconds and 330 MB. If the starting table
has more, nothing goes to standard output, the exit code is 4, and there's one error, after any warnings:

    names.tables:1: error: table "name" has more than 1,000,000 outcomes, too many to list

It names a table where the trouble starts: the starting table or one that it can lead to, which is over
the limit though no table that it can lead to is. What's counted is the lines that would be listed, and
not the paths, so rows that no roll can reach and tables that aren't led to count for nothing. Such a
file isn't faulty. Checking it still says `ok`, and its smaller tables can still be asked for.
Each modifier of a table counts as a table of its own, so the error may say "1,000,000 outcomes at +2".

A refusal takes about as much time and memory as a list of a million such outcomes, however far over
the limit the table is. There's one exception. If it leads to tables that are only under the limit
because their texts repeat, each of those is worked out first, to see whether the trouble starts there.

A range can be written as a row for each roll, as a spreadsheet does, and takes little longer. Rows that
have the same text and the same references are worked out once. In a count, rows that start or end alike
share that work too. So a d1000 whose row 123 is `[hundred] [ten] [ten] [gem] [gem] [gem]`, and so on up
to 1,000 gems, has its rubies counted in 4 seconds.

A number or a total in the file can have up to 18 digits, even with a modifier, and fractions can be any
length. A heading can have up to 10,000 dice and modifiers. Checking a file doesn't work out any chances.
Nothing limits the time or the memory that these take:
- **A long list that's built many times over.** Each table that it passes through, each part that follows
  it in a row, and each different row that leads to it costs a second or two for a million outcomes. They
  take 25 seconds through a chain of 20 tables, 30 with 30 more references in their row, and 45 from 20
  rows that reach them by different tables or modifiers. A refusal can take as long.
- **Many rows with hundreds of matches, that have little in common at their ends,** in a count. Each can
  cost up to a second. The d1000 gems take a minute if every row starts with a different reference, and 3
  minutes if each row's references are shuffled.
- **Many modifiers for one large table.** Each costs about as much as a copy of the table would. With
  1,000 modifiers for a d1000 whose rows all differ and have a reference, a check takes half a second,
  and a list 3 seconds. Three times as many of both take ten times as long, and 600 MB.
- **Many dice in one roll.** 1000d6 takes up to 4 seconds, if each total has its own text or the rows are
  in no order. 3000d6 takes a minute and a half, even with two rows.
- **Many sizes of large dice in one roll.** One die's size hardly matters, but each new size can double
  the work. Twenty sizes of up to a million sides take about 3 seconds and 300 MB.
- **The length of an outcome,** in a list. It can double with each table that refers twice to the next.
- **The length of the fractions,** in a count. Rolls that make no difference are cancelled out, but not
  if they may be blank. A million of those in one outcome, from twenty tables that each refer twice to
  the next, take up to 8 seconds even if the answer is short. Each further table can quadruple that.
- **Many phrases of several words,** in a count. A row of 100 references to a d100 takes a hundredth of a
  second for one phrase or fifty words, and 7 seconds for a hundred phrases that run across references.

## What's proved, and what's tested
The proofs start from the tables once they've been read, and stop at the list of chances or the
faults, before those are put into words. They say that any answer is right. They don't say that the
program will finish, or how soon.

These are proved:
- **Chances.** If there's a list, every outcome that can be rolled is in it once, and nothing else is.
  Its fraction is what you'd get by following every path through the tables, one by one, and adding up
  those that end in its text. Each roll on a path has its own reference's modifier and no other. The
  chances add up to exactly one, and the likeliest comes first. src/routes.stet defines the paths, and
  the claims are on `chances` in src/report.stet.
- **The limit.** No list is longer than the limit, and none is cut short to fit it. That a table is
  refused only if it's over the limit is tested, and not proved.
- **A count adds up.** Its "exactly" lines go from the smallest number up, with no number twice and no
  chance of zero. Their chances add up to exactly one, and the "at least" chances and the average follow
  from them. That the lines have the right numbers and the right chances is only tested. See `count` in
  src/report.stet.
- **Dice.** The number of ways to land on a row is what you'd get by going through every face of every
  die, and adding the modifier. Dice can make every total from their lowest to their highest, and no
  other. No heading has more than 10,000 dice and modifiers.
- **An accepted file** has exactly one row for each possible roll, no total of more than 18 digits, no
  two tables with one name, no reference without a table, and no loop that a reader can follow. Each
  reference finds the table that it names. A file with no malformed line is only rejected if one of
  those is false, or if it has no table. See `check` in src/book.stet.
- **Possible rolls.** Every table is checked with no modifier, and with each modifier that a reader can
  be sent to it with, starting from any table. No other modifier counts. See `is_possible` in
  src/throws.stet.
- **Rolls with no row, or two.** If a roll is found to have no row, or two, that's true, and the roll is
  possible. Where it has two, both of the lines that are found have a row for it.
- **Warnings.** There's one on the line of each row that no possible roll can land on, one for each row
  that's found to have a comment, and no other. Finding the comments is only tested.

These rest on library code that has no proof, so they're checked on every call. If a check failed, the
program would stop with a panic, and not give a wrong answer:
- A file that's rejected for a loop has one. The rolls that are found for it are possible, and take a
  reader around the loop and back to its start.
- Reducing a fraction doesn't change its value.

The proofs take three things as given, and these are only tested:
- which names are the same (`key`)
- how an outcome's white space and accents are tidied (`tidy`)
- that dropping spare spaces and joining accents as a row is read (`joined`) gives the same text as
  tidying it at the end

These are only tested too:
- Reading the file, choosing the starting table, the wording of messages, the percentages, the layout
  of a list or a count, and the exit codes.
- That every bad roll and every tangle of loops is reported, and that the loop shown is a shortest one.
- Which table, modifier and line an error about a name, a large total or too many outcomes points to, and
  which reference is shown for a bad roll.
- That the limit is 1,000,000, that a refusal comes quickly, and that rows which repeat add little time.
- What matches a phrase, which numbers of matches can happen, and the chance of each, with or without
  modifiers. Also that a count is refused just if some outcome has more than 1,000.
- That fractions are in lowest terms, and the order of equal chances.
- That the program finishes without a panic. For one thing, it drops a table's outcomes after their
  last use, and would panic if it did that too soon.

src/model/ compares the chances, their order, the warnings, and the errors about rolls and loops
with a slow model, on files of up to six tables with modifiers. It does the same for refusals, with
small limits on both sides of each table's count. It compares counts and their refusals with a plain
search of every path's text, and src/count/reader.tests does that for short texts whose accents and letters
join, or that have numbers, quotes and soft hyphens.
test/large.sh, test/count.sh and test/modifiers.sh try large files. test/same_time.py writes the same
tables in several ways, and compares their answers and their times.
