# dicetables

Checks a file of linked dice tables, and prints the exact chance of every outcome of one of them.
It rejects a file in which a possible roll has no row or two, or in which references can loop.

    stet build                                   # writes tmp/main
    tmp/main examples/treasure.tables            # only checks the file
    tmp/main examples/treasure.tables treasure   # checks it, and rolls on "treasure"

That file is:

    # What the party finds in the goblins' den.
    table treasure: 2d6+1
      5 or less: nothing
      6-9: a pouch of [coins]
      10-11: a [gem]
      12: a ruby
      13: a [gem] in a pouch of [coins]

    table coins: d6
      1-4: copper
      5-6: silver

    table gem: d4
      1-3: pearl
      4: ruby

The likeliest outcome comes first. The fractions are exact, and the percentages are rounded. There
are two paths to "a ruby", and it's listed once.

    10/27   37.04%  a pouch of copper
     5/27   18.52%  a pouch of silver
      1/6   16.67%  nothing
     7/48   14.58%  a pearl
     5/48   10.42%  a ruby
     1/72    1.39%  a pearl in a pouch of copper
    1/144    0.69%  a pearl in a pouch of silver
    1/216    0.46%  a ruby in a pouch of copper
    1/432    0.23%  a ruby in a pouch of silver

Give `-` as the file to read standard input. The exit code is 0 if the file is accepted, 1 if it's
rejected, 2 for a wrong command line, an unknown starting table or a file that can't be read, and 3
if output was lost.

## Writing tables
- **A table** starts with `table NAME: DICE`. Tables can come in any order. A name can have spaces,
  but no colon or square bracket, and its case doesn't matter.
- **Dice** and whole numbers are added and subtracted: `d20`, `3d6`, `d%`, `2d6+1`, `d8 + d4 - 2`.
- **A row** is one line, `ROLLS: TEXT`. The rolls are `7`, `2-5`, `-3--1`, `3 or less`, `11 or more`
  or `11+`. Write 100 as `100`, and not `00`. Rows can come in any order, and the text can be blank.
- **A reference** such as `[gem]` is replaced by the outcome of a fresh roll on that table. A row can
  have any number of them. Write `\[`, `\]` and `\\` for those characters themselves.
- Blank lines, indentation and lines that start with `#` are ignored.

## Mistakes
Errors and warnings go to standard error. `tmp/main examples/broken.tables` prints:

    examples/broken.tables:5: warning: no roll can reach this row: table "chest" only has rolls 1 to 6
    examples/broken.tables:2: error: table "chest" has no row for rolls 5 to 6
    examples/broken.tables:2: error: references can loop forever: "chest" -> "bag" -> "chest"
      line 4: roll 3 on "chest" leads to "bag"
      line 9: roll 12 on "bag" leads to "chest"
    examples/broken.tables:4: error: table "chest" has two rows for roll 3, on lines 3 and 4

A row that no roll can reach gets a warning, and adds no outcome. The file is still accepted.

## Size
A number or a total in the file can have up to 18 digits, and fractions can be any length. A die's
size hardly matters, but the number of dice in one roll does: 1000d6 takes about 2 seconds, and
3000d6 a minute. Each reference in a row multiplies its outcomes, and nothing limits that. A million
outcomes take about a second and 400 MB.

## What's proved, and what's tested
These are proved of the tables once they've been read:
- In an accepted file, each roll from a table's lowest total to its highest has exactly one row.
  A roll that's found to have no row, or two, is in that range and really does.
- In an accepted file, no chain of references that a reader can follow is longer than the number of
  tables, so none loops.
- The number of ways to land on a row is what you'd get by going through every face of every die.
- The chances in the final list add up to exactly one, and no text is in it twice. Putting a chance
  in lowest terms doesn't change it. Each division by a common factor is checked as it's made.

These are only tested:
- That each outcome gets the right text and the right share of the chance as references are followed,
  that fractions are in lowest terms, and that a good file is accepted. The tests compare these with
  a slow model that follows every roll and every path.
- Reading the file, matching names, the loop that an error shows, the wording and line numbers of
  messages, and printing the list.
