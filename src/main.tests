// These tests run the real main on a simulated machine.
import server/scenarios { CommandResult, run_command, start_command }

fn with_file(text: Str, scene: fn()) {
  scenarios.run(main, autostart: false, files: [("in", text)], scene)
}

fn expect_printed(file: Str, args: Str, lines: [Str], warnings: Str = "") {
  with_file(file, () => {
    expect run_command("in {args}")
      == CommandResult { stdout: "{lines.join("\n")}\n", stderr: warnings }
  })
}

fn unreached_warning(line: Int, name: Str, rolls: Str) -> Text {
  "in:{line}: warning: no roll can reach this row: table \"{name}\" only has rolls {rolls}\n"
}

fn comment_warning(line: Int) -> Text {
  "in:{line}: warning: this row's # is part of its outcome. A comment needs a line of its own\n"
}

const loot = """
  table loot: 2d6
    2-6: nothing
    7-11: a [gem]
    12: a ruby
  table gem: d4
    1-3: pearl
    4: ruby
  """

const gem = "table gem: d6\n  2 or less: quartz\n  3-5: pearl\n  6: ruby\n  7+: diamond\n"

// --- The command line ---

test "a good file is accepted, by name or on standard input" with scenarios {
  with_file(loot, () => {
    expect run_command("in") == CommandResult { stdout: "ok: 2 tables\n" }
    expect run_command("-", input: "table a: d1\n1: x") == CommandResult { stdout: "ok: 1 table\n" }
  })
}

test "a wrong command line exits with 2" with scenarios {
  with_file(loot, () => {
    expect run_command("x")
      == CommandResult { exit_code: 2, stderr: "dicetables: \"x\": no such file or folder\n" }
    expect run_command("in gems") == CommandResult {
      exit_code: 2,
      stderr: "dicetables: there's no table \"gems\". The file has \"loot\", \"gem\"\n",
    }

    expect run_command("").exit_code == 2
    expect run_command("--help").stdout.contains("usage")
  })
}

test "a reader that goes away ends the tool with 141" with scenarios {
  with_file(loot, () => {
    process = start_command("in")
    process.close_output()
    expect process.wait_for_exit(1m) == 141
  })
}

// --- Reading a file ---

test "a file from a word processor is read as it looks" with scenarios {
  input = "\u{feff}# Luck\r\ntable luck: d4 \u{2212} d4\r\n  -3\u{2013}-1: \\[cursed\\]\r\n"
    + "  0:\r\n  1: cafe\u{301}\r\n  2+: caf\u{e9}\r\n"
  with_file("", () => {
    expect run_command("- LUCK", input: input)
      == CommandResult { stdout: "3/8   37.50%  [cursed]\n3/8   37.50%  caf\u{e9}\n1/4   25.00%\n" }
  })
}

test "a row isn't hidden by a stray line break before it" with scenarios {
  with_file("", () => {
    // Roll 2 has two rows.
    expect run_command("- a", input: "table a: d2\n1-2: gold\r2: a ruby\n") == CommandResult {
      exit_code: 1,
      stderr: "-:2: error: this line has a line break in it, U+000D. End lines with LF or CR LF\n",
    }

    // The same, and the second row loops.
    expect run_command("- a", input: "table a: d2\n1-2: gold\n# Again!\u{2028}2: [a]\n")
      == CommandResult {
        exit_code: 1,
        stderr: "-:3: error: this line has a line break in it, U+2028. End lines with LF or CR LF\n",
      }
  })
}

test "a roll of more dice than could ever be counted is refused" with scenarios {
  with_file("table a: 1000000000000d6\n0 or more: x", () => {
    expect run_command("in") == CommandResult {
      exit_code: 1,
      stderr: "in:1: error: table \"a\": a roll can have at most 10,000 dice and modifiers\n",
    }
  })
}

// Changes one byte of a file that uses all of the syntax, or cuts the file short there.
test "a damaged file is accepted or rejected, and never crashes the program" (
  position: u16,
  new_byte: u8?,
) with scenarios {
  var file =
    copy "# é\ntable a: 2d6-d%+1\n-9 or less: \\[[b]\n-8–3: [b: +1]\n4+:\ntable b: d2\n1-3: x".bytes
  at = Int(position) % file.size
  if new_byte is some(byte) { file[at] = byte } else { file.truncate(at) }
  with_file("", () => {
    scenarios.write_file("in", file)
    ran = run_command("in a")
    expect match ran.exit_code {
      0 => ran.stdout.contains("%")
      1 => ran.stdout.is_empty() and ran.stderr.contains(": error: ")
      else => ran.exit_code == 2 and ran.stderr.contains("there's no table \"a\"")
    }
  })
}

// --- Errors ---

test "a rejected file exits with 1" with scenarios {
  with_file("table a: d2\n1: x", () => {
    expect run_command("in")
      == CommandResult { exit_code: 1, stderr: "in:1: error: table \"a\" has no row for roll 2\n" }
    expect run_command("-", input: "table a: d1\n1: [")
      == CommandResult { exit_code: 1, stderr: "-:2: error: a [ is never closed\n" }
  })
}

test "two rows for one roll reject the file, even if they read the same" with scenarios {
  with_file("table gem: d6\n  1-4: pearl\n  4-6: pearl\n", () => {
    expect run_command("in") == CommandResult {
      exit_code: 1,
      stderr: "in:3: error: table \"gem\" has two rows for roll 4, on lines 2 and 3\n",
    }
  })
}

test "a fault anywhere in the file rejects it, and no chance is printed" with scenarios {
  with_file("{loot}\ntable curse: d1\n1: [curse]", () => {
    expect run_command("in loot") == CommandResult {
      exit_code: 1,
      stderr: "in:8: error: references can loop forever: \"curse\" -> \"curse\"\n"
        + "  line 9: roll 1 on \"curse\" leads to \"curse\"\n",
    }
  })
}

test "a loop rejects the file, though the starting table never leads to it" with scenarios {
  file = """
    table coin: d2
      1: heads
      2: tails
    table chest: d6
      1-5: gold
      6: a [bag]
    table bag: 2d6
      2-11: dust
      12: a [chest]
    """
  with_file(file, () => {
    expect run_command("in coin") == CommandResult {
      exit_code: 1,
      stderr: "in:4: error: references can loop forever: \"chest\" -> \"bag\" -> \"chest\"\n"
        + "  line 6: roll 6 on \"chest\" leads to \"bag\"\n"
        + "  line 9: roll 12 on \"bag\" leads to \"chest\"\n",
    }
  })
}

// --- Warnings ---

test "a warning doesn't reject the file" with scenarios {
  with_file("table a: d2\n1-2: x\n3: y", () => {
    expect run_command("in")
      == CommandResult { stdout: "ok: 1 table\n", stderr: unreached_warning(3, "a", "1 to 2") }
  })
}

test "a comment after a row gets a warning, and stays in its outcome" with scenarios {
  file = "table gem: d4\n  1: a key to room #3\n  2: pearl # was ruby\n  3-4: pearl\n"
  listed = [
    "1/2   50.00%  pearl",
    "1/4   25.00%  a key to room #3",
    "1/4   25.00%  pearl # was ruby",
  ]
  expect_printed(file, "gem", listed, comment_warning(3))
  expect_printed(file, "", ["ok: 1 table"], comment_warning(3))
}

test "a comment gets its warning whenever rows are checked for being out of reach" with scenarios {
  with_file("table a: d2\n1: # x # y\n3: z #", () => {
    expect run_command("in") == CommandResult {
      exit_code: 1,
      stderr: comment_warning(2)
        + unreached_warning(3, "a", "1 to 2")
        + comment_warning(3)
        + "in:1: error: table \"a\" has no row for roll 2\n",
    }

    expect run_command("-", input: "table a: d2\n1: x # y\n2: [")
      == CommandResult { exit_code: 1, stderr: "-:3: error: a [ is never closed\n" }
  })
}

// --- Lists ---

test "prints each outcome of the chosen table, likeliest first" with scenarios {
  with_file(loot, () => {
    expect run_command("in loot") == CommandResult {
      stdout: "5/12   41.67%  nothing\n5/12   41.67%  a pearl\n 1/6   16.67%  a ruby\n",
    }

    expect run_command("in GEM")
      == CommandResult { stdout: "3/4   75.00%  pearl\n1/4   25.00%  ruby\n" }
  })
}

test "any table can be the one that's rolled on" with scenarios {
  file = "table a: d1\n1: a [c]\ntable b: d1\n1: b\ntable c: d1\n1: c [d]\ntable d: d1\n1: d [b]"
  with_file(file, () => {
    for (start, outcome) in [("a", "a c d b"), ("b", "b"), ("c", "c d b"), ("d", "d b")] {
      expect run_command("in {start}") == CommandResult { stdout: "1/1  100.00%  {outcome}\n" }
    }
  })
}

test "a blank outcome has a line too" with scenarios {
  with_file("table a: d1\n1:", () => {
    expect run_command("in a") == CommandResult { stdout: "1/1  100.00%\n" }
  })
}

test "equal chances come in the order of the first rows that can be reached" with scenarios {
  file = """
    table find: d4
      0: a [gem]
      1: a [coin]
      2: a [GEM]
      3: a [coin: +0]
      4: a [ gem ]
    table gem: d2
      1: pearl
      2: ruby
    table coin: d2
      1: penny
      2: crown
    """
  listed = [
    "1/4   25.00%  a penny",
    "1/4   25.00%  a crown",
    "1/4   25.00%  a pearl",
    "1/4   25.00%  a ruby",
  ]
  warning = unreached_warning(2, "find", "1 to 4")
  expect_printed(file, "find", listed, warning)
}

const pasted = """
  table find: d6
    1: a dragon’s egg
    2: a dragon's egg
    3: a drag\u{ad}on’s [thing]
    4: an ear\u{ad}ring
    5: the sword “Sting”
    6: a ring\u{ad}
  table thing: d2
    1: egg
    2: tooth
  """

test "a list keeps curly quotes and soft hyphens as they're written" with scenarios {
  expect_printed(pasted, "find", [
    " 1/6   16.67%  a dragon’s egg",
    " 1/6   16.67%  a dragon's egg",
    " 1/6   16.67%  an ear\u{ad}ring",
    " 1/6   16.67%  the sword “Sting”",
    " 1/6   16.67%  a ring\u{ad}",
    "1/12    8.33%  a drag\u{ad}on’s egg",
    "1/12    8.33%  a drag\u{ad}on’s tooth",
  ])
}

// --- Too many outcomes ---

fn digit_table() -> Text {
  "table digit: d10\n" + List.filled_by(10, digit => "{digit + 1}: {digit}\n").join("")
}

fn too_many(line: Int, name: Str) -> Text {
  "in:{line}: error: table \"{name}\" has more than 1,000,000 outcomes, too many to list\n"
}

test "a list that's one outcome too long is refused" with scenarios {
  with_file("table lock: d2\n1: {"[digit]".repeat(6)}\n2: open\n{digit_table()}", () => {
    expect run_command("in lock") == CommandResult { exit_code: 4, stderr: too_many(1, "lock") }
  })
}

test "a name generator is refused, though its file is fine" with scenarios {
  syllables = "bdfgklmnprstvzhjwcxy".char_list()
    .flat_map(first => { "aeiou".char_list().map(second => "{first}{second}") })

  var file = "table name: d1\n  1: [part][part][part][part]\ntable part: d100\n"
  for at, syllable in syllables { file.add("  {at + 1}: {syllable}\n") }

  with_file(file, () => {
    expect run_command("in name") == CommandResult { exit_code: 4, stderr: too_many(1, "name") }
    expect run_command("in") == CommandResult { stdout: "ok: 2 tables\n" }
  })
}

// `strangers` is the rolls of the first row.
fn npc_file(strangers: Str) -> Text {
  "table npc: d6\n{strangers}: a stranger\n6: a guard with badge [badge]\n\n"
    + "table badge: d1\n1: {"[digit]".repeat(12)}\n\n{digit_table()}"
}

test "the table where the trouble starts is named, after any warnings" with scenarios {
  with_file("{npc_file("1-5")}11: ten", () => {
    warning = unreached_warning(19, "digit", "1 to 10")
    expect run_command("in npc")
      == CommandResult { exit_code: 4, stderr: warning + too_many(5, "badge") }
  })
}

test "a table with too many outcomes doesn't hide a smaller one, or a fault" with scenarios {
  with_file(npc_file("1-5"), () => {
    digits = List.filled_by(10, digit => "1/10   10.00%  {digit}\n").join("")
    expect run_command("in digit") == CommandResult { stdout: digits }
    expect run_command("- npc", input: npc_file("1-4"))
      == CommandResult { exit_code: 1, stderr: "-:1: error: table \"npc\" has no row for roll 5\n" }
  })
}

test "a table that only has too many outcomes with a modifier is named with it" with scenarios {
  file = "table a: d1\n1: [b: +1]\ntable b: d1\n1: open\n2: {"[digit]".repeat(7)}\n{digit_table()}"
  expect_printed(file, "b", ["1/1  100.00%  open"])
  with_file(file, () => {
    expect run_command("in a") == CommandResult {
      exit_code: 4,
      stderr: "in:3: error: table \"b\" has more than 1,000,000 outcomes at +1, too many to list\n",
    }
  })
}

test "a row that no roll can reach doesn't count toward the limit" with scenarios {
  door = "table door: d6\n1-4: open\n5-6: stuck\n7: locked with {"[digit]".repeat(12)}\n"
  with_file(door + digit_table(), () => {
    expect run_command("in door") == CommandResult {
      stdout: "2/3   66.67%  open\n1/3   33.33%  stuck\n",
      stderr: unreached_warning(4, "door", "1 to 6"),
    }
  })
}

test "it's the lines that count toward the limit, and not the paths" with scenarios {
  with_file("table tally: d1\n1: {"[mark]".repeat(40)}\ntable mark: d2\n1: x\n2:", () => {
    ran = run_command("in tally")
    lines = ran.stdout.lines()
    expect ran.exit_code == 0 and ran.stderr.is_empty() and lines.size == 41
    expect lines[0] == "34461632205/274877906944   12.54%  {"x".repeat(20)}"
    expect lines[40] == "         1/1099511627776   <0.01%"

    var ways = 1
    for marks in 0..=40 {
      common = ways.gcd(1 << 40)
      line = lines.first_where(line => line.count("x") == marks) else panic("it's listed")
      expect line.trim_start().starts_with("{ways / common}/{(1 << 40) / common} ")
      ways = ways * (40 - marks) / (marks + 1)
    }
  })
}

// --- Modifiers ---

test "a reference's modifier is added to the roll, and the starting table is rolled plain"
    with scenarios {
  file = "table dragon: d2\n  1: a [gem]\n  2: a [gem: +2]\n\n{gem}"
  expect_printed(file, "dragon", [
    "1/2   50.00%  a pearl",
    "1/6   16.67%  a quartz",
    "1/6   16.67%  a ruby",
    "1/6   16.67%  a diamond",
  ])
  expect_printed(file, "gem", ["1/2   50.00%  pearl", "1/3   33.33%  quartz", "1/6   16.67%  ruby"])
}

test "a modifier is added on top of the heading's, however it's spaced" with scenarios {
  file = """
    table meeting: d3
      1: [Mood:-2]
      2: [mood : − 2]
      3: [mood: +0]

    table mood: 2d6+1
      2 or less: attacks
      3-6: hostile
      7-9: wary
      10+: friendly
    """
  expect_printed(file, "meeting", [
    "23/54   42.59%  hostile",
    "10/27   37.04%  wary",
    " 4/27   14.81%  friendly",
    " 1/18    5.56%  attacks",
  ])
}

test "a modifier isn't passed on to the references in the row" with scenarios {
  chest = "table chest: d4\n  1-4: coins\n  5-6: a [gem]\n  7: a fine [gem: +4]\n"
  expect_printed("table lair: 1\n  1: [chest: +3]\n\n{chest}\n{gem}", "lair", [
    " 1/4   25.00%  coins",
    " 1/4   25.00%  a pearl",
    " 1/6   16.67%  a quartz",
    " 1/6   16.67%  a fine diamond",
    "1/12    8.33%  a ruby",
    "1/24    4.17%  a fine pearl",
    "1/24    4.17%  a fine ruby",
  ])
}

test "a table can lead to itself with a modifier that ends the rolling" with scenarios {
  file = "table gem: d6\n  2 or less: quartz\n  3-5: pearl\n  6: a ruby and [gem: -1]\n"
  expect_printed(file, "gem", [
    " 1/2   50.00%  pearl",
    " 1/3   33.33%  quartz",
    "1/12    8.33%  a ruby and quartz",
    "1/12    8.33%  a ruby and pearl",
  ])
}

test "a modified roll needs a row, though the starting table never leads to it" with scenarios {
  file =
    "table dragon: d2\n  1: a [gem]\n  2: a [gem: +2]\ntable gem: d6\n  1-5: pearl\n  6: ruby\n"
  with_file(file, () => {
    expect run_command("in gem") == CommandResult {
      exit_code: 1,
      stderr: "in:4: error: table \"gem\" has no row for rolls 7 to 8\n"
        + "  line 3: \"gem\" at +2 can roll 7\n",
    }
  })
}

test "a modifier in a row that no roll can reach doesn't save another from its warning"
    with scenarios {
  expect_printed(
    "table goblin: d2\n  1-2: a [gem]\n  3: a [gem: +2]\n\n{gem}",
    "goblin",
    ["1/2   50.00%  a pearl", "1/3   33.33%  a quartz", "1/6   16.67%  a ruby"],
    unreached_warning(3, "goblin", "1 to 2") + unreached_warning(9, "gem", "1 to 6"),
  )
}

test "a modifier that isn't a sign and a number makes its line malformed" with scenarios {
  error = "error: expected a sign and a whole number after the colon, as in \"[gem: +2]\"\n"
  with_file("table dragon: d2\n  1: a [gem]\n  2: a [gem: 2]\n\n{gem}", () => {
    expect run_command("in dragon") == CommandResult { exit_code: 1, stderr: "in:3: {error}" }
    expect run_command("-", input: "table dragon: d2\n  1: a [gem: +d4]\n  2: a [gem: +2]\n\n{gem}")
      == CommandResult { exit_code: 1, stderr: "-:2: {error}" }
  })
}

// --- Counts ---

test "a count has the chance of each number of matches, and the average" with scenarios {
  file = """
    table hoard: d1
      1: [gem], [gem] and [gem]
    table gem: d4
      1-3: pearl
      4: ruby
    """

  expected = """
    27/64   42.19%  exactly 0
    27/64   42.19%  exactly 1
     9/64   14.06%  exactly 2
     1/64    1.56%  exactly 3
    37/64   57.81%  at least 1
     5/32   15.63%  at least 2
     1/64    1.56%  at least 3
      3/4     0.75  on average
    """

  expect_printed(file, "hoard --count ruby", expected.lines())
}

fn blank_phrase() -> CommandResult {
  CommandResult { exit_code: 2, stderr: "dicetables: --count can't be blank (see --help)\n" }
}

test "a count needs a starting table, a phrase and a good file" with scenarios {
  with_file(loot, () => {
    expect run_command("in --count ruby") == CommandResult {
      exit_code: 2,
      stderr: "dicetables: --count needs a table to roll on (see --help)\n",
    }

    for blank in ["", " ", "\t\u{a0}\n"] {
      expect run_command("in loot --count ruby --count '{blank}'") == blank_phrase()
    }

    expect run_command("in loot --count").exit_code == 2
    expect run_command("in gems --count ruby").exit_code == 2
    expect run_command("- a --count x", input: "table a: d2\n1: x")
      == CommandResult { exit_code: 1, stderr: "-:1: error: table \"a\" has no row for roll 2\n" }
    expect run_command("--help").stdout.contains("--count PHRASE")
  })
}

test "a phrase of soft hyphens is blank" with scenarios {
  with_file(pasted, () => {
    for blank in ["\u{ad}", "\u{ad} \u{ad}"] {
      expect run_command("in find --count '{blank}'") == blank_phrase()
    }
  })
}

test "modifiers work with a count" with scenarios {
  file = "table hoard: 1\n  1: [gem: -1], [gem], [gem: +2]\n\n{gem}"
  expect_printed(file, "hoard --count ruby --count diamond", [
    "5/12   41.67%  exactly 0",
    " 1/2   50.00%  exactly 1",
    "1/12    8.33%  exactly 2",
    "7/12   58.33%  at least 1",
    "1/12    8.33%  at least 2",
    " 2/3     0.67  on average",
  ])
}

test "a row that no roll can reach adds no match, and still gets its warning" with scenarios {
  door = "table door: d6\n1-6: a [gem]\n7: a diamond\ntable gem: d4\n1-3: pearl\n4: ruby"
  with_file(door, () => {
    expect run_command("in door --count diamond") == CommandResult {
      stdout: "1/1  100.00%  exactly 0\n0/1     0.00  on average\n",
      stderr: unreached_warning(3, "door", "1 to 6"),
    }
  })
}

test "a thousand rows that are the same get the count of one" with scenarios {
  rest = "table hundred: d1\n1: {"[ten] ".repeat(10)}\ntable ten: d1\n1: {"[gem] ".repeat(10)}\n"
    + "table gem: d2\n1: ruby\n2: pearl"
  rows = List.filled_by(1000, at => "{at + 1}: [hundred] [hundred] [hundred]\n")
  with_file("table hoard: d1000\n{rows.join("")}{rest}", () => {
    counted = run_command("in hoard --count ruby")
    expect counted.stdout.ends_with(" 150/1   150.00  on average\n")
    range = "table hoard: d1000\n1-1000: [hundred] [hundred] [hundred]\n{rest}"
    expect counted == run_command("- hoard --count ruby", input: range)
  })
}

test "rows that repeat or end alike are counted, with blanks and modifiers" with scenarios {
  file = """
    table hoard: 2d3
      2: [gem]
      3: star [gem] [gem]
      4: star [gem] and [gem: +1]
      5: [gem] and [gem: +1]
      6: star [gem] [gem]
    table gem: d3
      1:
      2: pearl
      3: ruby
      4: star ruby
    """
  expect_printed(file, "hoard --count 'star ruby'", [
    "16/27   59.26%  exactly 0",
    "10/27   37.04%  exactly 1",
    " 1/27    3.70%  exactly 2",
    "11/27   40.74%  at least 1",
    " 1/27    3.70%  at least 2",
    "  4/9     0.44  on average",
  ])
}

test "a hoard with too many outcomes to list can be counted" with scenarios {
  file = """
    table hoard: d%
    1-6: [coins]
    7-60: [coins], [gems]
    61-90: [coins], [gems], [items]
    91-100: [coins], [gems], [gems], [items]
    table coins: d6
    1-3: 6d6 x 100 cp
    4-5: 3d6 x 100 sp
    6: 2d6 x 10 gp
    table gems: d4
    1: [gem]
    2: [gem], [gem]
    3: [gem], [gem], [gem]
    4: [gem], [gem], [gem], [gem]
    table items: d3
    1: [item]
    2: [item], [item]
    3: [item], [item], [item]
    table gem: d12
    1: azurite
    2: agate
    3: quartz
    4: hematite
    5: malachite
    6: obsidian
    7: onyx
    8: jade
    9: pearl
    10: topaz
    11: emerald
    12: ruby
    table item: d8
    1: potion of healing
    2: potion of climbing
    3: spell scroll
    4: bag of holding
    5: driftglobe
    6: ring of warmth
    7: sword +1
    8: ruby amulet
    """

  expected = """
    387594385994723/528361508044800   73.36%  exactly 0
      13039570460447/58706834227200   22.21%  exactly 1
     20563905401413/528361508044800    3.89%  exactly 2
       859672210451/176120502681600    0.49%  exactly 3
         41347302533/88060251340800    0.05%  exactly 4
            208905167/5870683422720   <0.01%  exactly 5
              2502197/1174136684544   <0.01%  exactly 6
             1756471/17612050268160   <0.01%  exactly 7
                24845/7044820107264   <0.01%  exactly 8
               9239/105672301608960   <0.01%  exactly 9
                  47/35224100536320   <0.01%  exactly 10
                  1/105672301608960   <0.01%  exactly 11
    140767122050077/528361508044800   26.64%  at least 1
     11705493953027/264180754022400    4.43%  at least 2
       949027501547/176120502681600    0.54%  at least 3
           3723137129/7338354278400    0.05%  at least 4
           666068603/17612050268160   <0.01%  at least 5
             19676551/8806025134080   <0.01%  at least 6
             1820147/17612050268160   <0.01%  at least 7
                15919/4403012567040   <0.01%  at least 8
                3127/35224100536320   <0.01%  at least 9
                  71/52836150804480   <0.01%  at least 10
                  1/105672301608960   <0.01%  at least 11
                              19/60     0.32  on average
    """

  expect_printed(file, "hoard --count ruby", expected.lines())
}

test "up to 1,000 matches are counted, and more are refused after any warnings" with scenarios {
  heap = "table gem: d4\n1-3: pearl\n4: ruby\n5: opal\n"
    + "table Hoard: d%\n1-99: a ruby\n100: [chest] and a [gem]\n"
    + "table chest: d1\n1: {"[bag] ".repeat(10)}\ntable bag: d1\n1: {"[pouch] ".repeat(10)}\n"
    + "table pouch: d1\n1: {"ruby ".repeat(10)}"
  warning = unreached_warning(4, "gem", "1 to 4")
  with_file(heap, () => {
    expect run_command("in hoard --count ruby") == CommandResult {
      exit_code: 4,
      stderr: warning
        + "in:5: error: table \"Hoard\" can have more than 1,000 matches, too many to count\n",
    }

    expect run_command("in chest --count ruby") == CommandResult {
      stdout: "   1/1  100.00%  exactly 1000\n   1/1  100.00%  at least 1000\n"
        + "1000/1  1000.00  on average\n",
      stderr: warning,
    }
  })
}

// --- What a count matches ---

test "a match is a whole word, in any case" with scenarios {
  file = """
    table find: 2d4
      2: a Ring
      3: an earring and two rings
      4: a ring's box, with a RING in it
      5: ring2 or éring
      6: a ríng
      7: ring,ring-ring
      8:
    """

  expected = """
      5/8   62.50%  exactly 0
     1/16    6.25%  exactly 1
     3/16   18.75%  exactly 2
      1/8   12.50%  exactly 3
      3/8   37.50%  at least 1
     5/16   31.25%  at least 2
      1/8   12.50%  at least 3
    13/16     0.81  on average
    """

  expect_printed(file, "find --count ring", expected.lines())
}

test "a match can run across references" with scenarios {
  file = """
    table find: d4
      1: [kind] [blank] [gem]
      2: star ru[ending]
      3: star [gem]fish
      4: star[padded]
    table kind: d3
      1: Star
      2: lodestar
      3:
    table ending: d2
      1: by
      2: ne
    table padded: d1
      1: [blank] ruby
    table blank: d1
      1:
    table gem: d4
      1-3: pearl
      4: ruby
    """

  expected = """
    41/48   85.42%  exactly 0
     7/48   14.58%  exactly 1
     7/48   14.58%  at least 1
     7/48     0.15  on average
    """

  expect_printed(file, "find --count ' star   ruby '", expected.lines())
}

test "several phrases are counted together, and never overlap" with scenarios {
  file = """
    table box: d6
      1: a star ruby
      2: a [gem] ring
      3: two rubies and a ring
      4: a star [gem] ring
      5: a ruby ringlet
      6: dust
    table gem: d4
      1-3: pearl
      4: ruby
    """

  expected = """
      1/6   16.67%  exactly 0
      5/8   62.50%  exactly 1
     5/24   20.83%  exactly 2
      5/6   83.33%  at least 1
     5/24   20.83%  at least 2
    25/24     1.04  on average
    """

  expect_printed(
    file,
    "box --count ruby --count rubies --count ring --count 'ruby ring' --count 'star ruby'",
    expected.lines(),
  )
}

test "a phrase can have brackets and backslashes, or start with a dash" with scenarios {
  expect_printed("table a: d1\n1: \\[a\\] \\\\ -ish", "a --count '[a]' --count '\\' --count -ish", [
    "1/1  100.00%  exactly 3",
    "1/1  100.00%  at least 3",
    "3/1     3.00  on average",
  ])
}

test "a number isn't found at the end of a larger one" with scenarios {
  file = """
    table purse: d6
      1: 500 gp
      2: 1,500 gp
      3: 2.500 gp
      4: a ruby,500 gp
      5: 400, 500 gp
      6: [thousands]500 gp
    table thousands: d2
      1:
      2: 2,
    """
  expect_printed(file, "purse --count '500 gp'", [
    "5/12   41.67%  exactly 0",
    "7/12   58.33%  exactly 1",
    "7/12   58.33%  at least 1",
    "7/12     0.58  on average",
  ])
}

test "a number isn't found at the start of a larger one, or without its commas" with scenarios {
  file = """
    table price: d4
      1: worth 1.
      2: worth 1[rest]
      3: worth 1,[tail]
      4: worth 1,500
    table rest: d2
      1: .5
      2: , or 1
    table tail: d2
      1: 000
      2: or so
    """
  expect_printed(file, "price --count 1 --count 1500", [
    "1/2   50.00%  exactly 0",
    "3/8   37.50%  exactly 1",
    "1/8   12.50%  exactly 2",
    "1/2   50.00%  at least 1",
    "1/8   12.50%  at least 2",
    "5/8     0.63  on average",
  ])
}

test "a count sees through curly quotes and soft hyphens" with scenarios {
  expect_printed(pasted, `find --count "dragon's egg" --count ring --count '"Sting"'`, [
    "1/4   25.00%  exactly 0",
    "3/4   75.00%  exactly 1",
    "3/4   75.00%  at least 1",
    "3/4     0.75  on average",
  ])
}

// --- The README ---

const readme: Str = embed "../README.md"
const treasure: Str = embed "../examples/treasure.tables"
const dragon: Str = embed "../examples/dragon.tables"
const broken: Str = embed "../examples/broken.tables"

// The README has these lines, and no more of them, as an indented block.
fn readme_shows(text: Str) -> Bool {
  block = text.lines().map(line => if line.is_empty() { "\n" } else { "    {line}\n" }).join("")
  readme.contains("\n\n{block}\n")
}

test "the examples print what the README says they do" with scenarios {
  files = [
    ("examples/treasure.tables", treasure.bytes),
    ("examples/dragon.tables", dragon.bytes),
    ("examples/broken.tables", broken.bytes),
  ]
  scenarios.run(main, autostart: false, files: files, () => {
    rolled = run_command("examples/treasure.tables treasure")
    expect readme_shows(treasure)
    expect rolled.exit_code == 0 and readme_shows(rolled.stdout) and rolled.stderr.is_empty()

    counted = run_command("examples/treasure.tables treasure --count ruby --count silver")
    expect counted.exit_code == 0 and readme_shows(counted.stdout) and counted.stderr.is_empty()

    modified = run_command("examples/dragon.tables dragon")
    expect readme_shows(dragon)
    expect modified.exit_code == 0 and readme_shows(modified.stdout) and modified.stderr.is_empty()

    rejected = run_command("examples/broken.tables")
    expect rejected.exit_code == 1 and readme_shows(rejected.stderr) and rejected.stdout.is_empty()
  })
}
