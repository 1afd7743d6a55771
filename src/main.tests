// These tests run the real main on a simulated machine.
import server/scenarios { CommandResult, run_command, start_command }

const loot = """
  table loot: 2d6
    2-6: nothing
    7-11: a [gem]
    12: a ruby
  table gem: d4
    1-3: pearl
    4: ruby
  """

fn with_file(text: Str, scene: fn()) {
  scenarios.run(main, autostart: false, files: [("in", text)], scene)
}

test "a good file is accepted, by name or on standard input" with scenarios {
  with_file(loot, () => {
    expect run_command("in") == CommandResult { stdout: "ok: 2 tables\n" }
    expect run_command("-", input: "table a: d1\n1: x") == CommandResult { stdout: "ok: 1 table\n" }
  })
}

test "prints each outcome of the chosen table, likeliest first" with scenarios {
  with_file(loot, () => {
    expect run_command("in loot") == CommandResult {
      stdout: "5/12   41.67%  nothing\n5/12   41.67%  a pearl\n 1/6   16.67%  a ruby\n",
    }

    expect run_command("in GEM")
      == CommandResult { stdout: "3/4   75.00%  pearl\n1/4   25.00%  ruby\n" }
  })
}

test "any table can be the one that's rolled on" with scenarios {
  file = "table a: d1\n1: a [c]\ntable b: d1\n1: b\ntable c: d1\n1: c [d]\ntable d: d1\n1: d [b]"
  with_file(file, () => {
    for (start, outcome) in [("a", "a c d b"), ("b", "b"), ("c", "c d b"), ("d", "d b")] {
      expect run_command("in {start}") == CommandResult { stdout: "1/1  100.00%  {outcome}\n" }
    }
  })
}

test "a blank outcome has a line too" with scenarios {
  with_file("table a: d1\n1:", () => {
    expect run_command("in a") == CommandResult { stdout: "1/1  100.00%\n" }
  })
}

test "a fault anywhere in the file rejects it, and no chance is printed" with scenarios {
  with_file("{loot}\ntable curse: d1\n1: [curse]", () => {
    expect run_command("in loot") == CommandResult {
      exit_code: 1,
      stderr: "in:8: error: references can loop forever: \"curse\" -> \"curse\"\n"
        + "  line 9: roll 1 on \"curse\" leads to \"curse\"\n",
    }
  })
}

test "a warning doesn't reject the file" with scenarios {
  with_file("table a: d2\n1-2: x\n3: y", () => {
    expect run_command("in") == CommandResult {
      stdout: "ok: 1 table\n",
      stderr: "in:3: warning: no roll can reach this row: table \"a\" only has rolls 1 to 2\n",
    }
  })
}

test "a rejected file exits with 1" with scenarios {
  with_file("table a: d2\n1: x", () => {
    expect run_command("in")
      == CommandResult { exit_code: 1, stderr: "in:1: error: table \"a\" has no row for roll 2\n" }
    expect run_command("-", input: "table a: d1\n1: [")
      == CommandResult { exit_code: 1, stderr: "-:2: error: a [ is never closed\n" }
  })
}

test "a wrong command line exits with 2" with scenarios {
  with_file(loot, () => {
    expect run_command("x")
      == CommandResult { exit_code: 2, stderr: "dicetables: \"x\": no such file or folder\n" }
    expect run_command("in gems") == CommandResult {
      exit_code: 2,
      stderr: "dicetables: there's no table \"gems\". The file has \"loot\", \"gem\"\n",
    }

    expect run_command("").exit_code == 2
    expect run_command("--help").stdout.contains("usage")
  })
}

test "a reader that goes away ends the tool with 141" with scenarios {
  with_file(loot, () => {
    process = start_command("in")
    process.close_output()
    expect process.wait_for_exit(1m) == 141
  })
}

// Changes one byte of a file that uses all of the syntax, or cuts the file short there.
test "a damaged file is accepted or rejected, and never crashes the program" (
  position: u16,
  new_byte: u8?,
) with scenarios {
  var file =
    copy "# é\ntable a: 2d6-d%+1\n-9 or less: \\[[b]\n-8–3: [b]\n4+:\ntable b: d2\n1-2: x".bytes
  at = Int(position) % file.size
  if new_byte is some(byte) { file[at] = byte } else { file.truncate(at) }
  with_file("", () => {
    scenarios.write_file("in", file)
    ran = run_command("in a")
    expect match ran.exit_code {
      0 => ran.stdout.contains("%")
      1 => ran.stdout.is_empty() and ran.stderr.contains(": error: ")
      else => ran.exit_code == 2 and ran.stderr.contains("there's no table \"a\"")
    }
  })
}

test "a row isn't hidden by a stray line break before it" with scenarios {
  with_file("", () => {
    // Roll 2 has two rows.
    expect run_command("- a", input: "table a: d2\n1-2: gold\r2: a ruby\n") == CommandResult {
      exit_code: 1,
      stderr: "-:2: error: this line has a line break in it, U+000D. End lines with LF or CR LF\n",
    }

    // The same, and the second row loops.
    expect run_command("- a", input: "table a: d2\n1-2: gold\n# Again!\u{2028}2: [a]\n")
      == CommandResult {
        exit_code: 1,
        stderr: "-:3: error: this line has a line break in it, U+2028. End lines with LF or CR LF\n",
      }
  })
}

test "a roll of more dice than could ever be counted is refused" with scenarios {
  with_file("table a: 1000000000000d6\n0 or more: x", () => {
    expect run_command("in") == CommandResult {
      exit_code: 1,
      stderr: "in:1: error: table \"a\": a roll can have at most 10,000 dice and modifiers\n",
    }
  })
}

fn digit_table() -> Text {
  "table digit: d10\n" + List.filled_by(10, digit => "{digit + 1}: {digit}\n").join("")
}

fn too_many(line: Int, name: Str) -> Text {
  "in:{line}: error: table \"{name}\" has more than 1,000,000 outcomes, too many to list\n"
}

test "a list that's one outcome too long is refused" with scenarios {
  with_file("table lock: d2\n1: {"[digit]".repeat(6)}\n2: open\n{digit_table()}", () => {
    expect run_command("in lock") == CommandResult { exit_code: 4, stderr: too_many(1, "lock") }
  })
}

test "a name generator is refused, though its file is fine" with scenarios {
  syllables = "bdfgklmnprstvzhjwcxy".char_list()
    .flat_map(first => { "aeiou".char_list().map(second => "{first}{second}") })

  var file = "table name: d1\n  1: [part][part][part][part]\ntable part: d100\n"
  for at, syllable in syllables { file.add("  {at + 1}: {syllable}\n") }

  with_file(file, () => {
    expect run_command("in name") == CommandResult { exit_code: 4, stderr: too_many(1, "name") }
    expect run_command("in") == CommandResult { stdout: "ok: 2 tables\n" }
  })
}

// `strangers` is the rolls of the first row.
fn npc_file(strangers: Str) -> Text {
  "table npc: d6\n{strangers}: a stranger\n6: a guard with badge [badge]\n\n"
    + "table badge: d1\n1: {"[digit]".repeat(12)}\n\n{digit_table()}"
}

test "the table where the trouble starts is named, after any warnings" with scenarios {
  with_file("{npc_file("1-5")}11: ten", () => {
    warning = "in:19: warning: no roll can reach this row: table \"digit\" only has rolls 1 to 10\n"
    expect run_command("in npc")
      == CommandResult { exit_code: 4, stderr: warning + too_many(5, "badge") }
  })
}

test "a table with too many outcomes doesn't hide a smaller one, or a fault" with scenarios {
  with_file(npc_file("1-5"), () => {
    digits = List.filled_by(10, digit => "1/10   10.00%  {digit}\n").join("")
    expect run_command("in digit") == CommandResult { stdout: digits }
    expect run_command("- npc", input: npc_file("1-4"))
      == CommandResult { exit_code: 1, stderr: "-:1: error: table \"npc\" has no row for roll 5\n" }
  })
}

test "a row that no roll can reach doesn't count toward the limit" with scenarios {
  door = "table door: d6\n1-4: open\n5-6: stuck\n7: locked with {"[digit]".repeat(12)}\n"
  with_file(door + digit_table(), () => {
    expect run_command("in door") == CommandResult {
      stdout: "2/3   66.67%  open\n1/3   33.33%  stuck\n",
      stderr: "in:4: warning: no roll can reach this row: table \"door\" only has rolls 1 to 6\n",
    }
  })
}

test "it's the lines that count toward the limit, and not the paths" with scenarios {
  with_file("table tally: d1\n1: {"[mark]".repeat(40)}\ntable mark: d2\n1: x\n2:", () => {
    ran = run_command("in tally")
    lines = ran.stdout.lines()
    expect ran.exit_code == 0 and ran.stderr.is_empty() and lines.size == 41
    expect lines[0] == "34461632205/274877906944   12.54%  {"x".repeat(20)}"
    expect lines[40] == "         1/1099511627776   <0.01%"

    var ways = 1
    for marks in 0..=40 {
      common = ways.gcd(1 << 40)
      line = lines.first_where(line => line.count("x") == marks) else panic("it's listed")
      expect line.trim_start().starts_with("{ways / common}/{(1 << 40) / common} ")
      ways = ways * (40 - marks) / (marks + 1)
    }
  })
}

const readme: Str = embed "../README.md"
const treasure: Str = embed "../examples/treasure.tables"
const broken: Str = embed "../examples/broken.tables"

// The README has these lines, and no more of them, as an indented block.
fn readme_shows(text: Str) -> Bool {
  block = text.lines().map(line => if line.is_empty() { "\n" } else { "    {line}\n" }).join("")
  readme.contains("\n\n{block}\n")
}

test "the examples print what the README says they do" with scenarios {
  files = [("examples/treasure.tables", treasure.bytes), ("examples/broken.tables", broken.bytes)]
  scenarios.run(main, autostart: false, files: files, () => {
    rolled = run_command("examples/treasure.tables treasure")
    expect readme_shows(treasure)
    expect rolled.exit_code == 0 and readme_shows(rolled.stdout) and rolled.stderr.is_empty()

    rejected = run_command("examples/broken.tables")
    expect rejected.exit_code == 1 and readme_shows(rejected.stderr) and rejected.stdout.is_empty()
  })
}
