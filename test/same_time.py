#!/usr/bin/env python3
# Writes the same tables in a quick way and in other ways, and runs the built program, $PROGRAM, on
# each. They have to get the same answer, in about the same time.
import os, random, resource, subprocess

rng = random.Random(1)


# Returns the answer, and the processor time, which other tests that are running don't add to.
def run(lines, options, seconds):
    with open("tables", "w") as file:
        file.write("\n".join(lines))

    before = resource.getrusage(resource.RUSAGE_CHILDREN)
    command = [os.environ["PROGRAM"], "tables", "a", *options]
    ran = subprocess.run(command, capture_output=True, timeout=seconds)
    after = resource.getrusage(resource.RUSAGE_CHILDREN)
    used = after.ru_utime + after.ru_stime - before.ru_utime - before.ru_stime
    return (ran.returncode, ran.stdout, ran.stderr), used


def expect_alike(title, quick, others, options=(), exit_code=0):
    expected, quick_time = run(quick, options, 120)
    assert expected[0] == exit_code, f"{title}: {expected[2]}"
    allowed = 3 * quick_time + 1
    for way, lines in others.items():
        answer, time = run(lines, options, 10 * allowed)
        assert answer == expected, f"{title}, {way}: the answers differ"
        assert time <= allowed, f"{title}, {way}: {time:.1f} s, against {quick_time:.1f} s"


# A table is its heading and its rows, and a row is its lowest roll, its highest and its text.
def written(tables, rewrite=lambda rows: rows):
    return [
        line
        for heading, rows in tables
        for line in [f"table {heading}"] + [f"{low}-{high}: {text}" for low, high, text in rewrite(rows)]
    ]


def one_each(rows):
    return [(roll, roll, text) for low, high, text in rows for roll in range(low, high + 1)]


def downward(rows):
    return [one for row in rows for one in one_each([row])[::-1]]


# Each range's first roll stays in its place, so that equal chances keep their order.
def scattered(rows):
    rest = [one for row in rows for one in one_each([row])[1:]]
    return [(low, low, text) for low, _, text in rows] + rng.sample(rest, len(rest))


def respelled(rows):
    def respell(text):
        name = "".join(rng.choice([letter, letter.upper()]) for letter in "stranger")
        return text.replace("[stranger]", rng.choice(["[%s]", "[ %s ]", "[%s: +0]"]) % name)

    return [(low, high, respell(text)) for low, high, text in one_each(rows)]


def expect_quick_rows(title, tables, ways, options=(), exit_code=0):
    others = {way.__name__: written(tables, way) for way in ways}
    expect_alike(title, written(tables), others, options, exit_code)


def numbered(name, count, text):
    return (f"{name}: d{count}", [(n, n, text(n)) for n in range(1, count + 1)])


# Cuts the rolls into a range for each text.
def ranges(low, high, texts):
    starts = [low] + sorted(rng.sample(range(low + 1, high + 1), len(texts) - 1)) + [high + 1]
    return [(starts[at], starts[at + 1] - 1, text) for at, text in enumerate(texts)]


def gems(other):
    return [
        ("hundred: d1", [(1, 1, "[ten] " * 10)]),
        ("ten: d1", [(1, 1, "[gem] " * 10)]),
        ("gem: d100", [(1, 1, "ruby"), (2, 100, other)]),
    ]


def references(count):
    return ["[hundred]"] * (count // 100) + ["[ten]"] * (count // 10 % 10) + ["[gem]"] * (count % 10)


# --- The cases ---

# A range takes no longer as a row for each roll, whatever it is that makes one row take time.
every_way = [one_each, downward, scattered, respelled]
strangers = [("stranger: d1", [(1, 1, "[b] [b]")]), numbered("b", 200, str)]
meetings = ("a: d500", ranges(1, 500, ["[stranger]", "nobody", "a [stranger]", "[stranger]"]))
expect_quick_rows("many outcomes", [meetings] + strangers, every_way)

crowds = [(f"t{n}: d100", [(1, 100, f"{n} [stranger]")]) for n in range(1, 501)]
crowd = numbered("a", 500, lambda n: f"[t{n}]")
expect_quick_rows("too many outcomes", [crowd] + crowds + strangers, [one_each], exit_code=4)

many_dice = [("a: 300d100", ranges(300, 30000, ["ruby", "pearl", "opal"]))]
expect_quick_rows("many dice", many_dice, [one_each, downward])

many_modifiers = [
    numbered("a", 1500, lambda n: f"[b: +{n}]"),
    ("b: d1500", ranges(1, 3000, ["a [gem]", "[gem] [gem]", "[gem]"])),
    ("gem: d2", [(1, 1, "ruby"), (2, 2, "pearl")]),
]
expect_quick_rows("many modifiers", many_modifiers, [one_each, downward])

# The same goes for a count.
ruby = ["--count", "ruby"]
expect_quick_rows("many dice, in a count", many_dice, [one_each], ruby)
expect_quick_rows("many modifiers, in a count", many_modifiers, [one_each], ruby)

purses = ("a: d1000", ranges(1, 1000, ["[stranger]", "a ruby", "[stranger] and [stranger]"]))
carriers = [("stranger: d1", [(1, 1, "[hundred] [hundred]")])] + gems("pearl")
expect_quick_rows("many matches", [purses] + carriers, every_way, ruby)

# A hoard of d500 gems takes no longer as a table than as a chain, in which each link adds a gem.
hoards = {
    "largest first": lambda n: references(n),
    "largest last": lambda n: references(n)[::-1],
    "one by one": lambda n: ["[gem]"] * n,
    "with a title": lambda n: [f"{n} gems:"] + references(n),
    "with a note": lambda n: references(n)[::-1] + [f"({n} gems)"],
}
chain = [numbered("a", 500, lambda n: f"[gems {n}]"), ("gems 0: d1", [(1, 1, "")])]
chain += [(f"gems {n}: d1", [(1, 1, f"[gem] [gems {n - 1}]")]) for n in range(1, 501)]
for other, phrase in [("pearl", "ruby"), ("", "ruby"), ("pearl", "ruby pearl")]:
    others = {
        way: written([numbered("a", 500, lambda n: " ".join(row(n)))] + gems(other))
        for way, row in hoards.items()
    }
    expect_alike(f'"{phrase}" among "{other}"', written(chain + gems(other)), others, ["--count", phrase])
