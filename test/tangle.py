#!/usr/bin/env python3
"""Fits a large random tangle and many frames, and checks the written files against the spec's rules."""

import random
from collections import Counter
from pathlib import Path

from program import fit_text

# arms.txt has each character's up, down, left and right arms, written by eye so as not to share the
# program's reading of names. The weights are light, heavy, double and, for ASCII's +, any.
BY_EYE = Path(__file__).with_name("arms.txt").read_text("utf-8")
ARMS = {entry[0]: entry[1:] for entry in f"{BY_EYE} -..ll =..dd |ll.. +****".split()}
DIAGONALS = "╱╲╳"
UP, DOWN, LEFT, RIGHT = range(4)


def meetings(rows):
    """Yields each pair of neighboring places, and the arms that they turn to each other."""
    arms = {(y, x): ARMS.get(char, "....") for y, row in enumerate(rows) for x, char in enumerate(row)}
    for y, x in arms:
        for other, near, far in [((y, x + 1), RIGHT, LEFT), ((y + 1, x), DOWN, UP)]:
            if other in arms:
                yield [(y, x), other], arms[y, x][near] + arms[other][far]


def comes_apart(before, after):
    still_joins = "." not in after and (after[0] == after[1] or "*" in after or after == before)
    return "." not in before and not still_joins


def broken_joins(art, output):
    pairs = zip(meetings(art), meetings(output))
    return [places for (places, before), (_, after) in pairs if comes_apart(before, after)]


def needless_changes(art, output, allowed):
    """Returns the largest group of changed cells that could be put back without breaking a join."""
    group = {
        (y, x) for y, row in enumerate(art) for x, char in enumerate(row)
        if char in allowed and char != output[y][x]
    }
    joins = [
        (places, before, after) for (places, before), (_, after) in zip(meetings(art), meetings(output))
        if group.intersection(places) and not comes_apart(before, after)
    ]
    while True:
        size = len(group)
        for places, before, after in joins:
            put_back = "".join(old if at in group else new for at, old, new in zip(places, before, after))
            if comes_apart(before, put_back):
                group.difference_update(places)
        if len(group) == size:
            return group


def section(report, title):
    return report.partition(f"\n{title}:\n")[2].split("\n\n")[0].splitlines()


def check_lists(report, broken, cells):
    """Checks the lists below the map. Each cell is a pair of its characters, before and after."""
    assert section(report, "Broken joins") == [
        " to ".join(f"row {y + 1}, column {x + 1}" for y, x in join) for join in broken
    ]
    names = section(report, "Names not understood")
    flagged = {line[0]: int(line.split()[1].replace(",", "")) for line in names}
    assert flagged == Counter(before for before, _ in cells if before in DIAGONALS)
    substitutes = [line[:8] for line in section(report, "Substitutes")]
    assert sorted(substitutes) == sorted({f"{old}  ->  {new}" for old, new in cells if old != new})


def check(rows, options, allowed):
    """Returns the number of cells that are marked as broken."""
    output, report = fit_text("\n".join(rows), *options)
    fitted, marks = output.split("\n"), report.split("\n")[:len(rows)]
    assert list(map(len, fitted)) == list(map(len, marks)) == list(map(len, rows))
    assert set(output) <= set(allowed + "\n")

    marked = {(y, x) for y, row in enumerate(marks) for x, mark in enumerate(row) if mark == "!"}
    broken, cells = broken_joins(rows, fitted), list(zip("".join(rows), "".join(fitted)))
    assert marked == {place for join in broken for place in join}
    check_lists(report, broken, cells)
    needless = needless_changes(rows, fitted, allowed)
    assert not needless, f"{len(needless)} cells could be put back with {options}"
    for (before, after), mark in zip(cells, "".join(marks)):
        assert (mark == "?") == (before in DIAGONALS)
        assert (mark in ". ") == (before == after and mark not in "!?")
        assert before == after or before in ARMS or before not in allowed

    assert fit_text(output, *options)[0] == output
    return len(marked)


def random_stroke(chars, length):
    """Returns runs of one character each, which a tangle seldom has."""
    runs = (random.choice(chars) * random.randint(1, 10) for _ in range(length))
    return "".join(runs)[:length]


def random_frame():
    width, height = random.randrange(30), random.randrange(8)
    corners = [random.choice(chars) for chars in ["┌┏╔╒╓╭", "┐┓╗╕╖╮", "└┗╚╘╙╰", "┘┛╝╛╜╯"]]
    top, bottom = (random_stroke("──━═", width) for _ in range(2))
    left, right = (random_stroke("││┃║", height) for _ in range(2))
    sides = [one + " " * width + other for one, other in zip(left, right)]
    return [corners[0] + top + corners[1], *sides, corners[2] + bottom + corners[3]]


random.seed(1)
drawn = [char for char in ARMS if not char.isascii()] + list(DIAGONALS + " aé★")
tangle = ["".join(random.choices(drawn, k=random.randint(70, 80))) for _ in range(500)]
tangle += [row for _ in range(150) for row in random_frame()]

for page in ["cp437", "cp850", "cp864", "koi8-u", "ascii"]:
    assert check(tangle, ["--to", page], bytes(range(256)).decode(page, "ignore")) == 0

# A set with any cross can join everything, if only by drawing that cross everywhere.
for listed, has_breaks in [(" ", True), (" -|", True), (" ─│═║╔╗┘└", True), (" ─│═║╔╗┘└╪", False)]:
    Path("set").write_text(listed, "utf-8")
    assert (check(tangle, ["--chars", "set"], listed) > 0) == has_breaks, listed
