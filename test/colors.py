#!/usr/bin/env python3
"""Fits random colored art, and compares the written files with a plain model of the color rules."""

import itertools
import random
import re
from collections import Counter

from program import fit_text

SCREEN = [
    tuple(bytes.fromhex(color))
    for color in """000000 aa0000 00aa00 aa5500 0000aa aa00aa 00aaaa aaaaaa
                    555555 ff5555 55ff55 ffff55 5555ff ff55ff 55ffff ffffff""".split()
]
CUBE = list(itertools.product([0x00, 0x5F, 0x87, 0xAF, 0xD7, 0xFF], repeat=3))
XTERM = SCREEN + CUBE + [(gray,) * 3 for gray in range(8, 239, 10)]
KNOWN = [0, 1, 5, *range(30, 38), *range(40, 48)]
CODE = re.compile("\x1b\\[([0-9;]*)m")
PLAIN = "\x1b[0m"

# The set lacks most junctions, so that there are breaks.
SET = " ─│┌aé?犬o\u0308"
# Each character, with its columns and the code points that it becomes.
SIZES = {char: (1, 1) for char in [*"─│╭┼╳★a ", "e\u0301", "a\u200b"]}
SIZES |= {"猫": (2, 2), "犬": (2, 1), "👩\u200d💻": (2, 2), "o\u0308": (1, 2)}


def random_numbers(only_known):
    if only_known or random.random() < 0.3:
        return [random.choice(["", "01", 5, *KNOWN])]
    return random.choice([
        [random.choice([0, 1, 5, 7, 22, 25, 27, 39, 49])],
        [random.choice([90, 100]) + random.randrange(8)],
        [random.choice([38, 48]), 5, random.randrange(random.choice([17, 256]))],
        [random.choice([38, 48]), 2, *random.choices([0, 85, 170, 255, random.randrange(256)], k=3)],
    ])


def random_codes(only_known):
    codes = ""
    while random.random() < 0.3:
        numbers = [number for _ in range(random.randint(1, 3)) for number in random_numbers(only_known)]
        codes += f"\x1b[{';'.join(map(str, numbers))}m"
    return codes


def obey(pen, codes):
    """A pen has the keys 1, 5 and 7 while they're on, and 30 and 40 for colors that have been set."""
    for listed in CODE.findall(codes):
        numbers = (int(number or 0) for number in listed.split(";"))
        for number in numbers:
            tens, units = number // 10 * 10, number % 10
            if number == 0:
                pen.clear()
            elif tens == 0:
                pen[number] = True
            elif tens == 20:
                pen.pop({22: 1, 25: 5, 27: 7}[number], None)
            elif tens >= 90:
                pen[tens - 60] = SCREEN[8 + units]
            elif units == 9:
                pen.pop(tens, None)
            elif units < 8:
                pen[tens] = units
            elif next(numbers) == 5:
                pen[tens] = XTERM[next(numbers)]
            else:
                pen[tens] = tuple(itertools.islice(numbers, 3))


def nearest(color, choices):
    return min(choices, key=lambda at: sum((a - b) ** 2 for a, b in zip(color, SCREEN[at])))


def paint(pen, ice):
    """Returns the rewritten code, and the foreground and the background, each before and after."""
    inks = [(pen.get(30, 7), 1 in pen), (pen.get(40, 0), ice and 5 in pen)]
    drawn = [SCREEN[ink + 8 * bright] if isinstance(ink, int) else ink for ink, bright in inks]
    front, back = reversed(drawn) if 7 in pen else drawn
    new_back = nearest(back, range(16)) % (16 if ice else 8)
    new_front = new_back if front == back else nearest(front, [at for at in range(16) if at != new_back])
    five = new_back > 7 if ice else 5 in pen
    code = f"\x1b[0;{'1;' * (new_front > 7)}{'5;' * five}3{new_front % 8};4{new_back % 8}m"
    return code.replace("[0;37;40m", "[0m"), (front, SCREEN[new_front]), (back, SCREEN[new_back])


def check(only_known, ice):
    rows = [random.choices(list(SIZES), k=random.randrange(60)) for _ in range(500)]
    uncolored = fit_text("".join("".join(row) + "\r\n" for row in rows), "--chars", "set")
    art, output, grid, pen, changes = "", "", [], {}, Counter()
    for row, rest, marks in zip(rows, uncolored[0].split("\r\n"), uncolored[1].split("\n")):
        previous, column = PLAIN, 0
        for char in row:
            width, size = SIZES[char]
            fitted, rest = rest[:size], rest[size:]
            before, inside = random_codes(only_known), random_codes(only_known)
            written = before + char[0] + inside + char[1:]
            art += written

            obey(pen, before)
            code, front, back = paint(pen, ice)
            obey(pen, inside)
            if only_known:
                output += written if fitted == char else before + fitted + inside
            else:
                output += code * (code != previous) + fitted

            changed = [(old, new) for old, new in [front] * (char != " ") + [back] if old != new]
            changes.update(dict.fromkeys(changed, 1))
            if changed and marks[column] in ". ":
                marks = marks[:column] + "c" + marks[column + 1:]
            previous, column = code, column + width

        art += "\r\n"
        output += PLAIN * (not only_known and previous != PLAIN) + "\r\n"
        grid.append(marks)

    options = ["--chars", "set"] + ["--ice"] * ice
    actual, report = fit_text(art, *options)
    assert actual == output
    assert report.split("\n")[:len(rows)] == grid and "\x1b" not in report
    assert report.partition("\nColors:\n")[2].splitlines() == [
        f"#{bytes(old).hex()}  ->  #{bytes(new).hex()}  {count:,} cell{'s' * (count > 1)}"
        for (old, new), count in changes.items()
    ]

    assert CODE.sub("", actual) == uncolored[0] and "Broken joins" in report
    assert {int(number or 0) for listed in CODE.findall(actual) for number in listed.split(";")} <= set(KNOWN)
    assert fit_text(actual, *options)[0] == actual
    assert fit_text(art, "--no-color", *options) == uncolored


random.seed(1)
with open("set", "w", encoding="utf-8") as file:
    file.write(SET)
for only_known, ice in itertools.product([False, True], repeat=2):
    check(only_known, ice)
