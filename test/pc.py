#!/usr/bin/env python3
"""Fits random colored art to pc, and reads the raw file back as the PC's screen would."""

import os
import random
import subprocess
from pathlib import Path

# These are copied from the ticket, and not from the program.
SYMBOLS = dict(zip([*range(1, 32), 127], "☺☻♥♦♣♠•◘○◙♂♀♪♫☼►◄↕‼¶§▬↨↑↓→←∟↔▲▼⌂", strict=True))
SHOWN = {byte: symbol for byte, symbol in SYMBOLS.items() if byte not in b"\t\n\r\x1b"}
CP437 = bytes(range(256)).decode("cp437")


def fit(*options):
    subprocess.run([os.environ["PROGRAM"], "art", "-o", "out", "-m", "map", *options], check=True)
    return Path("out").read_bytes(), Path("map").read_bytes()


def fit_to_list(symbols):
    Path("set").write_bytes((CP437 + "".join(symbols.values())).encode())
    return fit("--chars", "set")


random.seed(1)
PIECES = [
    *SYMBOLS.values(),
    *"▶◀●◦★é猫 \t─━│┃╋╭",
    *"\uffe9\uffee",  # These are halfwidth forms of ← and ○.
    *["\u0301", "\u200d", "\ufe0e", "\ufe0f", "🏽"],
    *["\n", "\r\n", "[31m", "\x1b[1;36m", "\x1b[0m"],
]

# The screen doesn't know 91, so with that all the codes are rewritten.
for pieces in [PIECES, PIECES + ["\x1b[91m"]]:
    art = "".join(random.choices(pieces, k=50_000))
    Path("art").write_bytes(art.encode())

    # The symbols are characters of the set like any others.
    assert fit("--to", "pc") == fit_to_list(SYMBOLS)

    raw, marks = fit("--to", "pc", "--raw")
    assert (raw.decode("cp437").translate(SHOWN).encode(), marks) == fit_to_list(SHOWN)

    # No symbol has become a line ending or a tab.
    assert all(raw.count(control) == art.encode().count(control) for control in b"\n\r")
    assert raw.count(b"\t") <= art.count("\t")
