#!/usr/bin/env python3
"""Fits random colored art to pc, and reads the raw file back as the PC's screen would."""

import random
from pathlib import Path

from program import fit

# These are written out as README.md lists them, so as not to share a slip in the program's list.
SYMBOLS = dict(zip([*range(1, 32), 127], "☺☻♥♦♣♠•◘○◙♂♀♪♫☼►◄↕‼¶§▬↨↑↓→←∟↔▲▼⌂", strict=True))
SHOWN = {byte: symbol for byte, symbol in SYMBOLS.items() if byte not in b"\t\n\r\x1b"}
CP437 = bytes(range(256)).decode("cp437")


def fit_to_list(art, symbols):
    Path("set").write_bytes((CP437 + "".join(symbols.values())).encode())
    return fit(art, "--chars", "set")


random.seed(1)
PIECES = [
    *SYMBOLS.values(),
    *"▶◀●◦★é猫 \t─━│┃╋╭",
    *"\uffe9\uffee",  # These are halfwidth forms of ← and ○.
    *["\u0301", "\u200d", "\ufe0e", "\ufe0f", "🏽"],
    *["\n", "\r\n", "[31m", "\x1b[1;36m", "\x1b[0m"],
]

# The screen doesn't know 91, so with that all the codes are rewritten.
for pieces in [PIECES, PIECES + ["\x1b[91m"]]:
    art = "".join(random.choices(pieces, k=50_000))

    # The symbols are characters of the set like any others.
    assert fit(art, "--to", "pc") == fit_to_list(art, SYMBOLS)

    raw, marks = fit(art, "--to", "pc", "--raw")
    assert (raw.decode("cp437").translate(SHOWN).encode(), marks) == fit_to_list(art, SHOWN)

    # No symbol has become a line ending or a tab.
    assert all(raw.count(control) == art.encode().count(control) for control in b"\n\r")
    assert raw.count(b"\t") <= art.count("\t")
