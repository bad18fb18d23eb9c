#!/usr/bin/env python3
"""Checks that no arrangement of many color codes is much slower than a plain row."""

from timing import cpu_seconds

RUN = 200_000
ARTS = {
    "a new color for each cell": "".join(
        f"\x1b[38;2;{at >> 16};{at >> 8 & 255};{at & 255}m★" for at in range(RUN)
    ),
    "a kept code for each cell": "\x1b[31m★" * RUN,
    "a code for each row": "\x1b[91m★\n" * RUN,
    "codes inside one character": "e" + "\x1b[31m\u0301" * RUN,
    "codes before the first column": "\x1b[31m\u200b" * RUN,
    "one long code": "\x1b[" + "31;" * RUN + "m★",
}

plain_seconds = cpu_seconds("★" * 2 * RUN)
for name, art in ARTS.items():
    ratio = cpu_seconds(art) / plain_seconds
    assert ratio < 15, f"{name} took {ratio:.0f} times as long as stars"
