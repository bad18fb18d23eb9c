#!/usr/bin/env python3
"""Checks that time grows in proportion to the art. It only compares runs, to suit any machine."""

import itertools
import os
import subprocess


def cpu_seconds(art, *options):
    before = os.times().children_user
    command = [os.environ["PROGRAM"], "--out", os.devnull, "--map", os.devnull, *options]
    subprocess.run(command, input=art.encode(), check=True, timeout=120)
    return os.times().children_user - before


def check_border(rows, page):
    """Each row is its left end, a part that's repeated, and its right end."""
    short, long = [
        cpu_seconds("\n".join(left + part * times + right for left, part, right in rows), "--to", page)
        for times in [250, 1000]
    ]
    assert long < 8 * short, f"four times the border took {long / short:.0f} times as long"


check_border([("╤┮", "╥═╥", "┰┱"), ("╈╀", "┼━┾", "╬╁"), ("┻┻", "┹═┷", "╧┺")], "cp437")
check_border([("═╤", "╥╤┳", "┬┯"), ("─╃", "╇┽┿", "┽╅"), ("╾╨", "┺┷╧", "╩┹")], "koi8-u")

RUN = 60_000
plain_seconds = cpu_seconds("★" * 2 * RUN)


def check_row(first, second):
    ratio = cpu_seconds(first * RUN + second * RUN) / plain_seconds
    assert ratio < 15, f"a row of {first!a} and {second!a} took {ratio:.0f} times as long as stars"


# One for each way in which characters take columns or cling together.
KINDS = "━\t👩🇦\u0301\u0600\u0d4e\u0e33\u1100\u200b\u200d"
for first, second in itertools.product(KINDS, repeat=2):
    check_row(first, second)
