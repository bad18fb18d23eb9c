#!/usr/bin/env python3
"""Checks that a repeating border takes time in proportion to its length."""

from timing import cpu_seconds


def check_border(rows, page):
    """Each row is its left end, a part that's repeated, and its right end."""
    short, long = [
        cpu_seconds("\n".join(left + part * times + right for left, part, right in rows), "--to", page)
        for times in [250, 1000]
    ]
    assert long < 8 * short, f"four times the border took {long / short:.0f} times as long"


check_border([("╤┮", "╥═╥", "┰┱"), ("╈╀", "┼━┾", "╬╁"), ("┻┻", "┹═┷", "╧┺")], "cp437")
check_border([("═╤", "╥╤┳", "┬┯"), ("─╃", "╇┽┿", "┽╅"), ("╾╨", "┺┷╧", "╩┹")], "koi8-u")
