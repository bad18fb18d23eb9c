#!/usr/bin/env python3
"""Checks that no long row of awkward characters is much slower than a plain one."""

import itertools

from timing import cpu_seconds

# One for each way in which characters take columns or cling together.
KINDS = "━\t👩🇦\u0301\u0600\u0d4e\u0e33\u1100\u200b\u200d"
RUN = 60_000

plain_seconds = cpu_seconds("★" * 2 * RUN)
for first, second in itertools.product(KINDS, repeat=2):
    ratio = cpu_seconds(first * RUN + second * RUN) / plain_seconds
    assert ratio < 15, f"a row of {first!a} and {second!a} took {ratio:.0f} times as long as stars"
