#!/usr/bin/env python3
"""Sends the art and the map to each kind of file, in each way, and checks that nothing is lost."""

import itertools
import sys
from pathlib import Path

from program import run_in_shell

INPUTS = {"art": "┏━┓\n", "set": " +=\n"}
FITTED, MAP = "+=+\n", "awa\n"

# A redirection appends, or the shell would empty the file before the program could refuse it.
ART_WAYS = ["art", "< art"]
OUT_WAYS = ["--out {}", ">> {}", "--out /dev/stdout >> {}"]
MAP_WAYS = ["--map {}", "2>> {}", "--map /dev/stderr 2>> {}"]
FILE_PAIRS = [
    *itertools.product(["old", "new"], repeat=2),
    *[(name, "new") for name in INPUTS],
    *[("new", name) for name in INPUTS],
]


def contents(name):
    """Leaves out error messages, which may go to any file but an input."""
    lines = Path(name).read_text("utf-8").splitlines(keepends=True)
    return "".join(line for line in lines if name in INPUTS or not line.startswith("boxfit: "))


def problem(arguments, out_file, map_file):
    before = {**INPUTS, "old": "an earlier release\n"}
    Path("new").unlink(missing_ok=True)
    status = run_in_shell(arguments, {name: text.encode() for name, text in before.items()}).returncode

    # Two streams may share a file, since the map then follows the art.
    is_shared = out_file == map_file and arguments.count(">>") < 2
    if is_shared or out_file in INPUTS or map_file in INPUTS:
        if any(contents(name) != text for name, text in before.items()):
            return "a file was changed"
        return None if status == 2 else "it wasn't refused"

    is_written = status == 0 and FITTED in contents(out_file) and MAP in contents(map_file)
    return None if is_written else "the art or the map is missing"


problems = []
for art, out, marks, files in itertools.product(ART_WAYS, OUT_WAYS, MAP_WAYS, FILE_PAIRS):
    arguments = f"--chars set {art} {out.format(files[0])} {marks.format(files[1])}"
    if found := problem(arguments, *files):
        problems.append(f"{arguments}: {found}")

sys.exit("\n".join(problems) or None)
