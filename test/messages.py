#!/usr/bin/env python3
"""Causes each kind of error with standard error sent to each input, and checks every byte."""

import itertools
import sys
from pathlib import Path

from program import run_in_shell

FILES = {"art": "┏━┓\n".encode(), "set": b" +=\n", "log": b""}

# The arguments, any files that differ from those above, and the exit code.
ERRORS = [
    ("{art} --out art --map map", {}, 2),
    ("{art} --out map --map map", {}, 2),
    ("{art} --to ascii", {}, 2),
    ("{art} --raw", {}, 2),
    ("{art} --map map", {"art": b"\xff"}, 2),
    ("{art} --map map", {"art": b"\x1b[2C"}, 2),
    ("{art} --map map", {"set": b"\xff"}, 2),
    ("{art} --map map", {"set": b"+="}, 2),
    ("{art} --map loop", {}, 2),
    ("{art} --map gone/map", {}, 1),
    ("{art} --map map --out gone/out", {}, 1),
    ("{art} --map map > /dev/full", {}, 1),
    ("{art} --map map >&-", {}, 1),
]


def outcome(arguments, files):
    """Returns the exit code, and what the files then hold."""
    status = run_in_shell(arguments, files).returncode
    return status, {name: Path(name).read_bytes() for name in files}


def check(arguments, files, code, inputs):
    status, after = outcome(f"{arguments} 2> log", files)
    if status != code or not after["log"].startswith(b"boxfit: "):
        yield f"{arguments}: the error wasn't reported"

    for way, name in itertools.product(["2>>", "2<>"], inputs):
        if outcome(f"{arguments} {way} {name}", files) != (code, files):
            yield f"{arguments} {way} {name}: an input or the exit code changed"


Path("link").symlink_to("art")
Path("loop").symlink_to("loop")
problems = []
for art, (arguments, changed, code) in itertools.product(["art", "< art"], ERRORS):
    command = f"--chars set {arguments.format(art=art)}"
    problems += check(command, FILES | changed, code, ["art", "link", "set"])

# One input is still safe when the other can't be found, or there's only one.
for bad in ["gone", "loop"]:
    problems += check(f"art --map map --chars {bad}", FILES, 2, ["art"])
    problems += check(f"{bad} --map map --chars set", FILES, 2, ["set"])
problems += check("art --map map --to utf-8", FILES, 2, ["art"])

# With no --map, sending standard error to the art is itself the error.
for way in [">> art 2>&1", "2>> art", "2<> art"]:
    if outcome(f"art {way}", FILES) != (2, FILES):
        problems.append(f"art {way}: the art changed, or the run wasn't refused")

sys.exit("\n".join(problems) or None)
