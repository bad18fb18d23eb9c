#!/usr/bin/env python3
"""Sends both standard streams to one file, in each way, and checks that it gets what a pipe does."""

import itertools
import sys
from pathlib import Path

from program import run_in_shell

STREAMS = ["/dev/stdout", "/dev/stderr", "/dev/fd/1", "/dev/fd/2"]
OUTS = ["", *[f"--out {stream}" for stream in STREAMS]]
# The last can't be written, so an error message follows the art in its place.
MAPS = ["", *[f"--map {stream}" for stream in STREAMS], "--map gone/map"]
REDIRECTIONS = ["> o 2>&1", "> o 2> o", "> o 2> link", ">> o 2> o", "> o 2>> o", "1<> o 2<> o"]

Path("art").write_text("┏━┓\n┗━┛\n", "utf-8")
Path("link").symlink_to("o")
problems = []
for out, marks in itertools.product(OUTS, MAPS):
    piped = run_in_shell(f"art {out} {marks} 2>&1")
    assert piped.stdout.decode().startswith("╔═╗\n╚═╝\n" + ("boxfit: " if "gone" in marks else "www"))
    for redirection in REDIRECTIONS:
        Path("o").unlink(missing_ok=True)
        status = run_in_shell(f"art {out} {marks} {redirection}").returncode
        if (status, Path("o").read_bytes()) != (piped.returncode, piped.stdout):
            problems.append(f"{out} {marks} {redirection}: the file differs from the pipe")

sys.exit("\n".join(problems) or None)
