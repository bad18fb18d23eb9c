"""The ways in which the scripts run the built program."""

import os
import subprocess
from pathlib import Path

PROGRAM = os.environ["PROGRAM"]


def fit(art, *options):
    """Returns the bytes of the fitted art and of its map, which files and pipes have to agree on."""
    Path("art").write_bytes(art.encode())
    subprocess.run([PROGRAM, "art", "-o", "out", "-m", "map", *options], check=True)
    written = Path("out").read_bytes(), Path("map").read_bytes()

    piped = subprocess.run([PROGRAM, *options], input=art.encode(), capture_output=True, check=True)
    assert (piped.stdout, piped.stderr) == written
    return written


def fit_text(art, *options):
    """Returns the same, read as UTF-8."""
    return tuple(written.decode() for written in fit(art, *options))


def run_in_shell(arguments, files=None):
    """Writes any files, and runs the program with arguments that may include redirections."""
    for name, held in (files or {}).items():
        Path(name).write_bytes(held)
    return subprocess.run(f'"$PROGRAM" {arguments}', shell=True, capture_output=True)
