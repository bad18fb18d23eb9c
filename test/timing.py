"""Times the built program. Scripts only compare one run with another, to suit any machine."""

import os
import subprocess

from program import PROGRAM


def cpu_seconds(art, *options):
    before = os.times().children_user
    command = [PROGRAM, "--out", os.devnull, "--map", os.devnull, *options]
    subprocess.run(command, input=art.encode(), check=True, timeout=300)
    return os.times().children_user - before
