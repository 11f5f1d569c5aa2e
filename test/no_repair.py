#!/usr/bin/env python3
"""The built program, $PROGRAM, has to say in good time that a long interview is beyond repair."""
import os
import subprocess
import time
from pathlib import Path

from exact_readings import damage
from long_interviews import SECONDS_ALLOWED
from shaped_interviews import interview


def refusal(name, layout, damaged, *options):
    """Returns the message."""
    Path("layout").write_text(layout.replace(";", "\n"))
    Path("damaged").write_bytes(damaged)
    began = time.monotonic()
    command = [os.environ["PROGRAM"], "layout", "damaged", "repaired", *options]
    run = subprocess.run(command, capture_output=True, text=True, timeout=SECONDS_ALLOWED)
    print(f"{name}: {time.monotonic() - began:.2f} s")
    assert (run.returncode, run.stdout) == (3, "") and not Path("repaired").exists(), name
    assert run.stderr.startswith("unmangle: no repair fits the layout\n"), run.stderr
    return run.stderr


layout, original = interview("chunks", "utf8", "mixed")
refusal("a byte short", layout, damage(original, "lf-to-crlf")[:-1], "-t", "lf-to-crlf")
