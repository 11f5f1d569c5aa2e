#!/usr/bin/env python3
"""The built program, $PROGRAM, has to say in good time that a long interview is beyond repair."""
import os
import subprocess
import time
from pathlib import Path

from helpers.interviews import SHAPES, interview
from helpers.transfers import damage

SECONDS_ALLOWED = 30


def refusal(name, layout, damaged, *options):
    """Returns the message."""
    Path("layout").write_text(layout.replace(";", "\n"))
    Path("damaged").write_bytes(damaged)
    began = time.monotonic()
    command = [os.environ["PROGRAM"], "layout", "damaged", "repaired", *options]
    run = subprocess.run(command, capture_output=True, text=True, timeout=SECONDS_ALLOWED)
    print(f"{name}: {time.monotonic() - began:.2f} s")
    assert (run.returncode, run.stdout) == (3, "") and not Path("repaired").exists(), name
    assert run.stderr.startswith("unmangle: no repair fits the layout\n"), run.stderr
    return run.stderr


def spoiled(damaged):
    """Yields other harm that an old file may have come to."""
    late = len(damaged) * 9 // 10
    yield "a byte short", damaged[:-1]
    yield "padded", damaged + b"\x1a" * 100
    yield "a blank sector", damaged[:late] + bytes(512) + damaged[late + 512:]


for shape in SHAPES:
    for text in "printable", "utf8":
        layout, original = interview(shape, text, "mixed")
        for harm, damaged in spoiled(damage(original, "lf-to-crlf")):
            message = refusal(f"{shape}, {text}, {harm}", layout, damaged, "-t", "lf-to-crlf")
            # With restricted text it's quick to find where the file goes wrong.
            assert " at byte " in message or text != "printable", message

layout, original = interview("running", "utf8", "mixed")
message = refusal("transfer unknown", layout, damage(original, "lf-to-crlf")[:-1])
assert "  lf-to-crlf: no reading fits, and it would take too long to find how far" in message, message
