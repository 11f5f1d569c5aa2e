#!/usr/bin/env python3
"""Times programs on long interviews in each of the usual shapes, and compares all that they write.

usage: time_interviews.py [FOLDER PATTERN PROGRAM...]

The interviews are made in FOLDER, unless they're already there. PATTERN is a regular expression
that picks cases by name, such as 'plain-utf16-.*-named'. With no arguments it times $PROGRAM on
every case, in the working folder, and needs 2 GB there. $SECONDS_ALLOWED limits each run, and a
quick one is repeated $ROUNDS times.
"""
import hashlib
import os
import re
import subprocess
import sys
import tempfile
import time
from itertools import product
from pathlib import Path

sys.path.insert(0, str(Path(__file__).resolve().parent.parent / "test"))
from helpers.interviews import ENDINGS, SHAPES, TEXTS, interview
from helpers.transfers import damage

TIMED_TRANSFERS = ["lf-to-crlf", "crlf-to-lf", "any-to-crlf"]


def cases():
    yield from product(SHAPES, TEXTS, ENDINGS, TIMED_TRANSFERS, ["named", "unnamed"])
    yield from product(["zero"], ["printable", "utf8"], ["mixed"], TIMED_TRANSFERS, ["named", "unnamed"])


def run(program, arguments):
    """Returns the seconds and the kilobytes that a run took, and a digest of what it wrote."""
    with tempfile.TemporaryDirectory() as folder, open(f"{folder}/report", "w+b") as report:
        repaired = Path(folder, "repaired")
        limit = os.environ.get("SECONDS_ALLOWED", "60")
        command = ["timeout", limit, "time", "-q", "-f", "%M", program, *arguments, repaired]
        began = time.perf_counter()
        done = subprocess.run(command, stdout=report, stderr=subprocess.PIPE)
        seconds = time.perf_counter() - began
        if done.returncode == 124:
            return seconds, 0, "gave up"
        report.seek(0)
        written = report.read() + (repaired.read_bytes() if repaired.exists() else b"")
        digest = hashlib.sha1(written).hexdigest()[:6]
        return seconds, int(done.stderr.split()[-1]), f"exit {done.returncode} {digest}"


def best_runs(programs, arguments):
    """Runs the programs in turn, so that they all meet the same noise, and describes each one's best."""
    runs = [[run(program, arguments)] for program in programs]
    for _ in range(int(os.environ.get("ROUNDS", "9")) - 1):
        for program, its_runs in zip(programs, runs):
            if its_runs[0][0] < 0.25:
                its_runs.append(run(program, arguments))
    return [f"{seconds * 1000:6.0f} ms {kilobytes // 1024:5} MB {ending}"
            for seconds, kilobytes, ending in map(min, runs)]


def main(folder, pattern, *programs):
    for shape, text, endings, transfer, naming in cases():
        name = f"{shape}-{text}-{endings}-{transfer}"
        if not re.search(pattern, f"{name}-{naming}"):
            continue
        layout, damaged = Path(folder, f"{shape}-{text}.layout"), Path(folder, name)
        if not damaged.exists():
            source, original = interview(shape, text, endings)
            layout.write_text(source.replace("; ", "\n") + "\n")
            damaged.write_bytes(damage(original, transfer))
        options = ["-t", transfer] if naming == "named" else []
        results = best_runs(programs, [*options, layout, damaged])
        print(f"{name + '-' + naming:44}", *results, sep=" | ", flush=True)


if __name__ == "__main__":
    main(*(sys.argv[1:] or [".", "", os.environ["PROGRAM"]]))
