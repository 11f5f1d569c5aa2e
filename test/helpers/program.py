"""Runs the built program, $PROGRAM, on files that it writes in the working folder."""
import os
import re
import subprocess
import tempfile
import threading
import time
from dataclasses import dataclass
from pathlib import Path
from typing import BinaryIO


@dataclass
class Run:
    code: int
    out: BinaryIO
    err: BinaryIO
    repaired: bytes | None
    seconds: float
    peak_bytes: int
    command: list[str]  # This runs it again, until the next run changes the files.

    # A report can take a gigabyte, and Linux would count this script's peak memory as the next
    # run's. So it's only read if it's asked for.
    @property
    def report(self):
        return text_in(self.out)

    @property
    def message(self):
        return text_in(self.err)

    def doubts(self):
        """Returns the table's rows as `damaged at`, `repaired at`, `wrote` and a list of `could be`."""
        rows = []
        for line in self.report.partition("\n\n")[2].splitlines()[1:]:
            spot, repaired_at, wrote, others = re.match(r" *(\d+) +(\d+)  (\w+) +(\w+(?: or \w+)?)", line).groups()
            rows.append((int(spot), int(repaired_at), wrote, others.split(" or ")))
        return rows


def text_in(file):
    file.seek(0)
    return file.read().decode()


def run(layout, damaged, transfer, seconds_allowed, decisions=None, earlier=None):
    """Fails if the run takes too long, or changes the damaged file.

    The layout has a semicolon for each line break, and the transfer may be None. `decisions` is the
    text of that file, and `earlier` is a repair to replace.
    """
    repaired = Path("repaired")
    Path("layout").write_text(layout.replace(";", "\n"))
    Path("damaged").write_bytes(damaged)
    repaired.unlink(missing_ok=True)
    command = [os.environ["PROGRAM"], "layout", "damaged", "repaired"]
    if transfer:
        command += ["-t", transfer]
    if decisions is not None:
        Path("decisions").write_text(decisions)
        command += ["--decisions", "decisions"]
    if earlier is not None:
        repaired.write_bytes(earlier)
        command += ["--replace"]

    out, err = tempfile.TemporaryFile(dir="."), tempfile.TemporaryFile(dir=".")
    code, seconds, peak_bytes = measure(command, out, err, seconds_allowed)
    assert Path("damaged").read_bytes() == damaged
    saved = repaired.read_bytes() if repaired.exists() else None
    return Run(code, out, err, saved, seconds, peak_bytes, command)


def measure(command, out, err, seconds_allowed):
    """Returns the exit code, the seconds and the peak memory."""
    began = time.monotonic()
    child = subprocess.Popen(command, stdout=out, stderr=err)
    timer = threading.Timer(seconds_allowed, child.kill)
    timer.start()
    try:
        _, status, usage = os.wait4(child.pid, 0)
    finally:
        timer.cancel()
    seconds = time.monotonic() - began
    child.returncode = os.waitstatus_to_exitcode(status)
    assert seconds < seconds_allowed, f"still searching after {seconds_allowed} s"
    return child.returncode, seconds, usage.ru_maxrss * 1024
