#!/usr/bin/env python3
"""The built program, $PROGRAM, has to give up on a search that would fill the memory."""
import os
import subprocess
import time
from pathlib import Path

from helpers.interviews import times_last, turns
from helpers.transfers import damage

MOST_BYTES = 2_000_000_000  # For each 30 MB of a larger file.


def run(layout, damaged, options, seconds_allowed, earlier=None):
    """Returns the exit code, once it has checked how the run ended. `earlier` is a repair to replace."""
    Path("layout").write_text(layout.replace(";", "\n"))
    Path("damaged").write_bytes(damaged)
    Path("repaired").unlink(missing_ok=True)
    if earlier is not None:
        Path("repaired").write_bytes(earlier)
        options = [*options, "--replace"]
    command = [os.environ["PROGRAM"], "layout", "damaged", "repaired", *options]
    began = time.monotonic()
    with open("out", "wb") as out, open("err", "wb") as err:
        child = subprocess.Popen(command, stdout=out, stderr=err)
        while (ended := os.wait4(child.pid, os.WNOHANG))[0] == 0:
            if time.monotonic() - began > seconds_allowed:
                child.kill()
                raise AssertionError(f"still searching after {seconds_allowed} s")
            time.sleep(0.05)

    seconds, peak = time.monotonic() - began, ended[2].ru_maxrss * 1024
    code = child.returncode = os.waitstatus_to_exitcode(ended[1])
    message = Path("err").read_text()
    print(f"exit {code}, {seconds:.1f} s, {peak // 1_000_000} MB", flush=True)
    assert peak <= MOST_BYTES * max(len(damaged) / 30_000_000, 1), f"it took {peak} bytes"
    left = Path("repaired").read_bytes() if Path("repaired").exists() else None
    assert (left != earlier) == (code <= 1), message
    if code == 4:
        assert Path("out").read_bytes() == b"" and "no repair" not in message, message
        assert "\nunmangle: gave up while trying " in "\n" + message, message
        assert "more allowed values" in message and "--no-limit" in message, message
    return code


if __name__ == "__main__":
    # Each run takes about 20 s alone. The other scripts run beside it, and slow/runaways.py times it.
    layout, original = times_last(turns(10_000), "in 10, 13, 32..255")
    damaged = damage(original, "lf-to-crlf")
    for earlier in None, b"an earlier repair":
        code = run(layout, damaged, ["-t", "lf-to-crlf"], seconds_allowed=150, earlier=earlier)
        assert code == 4 and "trying lf-to-crlf," in Path("err").read_text()
