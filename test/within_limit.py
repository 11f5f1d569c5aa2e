#!/usr/bin/env python3
"""The built program, $PROGRAM, mustn't give up on a heavy search that's within its limit."""
import struct
from pathlib import Path

from exact_readings import damage
from runaway import run
from shaped_interviews import mill_texts


def lines(count):
    body = b"".join(text + b"\n" for text in mill_texts(count))
    layout = "u32le total; size total; repeat {; bytes text until 10 in 13, 32..126; }"
    return layout, struct.pack("<I", 4 + len(body)) + body


if __name__ == "__main__":
    # Alone, these take about 7 and 15 s.
    for count, options, doubts in (4000, [], 7998), (6000, ["-t", "any-to-crlf"], 11999):
        layout, original = lines(count)
        assert run(layout, damage(original, "any-to-crlf"), options, seconds_allowed=150) == 1
        assert f"(1 certain, {doubts} in doubt)" in Path("out").read_text()
