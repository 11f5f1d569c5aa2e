#!/usr/bin/env python3
"""The built program, $PROGRAM, mustn't give up on a heavy search that's within its limit."""
from pathlib import Path

from helpers.interviews import ended_by_lf, mill_texts
from helpers.transfers import damage
from runaway import run

if __name__ == "__main__":
    # Alone, these take about 7 and 15 s.
    for count, options, doubts in (4000, [], 7998), (6000, ["-t", "any-to-crlf"], 11999):
        layout, original = ended_by_lf(mill_texts(count))
        assert run(layout, damage(original, "any-to-crlf"), options, seconds_allowed=150) == 1
        assert f"(1 certain, {doubts} in doubt)" in Path("out").read_text()
