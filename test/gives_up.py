#!/usr/bin/env python3
"""The built program, $PROGRAM, has to give up on a search that would fill the memory."""
from helpers.checks import run_within_limit
from helpers.interviews import times_last, turns
from helpers.transfers import damage

# Each run takes about 20 s alone. The other scripts run beside it, and slow/runaways.py times it.
layout, original = times_last(turns(10_000), "in 10, 13, 32..255")
damaged = damage(original, "lf-to-crlf")
for earlier in None, b"an earlier repair":
    done = run_within_limit(layout, damaged, "lf-to-crlf", seconds_allowed=150, earlier=earlier)
    assert done.code == 4 and "trying lf-to-crlf," in done.message
