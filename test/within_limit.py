#!/usr/bin/env python3
"""The built program, $PROGRAM, mustn't give up on a heavy search that's within its limit."""
from helpers.checks import run_within_limit
from helpers.interviews import ended_by_lf, mill_texts
from helpers.transfers import damage

# Alone, these take about 7 and 15 s.
for count, transfer, doubts in (4000, None, 7998), (6000, "any-to-crlf", 11999):
    layout, original = ended_by_lf(mill_texts(count))
    done = run_within_limit(layout, damage(original, "any-to-crlf"), transfer, seconds_allowed=150)
    assert done.code == 1 and f"(1 certain, {doubts} in doubt)" in done.report
