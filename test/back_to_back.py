#!/usr/bin/env python3
"""Has the built program, $PROGRAM, repair texts that lie back to back, with their lengths ahead of them all."""
import random
import struct

from helpers.interviews import IN_ASCII, back_to_back_ends, back_to_back_lengths, mill_texts, u32
from helpers.program import run
from helpers.transfers import CRLF, LF, damage

# Alone, each takes well under a second. The other scripts run beside this one.
SECONDS_ALLOWED = 5


def short_lengths(texts):
    turn = f"from lengths {{; u8 length in 0..100; }}; bytes text length {IN_ASCII}"
    header = struct.pack("<H", len(texts)) + bytes(map(len, texts))
    return f"u16le n; table lengths n; repeat n {{; {turn}; }}", header + b"".join(texts)


def two(texts):
    layout = f"u32le a; u32le b; bytes text a {IN_ASCII}; bytes notes b {IN_ASCII}"
    return layout, u32(*map(len, texts)) + b"".join(texts)


def transcript_and_notes(count):
    return [b"".join(b"we lived by the mill " * (1 + i % 11) + LF for i in range(k)) for k in (count, count // 10)]


def brief_texts(count):
    """Many of these have 10 bytes, so a table of their lengths has spots. None has 13."""
    rng = random.Random(count)
    return [b"so\nno we lived by the mill\nand then it rained"[:rng.choice([2, 5, 10, 20, 30, 45])] for _ in range(count)]


def check(store, texts, transfer="lf-to-crlf"):
    """Every spot has to be certain, and right. Returns the report."""
    layout, original = store(texts)
    damaged = damage(original, transfer)
    done = run(layout, damaged, transfer, SECONDS_ALLOWED)
    print(f"{store.__name__}, {len(texts)} texts, {transfer}: {len(damaged)} bytes, {done.seconds:.2f} s")
    assert done.code == 0 and done.repaired == original, done.message or done.report[:200]
    return done.report


def all_changed(spots):
    return f"transfer: lf-to-crlf\nsuspect spots: {spots} ({spots} certain, 0 in doubt)\nspots changed: {spots}\n"


if __name__ == "__main__":
    assert check(back_to_back_lengths, mill_texts(5000)) == all_changed(4999)
    assert check(short_lengths, [b"so" + b"\nno" * (i % 3) for i in range(5120)]) == all_changed(5119)
    assert check(two, transcript_and_notes(100_000)) == all_changed(110_000)

    for store, texts in (
        (back_to_back_lengths, mill_texts(100_000)),
        (back_to_back_lengths, brief_texts(100_000)),
        (back_to_back_ends, mill_texts(5000)),
        (back_to_back_ends, mill_texts(100_000)),
        (short_lengths, brief_texts(60_000)),
        (two, transcript_and_notes(100_000)),
    ):
        for transfer in "lf-to-crlf", "crlf-to-lf":
            check(store, texts, transfer)
            check(store, [text.replace(LF, CRLF) for text in texts], transfer)
