#!/usr/bin/env python3
"""Checks that $PROGRAM ends within about a minute and 2 GB, however its search runs away, and that
it only gives up on a search that needs more than 20 s or 1.5 GB.

usage: runaways.py [PATTERN]

Each case spends its time or its memory in another part of the search. Run it in an empty folder, on
a quiet machine with four cores. All of them take about fifteen minutes.
"""
import random
import re
import struct
import subprocess
import sys
import time
from pathlib import Path

sys.path.insert(0, str(Path(__file__).resolve().parent.parent / "test"))
from helpers.checks import run_within_limit
from helpers.interviews import (
    IN_ASCII, back_to_back_ends, back_to_back_lengths, counted, ended_by_lf, mill_texts, records_of, times_last,
    turn_layout, turns, u32, wide_records,
)
from helpers.transfers import damage

SECONDS_ALLOWED = 75
SECONDS_PROMISED, BYTES_PROMISED = 20, 1_500_000_000
LARGEST = 30_000_000
TURN = turn_layout(allowed="")


def late_times(count):
    return times_last(turns(count), "in 10, 13, 32..255")


def padded(count):
    file = bytearray(u32(count))
    for record in records_of(turns(count)):
        file += record
        file += bytes(-len(file) % 4)
    return f"u32le n; repeat n {{; {TURN}; bytes pad (4 - here % 4) % 4 in 0; }}", bytes(file)


def grouped(count):
    made = records_of(turns(count))
    groups = [struct.pack("<H", 100) + b"".join(made[at:at + 100]) for at in range(0, count, 100)]
    layout = f"u32le n; repeat n {{; u16le k; repeat k {{; {TURN}; }}; }}"
    return layout, u32(len(groups)) + b"".join(groups)


def loose(count):
    layout = f"u32le n; repeat n {{; {TURN.replace('in 1..4', '')}; }}"
    return layout, u32(count) + b"".join(records_of(turns(count)))


def mixed_lengths(count):
    return back_to_back_lengths([text.replace(b"\n", b"\r\n", 1) for text in mill_texts(count)])


def damaged(layout, original):
    return layout, damage(original, "lf-to-crlf")


def runaways():
    """Yields a name, a transfer if it's named, and a function that makes a layout and a file."""
    for store in late_times, padded, grouped, loose:
        yield store.__name__, "lf-to-crlf", lambda: damaged(*store(10_000))
        yield f"largest {store.__name__}", None, lambda: damaged(*store(200_000))

    yield "mixed texts", "lf-to-crlf", lambda: damaged(*mixed_lengths(10_000))
    yield "forecasts", "lf-to-crlf", lambda: damaged(*back_to_back_ends(mill_texts(100_000), allowed=""))

    anywhere = "repeat {; u8 a; }"
    lines = b"and then\r\n" * (LARGEST // 10)
    yield "long walks", None, lambda: (f"{anywhere}; bytes rest until eof {IN_ASCII}; u8 z", lines)
    yield "long scans", None, lambda: (f"{anywhere}; bytes rest until 0 {IN_ASCII}", b"a" * LARGEST)
    yield "one run's ends", None, lambda: ("bytes x 45000000", b"\n" * LARGEST)
    yield "one run's hops", None, lambda: ("bytes x until eof", b"\n" * LARGEST)
    yield "one run's sizes", None, lambda: ("bytes x until 10; bytes y here", b"a\n" * 500_000)
    yield "two guesses", None, lambda: (
        "u8 n; repeat {; from a {; u8 x; }; from b {; u8 y; }; u8 z; }; table a n; u8 q; table b n;"
        "bytes rest until eof", lines[:2_000_000])
    yield "numbers", None, lambda: (
        "let s = 0; repeat {; u64le k; set s = (s + k) % 1000003; }; check s == 5", b"\n" * 100_000)

    names = [f"v{index}" for index in range(60)]
    wide = "".join(f"u8 {name}; " for name in names) + "repeat {; u8 k; bytes x k; }; check "
    yield "many names", None, lambda: (wide + " + ".join(names) + " == 7", b"ab\n" * 300_000)
    yield "noise", None, lambda: (
        "u32le n; repeat {; u16le k; bytes x k; }; check here % 7 == n % 7",
        random.Random(1).randbytes(LARGEST))


def finishers():
    """The same, for runs that have to finish. The last is too large for the fast search."""
    yield "slow loose", "lf-to-crlf", lambda: damaged(*loose(3000))
    yield "slow padded", None, lambda: damaged(*padded(5000))
    yield "slow late_times", None, lambda: damaged(*late_times(5000))
    yield "huge and strict", "lf-to-crlf", lambda: damaged(*counted(wide_records(100_000) * 50))


def borderline():
    """The same, for runs near the limit, which may finish or give up."""
    for count in 5000, 7000, 10_000:
        yield f"{count} lines", "any-to-crlf", lambda: damaged(*ended_by_lf(mill_texts(count)))

    # Each reading of these has a run that covers most of the spots.
    for spots, places in (20_000, 5000), (300_000, 1500), (10_000_000, 300), (10_000_000, 3000):
        yield f"{places} places for {spots} spots", "cr-to-lf", lambda: (
            f"repeat {{; u8 a in 97; }}; bytes x {2 * spots + places * 10}; repeat {{; u8 b in 97; }}",
            b"a" * (places * 10) + b"b\n" * spots + b"a" * (places * 10))

    for count in 100_000, 200_000:
        texts = (b"we lived by the mill " * (1 + i % 11) for i in range(count))
        yield f"{count} turns with no spots", "lf-to-crlf", lambda: (
            f"u32le n; repeat n {{; u8 speaker in 1..4; bytes text until 0 {IN_ASCII}; }}",
            u32(count) + b"".join(b"\1" + text + b"\0" for text in texts))


def check_gave_up_fairly(name, done):
    """Repeats the latest run with no limit, until it has taken more than a run is promised."""
    command = [*done.command, "--no-limit"]
    began = time.monotonic()
    with subprocess.Popen(command, stdout=subprocess.DEVNULL, stderr=subprocess.DEVNULL) as child:
        while child.poll() is None:
            peak = re.search(r"VmHWM:\s*(\d+)", Path(f"/proc/{child.pid}/status").read_text())
            if time.monotonic() - began > SECONDS_PROMISED or peak and int(peak[1]) * 1024 > BYTES_PROMISED:
                return child.kill()
            time.sleep(0.05)
    raise AssertionError(f"{name}: gave up on a search that takes {time.monotonic() - began:.1f} s")


def decided_runaways():
    """Yields a name, a transfer, a layout, a file and a decision. With no decision, these take seconds."""
    anywhere = "repeat {; u8 a; }; bytes x 100000; repeat {; u8 b; }"
    yield "decided walks", "cr-to-lf", anywhere, b"and then\n" * 45_000, "x LF"
    yield "decided pairs", "every-cr-to-crlf", anywhere, b"and then\r\n\n" * 40_000, "x CRLF"
    yield "decided hops", "cr-to-lf", "bytes x 30000000", b"a\n" * (LARGEST // 2), "1 CR"


def main(pattern=""):
    for name, transfer, layout, file, decision in decided_runaways():
        if re.search(pattern, name):
            print(f"{name}: ", end="")
            assert run_within_limit(layout, file, transfer, SECONDS_ALLOWED).code in (0, 1), name
            done = run_within_limit(layout, file, transfer, SECONDS_ALLOWED, decisions=decision)
            assert done.code == 4, name
            check_gave_up_fairly(name, done)

    for cases, codes in (runaways(), {4}), (borderline(), {0, 1, 4}), (finishers(), {0, 1}):
        for name, transfer, make in cases:
            if re.search(pattern, name):
                print(f"{name}: ", end="")
                done = run_within_limit(*make(), transfer, SECONDS_ALLOWED)
                assert done.code in codes, name
                if done.code == 4:
                    check_gave_up_fairly(name, done)


if __name__ == "__main__":
    main(*sys.argv[1:])
