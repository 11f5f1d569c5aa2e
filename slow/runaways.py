#!/usr/bin/env python3
"""Checks that $PROGRAM ends within about a minute and 2 GB, however its search runs away, and that
it only gives up on a search that needs more than 20 s or 1.5 GB.

usage: runaways.py [PATTERN]

Each case spends its time or its memory in another part of the search. Run it in an empty folder, on
a quiet machine with four cores. All of them take about fifteen minutes.
"""
import os
import random
import re
import struct
import subprocess
import sys
import time
from pathlib import Path

sys.path.insert(0, str(Path(__file__).resolve().parent.parent / "test"))
from back_to_back import end_offsets, lengths
from exact_readings import damage
from long_interviews import counted, turns as strict_turns
from runaway import run, times_last
from shaped_interviews import mill_texts, turns
from within_limit import lines as short_lines

SECONDS_ALLOWED = 75
SECONDS_PROMISED, BYTES_PROMISED = 20, 1_500_000_000
LARGEST = 30_000_000
TURN = "u32le start; u8 speaker in 1..4; u16le length; bytes text length"
PRINTABLE = "in 10, 13, 32..126"


def records(count):
    return [fixed + struct.pack("<H", len(text)) + text for fixed, text in turns(count, "utf-8", "mixed")]


def padded(count):
    file = bytearray(struct.pack("<I", count))
    for record in records(count):
        file += record
        file += bytes(-len(file) % 4)
    return f"u32le n; repeat n {{; {TURN}; bytes pad (4 - here % 4) % 4 in 0; }}", bytes(file)


def grouped(count):
    made = records(count)
    groups = [struct.pack("<H", 100) + b"".join(made[at:at + 100]) for at in range(0, count, 100)]
    layout = f"u32le n; repeat n {{; u16le k; repeat k {{; {TURN}; }}; }}"
    return layout, struct.pack("<I", len(groups)) + b"".join(groups)


def loose(count):
    layout = f"u32le n; repeat n {{; {TURN.replace('in 1..4', '')}; }}"
    return layout, struct.pack("<I", count) + b"".join(records(count))


def mixed_lengths(count):
    layout, parts = lengths([text.replace(b"\n", b"\r\n", 1) for text in mill_texts(count)])
    return layout, b"".join(parts)


def loose_end_offsets(count):
    layout, parts = end_offsets(mill_texts(count))
    return layout.replace(PRINTABLE, ""), b"".join(parts)


def damaged(layout, original):
    return layout, damage(original, "lf-to-crlf")


def runaways():
    """Yields a name, a transfer if it's named, and a function that makes a layout and a file."""
    for store in times_last, padded, grouped, loose:
        yield store.__name__, "lf-to-crlf", lambda: damaged(*store(10_000))
        yield f"largest {store.__name__}", None, lambda: damaged(*store(200_000))

    yield "mixed texts", "lf-to-crlf", lambda: damaged(*mixed_lengths(10_000))
    yield "forecasts", "lf-to-crlf", lambda: damaged(*loose_end_offsets(100_000))

    anywhere = "repeat {; u8 a; }"
    lines = b"and then\r\n" * (LARGEST // 10)
    yield "long walks", None, lambda: (f"{anywhere}; bytes rest until eof {PRINTABLE}; u8 z", lines)
    yield "long scans", None, lambda: (f"{anywhere}; bytes rest until 0 {PRINTABLE}", b"a" * LARGEST)
    yield "one run's ends", None, lambda: ("bytes x 45000000", b"\n" * LARGEST)
    yield "one run's hops", None, lambda: ("bytes x until eof", b"\n" * LARGEST)
    yield "one run's sizes", None, lambda: ("bytes x until 10; bytes y here", b"a\n" * 500_000)
    yield "two guesses", None, lambda: (
        "u8 n; repeat {; from a {; u8 x; }; from b {; u8 y; }; u8 z; }; table a n; u8 q; table b n;"
        "bytes rest until eof", lines[:2_000_000])
    yield "numbers", None, lambda: (
        "let s = 0; repeat {; u64le k; set s = (s + k) % 1000003; }; check s == 5", b"\n" * 100_000)

    names = [f"v{index}" for index in range(60)]
    wide = "".join(f"u8 {name}; " for name in names) + "repeat {; u8 k; bytes x k; }; check "
    yield "many names", None, lambda: (wide + " + ".join(names) + " == 7", b"ab\n" * 300_000)
    yield "noise", None, lambda: (
        "u32le n; repeat {; u16le k; bytes x k; }; check here % 7 == n % 7",
        random.Random(1).randbytes(LARGEST))


def finishers():
    """The same, for runs that have to finish. The last is too large for the fast search."""
    yield "slow loose", "lf-to-crlf", lambda: damaged(*loose(3000))
    yield "slow padded", None, lambda: damaged(*padded(5000))
    yield "slow times_last", None, lambda: damaged(*times_last(5000))
    yield "huge and strict", "lf-to-crlf", lambda: damaged(*counted(strict_turns(100_000) * 50))


def borderline():
    """The same, for runs near the limit, which may finish or give up."""
    for count in 5000, 7000, 10_000:
        yield f"{count} lines", "any-to-crlf", lambda: damaged(*short_lines(count))

    # Each reading of these has a run that covers most of the spots.
    for spots, places in (20_000, 5000), (300_000, 1500), (10_000_000, 300), (10_000_000, 3000):
        yield f"{places} places for {spots} spots", "cr-to-lf", lambda: (
            f"repeat {{; u8 a in 97; }}; bytes x {2 * spots + places * 10}; repeat {{; u8 b in 97; }}",
            b"a" * (places * 10) + b"b\n" * spots + b"a" * (places * 10))

    for count in 100_000, 200_000:
        texts = (b"we lived by the mill " * (1 + i % 11) for i in range(count))
        yield f"{count} turns with no spots", "lf-to-crlf", lambda: (
            f"u32le n; repeat n {{; u8 speaker in 1..4; bytes text until 0 {PRINTABLE}; }}",
            struct.pack("<I", count) + b"".join(b"\1" + text + b"\0" for text in texts))


def check_gave_up_fairly(name, options):
    """Runs the latest case with no limit, until it has taken more than a run is promised."""
    command = [os.environ["PROGRAM"], "layout", "damaged", "repaired", *options, "--no-limit"]
    began = time.monotonic()
    with subprocess.Popen(command, stdout=subprocess.DEVNULL, stderr=subprocess.DEVNULL) as child:
        while child.poll() is None:
            peak = re.search(r"VmHWM:\s*(\d+)", Path(f"/proc/{child.pid}/status").read_text())
            if time.monotonic() - began > SECONDS_PROMISED or peak and int(peak[1]) * 1024 > BYTES_PROMISED:
                return child.kill()
            time.sleep(0.05)
    raise AssertionError(f"{name}: gave up on a search that takes {time.monotonic() - began:.1f} s")


def decided_runaways():
    """Yields a name, a transfer, a layout, a file and a decision. With no decision, these take seconds."""
    anywhere = "repeat {; u8 a; }; bytes x 100000; repeat {; u8 b; }"
    yield "decided walks", "cr-to-lf", anywhere, b"and then\n" * 45_000, "x LF"
    yield "decided pairs", "every-cr-to-crlf", anywhere, b"and then\r\n\n" * 40_000, "x CRLF"
    yield "decided hops", "cr-to-lf", "bytes x 30000000", b"a\n" * (LARGEST // 2), "1 CR"


def main(pattern=""):
    for name, transfer, layout, file, decision in decided_runaways():
        if re.search(pattern, name):
            print(f"{name}: ", end="")
            Path("decisions").write_text(decision)
            options = ["-t", transfer]
            assert run(layout, file, options, SECONDS_ALLOWED) <= 1, name
            assert run(layout, file, [*options, "--decisions", "decisions"], SECONDS_ALLOWED) == 4, name
            check_gave_up_fairly(name, [*options, "--decisions", "decisions"])

    for cases, codes in (runaways(), {4}), (borderline(), {0, 1, 4}), (finishers(), {0, 1}):
        for name, transfer, make in cases:
            if re.search(pattern, name):
                print(f"{name}: ", end="")
                options = ["-t", transfer] if transfer else []
                code = run(*make(), options, SECONDS_ALLOWED)
                assert code in codes, name
                if code == 4:
                    check_gave_up_fairly(name, options)


if __name__ == "__main__":
    main(*sys.argv[1:])
