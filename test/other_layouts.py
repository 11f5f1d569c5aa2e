#!/usr/bin/env python3
"""Has the built program, $PROGRAM, repair long interviews that are stored in less usual ways."""
import re
import struct
import time
from itertools import accumulate

from exact_readings import TRANSFERS, damage, repair
from shaped_interviews import TEXTS, turns

PRINTABLE = TEXTS["printable"][1]
FIELDS = "u32le start; u8 speaker in 1..4"


def u32(*numbers):
    return struct.pack(f"<{len(numbers)}I", *numbers)


def times_last(made, allowed):
    entry = "from times {; u32le start; }"
    turn = f"u8 speaker in 1..4; u16le length; bytes text length {allowed}"
    records = [fixed[4:] + struct.pack("<H", len(text)) + text for fixed, text in made]
    return (
        f"u32le count; repeat count {{; {entry}; {turn}; }}; table times 4 * count",
        [u32(len(made)), *records, *(fixed[:4] for fixed, _ in made)],
    )


def lengths_last(made, allowed):
    turn = f"from lengths {{; u32le length; }}; {FIELDS}; bytes text length {allowed}"
    return (
        f"u32le count; repeat count {{; {turn}; }}; table lengths 4 * count",
        [u32(len(made)), *map(b"".join, made), u32(*(len(text) for _, text in made))],
    )


def records_of(made):
    return [fixed + struct.pack("<H", len(text)) + text for fixed, text in made]


def turn_of(allowed):
    return f"{FIELDS}; u16le length; bytes text length {allowed}"


def count_last(made, allowed):
    return (
        f"let k = 0; repeat {{; {turn_of(allowed)}; set k = k + 1; }}; u32le count; check k == count",
        [*records_of(made), u32(len(made))],
    )


def lengths_first(made, allowed):
    turn = f"from lengths {{; u32le length; }}; {FIELDS}; bytes text length {allowed}"
    return (
        f"u32le count; table lengths 4 * count; repeat count {{; {turn}; }}",
        [u32(len(made), *(len(text) for _, text in made)), *map(b"".join, made)],
    )


def end_mark(made, allowed):
    return f'repeat {{; {turn_of(allowed)}; }}; magic "END"', [*records_of(made), b"END"]


def even_sizes(made, allowed):
    return (
        f"u32le count; repeat count {{; {turn_of(allowed)}; bytes pad length % 2 in 0; }}",
        [u32(len(made)), *(record + bytes((len(record) - 7) % 2) for record in records_of(made))],
    )


def summed_lengths(made, allowed):
    turn = f"{turn_of(allowed)}; set sum = sum + length"
    return (
        f"u32le count; u32le all; let sum = 0; repeat count {{; {turn}; }}; check sum == all",
        [u32(len(made), sum(len(text) for _, text in made)), *records_of(made)],
    )


def linked(made, allowed):
    records = records_of(made)
    ends = list(accumulate((4 + len(record) for record in records), initial=4))[1:]
    return (
        f"u32le count; repeat count {{; u32le next; {turn_of(allowed)}; at next; }}",
        [u32(len(made)), *(u32(end) + record for end, record in zip(ends, records))],
    )


def check(store, count, allowed, transfer="lf-to-crlf"):
    """`repair` fails if it takes a minute, where these should take seconds at most."""
    layout, parts = store(turns(count, "utf-8", "mixed"), allowed)
    original = b"".join(parts)
    damaged = damage(original, transfer)
    name = f"{store.__name__}, {count} turns, {'printable' if allowed else 'any'} text, {transfer}"
    began = time.monotonic()
    _, report, repaired = repair(layout, damaged, transfer)
    print(f"{name}: {time.monotonic() - began:.2f} s")
    assert damage(repaired, transfer) == damaged

    # Wherever the repair differs from the truth, it has to have said that it wasn't sure.
    sources, target = TRANSFERS[transfer]
    doubts = set(map(int, re.findall(r"^ *(\d+) ", report, re.MULTILINE)))
    was, now = (re.findall(b"|".join(sources), file) for file in (original, repaired))
    for spot, true, written in zip(re.finditer(target, damaged), was, now, strict=True):
        assert true == written or spot.start() in doubts, f"{name}: wrong at {spot.start()}"


for store in count_last, lengths_first, end_mark, even_sizes, summed_lengths, linked:
    for allowed in PRINTABLE, "":
        check(store, 10_000, allowed, "crlf-to-lf")
        check(store, 100_000, allowed)

# README.md says why these two can't be much longer.
for count in 1000, 3000:
    check(times_last, count, PRINTABLE)
check(lengths_last, 10_000, "")
check(lengths_last, 100_000, PRINTABLE)
