#!/usr/bin/env python3
"""Has the built program, $PROGRAM, repair long interviews that are stored in less usual ways."""
from itertools import accumulate

from helpers.checks import check_true_or_in_doubt
from helpers.interviews import FIELDS, IN_UTF8, records_of, times_last, turn_layout, turns, u32
from helpers.program import run
from helpers.transfers import damage


def lengths_last(made, allowed):
    turn = f"from lengths {{; u32le length; }}; {FIELDS}; bytes text length {allowed}"
    return (
        f"u32le count; repeat count {{; {turn}; }}; table lengths 4 * count",
        b"".join([u32(len(made)), *map(b"".join, made), u32(*(len(text) for _, text in made))]),
    )


def count_last(made, allowed):
    return (
        f"let k = 0; repeat {{; {turn_layout(allowed)}; set k = k + 1; }}; u32le count; check k == count",
        b"".join([*records_of(made), u32(len(made))]),
    )


def lengths_first(made, allowed):
    turn = f"from lengths {{; u32le length; }}; {FIELDS}; bytes text length {allowed}"
    return (
        f"u32le count; table lengths 4 * count; repeat count {{; {turn}; }}",
        b"".join([u32(len(made), *(len(text) for _, text in made)), *map(b"".join, made)]),
    )


def end_mark(made, allowed):
    return f'repeat {{; {turn_layout(allowed)}; }}; magic "END"', b"".join([*records_of(made), b"END"])


def even_sizes(made, allowed):
    return (
        f"u32le count; repeat count {{; {turn_layout(allowed)}; bytes pad length % 2 in 0; }}",
        b"".join([u32(len(made)), *(record + bytes((len(record) - 7) % 2) for record in records_of(made))]),
    )


def summed_lengths(made, allowed):
    turn = f"{turn_layout(allowed)}; set sum = sum + length"
    return (
        f"u32le count; u32le all; let sum = 0; repeat count {{; {turn}; }}; check sum == all",
        b"".join([u32(len(made), sum(len(text) for _, text in made)), *records_of(made)]),
    )


def linked(made, allowed):
    records = records_of(made)
    ends = list(accumulate((4 + len(record) for record in records), initial=4))[1:]
    return (
        f"u32le count; repeat count {{; u32le next; {turn_layout(allowed)}; at next; }}",
        b"".join([u32(len(made)), *(u32(end) + record for end, record in zip(ends, records))]),
    )


def check(store, count, allowed, transfer="lf-to-crlf"):
    layout, original = store(turns(count), allowed)
    name = f"{store.__name__}, {count} turns, {'printable' if allowed else 'any'} text, {transfer}"
    # Alone, each takes seconds at most.
    done = run(layout, damage(original, transfer), transfer, seconds_allowed=60)
    print(f"{name}: {done.seconds:.2f} s")
    check_true_or_in_doubt(name, done, original, transfer)


for store in count_last, lengths_first, end_mark, even_sizes, summed_lengths, linked:
    for allowed in IN_UTF8, "":
        check(store, 10_000, allowed, "crlf-to-lf")
        check(store, 100_000, allowed)

# README.md says why these two can't be much longer.
for count in 1000, 3000:
    check(times_last, count, IN_UTF8)
check(lengths_last, 10_000, "")
check(lengths_last, 100_000, IN_UTF8)
