#!/usr/bin/env python3
"""Checks every reading of every spot that the built program, $PROGRAM, reports for long interviews.

The files are too long for the program to ask the plain search about a fit, so these are the fast
search's own answers.
"""
import os
import re
import subprocess
from collections import defaultdict
from pathlib import Path

from helpers.interviews import SHAPES, counted, interview, wide_records, worded
from helpers.transfers import CR, CRLF, LABELS, LF, TRANSFERS, damage

TEXT_BYTES = {10, 13, *range(32, 127)}

# The fast search gives up on arithmetic that might overflow, even if it's never run.
ONLY_PLAIN = "; if 0 > 1 {; at 0x100000000 * 0x100000000 * 0x100000000 * 0x100000000; }"


def repair(layout, damaged, transfer):
    """Returns the exit code, the report and the repaired file."""
    Path("layout").write_text(layout.replace(";", "\n"))
    Path("damaged").write_bytes(damaged)
    Path("repaired").unlink(missing_ok=True)
    command = [os.environ["PROGRAM"], "layout", "damaged", "repaired"]
    command += ["-t", transfer] if transfer else []
    run = subprocess.run(command, capture_output=True, timeout=60)
    assert run.returncode in (0, 1), run.stderr
    return run.returncode, run.stdout.decode(), Path("repaired").read_bytes()


def read_byte(state, byte):
    """Reads one more byte of `counted`'s format. Returns none if the file can't fit."""
    field, done, value, turns_left, bytes_left = state
    bytes_left -= 1
    if field == "text":
        if byte not in TEXT_BYTES:
            return None
        return ("text" if value > 1 else "start"), 0, value - 1, turns_left, bytes_left
    if field == "speaker":
        return ("length", 0, 0, turns_left - 1, bytes_left) if 1 <= byte <= 4 else None

    value += 0 if field == "start" else byte << (8 * done)
    if done < 3:
        return field, done + 1, value, turns_left, bytes_left
    return {
        "count": ("total", 0, 0, value, bytes_left),
        "total": ("start", 0, 0, turns_left, bytes_left + value),
        "start": ("speaker", 0, 0, turns_left, bytes_left),
        "length": ("text" if value else "start", 0, value, turns_left, bytes_left),
    }[field]


def moves(damaged, at, state, after_cr, transfer):
    """Yields what the original may have had at an offset, and where that leads."""
    sources, target = TRANSFERS[transfer]
    pieces = [(source, len(target)) for source in sources if damaged.startswith(target, at)]
    if damaged[at:at + 1] not in sources:
        pieces.append((damaged[at:at + 1], 1))
    for piece, width in pieces:
        if after_cr and piece == LF and CRLF in sources:
            continue
        later = state
        for byte in piece:
            later = later and read_byte(later, byte)
        if later:
            yield piece, (at + width, later, piece == CR)


def true_readings(damaged, transfer, decided={}):
    """Returns each spot's readings by its offset. This takes a byte at a time, with no shortcuts.

    `decided` has the readings that some spots are known to have had.
    """
    reached, steps = defaultdict(set), []
    reached[0].add((0, ("count", 0, 0, 0, 0), False))
    for at in range(len(damaged)):
        for place in reached.pop(at, ()):
            for piece, later in moves(damaged, *place, transfer):
                if decided.get(at, piece) != piece:
                    continue
                reached[later[0]].add(later)
                steps.append((place, piece, later))

    fitting = {place for place in reached[len(damaged)] if place[1] == ("start", 0, 0, 0, 0)}
    readings = defaultdict(set)
    for place, piece, later in reversed(steps):
        if later in fitting:
            fitting.add(place)
            if piece in TRANSFERS[transfer][0]:
                readings[place[0]].add(piece)
    return readings


def check_against_bytewise(transfer):
    layout, original = counted(wide_records(700))
    damaged = damage(original, transfer)
    assert len(damaged) > 1 << 16
    code, report, repaired = repair(layout, damaged, transfer)

    expected = true_readings(damaged, transfer)
    written = re.findall(b"|".join(TRANSFERS[transfer][0]), repaired)
    found = {spot: {ending} for spot, ending in zip(sorted(expected), written, strict=True)}
    rows = re.findall(r"^ *(\d+) +(\d+)  (\w+) +(\w+)(?: or (\w+))?", report, re.MULTILINE)
    for spot, repaired_at, wrote, *others in rows:
        assert found[int(spot)] == {LABELS[wrote]} and wrote not in others
        assert repaired.startswith(LABELS[wrote], int(repaired_at))
        found[int(spot)] |= {LABELS[other] for other in others if other}

    assert found == expected, f"{transfer}: wrong readings"
    counts = f"spots: {len(expected)} ({len(expected) - len(rows)} certain, {len(rows)} in doubt)"
    assert counts in report and code == min(len(rows), 1)
    print(f"a byte at a time, {transfer}: {counts}")


def check_against_plain(name, layout, original, transfer, is_named=True):
    damaged, option = damage(original, transfer), transfer if is_named else None
    fast, plain = (repair(layout + extra, damaged, option) for extra in ("", ONLY_PLAIN))
    assert fast == plain, f"{name}, {transfer}: the searches differ"
    print(f"the plain search, {name}, {transfer}: {len(damaged)} bytes")


def main():
    for transfer in TRANSFERS:
        check_against_bytewise(transfer)
    for shape in SHAPES:
        printable = interview(shape, "printable", "mixed", 50_000)
        for transfer in "lf-to-crlf", "any-to-crlf":
            check_against_plain(f"{shape}, unnamed", *printable, transfer, is_named=False)
        # The plain search can take minutes on chunks of unrestricted text with mixed endings.
        endings = "mixed" if shape in ("plain", "before", "after") else "lf"
        check_against_plain(f"{shape}, UTF-8", *interview(shape, "utf8", endings, 3000), "any-to-cr")
        check_against_plain(f"{shape}, UTF-16", *interview(shape, "utf16", "lf", 3000), "crlf-to-lf")

    # These are long enough to need ceilings. The plain search takes a minute on 3,000 turns.
    for count in 800, 1200, 2000:
        for transfer in "lf-to-crlf", "crlf-to-lf":
            check_against_plain(f"{count} turns of words", *worded(count), transfer)


if __name__ == "__main__":
    main()
