#!/usr/bin/env python3
"""Checks every reading of every spot that the built program, $PROGRAM, reports for long interviews.

The files are too long for the program to ask the plain search about a fit, so these are the fast
search's own answers.
"""
from helpers.bytewise_search import true_readings
from helpers.interviews import SHAPES, counted, interview, wide_records, worded
from helpers.program import run
from helpers.transfers import LABELS, TRANSFERS, damage, endings_of

# The fast search gives up on arithmetic that might overflow, even if it's never run.
ONLY_PLAIN = "; if 0 > 1 {; at 0x100000000 * 0x100000000 * 0x100000000 * 0x100000000; }"


def repair(layout, damaged, transfer):
    done = run(layout, damaged, transfer, seconds_allowed=60)
    assert done.code in (0, 1), done.message
    return done


def check_against_bytewise(transfer):
    layout, original = counted(wide_records(700))
    damaged = damage(original, transfer)
    assert len(damaged) > 1 << 16
    done = repair(layout, damaged, transfer)

    expected, rows = true_readings(damaged, transfer), done.doubts()
    found = {spot: {ending} for spot, ending in endings_of(done.repaired, transfer).items()}
    for spot, repaired_at, wrote, others in rows:
        assert found[spot] == {LABELS[wrote]} and wrote not in others
        assert done.repaired.startswith(LABELS[wrote], repaired_at)
        found[spot] |= {LABELS[other] for other in others}

    assert found == expected, f"{transfer}: wrong readings"
    counts = f"spots: {len(expected)} ({len(expected) - len(rows)} certain, {len(rows)} in doubt)"
    assert counts in done.report and done.code == min(len(rows), 1)
    print(f"a byte at a time, {transfer}: {counts}")


def check_against_plain(name, layout, original, transfer, is_named=True):
    damaged, option = damage(original, transfer), transfer if is_named else None
    fast, plain = (repair(layout + extra, damaged, option) for extra in ("", ONLY_PLAIN))
    answers = [(done.code, done.report, done.repaired) for done in (fast, plain)]
    assert answers[0] == answers[1], f"{name}, {transfer}: the searches differ"
    print(f"the plain search, {name}, {transfer}: {len(damaged)} bytes")


def main():
    for transfer in TRANSFERS:
        check_against_bytewise(transfer)
    for shape in SHAPES:
        printable = interview(shape, "printable", "mixed", 50_000)
        for transfer in "lf-to-crlf", "any-to-crlf":
            check_against_plain(f"{shape}, unnamed", *printable, transfer, is_named=False)
        # The plain search can take minutes on chunks of unrestricted text with mixed endings.
        endings = "mixed" if shape in ("plain", "before", "after") else "lf"
        check_against_plain(f"{shape}, UTF-8", *interview(shape, "utf8", endings, 3000), "any-to-cr")
        check_against_plain(f"{shape}, UTF-16", *interview(shape, "utf16", "lf", 3000), "crlf-to-lf")

    # These are long enough to need ceilings. The plain search takes a minute on 3,000 turns.
    for count in 800, 1200, 2000:
        for transfer in "lf-to-crlf", "crlf-to-lf":
            check_against_plain(f"{count} turns of words", *worded(count), transfer)


if __name__ == "__main__":
    main()
