#!/usr/bin/env python3
"""Has the built program, $PROGRAM, apply decisions to long interviews, exactly and in good time."""
import random

from helpers.bytewise_search import true_readings
from helpers.interviews import SHAPES, counted, interview, wide_records
from helpers.layout_reader import check_fits
from helpers.program import run
from helpers.transfers import CR, CRLF, LABELS, LF, TRANSFERS, damage, endings_of

# Alone, a repair takes half a second and a clash two. The other scripts run beside this one.
SECONDS_ALLOWED = 20
NAMES = {ending: label for label, ending in LABELS.items()}


def decide(layout, damaged, transfer, decisions):
    """`decisions` has an offset or a name, and an ending, for each line."""
    text = "".join(f"{what} {NAMES[ending]}\n" for what, ending in decisions)
    done = run(layout, damaged, transfer, SECONDS_ALLOWED, decisions=text)
    print(f"{len(damaged)} bytes, {len(decisions)} decisions, {transfer}: exit {done.code}, {done.seconds:.2f} s")
    return done


def readings_in(done, transfer):
    """Returns each spot's readings, as the report and the repair have them."""
    assert done.message == "", done.message
    written = endings_of(done.repaired, transfer)
    readings = {spot: {ending} for spot, ending in written.items()}
    rows = done.doubts()
    for spot, _, _, others in rows:
        readings[spot] |= {LABELS[other] for other in others}
    assert done.code == min(len(rows), 1)
    return readings


def check_clash(done, line):
    assert (done.code, done.report) == (3, "") and done.repaired is None
    assert f"line {line} of the decisions" in done.message, done.message


def check_against_bytewise(transfer):
    layout, original = counted(wide_records(700))
    damaged = damage(original, transfer)
    truth = endings_of(original, transfer)
    decided = dict(random.Random(1).sample(sorted(truth.items()), len(truth) // 3))
    done = decide(layout, damaged, transfer, decided.items())

    before, after = true_readings(damaged, transfer), true_readings(damaged, transfer, decided)
    assert readings_in(done, transfer) == after, f"{transfer}: wrong readings"
    certain, sure = (sum(len(it) == 1 for it in readings.values()) for readings in (before, after))
    assert f"({certain} certain, {sure - certain} settled, {len(truth) - sure} in doubt)" in done.report


def check_spots(layout, original, transfer, is_named):
    damaged, option = damage(original, transfer), transfer if is_named else None
    truth = endings_of(original, transfer)
    decisions = random.Random(2).sample(sorted(truth.items()), min(len(truth), 100_000))
    done = decide(layout, damaged, option, decisions)
    readings = readings_in(done, transfer)
    assert all(readings[spot] == {ending} for spot, ending in decisions)
    assert all(ending in readings[spot] for spot, ending in truth.items())
    check_fits(layout, done.repaired)

    # Only a search can refuse this line, and each line above it needs one to accept it.
    decisions.insert(len(decisions) - 7, ("text", CR))
    check_clash(decide(layout, damaged, option, decisions), len(decisions) - 7)


def check_field(ending, transfer):
    """The start times are all 0, so the decision leaves no doubts."""
    layout, original = counted([bytes(4) + record[4:] for record in wide_records(100_000, [ending.decode()])])
    done = decide(layout, damage(original, transfer), transfer, [("text", ending)])
    assert done.code == 0 and done.repaired == original, done.report[:200]


def main():
    for transfer in TRANSFERS:
        check_against_bytewise(transfer)
    for ending, transfer in (LF, "any-to-crlf"), (CR, "any-to-cr"), (CRLF, "crlf-to-lf"), (CRLF, "cr-to-lf"):
        check_field(ending, transfer)
    for index, shape in enumerate([*SHAPES, "zero"]):
        transfer = ["lf-to-crlf", "crlf-to-lf", "any-to-crlf"][index % 3]
        check_spots(*interview(shape, "utf8", "mixed"), transfer, is_named=index % 2 == 0)


if __name__ == "__main__":
    main()
