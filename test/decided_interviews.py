#!/usr/bin/env python3
"""Has the built program, $PROGRAM, apply decisions to long interviews, exactly and in good time."""
import os
import random
import re
import subprocess
import time
from pathlib import Path

from exact_readings import true_readings
from helpers.interviews import SHAPES, counted, interview, wide_records
from helpers.layout_reader import check_fits
from helpers.transfers import CR, CRLF, LABELS, LF, TRANSFERS, damage, endings_of

# Alone, a repair takes half a second and a clash two. The other scripts run beside this one.
SECONDS_ALLOWED = 20
NAMES = {ending: label for label, ending in LABELS.items()}


def run(layout, damaged, transfer, decisions):
    """`decisions` has an offset or a name, and an ending, for each line."""
    Path("layout").write_text(layout.replace(";", "\n"))
    Path("damaged").write_bytes(damaged)
    Path("decisions").write_text("".join(f"{what} {NAMES[ending]}\n" for what, ending in decisions))
    Path("repaired").unlink(missing_ok=True)
    command = [os.environ["PROGRAM"], "layout", "damaged", "repaired", "--decisions", "decisions"]
    began = time.monotonic()
    done = subprocess.run(command + (["-t", transfer] if transfer else []),
                          capture_output=True, text=True, timeout=SECONDS_ALLOWED)
    print(f"{len(damaged)} bytes, {len(decisions)} decisions, {transfer}: "
          f"exit {done.returncode}, {time.monotonic() - began:.2f} s")
    return done


def readings_in(done, transfer):
    """Returns each spot's readings, as the report and the repair have them."""
    assert done.stderr == "", done.stderr
    written = endings_of(Path("repaired").read_bytes(), transfer)
    readings = {spot: {ending} for spot, ending in written.items()}
    rows = re.findall(r"^ *(\d+) +\d+  \w+ +(\w+)(?: or (\w+))?", done.stdout, re.MULTILINE)
    for spot, *others in rows:
        readings[int(spot)] |= {LABELS[other] for other in others if other}
    assert done.returncode == min(len(rows), 1)
    return readings


def check_clash(done, line):
    assert (done.returncode, done.stdout) == (3, "") and not Path("repaired").exists()
    assert f"line {line} of the decisions" in done.stderr, done.stderr


def check_against_bytewise(transfer):
    layout, original = counted(wide_records(700))
    damaged = damage(original, transfer)
    truth = endings_of(original, transfer)
    decided = dict(random.Random(1).sample(sorted(truth.items()), len(truth) // 3))
    done = run(layout, damaged, transfer, decided.items())

    before, after = true_readings(damaged, transfer), true_readings(damaged, transfer, decided)
    assert readings_in(done, transfer) == after, f"{transfer}: wrong readings"
    certain, sure = (sum(len(it) == 1 for it in readings.values()) for readings in (before, after))
    assert f"({certain} certain, {sure - certain} settled, {len(truth) - sure} in doubt)" in done.stdout


def check_spots(layout, original, transfer, is_named):
    damaged, option = damage(original, transfer), transfer if is_named else None
    truth = endings_of(original, transfer)
    decisions = random.Random(2).sample(sorted(truth.items()), min(len(truth), 100_000))
    readings = readings_in(run(layout, damaged, option, decisions), transfer)
    assert all(readings[spot] == {ending} for spot, ending in decisions)
    assert all(ending in readings[spot] for spot, ending in truth.items())
    check_fits(layout, Path("repaired").read_bytes())

    # Only a search can refuse this line, and each line above it needs one to accept it.
    decisions.insert(len(decisions) - 7, ("text", CR))
    check_clash(run(layout, damaged, option, decisions), len(decisions) - 7)


def check_field(ending, transfer):
    """The start times are all 0, so the decision leaves no doubts."""
    layout, original = counted([bytes(4) + record[4:] for record in wide_records(100_000, [ending.decode()])])
    done = run(layout, damage(original, transfer), transfer, [("text", ending)])
    assert done.returncode == 0 and Path("repaired").read_bytes() == original, done.stdout[:200]


def main():
    for transfer in TRANSFERS:
        check_against_bytewise(transfer)
    for ending, transfer in (LF, "any-to-crlf"), (CR, "any-to-cr"), (CRLF, "crlf-to-lf"), (CRLF, "cr-to-lf"):
        check_field(ending, transfer)
    for index, shape in enumerate([*SHAPES, "zero"]):
        transfer = ["lf-to-crlf", "crlf-to-lf", "any-to-crlf"][index % 3]
        check_spots(*interview(shape, "utf8", "mixed"), transfer, is_named=index % 2 == 0)


if __name__ == "__main__":
    main()
