#!/usr/bin/env python3
"""Damages long interviews, and has the built program, $PROGRAM, repair them in good time."""
import os
import random
import re
import struct
import subprocess
import time
from itertools import accumulate
from pathlib import Path

from layout_reader import check_fits
from shaped_interviews import SHAPES, interview

# Most cases take well under a second. One whose search stopped being linear would take many minutes.
SECONDS_ALLOWED = 30
WORDS = "we lived by the mill and my mother said that winter was the hardest one".split()
TEXT = "in 10, 13, 32..126"
TRANSFERS = {
    "lf-to-crlf": (rb"\r?\n", b"\r\n"),
    "any-to-crlf": (rb"\r\n|\r|\n", b"\r\n"),
    "crlf-to-lf": (rb"\r?\n", b"\n"),
    "cr-to-lf": (rb"\r|\n", b"\n"),
}


def turns(count, endings=("\n", "\r\n")):
    """Returns records of a start time, a speaker, a length and some text."""
    rng = random.Random(count)
    records, start = [], 0
    for _ in range(count):
        lines = [" ".join(rng.choices(WORDS, k=rng.randint(1, 20))) for _ in range(rng.randint(1, 3))]
        text = rng.choice(endings).join(lines).encode()
        records.append(struct.pack("<IBI", start, rng.randint(1, 4), len(text)) + text)
        start += rng.randint(500, 9000)
    return records


def turn_layout(text):
    return f"u32le start; u8 speaker in 1..4; u32le length; bytes text length {text}"


def counted(records, text=TEXT):
    body = b"".join(records)
    layout = f"u32le count; u32le total; size total; repeat count {{; {turn_layout(text)}; }}"
    return layout, struct.pack("<II", len(records), 8 + len(body)) + body


def indexed(records, index_first):
    first = 4 + 4 * len(records) if index_first else 4
    offsets = accumulate(map(len, records[:-1]), initial=first)
    parts = [
        ("table index 4 * count", b"".join(struct.pack("<I", offset) for offset in offsets)),
        (
            f"repeat count {{; from index {{; u32le offset; }}; at offset; {turn_layout('')}; }}",
            b"".join(records),
        ),
    ]
    layouts, contents = zip(*(parts if index_first else reversed(parts)))
    return "u32le count; " + "; ".join(layouts), struct.pack("<I", len(records)) + b"".join(contents)


def check(name, layout, original, transfers=TRANSFERS, is_transfer_known=True):
    Path("layout").write_text(layout.replace(";", "\n"))
    for transfer in transfers:
        source, target = TRANSFERS[transfer]
        damaged = re.sub(source, target, original)
        Path("damaged").write_bytes(damaged)
        Path("repaired").unlink(missing_ok=True)

        began = time.monotonic()
        command = [os.environ["PROGRAM"], "layout", "damaged", "repaired"]
        command += ["-t", transfer] if is_transfer_known else []
        run = subprocess.run(command, capture_output=True, text=True, timeout=SECONDS_ALLOWED)
        seconds = time.monotonic() - began

        rows = run.stdout.partition("\n\n")[2].splitlines()[1:]
        doubts = {int(row.split()[0]) for row in rows}
        assert (run.returncode, run.stderr) == (1 if doubts else 0, ""), run.stderr
        repaired = Path("repaired").read_bytes()
        assert re.sub(source, target, repaired) == damaged == Path("damaged").read_bytes()
        assert len(repaired) == len(original)
        check_fits(layout, repaired)

        # Wherever the repair differs from the truth, it has to have said that it wasn't sure.
        spots = [found.start() for found in re.finditer(target, damaged)]
        for spot, was, now in zip(spots, re.findall(source, original), re.findall(source, repaired)):
            assert was == now or spot in doubts, f"{name}, {transfer}: wrong at {spot}"
        # The other transfers mix up CR with LF, and these layouts allow both almost everywhere.
        if transfer in ("lf-to-crlf", "crlf-to-lf"):
            assert len(doubts) < len(spots) / 20
        print(f"{name}, {transfer}: {len(damaged)} bytes, {len(spots)} spots, "
              f"{len(doubts)} in doubt, {seconds:.2f} s")


def check_indexed(count):
    records = turns(count)
    check("index first", *indexed(records, index_first=True), ["lf-to-crlf", "crlf-to-lf"])
    check("index last", *indexed(records, index_first=False), ["lf-to-crlf", "crlf-to-lf"])


def check_loose_text():
    """The plain search would take minutes on some of these, and `check` allows no warning."""
    for shape in SHAPES:
        check(f"{shape}, UTF-8", *interview(shape, "utf8", "mixed"), ["any-to-crlf"])
        check(f"{shape}, UTF-16", *interview(shape, "utf16", "lf"), ["crlf-to-lf"])
    check("zero after each text", *interview("zero", "utf8", "mixed"), ["any-to-crlf"])


def check_reader():
    """The reader has to refuse a file with a byte added, or with a wrong byte in its first turn."""
    records = turns(5)
    for layout, original in counted(records), indexed(records, True), indexed(records, False):
        check_fits(layout, original)
        first = original.index(records[0])
        changed = [original[:at] + b"\x63" + original[at + 1:] for at in (0, first + 4, first + 5)]
        for wrong in [original + b"a", *changed]:
            try:
                check_fits(layout, wrong)
            except AssertionError:
                continue
            raise AssertionError(f"{wrong} was taken to fit {layout}")


def main():
    check_reader()
    records = turns(100_000)
    check("counted", *counted(records))
    check("transfer unknown", *counted(records), is_transfer_known=False)
    check("any text", *counted(turns(10_000), text=""), ["lf-to-crlf", "crlf-to-lf"])
    check_indexed(100_000)
    check_loose_text()

    body = b"".join(record[:5] + record[9:] + b"\0" for record in turns(10_000, ["\r\n"]))
    layout = f"u32le n; size n; repeat {{; u32le start; u8 who in 1..4; bytes text until 0 {TEXT}; }}"
    check("terminated text", layout, struct.pack("<I", 4 + len(body)) + body, ["lf-to-crlf"])

    cells = b"and so,\n" * 100_000
    layout = "u32le count; size 4 + 8 * count; repeat count {; bytes cell 8; }"
    check("only a size", layout, struct.pack("<I", 100_000) + cells, ["lf-to-crlf"])

    text = b"and then\n" * 500_000
    check("one text", "u32le n; bytes text n", struct.pack("<I", len(text)) + text, ["lf-to-crlf"])
    check("text to the end", "bytes text until eof in 10, 32..126", text, ["any-to-crlf"])


if __name__ == "__main__":
    main()
