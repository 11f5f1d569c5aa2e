#!/usr/bin/env python3
"""Damages long interviews, and has the built program, $PROGRAM, repair them in good time."""
from itertools import accumulate

from helpers.checks import check_repairs
from helpers.interviews import IN_ASCII, SHAPES, counted, interview, u32, wide_layout, wide_records
from helpers.layout_reader import check_fits


def indexed(records, index_first):
    first = 4 + 4 * len(records) if index_first else 4
    offsets = accumulate(map(len, records[:-1]), initial=first)
    parts = [
        ("table index 4 * count", u32(*offsets)),
        (
            f"repeat count {{; from index {{; u32le offset; }}; at offset; {wide_layout('')}; }}",
            b"".join(records),
        ),
    ]
    layouts, contents = zip(*(parts if index_first else reversed(parts)))
    return "u32le count; " + "; ".join(layouts), u32(len(records)) + b"".join(contents)


def check_indexed(count):
    records = wide_records(count)
    check_repairs("index first", *indexed(records, index_first=True), ["lf-to-crlf", "crlf-to-lf"])
    check_repairs("index last", *indexed(records, index_first=False), ["lf-to-crlf", "crlf-to-lf"])


def check_loose_text():
    """The plain search would take minutes on some of these, and `check_repairs` allows no warning."""
    for shape in SHAPES:
        check_repairs(f"{shape}, UTF-8", *interview(shape, "utf8", "mixed"), ["any-to-crlf"])
        check_repairs(f"{shape}, UTF-16", *interview(shape, "utf16", "lf"), ["crlf-to-lf"])
    check_repairs("zero after each text", *interview("zero", "utf8", "mixed"), ["any-to-crlf"])


def check_reader():
    """The reader has to refuse a file with a byte added, or with a wrong byte in its first turn."""
    records = wide_records(5)
    for layout, original in counted(records), indexed(records, True), indexed(records, False):
        check_fits(layout, original)
        first = original.index(records[0])
        changed = [original[:at] + b"\x63" + original[at + 1:] for at in (0, first + 4, first + 5)]
        for wrong in [original + b"a", *changed]:
            try:
                check_fits(layout, wrong)
            except AssertionError:
                continue
            raise AssertionError(f"{wrong} was taken to fit {layout}")


def main():
    check_reader()
    records = wide_records(100_000)
    check_repairs("counted", *counted(records))
    check_repairs("transfer unknown", *counted(records), is_named=False)
    check_repairs("any text", *counted(wide_records(10_000), allowed=""), ["lf-to-crlf", "crlf-to-lf"])
    check_indexed(100_000)
    check_loose_text()

    body = b"".join(record[:5] + record[9:] + b"\0" for record in wide_records(10_000, ["\r\n"]))
    layout = f"u32le n; size n; repeat {{; u32le start; u8 who in 1..4; bytes text until 0 {IN_ASCII}; }}"
    check_repairs("terminated text", layout, u32(4 + len(body)) + body, ["lf-to-crlf"])

    cells = b"and so,\n" * 100_000
    layout = "u32le count; size 4 + 8 * count; repeat count {; bytes cell 8; }"
    check_repairs("only a size", layout, u32(100_000) + cells, ["lf-to-crlf"])

    text = b"and then\n" * 500_000
    check_repairs("one text", "u32le n; bytes text n", u32(len(text)) + text, ["lf-to-crlf"])
    check_repairs("text to the end", "bytes text until eof in 10, 32..126", text, ["any-to-crlf"])


if __name__ == "__main__":
    main()
