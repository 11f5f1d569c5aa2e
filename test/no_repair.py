#!/usr/bin/env python3
"""The built program, $PROGRAM, has to say in good time that a long interview is beyond repair."""
from helpers.interviews import SHAPES, interview
from helpers.program import run
from helpers.transfers import damage


def refusal(name, layout, damaged, transfer):
    """Returns the message."""
    done = run(layout, damaged, transfer, seconds_allowed=30)
    print(f"{name}: {done.seconds:.2f} s")
    assert (done.code, done.report, done.repaired) == (3, "", None), name
    assert done.message.startswith("unmangle: no repair fits the layout\n"), done.message
    return done.message


def spoiled(damaged):
    """Yields other harm that an old file may have come to."""
    late = len(damaged) * 9 // 10
    yield "a byte short", damaged[:-1]
    yield "padded", damaged + b"\x1a" * 100
    yield "a blank sector", damaged[:late] + bytes(512) + damaged[late + 512:]


for shape in SHAPES:
    for text in "printable", "utf8":
        layout, original = interview(shape, text, "mixed")
        for harm, damaged in spoiled(damage(original, "lf-to-crlf")):
            message = refusal(f"{shape}, {text}, {harm}", layout, damaged, "lf-to-crlf")
            # With restricted text it's quick to find where the file goes wrong.
            assert " at byte " in message or text != "printable", message

layout, original = interview("running", "utf8", "mixed")
message = refusal("transfer unknown", layout, damage(original, "lf-to-crlf")[:-1], transfer=None)
assert "  lf-to-crlf: no reading fits, and it would take too long to find how far" in message, message
