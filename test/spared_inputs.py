#!/usr/bin/env python3
"""The built program, $PROGRAM, has to spare its inputs, whatever their names and however they reach it.

The names at risk are found by watching a save, so none is taken from the program's own idea of them.
"""
import ctypes
import fcntl
import os
import struct
import subprocess
import tempfile
from contextlib import ExitStack, contextmanager
from itertools import product
from pathlib import Path

INPUTS = {"layout": b"u8 n\nbytes text n\n", "damaged": b"\x03a\r\nb", "decisions": b"2 LF\n"}
REPAIR = b"\x03a\nb"
OUTPUTS = ["r", "Tape É.OHT", "a" * 255, "a" + "€" * 80, os.fsdecode(b"\xa9" * 240)]
WAYS = ["by name", "by a link", "by a hard link", "redirected", "piped"]
IN_CREATE = 0x100


@contextmanager
def new_folder():
    """Works in a folder that has the inputs, and an empty one for the repair."""
    home = os.getcwd()
    with tempfile.TemporaryDirectory(dir=home) as folder:
        os.chdir(folder)
        os.mkdir("out")
        for role, contents in INPUTS.items():
            Path(role).write_bytes(contents)
        yield
        os.chdir(home)


def run(output, options, names={}, **streams):
    layout, damaged, decisions = (names.get(role, role) for role in INPUTS)
    command = [os.environ["PROGRAM"], layout, damaged, f"out/{output}", "--decisions", decisions]
    return subprocess.run([*command, "-t", "lf-to-crlf", *options], capture_output=True, timeout=30, **streams)


@contextmanager
def saves_under_way(drafts):
    """Holds these files as other runs would, while they saved."""
    with ExitStack() as held:
        for name in drafts:
            fcntl.lockf(held.enter_context(open(f"out/{name}", "wb")), fcntl.LOCK_EX, 1, 1 << 62)
        yield


def draft_of(output, busy=()):
    """Returns the name of the one file that a save creates."""
    libc = ctypes.CDLL(None)
    with new_folder(), saves_under_way(busy), open(libc.inotify_init(), "rb", 0) as events:
        Path("out", output).write_bytes(b"earlier")
        assert libc.inotify_add_watch(events.fileno(), b"out", IN_CREATE) >= 0
        assert run(output, ["--replace"]).returncode == 0
        event = events.read(4096)
    assert len(event) == 16 + struct.unpack_from("I", event, 12)[0], event
    return os.fsdecode(event[16:].rstrip(b"\0"))


def run_on(file, role, way, output, options):
    """Runs the program with `file` as one of its inputs."""
    if way == "piped":
        return run(output, options, {role: "/dev/stdin"}, input=file.read_bytes())
    if way == "redirected":
        with open(file, "rb") as opened:
            return run(output, options, {role: "/dev/stdin"}, stdin=opened)
    if way == "by name":
        return run(output, options, {role: file})
    (os.symlink if way == "by a link" else os.link)(file, "link")
    return run(output, options, {role: "link"})


def check_spared(name, output, options, has_earlier, busy=()):
    for role, way in product(INPUTS, WAYS):
        with new_folder(), saves_under_way(busy):
            if has_earlier:
                Path("out", output).write_bytes(b"earlier")
            file = Path("out", name)
            file.write_bytes(INPUTS[role])
            done = run_on(file, role, way, output, options)
            case = f"{role}, {way}, as {name!r} with {options}: {done}"
            assert file.exists() and file.read_bytes() == INPUTS[role], f"lost the {case}"
            assert (done.returncode, done.stdout) == (2, b"") and done.stderr.count(b"\n") == 1, case


def check_others_go(draft, output):
    """An earlier repair, and what a killed run left, are only spared if the damaged file is piped in."""
    for role, way, name in product(INPUTS, WAYS, [output, draft]):
        with new_folder():
            Path("out", name).write_bytes(b"x" * len(INPUTS[role]))
            done = run_on(Path(role), role, way, output, ["--replace"])
            if (role, way) == ("damaged", "piped"):
                assert done.returncode == 2 and b"pipe" in done.stderr and os.listdir("out") == [name], done
            else:
                assert done.returncode == 0 and os.listdir("out") == [output], done
                assert Path("out", output).read_bytes() == REPAIR


for output in OUTPUTS:
    first = draft_of(output)
    for options in [], ["--replace"]:
        check_spared(output, output, options, has_earlier=False)
        for has_earlier in False, True:
            check_spared(first, output, options, has_earlier)
    check_spared(draft_of(output, [first]), output, ["--replace"], has_earlier=True, busy=[first])
    check_others_go(first, output)
