"""Reads a file by its layout, from README.md alone, by turning the layout into Python.

It knows just what the long interviews use. So a loop with no count or limit has to go on to the end
of the file, and a table that comes after its records has to be last.
"""
import re


def values(allowed):
    bounds = [part.split("..") for part in allowed.split(",")]
    return [value for part in bounds for value in range(int(part[0]), int(part[-1]) + 1)]


def translate(statement, cursor):
    """Returns a line of Python, which reads at the offset that's named by `cursor`."""
    statement, _, allowed = map(str.strip, (statement + " ").partition(" in "))
    if found := re.fullmatch(r"u(\d+)(?:le)? (\w+)", statement):
        width, name = int(found[1]) // 8, found[2]
        code = f"{name} = int.from_bytes(data[{cursor}:{cursor} + {width}], 'little'); {cursor} += {width}"
        return code + (f"; assert {name} in {set(values(allowed))}" if allowed else "")
    if found := re.fullmatch(r"bytes \w+ (.*)", statement):
        size, skipped = {
            "until eof": ("len(data) - here", 0),
            "until 0": ("data.index(0, here) - here", 1),
        }.get(found[1], (found[1], 0))
        code = f"_run = data[here:here + {size}]; here += {size} + {skipped}"
        return code + (f"; assert not _run.translate(None, {bytes(values(allowed))})" if allowed else "")

    keyword, _, rest = statement.removesuffix("{").replace("/", "//").partition(" ")
    if keyword == "repeat" and rest.startswith("until"):
        return f"for _ in until({rest[5:]}, lambda: here):"
    return {
        "repeat": f"for _ in range({rest}):" if rest else "for _ in until(len(data), lambda: here):",
        "from": "if True:",
        "magic": f"assert data.startswith(b{rest}, here); here += len({rest})",
        "at": f"assert here == {rest}",
        "size": f"assert len(data) == {rest}",
        "check": f"assert {rest}",
        "let": rest,
        "set": rest,
        "table": f"_start = here; here += {rest.partition(' ')[2]}; _end = here",
    }[keyword]


def until(limit, here):
    while here() < limit:
        yield
    assert here() == limit


def check_fits(layout, data):
    """Raises an error unless the file fits. A semicolon in the layout stands for a line break."""
    statements = [statement.strip() for statement in layout.split(";") if statement.strip()]
    lines, cursors = ["def read(data):", " here = _entry = _first = _start = _end = 0"], ["here"]
    for statement in statements:
        if statement == "}":
            cursors.pop()
            continue
        if statement.startswith("repeat") and len(cursors) == 1 and "table" in layout:
            last = statements[-1].split(" ", 2)
            start = f"len(data) - {last[2]}" if last[0] == "table" else "_start"
            lines.append(f" _entry = _first = {start}")
        lines.append(" " * len(cursors) + translate(statement, cursors[-1]))
        if statement.endswith("{"):
            cursors.append("_entry" if statement.startswith("from") else "here")
    lines.append(" assert (here, _first, _entry) == (len(data), _start, _end)")

    scope = {"until": until}
    exec("\n".join(lines), scope)
    scope["read"](data)
