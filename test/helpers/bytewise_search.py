"""Finds the readings of a `counted` interview, by a search that shares no code with the program."""
from collections import defaultdict

from .transfers import CR, CRLF, LF, TRANSFERS

TEXT_BYTES = {10, 13, *range(32, 127)}


def read_byte(state, byte):
    """Reads one more byte of `counted`'s format. Returns none if the file can't fit."""
    field, done, value, turns_left, bytes_left = state
    bytes_left -= 1
    if field == "text":
        if byte not in TEXT_BYTES:
            return None
        return ("text" if value > 1 else "start"), 0, value - 1, turns_left, bytes_left
    if field == "speaker":
        return ("length", 0, 0, turns_left - 1, bytes_left) if 1 <= byte <= 4 else None

    value += 0 if field == "start" else byte << (8 * done)
    if done < 3:
        return field, done + 1, value, turns_left, bytes_left
    return {
        "count": ("total", 0, 0, value, bytes_left),
        "total": ("start", 0, 0, turns_left, bytes_left + value),
        "start": ("speaker", 0, 0, turns_left, bytes_left),
        "length": ("text" if value else "start", 0, value, turns_left, bytes_left),
    }[field]


def moves(damaged, at, state, after_cr, transfer):
    """Yields what the original may have had at an offset, and where that leads."""
    sources, target = TRANSFERS[transfer]
    pieces = [(source, len(target)) for source in sources if damaged.startswith(target, at)]
    if damaged[at:at + 1] not in sources:
        pieces.append((damaged[at:at + 1], 1))
    for piece, width in pieces:
        if after_cr and piece == LF and CRLF in sources:
            continue
        later = state
        for byte in piece:
            later = later and read_byte(later, byte)
        if later:
            yield piece, (at + width, later, piece == CR)


def true_readings(damaged, transfer, decided={}):
    """Returns each spot's readings by its offset. This takes a byte at a time, with no shortcuts.

    `decided` has the readings that some spots are known to have had.
    """
    reached, steps = defaultdict(set), []
    reached[0].add((0, ("count", 0, 0, 0, 0), False))
    for at in range(len(damaged)):
        for place in reached.pop(at, ()):
            for piece, later in moves(damaged, *place, transfer):
                if decided.get(at, piece) != piece:
                    continue
                reached[later[0]].add(later)
                steps.append((place, piece, later))

    fitting = {place for place in reached[len(damaged)] if place[1] == ("start", 0, 0, 0, 0)}
    readings = defaultdict(set)
    for place, piece, later in reversed(steps):
        if later in fitting:
            fitting.add(place)
            if piece in TRANSFERS[transfer][0]:
                readings[place[0]].add(piece)
    return readings
