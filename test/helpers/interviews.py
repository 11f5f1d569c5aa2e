"""Makes the long interviews that more than one script uses.

Each way of storing one returns a layout, with a semicolon for each line break, and a file that fits it.
"""
import random
import struct
from functools import cache
from itertools import accumulate

WORDS = """we lived by the mill and my mother said that winter was the hardest one, I remember. Then
father’s café closed — nobody knew why; Zoë went to Łódź in 1953 (or was it ’54?)""".split()
ASCII_WORDS = "we lived by the mill and my mother said that winter was the hardest one".split()

# The allowed values of printable text.
IN_ASCII = "in 10, 13, 32..126"
IN_UTF8 = "in 10, 13, 32..126, 128..191, 194..244"

TEXTS = {
    "printable": ("utf-8", IN_UTF8),
    "utf8": ("utf-8", ""),
    "utf16": ("utf-16-le", ""),
}
ENDINGS = {"lf": ["\n"], "mixed": ["\n", "\r\n"]}
SHAPES = ["plain", "before", "after", "chunks", "tallied", "running"]
CHUNK = 300
FIELDS = "u32le start; u8 speaker in 1..4"


def u32(*numbers):
    return struct.pack(f"<{len(numbers)}I", *numbers)


@cache
def turns(count, encoding="utf-8", endings="mixed"):
    """Returns the bytes of each turn's FIELDS, and its text."""
    rng = random.Random(count)
    made, start = [], 0
    for _ in range(count):
        lines = [" ".join(rng.choices(WORDS, k=rng.randint(3, 18)))
                 for _ in range(rng.choice([1, 1, 1, 2, 2, 3, 4, 5]))]
        text = "".join(line + rng.choice(ENDINGS[endings]) for line in lines[:-1]) + lines[-1]
        made.append((struct.pack("<IB", start, rng.randint(1, 4)), text.encode(encoding)))
        start += rng.randint(500, 9000)
    return made


def records_of(made):
    """Stores each turn as `turn_layout` reads it."""
    return [fixed + struct.pack("<H", len(text)) + text for fixed, text in made]


def turn_layout(allowed):
    return f"{FIELDS}; u16le length; bytes text length {allowed}"


def interview(shape, text, endings, count=100_000):
    """Stores turns in one of the usual SHAPES, or else as "zero", with a 0 after each of 2,000 texts."""
    encoding, allowed = TEXTS[text]
    made = turns(2000 if shape == "zero" else count, encoding, endings)
    records, turn = records_of(made), turn_layout(allowed)
    indexed = f"repeat count {{; from index {{; u32le offset; }}; at offset; {turn}; }}"
    chunks = [records[at:at + CHUNK] for at in range(0, len(records), CHUNK)]

    def index(first):
        return [u32(*accumulate(map(len, records[:-1]), initial=first))]

    if shape == "plain":
        layout, parts = f"repeat count {{; {turn}; }}", records
    elif shape == "before":
        layout, parts = f"table index 4 * count; {indexed}", index(12 + 4 * len(made)) + records
    elif shape == "after":
        layout, parts = f"{indexed}; table index 4 * count", records + index(12)
    elif shape in ("chunks", "running"):
        chunk = f"u32le n; repeat until here + n {{; {turn}"
        layout = f"repeat (count + 299) / 300 {{; {chunk}; }}; }}"
        if shape == "running":  # The turns are counted, and not the chunks.
            layout = f"let k = 0; repeat {{; {chunk}; set k = k + 1; }}; }}; check k == count"
        parts = [u32(sum(map(len, chunk))) + b"".join(chunk) for chunk in chunks]
    elif shape == "tallied":  # Each chunk has a count as well as a length.
        layout = f"repeat {{; u32le n; u16le k; let end = here + n; repeat k {{; {turn}; }}; at end; }}"
        parts = [struct.pack("<IH", sum(map(len, chunk)), len(chunk)) + b"".join(chunk)
                 for chunk in chunks]
    else:
        layout = f"repeat count {{; {FIELDS}; bytes text until 0 {allowed}; }}"
        parts = [fixed + words + b"\0" for fixed, words in made]

    body = b"".join(parts)
    header = b"OHT1" + u32(12 + len(body), len(made))
    return f'magic "OHT1"; u32le total; size total; u32le count; {layout}', header + body


def times_last(made, allowed):
    """Stores the turns' start times in a table at the end, where nothing checks them."""
    turn = f"from times {{; u32le start; }}; u8 speaker in 1..4; u16le length; bytes text length {allowed}"
    records = records_of(made)
    parts = [u32(len(made)), *(record[4:] for record in records), *(record[:4] for record in records)]
    return f"u32le count; repeat count {{; {turn}; }}; table times 4 * count", b"".join(parts)


def wide_records(count, endings=("\n", "\r\n")):
    """Returns records as `wide_layout` reads them. Their lengths have 32 bits, and their text is ASCII."""
    rng = random.Random(count)
    records, start = [], 0
    for _ in range(count):
        lines = [" ".join(rng.choices(ASCII_WORDS, k=rng.randint(1, 20))) for _ in range(rng.randint(1, 3))]
        text = rng.choice(endings).join(lines).encode()
        records.append(struct.pack("<IBI", start, rng.randint(1, 4), len(text)) + text)
        start += rng.randint(500, 9000)
    return records


def wide_layout(allowed):
    return f"{FIELDS}; u32le length; bytes text length {allowed}"


def counted(records, allowed=IN_ASCII):
    """Stores wide records after their count and the file's size."""
    body = b"".join(records)
    layout = f"u32le count; u32le total; size total; repeat count {{; {wide_layout(allowed)}; }}"
    return layout, u32(len(records), 8 + len(body)) + body


@cache
def timed_words(count):
    """Returns turns of 1 to 40 words. Some have 10 words, and some words have 10 letters."""
    rng = random.Random(count)
    words = [word.encode() for word in WORDS + ["everything", "grandmother"] if word.isascii()]
    made, start = [], 0
    for _ in range(count):
        spoken = rng.choices(words, k=rng.randint(1, 40))
        made.append(struct.pack("<BH", rng.randint(1, 4), len(spoken)))
        for word in spoken:
            made.append(struct.pack("<IB", start, len(word)) + word)
            start += rng.randint(150, 600)
    return b"".join(made)


def worded(count, allowed=""):
    """Stores turns that each have a count of words."""
    word = f"u32le start; u8 n; bytes word n {allowed}"
    turn = f"u8 who in 1..4; u16le words; repeat words {{; {word}; }}"
    body = timed_words(count)
    layout = f"u32le total; size total; u32le turns; repeat turns {{; {turn}; }}"
    return layout, u32(8 + len(body), count) + body


def mill_texts(count):
    """Returns texts of one to three lines."""
    return [b"we lived by the mill " * (1 + i % 5) + b"\nand then it rained" * (i % 3) for i in range(count)]


def back_to_back_lengths(texts):
    turn = f"from lengths {{; u32le length in 0..2000; }}; bytes text length {IN_ASCII}"
    layout = f"u32le n; table lengths 4 * n; repeat n {{; {turn}; }}"
    return layout, u32(len(texts), *map(len, texts)) + b"".join(texts)


def back_to_back_ends(texts, allowed=IN_ASCII):
    turn = f"from ends {{; u32le end; }}; bytes text end - here {allowed}"
    ends = list(accumulate(map(len, texts), initial=4 + 4 * len(texts)))[1:]
    return f"u32le n; table ends 4 * n; repeat n {{; {turn}; }}", u32(len(texts), *ends) + b"".join(texts)


def ended_by_lf(texts):
    body = b"".join(text + b"\n" for text in texts)
    layout = "u32le total; size total; repeat {; bytes text until 10 in 13, 32..126; }"
    return layout, u32(4 + len(body)) + body
