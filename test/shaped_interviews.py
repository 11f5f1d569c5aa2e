"""Makes interviews of 100,000 turns, stored in each of the usual ways."""
import random
import struct
from functools import cache
from itertools import accumulate

WORDS = """we lived by the mill and my mother said that winter was the hardest one, I remember. Then
father’s café closed — nobody knew why; Zoë went to Łódź in 1953 (or was it ’54?)""".split()
TEXTS = {
    "printable": ("utf-8", "in 10, 13, 32..126, 128..191, 194..244"),
    "utf8": ("utf-8", ""),
    "utf16": ("utf-16-le", ""),
}
ENDINGS = {"lf": ["\n"], "mixed": ["\n", "\r\n"]}
SHAPES = ["plain", "before", "after", "chunks", "tallied", "running"]
CHUNK = 300


@cache
def turns(count, encoding, endings):
    """Returns the fixed fields and the text of each turn."""
    rng = random.Random(count)
    made, start = [], 0
    for _ in range(count):
        lines = [" ".join(rng.choices(WORDS, k=rng.randint(3, 18)))
                 for _ in range(rng.choice([1, 1, 1, 2, 2, 3, 4, 5]))]
        text = "".join(line + rng.choice(ENDINGS[endings]) for line in lines[:-1]) + lines[-1]
        made.append((struct.pack("<IB", start, rng.randint(1, 4)), text.encode(encoding)))
        start += rng.randint(500, 9000)
    return made


def interview(shape, text, endings, count=100_000):
    """Returns a layout, with a semicolon for each line break, and a file that fits it."""
    encoding, allowed = TEXTS[text]
    made = turns(2000 if shape == "zero" else count, encoding, endings)
    records = [fixed + struct.pack("<H", len(words)) + words for fixed, words in made]
    fields = "u32le start; u8 speaker in 1..4"
    turn = f"{fields}; u16le length; bytes text length {allowed}"
    indexed = f"repeat count {{; from index {{; u32le offset; }}; at offset; {turn}; }}"
    chunks = [records[at:at + CHUNK] for at in range(0, len(records), CHUNK)]

    def index(first):
        offsets = accumulate(map(len, records[:-1]), initial=first)
        return [struct.pack("<I", offset) for offset in offsets]

    if shape == "plain":
        layout, parts = f"repeat count {{; {turn}; }}", records
    elif shape == "before":
        layout, parts = f"table index 4 * count; {indexed}", index(12 + 4 * len(made)) + records
    elif shape == "after":
        layout, parts = f"{indexed}; table index 4 * count", records + index(12)
    elif shape in ("chunks", "running"):
        chunk = f"u32le n; repeat until here + n {{; {turn}"
        layout = f"repeat (count + 299) / 300 {{; {chunk}; }}; }}"
        if shape == "running":  # The turns are counted, and not the chunks.
            layout = f"let k = 0; repeat {{; {chunk}; set k = k + 1; }}; }}; check k == count"
        parts = [struct.pack("<I", sum(map(len, chunk))) + b"".join(chunk) for chunk in chunks]
    elif shape == "tallied":  # Each chunk has a count as well as a length.
        layout = f"repeat {{; u32le n; u16le k; let end = here + n; repeat k {{; {turn}; }}; at end; }}"
        parts = [struct.pack("<IH", sum(map(len, chunk)), len(chunk)) + b"".join(chunk)
                 for chunk in chunks]
    else:
        layout = f"repeat count {{; {fields}; bytes text until 0 {allowed}; }}"
        parts = [fixed + words + b"\0" for fixed, words in made]

    body = b"".join(parts)
    header = b"OHT1" + struct.pack("<II", 12 + len(body), len(made))
    return f'magic "OHT1"; u32le total; size total; u32le count; {layout}', header + body


@cache
def timed_words(count):
    """Returns turns of 1 to 40 words. Some have 10 words, and some words have 10 letters."""
    rng = random.Random(count)
    words = [word.encode() for word in WORDS + ["everything", "grandmother"] if word.isascii()]
    made, start = [], 0
    for _ in range(count):
        spoken = rng.choices(words, k=rng.randint(1, 40))
        made.append(struct.pack("<BH", rng.randint(1, 4), len(spoken)))
        for word in spoken:
            made.append(struct.pack("<IB", start, len(word)) + word)
            start += rng.randint(150, 600)
    return b"".join(made)


def worded(count, allowed=""):
    """The same as `interview`, for turns that each have a count of words."""
    word = f"u32le start; u8 n; bytes word n {allowed}"
    turn = f"u8 who in 1..4; u16le words; repeat words {{; {word}; }}"
    body = timed_words(count)
    layout = f"u32le total; size total; u32le turns; repeat turns {{; {turn}; }}"
    return layout, struct.pack("<II", 8 + len(body), count) + body


def mill_texts(count):
    """Returns texts of one to three lines."""
    return [b"we lived by the mill " * (1 + i % 5) + b"\nand then it rained" * (i % 3) for i in range(count)]
