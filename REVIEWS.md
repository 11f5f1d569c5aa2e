# Reviews

## 2027-01-09, at 14e5e0b

I found no wrong repair, no wrong "certain" or "settled", and no panic. I found three inputs on which the command gives up, though README.md or NOTES.md says that it won't.

**What I tried**

- About 30,000 short files in random layouts (tables, chunks, nested loops, padding, terminators and counts), some of them corrupted, against a brute-force search written from README.md. That covered every transfer, none named, and random decisions, clashes among them.
- About 2,700 longer ones, of up to 600 KB, against their true originals.
- 28 ways of storing an interview, at 2,000 and 20,000 turns, and 21 of them at 200,000 (25 MB or more). Each was run whole, with a decision, and cut short. No run passed a minute or 2 GB.
- `--replace` with links, odd and long names, 200 kills, six runs at once, a limit on file size, and a full or closed output. REPAIRED was always whole. Also empty files, and very long layouts.

### Bugs

This makes each damaged file, as `python3 make.py lengths 5000 > d`. The layouts have a semicolon for each line break.

```python
import struct, sys
from itertools import accumulate
kind, n = sys.argv[1], int(sys.argv[2])
u32 = lambda *values: struct.pack(f"<{len(values)}I", *values)
texts = [b"we lived by the mill " * (1 + i % 5) + b"\nand then it rained" * (i % 3) for i in range(n)]
if kind == "lengths":
    file = u32(n, *map(len, texts)) + b"".join(texts)
if kind == "tables":
    turns = [struct.pack("<BH", 1 + i % 4, len(text)) + text for i, text in enumerate(texts)]
    offsets = accumulate(map(len, turns[:-1]), initial=4 + 8 * n)
    file = u32(n, *offsets, *range(0, 4321 * n, 4321)) + b"".join(turns)
if kind == "lines":
    lines = b"".join(text + b"\n" for text in texts)
    file = u32(4 + len(lines)) + lines
sys.stdout.buffer.write(file.replace(b"\r\n", b"\n").replace(b"\n", b"\r\n"))
```

**1. A 435 KB interview with a table of lengths, and then its texts back to back, isn't repaired.**

- Input: `lengths 5000`, with `-t lf-to-crlf` and this layout:

      u32le n; table lengths 4 * n; repeat n {; from lengths {; u32le length in 0..2000; }; bytes text length in 10, 13, 32..126; }

- Right answer: exit 0 with all 4,999 spots certain, in well under a second. README.md says that "a table of lengths" is "about as quick" as 100,000 turns in 125 ms "if the text's bytes are restricted". Rule 6 in NOTES.md asks for the same.
- What it did: exit 4 after 7 s and 1.7 GB, with advice to give text and lengths the allowed values that they already have. The decision `text LF` doesn't help. `--no-limit` gets the right answer in 9 s and 2.2 GB. Even 2,000 turns take 430 MB, and every size that I tried from 4,500 to 100,000 gives up. So does a table of end offsets, read by `bytes text end - here`.

**2. A 2.8 MB interview with an index and a table of times at its front isn't repaired.**

- Input: `tables 30000`, with `-t lf-to-crlf` and this layout:

      u32le n; table index 4 * n; table times 4 * n; repeat n {; from index {; u32le offset; }; from times {; u32le start; }; at offset; u8 speaker in 1..4; u16le length in 0..2000; bytes text length in 10, 13, 32..126; }

- Right answer: a repair in about a second or less, by the same sentence and rule. README.md only warns of unchecked times in a table that comes *after* its records. With the same offsets and times in one table, 100,000 turns take 0.02 s.
- What it did: exit 4 after 12 s and 1.7 GB. With `--no-limit` I stopped it after 40 s and 5.8 GB. 50,000 and 100,000 turns give up too.

**3. A run that needs 8 s and 1.2 GB gives up.**

- Input: `lines 4000` (340 KB), with `-t any-to-crlf` or no transfer, and this layout:

      u32le total; size total; repeat {; bytes text until 10 in 13, 32..126; }

- Right answer: exit 1 with a repair, which `--no-limit` gives in 7.5 s and 1.2 GB. Rule 11 in NOTES.md says that a run which "would end within 20 s and 1.5 GB doesn't give up".
- What it did: exit 4 after 6 s and 1.2 GB. So did `lines 5000` and `lines 6000`, which need 11 and 15 s, and 1.2 GB.

### For the owner to decide

- **The original can be lost if it's piped in.** `cat d | unmangle l /dev/stdin d --replace` replaces `d` with the repair, without a warning. The command can't see where a pipe's bytes came from, so its only defence would be to refuse `--replace` when DAMAGED is a pipe.
- **`--replace` can make a private repair public.** If the damaged file has mode 0644 and the archivist has set the earlier repair to 0600, the next round leaves it 0644. NOTES.md says that no permissions are carried over.
- **A second `--decisions` silently drops the first.** With the ticket's first `l` and `d`, one file that has `2 CRLF` and then another that has `2 LF` exit with 0, and both spots are "settled" against the first file. Someone who keeps a file for each round could expect a clash.
- **README.md names one more gap:** a damaged file that another program moves onto REPAIRED during the save is replaced. I didn't hit that moment.
