# Reviews

## 2027-01-09, at 14e5e0b

I found no wrong repair, no wrong "certain" or "settled", and no panic. I found three inputs on which the command gives up, though README.md or NOTES.md says that it won't.

**What I tried**

- About 30,000 short files in random layouts (tables, chunks, nested loops, padding, terminators and counts), some of them corrupted, against a brute-force search written from README.md. That covered every transfer, none named, and random decisions, clashes among them.
- About 2,700 longer ones, of up to 600 KB, against their true originals.
- 28 ways of storing an interview, at 2,000 and 20,000 turns, and 21 of them at 200,000 (25 MB or more). Each was run whole, with a decision, and cut short. No run passed a minute or 2 GB.
- `--replace` with links, odd and long names, 200 kills, six runs at once, a limit on file size, and a full or closed output. REPAIRED was always whole. Also empty files, and very long layouts.

### Bugs

This makes each damaged file, as `python3 make.py lengths 5000 > d`. The layouts have a semicolon for each line break.

```python
import struct, sys
from itertools import accumulate
kind, n = sys.argv[1], int(sys.argv[2])
u32 = lambda *values: struct.pack(f"<{len(values)}I", *values)
texts = [b"we lived by the mill " * (1 + i % 5) + b"\nand then it rained" * (i % 3) for i in range(n)]
if kind == "lengths":
    file = u32(n, *map(len, texts)) + b"".join(texts)
if kind == "tables":
    turns = [struct.pack("<BH", 1 + i % 4, len(text)) + text for i, text in enumerate(texts)]
    offsets = accumulate(map(len, turns[:-1]), initial=4 + 8 * n)
    file = u32(n, *offsets, *range(0, 4321 * n, 4321)) + b"".join(turns)
if kind == "lines":
    lines = b"".join(text + b"\n" for text in texts)
    file = u32(4 + len(lines)) + lines
sys.stdout.buffer.write(file.replace(b"\r\n", b"\n").replace(b"\n", b"\r\n"))
```

**1. A 435 KB interview with a table of lengths, and then its texts back to back, isn't repaired.**

- Input: `lengths 5000`, with `-t lf-to-crlf` and this layout:

      u32le n; table lengths 4 * n; repeat n {; from lengths {; u32le length in 0..2000; }; bytes text length in 10, 13, 32..126; }

- Right answer: exit 0 with all 4,999 spots certain, in well under a second. README.md says that "a table of lengths" is "about as quick" as 100,000 turns in 125 ms "if the text's bytes are restricted". Rule 6 in NOTES.md asks for the same.
- What it did: exit 4 after 7 s and 1.7 GB, with advice to give text and lengths the allowed values that they already have. The decision `text LF` doesn't help. `--no-limit` gets the right answer in 9 s and 2.2 GB. Even 2,000 turns take 430 MB, and every size that I tried from 4,500 to 100,000 gives up. So does a table of end offsets, read by `bytes text end - here`.

**2. A 2.8 MB interview with an index and a table of times at its front isn't repaired.**

- Input: `tables 30000`, with `-t lf-to-crlf` and this layout:

      u32le n; table index 4 * n; table times 4 * n; repeat n {; from index {; u32le offset; }; from times {; u32le start; }; at offset; u8 speaker in 1..4; u16le length in 0..2000; bytes text length in 10, 13, 32..126; }

- Right answer: a repair in about a second or less, by the same sentence and rule. README.md only warns of unchecked times in a table that comes *after* its records. With the same offsets and times in one table, 100,000 turns take 0.02 s.
- What it did: exit 4 after 12 s and 1.7 GB. With `--no-limit` I stopped it after 40 s and 5.8 GB. 50,000 and 100,000 turns give up too.

**3. A run that needs 8 s and 1.2 GB gives up.**

- Input: `lines 4000` (340 KB), with `-t any-to-crlf` or no transfer, and this layout:

      u32le total; size total; repeat {; bytes text until 10 in 13, 32..126; }

- Right answer: exit 1 with a repair, which `--no-limit` gives in 7.5 s and 1.2 GB. Rule 11 in NOTES.md says that a run which "would end within 20 s and 1.5 GB doesn't give up".
- What it did: exit 4 after 6 s and 1.2 GB. So did `lines 5000` and `lines 6000`, which need 11 and 15 s, and 1.2 GB.

### For the owner to decide

- **The original can be lost if it's piped in.** `cat d | unmangle l /dev/stdin d --replace` replaces `d` with the repair, without a warning. The command can't see where a pipe's bytes came from, so its only defence would be to refuse `--replace` when DAMAGED is a pipe.
- **`--replace` can make a private repair public.** If the damaged file has mode 0644 and the archivist has set the earlier repair to 0600, the next round leaves it 0644. NOTES.md says that no permissions are carried over.
- **A second `--decisions` silently drops the first.** With the ticket's first `l` and `d`, one file that has `2 CRLF` and then another that has `2 LF` exit with 0, and both spots are "settled" against the first file. Someone who keeps a file for each round could expect a clash.
- **README.md names one more gap:** a damaged file that another program moves onto REPAIRED during the save is replaced. I didn't hit that moment.

## 2027-01-09, second review, at 861d38b

The code is the same as above, so those three bugs are still open. I too found no wrong repair, no wrong "certain" or "settled", and no panic. I found two more kinds of file on which the command gives up, and one on which it passes its limit on memory.

**What I tried**

- About 10,500 files of 64 bytes or more, with long texts and few spots, so that the fast search's shortcuts run, against my own brute force. The random layouts had checksums, rising times, and texts, loops and tables inside tables. I checked every column of the report's table, clashes, and rule 14.
- About 2,500 longer files against their true originals, with true decisions and with the readings that the report listed. I skipped those that reached the limit or took over 20 s, which was about one in eight of the longest.
- About 29,000 files under both searches, by adding a line that might pass 128 bits. The repairs and the reports were the same.
- 28 layouts, among them checksums, UTF-16 units, audio, footers, links to the turn before, and interviews inside an archive. Most were also run at 100,000 turns, under three transfers, with decisions, cut short and with a hole.
- Files of 118 to 555 MB, on both sides of the 512 MB where the search changes, with the offsets and text of every row checked.
- Odd layouts, options and paths, 64-bit lengths at their limits, and what a killed save leaves behind.

### Bugs

This makes each damaged file, as `python3 make.py flat 200000 > d`. The layouts have a semicolon for each line break.

```python
import struct, sys
kind, n = sys.argv[1], int(sys.argv[2])
u32 = lambda *values: struct.pack(f"<{len(values)}I", *values)
line = lambda i: b"we lived by the mill " * (1 + i % 11)
ended = lambda text: u32(n) + b"".join(bytes([1 + i % 4]) + text(i) + b"\0" for i in range(n))
if kind == "unix":
    file = ended(lambda i: line(i) + b"\r\nand then it rained" * (i % 3)).replace(b"\r\n", b"\n")
if kind == "flat":
    file = ended(lambda i: line(i) + b"\nThe end" * (i == 0)).replace(b"\n", b"\r\n")
if kind == "two":
    text, notes = (b"".join(line(i) + b"\n" for i in range(k)) for k in (n, n // 10))
    file = (u32(len(text), len(notes)) + text + notes).replace(b"\r\n", b"\n").replace(b"\n", b"\r\n")
if kind == "blank":
    file = b"\n" * n
sys.stdout.buffer.write(file)
```

**1. Terminated turns with few or no spots take quadratic time, and long interviews aren't repaired.** With no `--transfer`, that includes a file that has LFs and no CR, since several of the transfers see no spot in it.

- Input: `flat 200000` (26 MB, with one spot) and `-t lf-to-crlf`, or `unix 100000` (15 MB) and no transfer. Both have this layout:

      u32le n; repeat n {; u8 speaker in 1..4; bytes text until 0 in 10, 13, 32..126; }

- Right answer: for `flat`, exit 1 with its one spot in doubt. For `unix`, exit 3 with the transfers to choose from. Each should take well under a second, by rule 6, and since README.md calls other ways of storing turns "about as quick if the text's bytes are restricted". `flat` with a line break in every turn takes 0.09 s, and `unix` with `-t crlf-to-lf` takes 0.05 s.
- What it did: exit 4 after 19 s for both, with advice to give the text the allowed values that it already has. `unix` gave up "while trying cr-to-crlf", under which the file has just one reading. `--no-limit` gets the right answers in 63 s and 19 s, with 70 MB at most. `flat 50000` takes 4 s, and `flat 100000` 16 s.
- None of those runs printed a warning, though NOTES.md says that "each search that gets heavy prints a warning first".

**2. A transcript and its notes, with both lengths in the header, aren't repaired at 14 MB.** This may share its cause with the first review's bug 1, but it has no table and no loop.

- Input: `two 100000`, with `-t lf-to-crlf` and this layout:

      u32le a; u32le b; bytes text a in 10, 13, 32..126; bytes notes b in 10, 13, 32..126

- Right answer: exit 0 with all 110,000 spots certain, in well under a second, by the same rule and sentence. With each length just before its own text, that takes 0.03 s.
- What it did: exit 4 after 2 s and 1.6 GB. `--no-limit` gets the right answer in 23 s and 1.7 GB. Even `two 20000` (2.8 MB) takes 1.4 GB.

**3. A 20 MB file of nothing but line endings takes 2.5 GB.** No real interview is like this, so it matters least.

- Input: `blank 20000000`, with `-t cr-to-lf` and the layout `bytes text 20000000`.
- Right answer: a repair or exit 4, within about 2 GB, by rule 11. 30 MB with a letter before each LF takes under 200 MB.
- What it did: exit 1 with 2.5 GB. At 30 MB it took 3.8 GB.

### For the owner to decide

- **A layout whose lines end in CR can be misread with no message.** A comment runs on to the next LF, so `# Interview␍u8 n␍bytes text n␍` is an empty layout. A file that fits then gets exit 3, "no repair fits the layout". The decisions may end their lines in CR, and three of the transfers would leave a layout that way.
- **The hidden file from a killed run is only removed by a save to the same name.** NOTES.md says "the next save". If the next repair has another name, a copy of the interview stays behind, unseen.
- **That removal doesn't spare the damaged file.** If DAMAGED is itself `.r.af63ef4c86020cd5.saving~` and REPAIRED is `r`, the run deletes it, against rule 3. I could only do that by choosing the name on purpose.
