# Notes

## Open questions
- SPEC.md doesn't say what the faulty transfer did. The command knows the usual conversions between CR, LF and CR LF, and tries them all unless it's told which. It assumes that a file went through one of them, once.
- SPEC.md doesn't say how a record layout is written, so README.md defines a small language for it. It has no checksums, signed numbers or tables inside records.
- SPEC.md gives no limit on time or memory, so there is none. A layout that rules out very little gets a warning, and the search goes on. README.md lists layouts for which that's minutes and gigabytes. Should it stop instead?
- The plain search gets only about 15 ms to confirm that a transfer doesn't fit. With no limit it would add 1 to 5 s or more to about one long interview in six, when no transfer is named. Is that worth an option?
- Arithmetic beyond 128 bits stops the run even if it's only on a wrong reading, and another reading fits. That's an exception to rule 4, and takes something like the product of two 64-bit fields. Should such a reading just not fit?

## Rules that must always hold
1. Putting a repaired file through the same faulty transfer reproduces the damaged file exactly. That's the transfer on the report's `transfer:` line, and the one that was asked for, if any.
2. A spot is called certain only when the layout allows one reading of it.
3. The damaged original is never changed.
4. A repaired file fits the layout, and if any file does, a repair is found.
5. Every reading that's listed for a spot in doubt is one that the layout allows.
6. A long interview is repaired quickly, or refused quickly if no repair fits.
7. The exit code, the counts and the table all agree on which spots are in doubt.
8. The repair of a private file is never readable by anyone else, even briefly.

## Other rules
- The output has to be a new file. Nothing is replaced, not even an earlier repair.
- A pipe has a mode too, so the repair of what comes through an unnamed one is private. The umask can make a private repair stricter than 0600, but never looser.
- The repaired file is saved before the report is printed. If the report is lost, the file stays and the exit code is 2.
- If no repair fits, the message says for each transfer how far the best reading got. It leaves that out where finding it would take more than a second or two.
- A spot in doubt gets a reading that fits along with all the others. It's the same on every run, but no likelier than the rest.
- The other readings of a spot are each possible, but taking one may force a change at another spot.
- If several transfers fit and all write the same ending, their doubts are pooled, and the repair is for the one on the `transfer:` line. If one that writes another ending allows a different original, nothing is written, and the user is asked to choose.
- A name lasts to the end of its `if` or `repeat`, and can't be declared again meanwhile. The name of a `bytes` field is only a label.
- Each `repeat` needs a field of its own that always takes a byte. `size` and `table` can't be inside a block.
- A divisor is a plain positive number, and division rounds down. A negative length or count means that the reading doesn't fit. A result beyond 128 bits stops the run with exit code 2.
