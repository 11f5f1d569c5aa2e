# Notes

## Open questions
- SPEC.md doesn't say what the faulty transfer did. The command knows the usual conversions between CR, LF and CR LF, and tries them all unless it's told which. It assumes that a file went through one of them, once.
- SPEC.md doesn't say how a record layout is written, so README.md defines a small language for it.

## Rules that must always hold
1. Putting a repaired file through the same faulty transfer reproduces the damaged file exactly.
2. A spot is called certain only when the layout allows one reading of it.
3. The damaged original is never changed.
4. A repaired file fits the layout, and if any file does, a repair is found.
5. Every reading that's listed for a spot in doubt is one that the layout allows.
6. A long interview is repaired quickly.
