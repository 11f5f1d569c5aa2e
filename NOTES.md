# Notes

## Rules that must always hold
1. Putting a repaired file through the same faulty transfer reproduces the damaged file exactly. That's the transfer on the report's `transfer:` line, and the one that was asked for, if any.
2. A repaired file fits the layout and agrees with every decision, and no decision or line of a layout is silently ignored. If any file does both, a repair is found. There are two exceptions: a result beyond 128 bits stops the run with exit code 2, even on a wrong reading, and the limit on searching stops it with exit code 4.
3. A spot is called certain only when the layout allows one reading of it, so never because of a decision. It's called settled only if the decisions leave just one of several. Every reading that's listed for a spot in doubt is one that the layout and the decisions allow. The exit code, the counts and the table all agree on which spots are in doubt.
4. No file is lost, except the one at REPAIRED, and that only with `--replace`.
   - The damaged original, the layout and the decisions are never changed or removed, however they reach the command. A folder, a pipe or a device is never replaced, and nor is a link to one of those or to an input. If REPAIRED is a link to another file, that file stays as it was.
   - REPAIRED is always the whole earlier file or the whole new repair, even if the run is killed or the disk fills. A run that saves no repair leaves it as it was.
   - A save does remove the hidden file that a killed save to the same name has left. If that file is one of the run's inputs, or DAMAGED isn't an ordinary file, the run leaves it and exits with 2.
5. The repair of a private file is never readable by anyone else, even briefly, or if the file that it replaces was.
6. A long interview is repaired quickly, or refused quickly if no repair fits. Without `--no-limit`, a run on a file of up to 30 MB ends within about a minute and 2 GB. One that would end within 20 s and 1.5 GB doesn't give up. README.md lists the files on which the program is known to fall short of this.
7. The limit can only stop a run. One that doesn't give up has the same answer as with `--no-limit`. A search that was cut short never leads to a saved file, a spot called certain or settled, or the word that no repair fits or that a decision clashes.
8. The same files have the same outcome on every run, however busy the machine is.
9. Decisions only choose among the originals that fit, so they never rescue a run that's refused without them. If the repair without decisions agrees with them all, it's kept, and their order and repeats change neither the repair nor the report. A decision is said to clash only if it's the first that, with those above it, leaves no original.

## Other rules
**Repairs**
- A file is taken to have gone through one of the 11 transfers, once.
- A spot in doubt gets a reading that fits along with all the others, but is no likelier than the rest. Its other readings are each possible, but taking one may force a change at another spot.
- If several transfers fit and all write the same ending, their doubts are pooled, and the repair is for the one on the `transfer:` line. If one that writes another ending allows a different original, nothing is written, and the user is asked to choose.

**Refusals**
- Giving `--transfer` or `--decisions` twice exits with 2, even with the same value. A repeated flag isn't refused.
- A search's refusal comes first, then a mistake or a clash in the decisions, and then any trouble with REPAIRED. Only the first is reported.
- If no repair fits, the message says for each transfer how far the best reading got. It leaves that out where finding it would take more than a second or two. That search counts toward the limit too, and a run that reaches the limit there gives up like any other.
- If the limit is reached while several transfers are being tried side by side, the message names the first that hadn't finished.
- A warning comes just when the slower of the two methods gets heavy, with or without `--no-limit`.

**Saving**
- The repaired file is saved before the report is printed. If the report is lost, the file stays and the exit code is 2.
- `--replace` replaces even a read-only file.
- A pipe has a mode too, so the repair of what comes through an unnamed one is private. The umask can make a private repair stricter than 0600, but never looser.

**Layouts**
- A name lasts to the end of its `if` or `repeat`, and can't be declared again meanwhile. The name of a `bytes` field is only a label.
- Each `repeat` needs a field of its own that always takes a byte. `size` and `table` can't be inside a block.
- A divisor is a plain positive number, and division rounds down. A negative length or count means that the reading doesn't fit.

**Decisions**
- An offset is decimal, endings are in capitals, and `#` begins a comment anywhere in a line. A comment can have any bytes, and a byte-order mark is skipped. Of several lines with mistakes, the first is reported.
- Without `--transfer`, an offset has to name a spot of the report without decisions. A transfer that writes another ending allows just the repair without decisions, so it stays on the `also fits:` line if that repair agrees with them.
- Two decisions on one field both hold, so `text LF` and `text CR` clash only if a text has to have an ending.
- If the layout can read an original in several ways, that original agrees with the decisions on fields if one of those ways does.
