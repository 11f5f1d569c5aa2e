# Notes

## Open questions
- Should a piped layout or file of decisions stop `--replace`, as a piped DAMAGED does? The ticket has them still work, and also never be replaced. For now, a file that has exactly the bytes that were piped in is refused with 2. One that was changed on its way through the pipe isn't recognized.

## Rules that must always hold
1. Putting a repaired file through the same faulty transfer reproduces the damaged file exactly. That's the transfer on the report's `transfer:` line, and the one that was asked for, if any.
2. A spot is called certain only when the layout allows one reading of it, so never because of a decision. It's called settled only if the decisions leave just one of several.
3. The damaged original is never changed or removed, however it reaches the command, not even by `--replace`. Nor are the layout and the decisions.
4. A repaired file fits the layout and agrees with every decision. If any file does both, a repair is found. There are two exceptions: a result beyond 128 bits stops the run with exit code 2, even on a wrong reading, and the limit on searching stops it with exit code 4.
5. Every reading that's listed for a spot in doubt is one that the layout and the decisions allow.
6. A long interview is repaired quickly, or refused quickly if no repair fits.
7. The exit code, the counts and the table all agree on which spots are in doubt.
8. The repair of a private file is never readable by anyone else, even briefly, or if the file that it replaces was.
9. A search that was cut short never leads to a saved file, a spot called certain or settled, or the word that no repair fits or that a decision clashes.
10. A run that doesn't give up has the same answer with `--no-limit` as without it.
11. Without `--no-limit`, a run on a file of up to 30 MB ends within about a minute and 2 GB. One that would end within 20 s and 1.5 GB doesn't give up.
12. The same files have the same outcome on every run, however busy the machine is.
13. A decision is said to clash only if it's the first that, with those above it, leaves no original.
14. If the repair without decisions agrees with them all, it's kept. Their order, and repeats, change neither the repair nor the report.
15. Decisions never rescue a run that's refused without them.
16. REPAIRED is always the whole earlier file or the whole new repair, even if the run is killed or the disk fills. A run that saves no repair leaves it as it was.
17. Without `--replace`, no file is replaced.
18. No decision, and no line of a layout, is silently ignored.

## Other rules
- A file is taken to have gone through one of the 11 transfers, once.
- Giving `--transfer` or `--decisions` twice exits with 2, even with the same value. `--replace` and `--no-limit` may be repeated.
- A search's refusal comes first, and the decisions are only looked at once there's a repair without them. Trouble with REPAIRED comes last, so it's only reported if the decisions are sound.
- With `--replace`, the repair is a new file under the old name. It takes no permissions from the earlier one, which may be read-only. If REPAIRED is a link, only that name is replaced, and the file that it led to stays as it was.
- A folder, a pipe, a device or one of the run's inputs is never replaced, and nor is a link to one.
- A run that's killed as it saves may leave a hidden file beside REPAIRED, which the next save to that name removes. If that file is one of the run's inputs, or DAMAGED isn't an ordinary file, the run leaves it and exits with 2.
- A pipe has a mode too, so the repair of what comes through an unnamed one is private. The umask can make a private repair stricter than 0600, but never looser.
- The repaired file is saved before the report is printed. If the report is lost, the file stays and the exit code is 2.
- If no repair fits, the message says for each transfer how far the best reading got. It leaves that out where finding it would take more than a second or two. That search counts toward the limit too, and a run that reaches the limit there gives up like any other.
- Each search that gets heavy prints a warning first, with or without `--no-limit`.
- If the limit is reached while several transfers are being tried side by side, the message names the first that hadn't finished.
- A spot in doubt gets a reading that fits along with all the others. It's the same on every run, but no likelier than the rest.
- The other readings of a spot are each possible, but taking one may force a change at another spot.
- If several transfers fit and all write the same ending, their doubts are pooled, and the repair is for the one on the `transfer:` line. If one that writes another ending allows a different original, nothing is written, and the user is asked to choose.
- A name lasts to the end of its `if` or `repeat`, and can't be declared again meanwhile. The name of a `bytes` field is only a label.
- Each `repeat` needs a field of its own that always takes a byte. `size` and `table` can't be inside a block.
- A divisor is a plain positive number, and division rounds down. A negative length or count means that the reading doesn't fit.
- In the decisions, an offset is decimal, endings are in capitals, and `#` begins a comment anywhere in a line. A comment can have any bytes, and a byte-order mark is skipped. Of several lines with mistakes, the first is reported.
- Without `--transfer`, an offset has to name a spot of the report without decisions. A transfer that writes another ending allows just the repair without decisions, so it stays on the `also fits:` line if that repair agrees with them.
- Two decisions on one field both hold, so `text LF` and `text CR` clash only if a text has to have an ending.
- If the layout can read an original in several ways, that original agrees with the decisions on fields if one of those ways does.
