# Notes

## Open questions
SPEC.md doesn't describe the robot. These are the answers that the program assumes, and the instrument maker should confirm them.

- **What's in a run file?** No sample was given, so the format in legacy/runfile.h is this project's own.
- **Does a tip touch the liquid that it dispenses into?** We assume so, as that's the safe answer. If the robot dispenses from above, the program changes tips more often than it has to.
- **Which wells hold something at the start?** We assume that every well holds a sample of its own, unless the worklist says that its tray is empty.
- **How does the head move?** We assume that it's rigid, with one plunger: its tips line up with a column, and all that are mounted go down together and move the same volume. It can pick up any subset of its eight tips.
- **How large are trays and tips?** We assume 96 wells (A1 to H12) and 200 µl. A well's capacity isn't known, so overflow isn't checked.

These two are the owner's to decide.

- **How hard should it try to combine?** Each transfer joins the first move that it can, and a move is never put off for a later transfer. Filling 96 wells with buffer from one well, and then each with its sample, takes 108 moves if it's listed a step at a time, but 192 if it's listed a well at a time, which is no better than the old writer. Planning in order of what depends on what would give 108 for both, but the run would follow the listed order less closely.
- **May the run file replace a file that isn't a run file?** It does, so `pipette *.txt` in a folder with two worklists destroys the second. It could refuse a file that has something in it and doesn't begin with PRF1.

## Rules that must always hold
1. Every well receives exactly the same whole microliters from each source under both writers.
2. A well is never drawn from before its earlier additions are complete.
3. A tip that has touched one sample never enters another source.
4. Nothing is added to a well ahead of its turn: the draws and additions that were listed earlier come first.
5. A tip is never asked to hold more than it can.
6. A run file is saved only if the old reader finds that it does what the old writer's does, and it's never saved in part.

## Other rules
- Draws from one well may change order if nothing is added to it between them.
- Transfers line up if they have the same volume, the same source column and the same target column, and shift by the same number of rows. Gaps are allowed.
- A large volume is split into the fewest parts that fit, which differ by at most 1 µl. The old writer doesn't split, so its file is only for comparing, and is never saved.
- Tips are kept only if the next move draws from exactly the same wells, and each well that they just dispensed into holds the same liquid as its source. That means that it started empty and has never received from another source, and that nothing has been added to its source since it first received from it. Otherwise all of them change, even between the parts of one transfer.
- A well that has been drained still counts as having traces of what it held.
- A worklist is refused at its first malformed line. It's also refused for a transfer from a well to itself, an `empty` line after a transfer, or a draw of more than a well that started empty holds by then.
- Lines end with LF or CR LF. A comment that goes on after any other line break (a lone CR, VT, FF, NEL, U+2028 or U+2029) is refused, since it could hide transfers.
- A worklist is UTF-8, and a row's letter may be in either case. One with no transfers gives a run with no moves.
- The run file replaces any file of that name, unless that's the worklist, or the file or pipe that the report is printed to. Those are refused with exit code 2.
