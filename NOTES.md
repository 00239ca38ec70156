# Notes

## Rules that must always hold
1. Every well receives exactly the same whole microliters from each source under both writers.
2. A well is never drawn from before its earlier additions are complete.
3. A tip that has touched one sample never enters another source.
4. Nothing is added to a well ahead of its turn: the draws and additions that were listed earlier come first. Additions to a trough don't wait for each other, though.
5. A tip is never asked to hold more than it can.
6. A run file is saved only if it has a move, and the old reader finds that it does what the old writer's does. It's never saved in part.
7. No worklist takes more moves than its plan as listed does. Both plans follow its `last` lines.
8. An ordinary file that has something in it is never changed unless it begins with `PRF1` and then a byte of 0, 1 or 2, however damaged the rest is. That goes for a file that's reached through a link too.
9. With the amounts in the report poured, no draw in the run file finds too little in a trough, and no smaller amount would do.
10. The old writer's file and the amounts to pour follow the list as written, whatever its `last` lines say.
11. The warning is printed exactly when the saved run file is interrupted, and its numbers are true of that file.

"Earlier" and "its turn" go by the order in which the worklist was written, whichever plan is chosen. A trough counts as one well in every rule and refusal, whichever rows the tips enter it in.

## Other rules
SPEC.md doesn't describe the robot. These five are settled, since the owner has confirmed them.

- The run file's format is the one in legacy/runfile.h.
- A tip touches the liquid that it dispenses into.
- Every well starts with a sample of its own, unless the worklist says that its tray is empty.
- The head is rigid, with one plunger: its tips line up with a column, and all that are mounted go down together and move the same volume. It can pick up any subset of its eight tips.
- A tray has 96 wells (A1 to H12), and a tip holds 200 µl. A well's capacity isn't known, so overflow isn't checked.

The rest are about the program.

- A transfer *waits for* each one listed before it that adds to its source, draws from its target, or adds to its target if that isn't a trough. Its *round* is 1 if it waits for none, and otherwise one more than the highest round among those. Rounds count whole transfers, before any volume is split.
- A worklist has two plans. One takes the transfers as listed. The other takes them by round, and within a round by the source's tray, column and row, and then as listed. In both, each transfer joins the first move that it can. A tie between them goes to the plan as listed.
- The *last group* is the transfers from the trays that `last` lines name, and every transfer that waits for one in the group. Both plans take it after the rest, and keep their own order within it and within the rest. Rounds are still counted over the whole list as written.
- Several `last` trays make one group, whatever the order of their lines, and one that's never drawn from changes nothing.
- Transfers line up if they have the same volume, the same source column and the same target column, and shift by the same number of rows. Gaps are allowed.
- Transfers from one trough line up if they have the same volume, and their targets are different wells of one column. Those into one trough do if they have the same volume, and their sources are different wells of one column. One between two troughs is never combined, even with its own parts.
- A move from wells mounts the tips over their rows. One from a trough mounts the head's first tip, and any others spaced as its targets are. At a trough, under both writers, the lowest-numbered mounted tip goes in row A.
- A large volume is split into the fewest parts that fit, which differ by at most 1 µl. The old writer doesn't split, so its file is only for comparing, and is never saved.
- Tips are kept only if the next move draws from exactly the same wells, and each well that they just dispensed into holds the same liquid as its source. That means that it started empty and has never received from another source, and that nothing has been added to its source since it first received from it. Otherwise all of them change, even between the parts of one transfer.
- For a trough, "exactly the same wells" means the same trough with the same tips. A tip that dispenses into a trough touches everything in it, including what the other tips add in that move.
- The comparison lets a trough's additions between two draws come in any order. A trough that's added to counts as one well filled, and `--wells` lists its sources in the order that the worklist first adds them.
- The report has a line for each trough that needs liquid poured into it, by tray and then by number.
- A well that has been drained still counts as having traces of what it held.
- A worklist is refused at its first malformed line. It's also refused for a transfer from a well to itself, an `empty`, `troughs` or `last` line after a transfer, or a draw of more than a well that started empty holds by then.
- A worklist with no transfers is refused with exit code 1 and no line number, even if it has comments or declares trays. A malformed line is reported ahead of that, and a problem with the run file isn't.
- A well's name on a tray of troughs makes its line malformed, and so does a trough's name on a tray that no earlier line declared to hold troughs. `empty`, `troughs` and `last` lines each name just one tray. They may be repeated, and a tray may have any of them, in any order.
- Lines end with LF or CR LF. A comment that goes on after any other line break (a lone CR, VT, FF, NEL, U+2028 or U+2029) is refused, since it could hide transfers.
- A worklist is UTF-8, and a row's letter or a trough's T may be in either case.
- The run file can't be the worklist, or the file or pipe that the report is printed to. Those are refused with exit code 2, before the file's first bytes are looked at. A file that rule 8 protects gives 2 even if it's write-protected, and one that can't be read gives 3 even if its size is 0.
