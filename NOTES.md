# Notes

## Rules that must always hold
1. Every well receives exactly the same whole microliters from each source under both writers.
2. A well is never drawn from before its earlier additions are complete.
3. A tip that has touched one sample never enters another source.
4. Nothing is added to a well ahead of its turn: the draws and additions that were listed earlier come first. Additions to a trough don't wait for each other, though.
5. A tip is never asked to hold more than it can.
6. A run file is saved only if it has a move, and the old reader finds that it does what the old writer's does. It's never saved in part.
7. No worklist takes more moves than its plan as listed does. Both plans follow its `last` lines.
8. An ordinary file that has something in it is never changed unless it begins with `PRF1` and then a byte of 0, 1 or 2, however damaged the rest is. That goes for a file that's reached through a link too.
9. With the amounts in the report poured, no draw in the run file finds too little in a trough, and no smaller amount would do.
10. The old writer's file and the amounts to pour follow the list as written, whatever its `last` lines say.
11. The warning is printed exactly when the saved run file is interrupted, and its numbers are true of that file.

"Earlier" and "its turn" go by the order in which the worklist was written, whichever plan is chosen. A trough counts as one well in every rule and refusal, whichever rows the tips enter it in.

## Other rules
The owner has confirmed the facts about the robot, so they're settled. README.md gives all but this one.

- The head has one plunger: its tips line up with a column, and all that are mounted go down together and move the same volume. It can pick up any subset of its eight tips.

The rest are about the program.

- Rounds count whole transfers, before any volume is split, and are counted over the whole list as written. Within a round, transfers go by the source's tray, column and row, and then as listed.
- The *last group* is the transfers from `last` trays, and every transfer that waits for one in the group. Both plans take it after the rest, and keep their own order within it and within the rest. Several trays make one group, whatever the order of their lines, and one that's never drawn from changes nothing.
- A move may leave gaps between its rows. Transfers from one trough share a move only if their targets are different wells, and those into one trough only if their sources are. One between two troughs is never combined, even with its own parts.
- A move from wells mounts the tips over their rows. One from a trough mounts the head's first tip, and any others spaced as its targets are. At a trough, under both writers, the lowest-numbered mounted tip goes in row A.
- A large volume is split into the fewest parts that fit, which differ by at most 1 µl. The old writer doesn't split, so its file is only for comparing, and is never saved.
- A well that has been drained still counts as having traces of what it held.
- Tips go back to a trough only if the next move needs the same ones. A tip that dispenses into a trough touches everything in it, including what the other tips add in that move.
- In the report, a trough that's added to counts as one well filled, and `--wells` lists its sources in the order that the worklist first adds them. Each trough that needs liquid poured into it has a line, by tray and then by number.
- A worklist is refused at its first malformed line. That includes a transfer from a well to itself, a well's name on a tray of troughs, and a trough's name on a tray that no earlier line declared to hold troughs.
- A worklist with no transfers is refused with no line number, even if it has comments or declares trays. A malformed line is reported ahead of that, and a problem with the run file isn't.
- Lines end with LF or CR LF. A comment that goes on after any other line break (a lone CR, VT, FF, NEL, U+2028 or U+2029) is refused, since it could hide transfers.
- A worklist is UTF-8, and a row's letter or a trough's T may be in either case.
- The run file can't be the worklist, or the file or pipe that the report is printed to. Those are refused with exit code 2, before the file's first bytes are looked at. A file that rule 8 protects gives 2 even if it's write-protected, and one that can't be read gives 3 even if its size is 0.
