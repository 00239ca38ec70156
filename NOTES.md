# Notes

## Open questions
SPEC.md doesn't describe the robot. These are the answers that the program assumes, and the instrument maker should confirm them.

- **What's in a run file?** No sample was given, so the format in legacy/runfile.h is this project's own.
- **Does a tip touch the liquid that it dispenses into?** We assume so, as that's the safe answer. If the robot dispenses from above, the program changes tips more often than it has to.
- **Which wells hold something at the start?** We assume that every well holds a sample of its own, unless the worklist says that its tray is empty.
- **How does the head move?** We assume that it's rigid, with one plunger: its tips line up with a column, and all that are mounted go down together and move the same volume. It can pick up any subset of its eight tips.
- **How large are trays and tips?** We assume 96 wells (A1 to H12) and 200 µl. A well's capacity isn't known, so overflow isn't checked.

## Rules that must always hold
1. Every well receives exactly the same whole microliters from each source under both writers.
2. A well is never drawn from before its earlier additions are complete.
3. A tip that has touched one sample never enters another source.
4. Nothing is added to a well ahead of its turn: the draws and additions that were listed earlier come first.
5. A tip is never asked to hold more than it can.
6. A run file is saved only if the old reader finds that it does what the old writer's does, and it's never saved in part.
