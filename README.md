# pipette
Writes the run file for a liquid handler with an eight-tip head. It combines transfers that line up into one move, splits volumes above a tip's 200 µl, and changes tips when they're no longer clean. It replaces the C writer in legacy/, which makes one transfer at a time. Both writers' files go through the old C reader, and the new one is saved only if they agree.

## Running it
Building needs a C compiler. Keep the folder out/ together, since the C code is in it too.

    stet release -o out/pipette
    out/pipette demo/dilution.txt dilution.run

That saves the run file, and prints:

    writer  moves  tips  largest draw  bytes
    old        32    32        270 µl    363
    new         6    24        135 µl     68
    Both writers fill 16 wells in the same way.

Add `--wells` to list what each well receives from each source, under each writer.

A worklist has one transfer on each line, in the order that you'd make them by hand:

    empty 2           # Tray 2 starts empty, so the tips that fill it may be kept.
    1:A1 -> 2:B3 50   # 50 µl from well A1 of tray 1 to well B3 of tray 2

Trays are 1 to 255, wells are A1 to H12, and volumes are 1 to 65535 whole microliters. legacy/runfile.h describes the run file, and NOTES.md lists what's assumed about the robot.

The exit code is 1 for a mistake in the worklist, 2 for a wrong command line or a worklist that can't be read, 3 if output can't be written, and 4 if the new file fails the comparison.

## What's proved
For every worklist, once it has been read, the planned moves keep these rules (src/plan.stet):
- Each well receives exactly the microliters that were asked for from each source.
- No well is drawn from until its earlier additions are complete, and none is added to until its earlier draws and additions are.
- A tip enters a source only if it has touched nothing but that well and liquid that came from it alone.
- The transfers of a move line up with the head, each has its own tip, and none is above 200 µl.

It's also proved that the command saves nothing but the bytes that were packed for the worklist that you named, after they've passed the comparison with that same worklist, and only under the run file's name (src/main.stet).

## What's checked on every run
The old reader follows both files. Each well has to receive the same microliters from each source, in the same order, and at the same point in both wells' histories. The new file has to declare just the worklist's empty trays, and no tip in it may carry anything over or hold too much.

## What's only tested
Reading the worklist, packing the moves into bytes, the report, saving all or nothing, and all of the C code. So is that aligned transfers do get combined: each joins the first move that it safely can, which may not give the fewest moves. src/model.tests runs generated worklists against a model that mixes real liquid, and test/large.sh runs one of nearly a million transfers.
