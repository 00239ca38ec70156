# pipette
Writes the run file for a liquid handler with an eight-tip head. It combines transfers that line up into one move, splits volumes above a tip's 200 µl, and changes tips when they're no longer clean. It replaces the C writer in legacy/, which makes one transfer at a time. Both writers' files go through the old C reader, and the new one is saved only if they agree.

## Running it
Building needs a C compiler. Keep the folder out/ together, since the C code is in it too.

    stet release -o out/pipette
    out/pipette demo/dilution.txt dilution.run

That saves the run file, and prints:

    writer  moves  tips  largest draw  bytes
    old        32    32        270 µl    363
    new         6    24        135 µl     68
    Both writers fill 16 wells in the same way.

Add `--wells` to list what each well receives from each source, under each writer.

A worklist has one transfer on each line, in the order that you'd make them by hand:

    empty 2           # Tray 2 starts empty, so the tips that fill it may be kept.
    1:A1 -> 2:B3 50   # 50 µl from well A1 of tray 1 to well B3 of tray 2

Transfers that don't depend on each other may run out of their listed order. The command plans them both as listed and by what depends on what, and keeps the plan with fewer moves, or else fewer tips, or else the one that keeps the moves from `last` trays together. That may still not be the shortest possible.

Trays are 1 to 255, wells are A1 to H12, and volumes are 1 to 65535 whole microliters. legacy/runfile.h describes the run file, and NOTES.md has the facts about the robot and the rules for planning.

An existing file is replaced only if it's empty or begins as a run file does, with `PRF1` and then a byte of 0, 1 or 2.

The exit code is 1 for a worklist that has a mistake or no transfers, 2 for a wrong command line, a worklist that can't be read or a file that mustn't be replaced, 3 if output can't be written or the file in its place can't be read, and 4 if the new file fails the comparison. A crash gives 101, or 102 if memory ran out.

## Troughs
A tray can hold twelve troughs in place of wells. Each runs under all eight rows of a column, so eight tips can draw from it or dispense into it at once.

    troughs 1          # Like `empty`, this comes before the first transfer. A tray may have both.
    1:T1 -> 2:A1 150   # The troughs are 1:T1 to 1:T12.
    2:A1 -> 1:T12 150

A trough counts as one well, except that additions to it don't wait for each other. The report says what to load:

    Pour at least 150 µl into 1:T1.

That's the most by which draws from the trough ever exceed additions to it. **It allows nothing for liquid that the tips can't reach,** so add your trough's dead volume. The run file doesn't say which trays hold troughs, so set the trays out as the worklist says.

## Adding a reagent last
A `last` line holds back the transfers from one tray, such as the substrate that starts an assay, until those from the other trays are made.

    troughs 1
    troughs 4
    last 4            # This comes before the first transfer too. Repeat it to name more trays.
    1:T1 -> 3:A1 40   # buffer
    2:A1 -> 3:A1 10   # sample
    4:T1 -> 3:A1 50   # substrate

With a whole tray listed like that, well by well, the substrate goes in on moves 25 to 36. It goes by the source alone, so a transfer into tray 4 is an ordinary one.

**A transfer that has to wait for the substrate still does.** If you list a draw from 3:A1 or another addition to it after its substrate, that's held back too, along with whatever has to wait for it. List a well's substrate after everything that should go in before it.

A run is *interrupted* if a move from another tray falls between two moves from `last` trays. The file is still saved and the exit code is 0, but the report ends with a warning, after any amounts to pour:

    Warning: last trays are drawn from on moves 1 to 36, and other trays on 12 of those.

Those are the first and the final move that draw from a `last` tray, counted from 1 in the run file, and how many moves between them draw from other trays. To keep the substrate together:
- **Give the substrate a tray of its own.** `last` names a whole tray, so a buffer beside the substrate is held back too, and so are the samples that wait for that buffer.
- **List later steps, such as a stop solution, after all of the substrate,** and not well by well.

There's no warning if two reagents from `last` trays take turns, or if the substrate goes in together but early, as it can if it's listed first in each well.

## What's proved
A trough counts as one well throughout.

**Reading** (src/worklist.stet). In a worklist that's accepted:
- The transfers and the `empty`, `troughs` and `last` trays are just those that its lines spell out. No transfer is lost, repeated or out of order.
- No transfer draws more than a well that started empty holds by then.
- No tray is declared after a transfer. Troughs are named only on trays declared to hold them, and wells only on the rest.

A line that's well formed is never called malformed.

**The run file** (src/rules.stet, src/loading.stet). For every worklist, the robot accepts the run file, and as it follows it:
- Each well receives exactly the microliters that were asked for from each source.
- A used tip only goes back into the source that it came from, and only if it has touched no liquid but what that source holds now.
- No tip holds more than 200 µl.
- The amount worked out for each trough is just enough: no draw finds too little, and no smaller amount would do. It's the most by which the list's draws ever exceed its additions. A trough that starts empty needs none.
- Numbers for the warning are worked out just if the run is interrupted, and they're true of it. Printing them is only tested.

**The moves** (src/plan.stet, src/run_file.stet). The run file makes the planned moves in order, and in those moves:
- The tips that are mounted are just those over the source wells. From a trough, they're the head's first tip and others spaced as the targets are. At a trough, the lowest-numbered tip goes in row A.
- No well is drawn from until the additions listed earlier are complete. None is added to until the draws and additions listed earlier are, except that additions to a trough don't wait for each other.
- A transfer, or a part of a split one, joins an earlier move that it lines up with unless it has to wait for that move or a later one. This may not give the fewest moves.
- Once a move has drawn from a `last` tray, every later transfer is from such a tray, or has to wait for one that is, directly or through others. So the substrate may still go in early, or be spread out, if other steps for its wells are listed after it.
- A transfer between two troughs has a move to itself.
- Tips are kept whenever the rule in NOTES.md allows it.
- Neither of the command's two plans has fewer moves than the one that it keeps, or as many moves and fewer tips. With as many of both, the one that's kept is interrupted only if both are. One plan follows the list, and the other goes by the rounds that NOTES.md defines. Each transfer's round is proved to be right (src/rounds.stet), but the order within each plan and the counting of its tips are only tested.

**Saving** (src/main.stet). The command saves nothing but the run file for the worklist that you named, only under the name that you gave, and only after it has passed the comparison with that worklist. That file has at least one move. The command doesn't save if it finds an ordinary file there that has something in it and doesn't begin with `PRF1` and then a byte of 0, 1 or 2. Every file that the robot accepts does begin so.

### Where the proofs stop
- "The robot" is src/robot.stet, which restates legacy/runfile.h. It's tested against the C reader, but not against an instrument, and it relies on the facts about the robot in NOTES.md.
- What a line means is stated in src/notation.stet, which relies on Stet's library to find lines, words and digits.
- A tray that the worklist calls empty, or says holds troughs, is taken to be so.
- Nothing checks that a well or trough has room for what's added, or that a well that didn't start empty holds enough for its draws.
- The file in the run file's place is looked at just before the save. One that another program writes there between the two would still be replaced.
- The claims are about runs that finish. They don't rule out a crash, such as from running out of memory.

## What's checked on every run
The old reader follows both files, and is told which trays hold troughs. Each well has to receive the same microliters from each source, in the same order, and at the same point in both wells' histories. A trough's additions between two draws may come in any order. The new file has to declare just the worklist's empty trays, and no tip in it may carry anything over or hold too much. It's proved that the comparison passes only if the reader reports all of that, but not that the reader is right.

## What's only tested
- All of the C code, and so that the old writer's file does what the worklist asks. src/robot.tests sets the reader beside the robot of the proofs, on good and bad files. test/sanitizers.sh runs the C under ASan and UBSan on 20,000 generated files, most of them damaged, and is skipped if the compiler has no sanitizers.
- That a good worklist passes the comparison and does get saved, that passing means the same mixtures, and that a kept tip has touched no mixture but its source's. src/model.tests runs generated worklists against a model that mixes real liquid, and test/large.sh runs one of nearly a million transfers.
- That the second plan goes in the order that NOTES.md gives, that each plan keeps its order within the last group and within the rest, and that a tie goes to the plan as listed. src/plan.tests compares the bytes, and each plan's moves and tips, with a slow model's.
- That the parts of a split volume are even, and that a protocol in which each row keeps to its own wells takes no more moves for eight rows than for one.
- That a comment can't hide lines that end with a lone CR or another of Unicode's line breaks, and which line and problem a refusal names.
- That the warning is printed, at the end of the report. src/main.tests runs generated worklists, and works out the line from the saved bytes.
- The rest of the report, including how the amounts to pour are printed, that a `last` line changes neither those nor the old writer's row, that it stays out of the run file, that an empty file or an earlier run file does get replaced, the exit codes, and saving all or nothing.
