# pipette
pipette writes the *run file* for a robot that moves liquid between trays of small wells. You give it a *worklist*, which lists the transfers that you want. It combines transfers that line up into one move of the robot's eight-tip head, splits volumes that are too large for a tip, and changes tips when they're no longer clean. None of that changes what ends up in any well.

It replaces the old writer in legacy/, which is written in C and makes one transfer at a time. An old C reader works out what each writer's file would do, and the new file is saved only if the two agree.

## Running it
You need Stet and a C compiler to build it. Keep the folder out/ together, since the C code is in it too.

    stet release -o out/pipette

Here is a worklist that dilutes two samples. It's in demo/samples.txt.

    empty 2           # Tray 2 starts empty.

    1:A1 -> 2:A1 270  # 270 µl of buffer, from well A1 of tray 1 to well A1 of tray 2
    1:A2 -> 2:A1 30   # and then a sample
    1:B1 -> 2:B1 270  # the same in row B
    1:B2 -> 2:B1 30

Name the worklist, and then the run file to save:

    out/pipette demo/samples.txt samples.run

That saves samples.run, and prints a report:

    writer  moves  tips  largest draw  bytes
    old         4     4        270 µl     55
    new         3     4        135 µl     41
    Both writers fill 2 wells in the same way.

A *move* is one draw and one dispense. The new file does both rows at once, with two moves for the buffer, which doesn't fit in a tip, and one for the samples. Add `--wells` to list what each well receives from each source, under each writer. demo/dilution.txt is a longer example.

An existing file is replaced only if it's empty or begins as a run file does, with `PRF1` and then a byte of 0, 1 or 2. legacy/runfile.h describes the rest of the format.

| Exit code | Meaning |
|-|-|
| 0 | The run file was saved. |
| 1 | The worklist has a mistake, or has no transfers. |
| 2 | The command line is wrong, the worklist can't be read, or the file in the run file's place mustn't be replaced. |
| 3 | The run file or the report can't be written, or the file in the run file's place can't be read. |
| 4 | The new file failed the comparison with the old writer's, which is a bug. |
| 101 or 102 | The program crashed, or ran out of memory. |

## Writing a worklist
Put one transfer on each line, in the order that you'd make them by hand. A comment runs from `#` to the end of the line.

A line with `empty`, `troughs` or `last` and one tray's number declares something about that tray. Those lines come before the first transfer. They may be in any order and be repeated, and a tray may have all three.

Every well is taken to start with a sample of its own, unless its tray is declared `empty`. That line can save tips, and the worklist is refused if it draws more from an empty tray's well than it has added by then.

### Troughs
A tray can hold twelve troughs in place of wells. Each runs under all eight rows of a column, so eight tips can draw from it or dispense into it at once. In every other way, a trough counts as one well unless this page says otherwise.

    troughs 1
    1:T1 -> 2:A1 150   # The troughs are 1:T1 to 1:T12.
    2:A1 -> 1:T12 150

The report then says what to load, which is the most by which draws from the trough ever exceed additions to it:

    Pour at least 150 µl into 1:T1.

### Adding a reagent last
A `last` line holds back the transfers from one tray, such as the substrate that starts an assay, until those from the other trays are made. It goes by the source alone, and you can repeat it to name more trays.

    troughs 1
    troughs 4
    last 4
    1:T1 -> 3:A1 40   # buffer
    2:A1 -> 3:A1 10   # sample
    4:T1 -> 3:A1 50   # substrate

With a whole tray listed like that, well by well, the substrate goes in on moves 25 to 36.

**A transfer that has to wait for the substrate still does.** If you list a draw from 3:A1 or another addition to it after its substrate, that's held back too, along with whatever has to wait for it. So is a top-up of the substrate's trough that's listed after a draw from it.

A run is *interrupted* if a move from another tray falls between two moves from `last` trays. The file is still saved and the exit code is 0, but the report ends with a warning, after any amounts to pour:

    Warning: last trays are drawn from on moves 1 to 36, and other trays on 12 of those.

Those are the first and the final move that draw from a `last` tray, counted from 1 in the run file, and how many moves between them draw from other trays. To keep the substrate together and at the end:
- **Give the substrate a tray of its own.** `last` names a whole tray, so a buffer beside the substrate is held back too, and so are the samples that wait for that buffer. One early transfer from that tray into the buffer has the same effect.
- **List a well's substrate after everything that should go in before it.**
- **List later steps, such as a stop solution, after all of the substrate,** and not well by well.

## How it plans
A transfer *has to wait* for each one listed before it that adds to its source, draws from its target, or adds to its target. The exception is that additions to a trough don't wait for each other. Any other transfers may run out of their listed order.

Transfers *line up* if they have the same volume, the same source column and the same target column, and shift by the same number of rows. A trough suits any row. Each transfer joins the first move that it lines up with, that has a tip free for it, and that comes after all that it has to wait for.

Tips are kept only if the next move draws from exactly the same wells, and each well that they just dispensed into holds the same liquid as its source. That means that it started empty and has never received from another source, and that nothing has been added to its source since it first received from it. Otherwise all of the tips change, even between the parts of one transfer.

The command makes two plans. One takes the transfers as listed. The other takes them in *rounds*: first those that wait for nothing, then those that wait only for the first round, and so on. It keeps the plan with fewer moves, or else the one with fewer tips, or else the one that isn't interrupted, or else the one as listed. NOTES.md has the finer rules, and the facts about the robot.

## Limits
**The worklist**
- Trays are 1 to 255, wells are A1 to H12, and volumes are 1 to 65535 whole microliters. A tip holds 200 µl.
- A worklist that's cut short can pass as a whole one. If it's cut inside its last number, it's accepted with the smaller volume, so `1:A1 -> 2:A1 50` could move 5 µl.
- Nothing checks that a well or trough has room for what's added, or that a well that didn't start empty holds enough for its draws. So an extra digit in a volume can flood a tray.

**The run**
- **The amounts to pour allow nothing for liquid that the tips can't reach,** so add your trough's dead volume.
- A tray that the worklist calls empty, or says holds troughs, is taken to be so. The run file doesn't say which trays hold troughs, so set the trays out as the worklist says.
- The plan that's kept may not be the shortest possible.
- There's no warning if two reagents from `last` trays take turns, or if the substrate goes in together but first, as it can if it's listed first in each well.

**Files and exit codes**
- After exit code 3, the whole new run file may be in place. That happens if the report can't be printed, or if the disk fails at the very end of the save.
- The file in the run file's place is looked at just before the save. One that another program writes there between the two would still be replaced.
- If you name /dev/stderr as the run file and have the shell append that to an earlier run, the new run is added after the old one, which leaves no valid run file.
- Running out of memory gives exit code 102, but if it's the C code that runs out, the code can be 101. A tight limit on the size of files can give 101 too. Nothing is saved when the C code fails.

**The proofs**
- "The robot" below is a model, in src/robot.stet, that restates legacy/runfile.h. It's tested against the C reader, but not against an instrument. It takes the head to be rigid, and a tip to touch the liquid that it dispenses into.
- What a line of a worklist means is stated in src/notation.stet, which relies on Stet's library to find lines, words and digits.
- The proofs are about runs that finish, so they don't rule out a crash.

## What's proved
Stet's prover has shown that these hold for every worklist, within the limits above.

**The worklist is read as it's written** (src/worklist.stet). A line that's well formed is never called malformed, and in a worklist that's accepted:
- The transfers and the declared trays are just those that its lines spell out. No transfer is lost, repeated or out of order.
- No transfer draws more than a well that started empty holds by then.
- No tray is declared after a transfer. Troughs are named only on trays that are declared to hold them, and wells only on the rest.

**The run file does what was asked** (src/rules.stet, src/loading.stet). The robot accepts the file, and as it follows it:
- Each well receives exactly the microliters that were asked for from each source.
- A used tip only goes back into the source that it came from, and only if it has touched no liquid but what that source holds now.
- No tip holds more than 200 µl.
- The amount that's worked out for each trough is just enough: no draw finds too little, and no smaller amount would do. A trough that starts empty needs none.
- Numbers for the warning are worked out exactly when the run is interrupted, and they're true of it.

**The moves are safe, and are combined** (src/plan.stet, src/run_file.stet). The run file makes the planned moves in order, and in those moves:
- No transfer is made until all those that it has to wait for are complete.
- No tip is mounted without a transfer to make, and each goes down in that transfer's wells. A transfer between two troughs has a move to itself.
- A transfer, or a part of a split one, joins an earlier move that it lines up with, unless it has to wait for that move or a later one, or its well already adds to the same trough in that move.
- Once a move has drawn from a `last` tray, every later transfer is from such a tray, or has to wait for one that is, directly or through others.
- Tips are kept whenever the rule under "How it plans" allows it.
- Neither of the two plans has fewer moves than the one that's kept, or as many moves and fewer tips. With as many of both, the one that's kept is interrupted only if both are. Counting a plan's tips is only tested.

Each transfer is also proved to be given the right round (src/rounds.stet).

**Only that file is saved** (src/main.stet). The command saves nothing but the run file for the worklist that you named, only under the name that you gave, and only after it has passed the comparison with that worklist. That file has at least one move. The command doesn't save if it finds an ordinary file there that has something in it and doesn't begin with `PRF1` and then a byte of 0, 1 or 2. Every file that the robot accepts does begin so.

## What's checked on every run
The old reader follows both files, and is told which trays hold troughs. Each well has to receive the same microliters from each source, in the same order, and at the same point in both wells' histories. A trough's additions between two draws may come in any order. The new file has to declare just the worklist's empty trays, and no tip in it may carry anything over or hold too much. It's proved that the comparison passes only if the reader reports all of that, but not that the reader is right.

## What's only tested
- All of the C code is only tested, and so it isn't proved that the old writer's file does what the worklist asks. src/robot.tests sets the reader beside the model of the robot, on good and bad files. test/sanitizers.sh runs the C under ASan and UBSan on 20,000 generated files, most of them damaged, and is skipped if the compiler has no sanitizers.
- Tests show that a good worklist passes the comparison and does get saved, that passing means the same mixtures, and that a kept tip has touched no mixture but its source's. src/model.tests runs generated worklists against a model that mixes real liquid, and test/large.sh runs one of nearly a million transfers.
- The order of the transfers within each plan is only tested, and so is that a tie goes to the plan as listed. src/plan.tests compares both plans with the slow model in src/slow_plan.tests.
- Tests show that the parts of a split volume are even, and that a protocol in which each row keeps to its own wells takes no more moves for eight rows than for one.
- Tests show that a comment can't hide lines that end with an unusual line break, and which line and problem a refusal names.
- Printing the report is only tested, including the amounts to pour and the warning. src/main_warning.tests runs generated worklists, and works out the warning from the saved bytes.
- Tests show that a `last` line changes neither the amounts to pour nor the old writer's row, and that it stays out of the run file.
- The exit codes are only tested. So is that an empty file or an earlier run file does get replaced, and that a file is never saved in part.

To run the proofs and the tests, use `stet prove` and `stet test --scripts`.
