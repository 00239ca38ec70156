# Reviews

## 2027-01-07, at 2725273 (after `last` lines)
**No bug found.**

### What I tried
- 10,000 generated worklists with troughs, empty trays, split volumes and `last` lines, against a model written from NOTES.md and legacy/runfile.h. The bytes, the report, the amounts to pour and the mixture in every well all agreed. Without their `last` lines, a third of them were also run through the build from before that ticket, and gave the same report and bytes.
- 1,500 protocols for one row and for eight interleaved rows, with `last` lines and shared troughs. Eight rows never took more moves.
- The 23 given cases. The ticket's whole tray gets its substrate on moves 25 to 36.
- Odd text: bad and late `last` lines, huge numbers, byte order marks, lone CRs, Latin-1, an empty list and a 50 MB file of two lines.
- Files: links, pipes, a slow pipe, the program piped into itself, a full or closed output, and 60 runs saving to one name at once. I didn't try files that the user may not read or write, since I ran as root.
- Size: a million random transfers with 128 `last` trays take 3 s and 455 MB. 65535 µl into every well of 254 trays takes 3 s and 786 MB.

### Gaps for the owner to decide
Each of these exits with 0 and no warning. README.md or NOTES.md names the first five, so I don't count them as bugs. The first three are NOTES.md's open question, and use `troughs 1`, `troughs 4` and `last 4`, with tray 3 listed well by well.

1. **`last` doesn't hold the substrate back if it's listed first in each well.** With `4:T1 -> 3:A1 50`, `1:T1 -> 3:A1 40`, `2:A1 -> 3:A1 10` and so on, the substrate goes in on moves 1, 4, 7 and so on to 34. The ticket's words would put it on 25 to 36. Should such a list be refused, or get a warning?
2. **A later step for each well spreads the substrate out.** List buffer, sample, substrate and then a stop solution, `1:T2 -> 3:A1 25`. The substrate goes in on moves 25, 27 and so on to 47, and each column is stopped on the very next move. A draw such as `3:A1 -> 5:A1 25` does the same. The plan by round would keep the substrate together, but a tie goes to the plan as listed.
3. **Topping up the substrate is held back too,** though the ticket calls a transfer into its tray an ordinary one. In `4:T1 -> 3:A1 50`, `1:T2 -> 4:T1 50`, `4:T1 -> 3:A2 50`, the top-up is made between the two additions of substrate.
4. **Nothing checks that a well can give or hold a volume,** unless it's drawn from after starting empty. `1:A1 -> 2:A1 65535` is planned as 328 trips between two wells, so an extra digit can flood a tray. The amounts to pour also leave out a trough's dead volume.
5. **A file that another program creates during the save is lost.** I wrote a text file under the run file's name once the save's temporary file had appeared, and it was replaced.
6. **A worklist that's cut short can pass as a whole one.** `1:A1 -> 2:A1 50` cut before its last digit moves 5 µl. Requiring a final line break would catch a cut inside a line, but would refuse some lists written by hand.
7. **`pipette list /dev/stderr 2>> old.run` adds the new run after the old one,** which leaves no valid run file. The same with /dev/stdout is refused, and with /dev/fd/3 the file is replaced. The shell was told to append, so I don't count it as a bug.
