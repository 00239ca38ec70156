# Reviews

## 2027-01-07, at 2725273 (after `last` lines)
**No bug found.**

### What I tried
- 10,000 generated worklists with troughs, empty trays, split volumes and `last` lines, against a model written from NOTES.md and legacy/runfile.h. The bytes, the report, the amounts to pour and the mixture in every well all agreed. Without their `last` lines, a third of them were also run through the build from before that ticket, and gave the same report and bytes.
- 1,500 protocols for one row and for eight interleaved rows, with `last` lines and shared troughs. Eight rows never took more moves.
- The 23 given cases. The ticket's whole tray gets its substrate on moves 25 to 36.
- Odd text: bad and late `last` lines, huge numbers, byte order marks, lone CRs, Latin-1, an empty list and a 50 MB file of two lines.
- Files: links, pipes, a slow pipe, the program piped into itself, a full or closed output, and 60 runs saving to one name at once. I didn't try files that the user may not read or write, since I ran as root.
- Size: a million random transfers with 128 `last` trays take 3 s and 455 MB. 65535 µl into every well of 254 trays takes 3 s and 786 MB.

### Gaps for the owner to decide
Each of these exits with 0 and no warning. README.md or NOTES.md names the first five, so I don't count them as bugs. The first three are NOTES.md's open question, and use `troughs 1`, `troughs 4` and `last 4`, with tray 3 listed well by well.

1. **`last` doesn't hold the substrate back if it's listed first in each well.** With `4:T1 -> 3:A1 50`, `1:T1 -> 3:A1 40`, `2:A1 -> 3:A1 10` and so on, the substrate goes in on moves 1, 4, 7 and so on to 34. The ticket's words would put it on 25 to 36. Should such a list be refused, or get a warning?
2. **A later step for each well spreads the substrate out.** List buffer, sample, substrate and then a stop solution, `1:T2 -> 3:A1 25`. The substrate goes in on moves 25, 27 and so on to 47, and each column is stopped on the very next move. A draw such as `3:A1 -> 5:A1 25` does the same. The plan by round would keep the substrate together, but a tie goes to the plan as listed.
3. **Topping up the substrate is held back too,** though the ticket calls a transfer into its tray an ordinary one. In `4:T1 -> 3:A1 50`, `1:T2 -> 4:T1 50`, `4:T1 -> 3:A2 50`, the top-up is made between the two additions of substrate.
4. **Nothing checks that a well can give or hold a volume,** unless it's drawn from after starting empty. `1:A1 -> 2:A1 65535` is planned as 328 trips between two wells, so an extra digit can flood a tray. The amounts to pour also leave out a trough's dead volume.
5. **A file that another program creates during the save is lost.** I wrote a text file under the run file's name once the save's temporary file had appeared, and it was replaced.
6. **A worklist that's cut short can pass as a whole one.** `1:A1 -> 2:A1 50` cut before its last digit moves 5 µl. Requiring a final line break would catch a cut inside a line, but would refuse some lists written by hand.
7. **`pipette list /dev/stderr 2>> old.run` adds the new run after the old one,** which leaves no valid run file. The same with /dev/stdout is refused, and with /dev/fd/3 the file is replaced. The shell was told to append, so I don't count it as a bug.

## 2027-01-07, at 7600142 (a second look at the same code)
**No bug found.**

### What I tried
- Tips and mixtures, by following the saved bytes with exact fractions of liquid and no model of the planner. I ran every list of up to three transfers among four wells and a trough, with fixed volumes and four sets of `empty` and `last` lines, and 12,000 random lists of ten. In the 27,052 that were accepted, no tip carried anything over, no trough ran dry, and every mixture was the list's. The other 18,628 overdraw an empty well, and were refused.
- 1,000 of those lists respelled with tabs, lower case, leading zeros, mixed line endings and comments that look like commands. The bytes and the report didn't change, and `--wells` matched the list's own totals.
- The ticket's tray listed by row, backwards and shuffled, and with the substrate in wells, split, or made up in its trough first. The substrate always went in together, at the end.
- Files that can't be read or written, and folders that can't be listed or written, by running without root's right to override permissions. The exit codes were as documented, and no refused file changed.
- 240 runs that were interrupted, killed or suspended, or had the C code's process killed. I also made the save's write, syncs and rename fail, and killed it at the last two. The file was always the whole old one or the whole new one.
- A release from a fresh clone, as README.md says, which I then ran through a link, on the PATH and from a copy. Also odd command lines and file names, closed streams and limits on memory.
- Size: `--wells` on a million random transfers takes 3 s. Totals above 2^32 µl are right, in a run of 21 million moves that takes 12 s and 4 GB.

### More gaps for the owner to decide
The numbers go on from the list above. The first five exit with 0 and no warning. Each follows a rule in README.md, NOTES.md or the ticket, so I don't count it as a bug. The first three change the ticket's tray, and the first two are more cases of NOTES.md's open question.

8. **`last` does nothing if the buffer and the substrate share a tray of troughs.** With `last 1`, buffer in 1:T1 and substrate in 1:T2, the substrate goes in on moves 3, 6, 9 and so on to 36, which is just what the ticket complained of. The bytes are the same as without the line. README.md's example uses two trays, but doesn't say that it has to.
9. **One early line can undo `last` for the whole tray.** Begin the list with `4:T2 -> 1:T1 20`, which adds a cofactor from the substrate's tray to the buffer. Everything then waits for it, and the substrate goes in on moves 4, 7, 10 and so on to 37, as it does without `last 4`.
10. **Two `last` reagents take turns.** Add `troughs 5` and `last 5`, and list `5:T1 -> 3:A1 5` before each well's substrate. The substrate goes in on moves 26, 28 and so on to 48, and so takes twice as long to reach every column.
11. **A text file that begins with `PRF1` is replaced.** That's also the name of the gene for perforin, so a lab could have one. `pipette list ct.csv` destroyed a table whose first line was `PRF1,GZMB,IFNG`. In a real run file, the fifth byte is 0, 1 or 2.
12. **An empty worklist replaces a good run file with one that does nothing.** That happens when a program that makes the list fails, as in `false | pipette /dev/stdin good.run`. The report does show 0 moves.
13. **Exit code 3 doesn't always mean that the old file is still there.** If the folder's sync fails after the rename, the new file is in place, but the message is only `the system reported an error`.

Under two unusual limits, the exit code is 101 and nothing is saved. One is `ulimit -f 1`. The other is the C code running out of memory under `STET_FOREIGN_MB=100`, on 731,520 transfers, though README.md gives 102 for that. Running out under `ulimit -d` always gave 102.
