#!/bin/sh
# Runs the built program, $PROGRAM, on real files.
set -eu

printf '1:A1 -> 2:A1 50\n1:B1 -> 2:B1 50\n' > list
"$PROGRAM" list run > out
grep -qx 'Both writers fill 2 wells in the same way.' out

# The header, two tips, a draw, a dispense, a drop and the end. The CRC follows.
test "$(od -An -tx1 -N16 run | tr -d ' \n')" = 50524631020303010032000402000500
test "$(wc -c < run)" -eq 20

# A link mustn't let the run file replace the worklist.
ln -s list link
code=0
"$PROGRAM" list link 2> err || code=$?
test "$code" = 2
grep -q 'would replace the worklist' err
grep -q '1:A1' list
