#!/bin/sh
# Runs the built program, $PROGRAM, on worklists that are far longer than a real one.
set -eu

# Checks a writer's moves and tips in the report.
expect_figures() {
  found=$(awk -v writer="$1" '$1 == writer { print $2, $3 }' out)
  test "$found" = "$2 $3" || { echo "$1: expected $2 $3, but got $found"; exit 1; }
}

# Copies each tray to the next, row by row, and goes through all 255 trays 40 times.
awk 'BEGIN {
  for (pass = 0; pass < 40; pass++) for (tray = 1; tray < 255; tray++)
    for (row = 65; row < 73; row++) for (column = 1; column <= 12; column++)
      printf "%d:%c%d -> %d:%c%d 50\n", tray, row, column, tray + 1, row, column
}' > list
"$PROGRAM" --wells list run > out
expect_figures old 975360 975360
expect_figures new 121920 975360
grep -Eqx '255:H12 +254:H12 +2000 +2000' out

# Fills 30 empty trays with the largest volume, from one column. Eight tips do it all.
awk 'BEGIN {
  for (tray = 2; tray < 32; tray++) print "empty", tray
  for (tray = 2; tray < 32; tray++)
    for (row = 65; row < 73; row++) for (column = 1; column <= 12; column++)
      printf "1:%c1 -> %d:%c%d 65535\n", row, tray, row, column
}' > list
"$PROGRAM" list run > out
expect_figures old 2880 2880
expect_figures new 118080 8

# Goes back and forth between two wells, so that no transfer can join an earlier move.
awk 'BEGIN { for (i = 0; i < 200000; i++) print "1:A1 -> 1:B1 5\n1:B1 -> 1:A1 5" }' > list
"$PROGRAM" list run > out
expect_figures new 400000 400000

# Adds buffer and then a sample to each well of 250 trays, a well at a time, 11 times over. Each
# tray takes 96 moves of buffer and 12 of samples.
awk 'BEGIN {
  for (pass = 0; pass < 11; pass++) for (tray = 3; tray < 253; tray++)
    for (column = 1; column <= 12; column++) for (row = 65; row < 73; row++)
      printf "1:A1 -> %d:%c%d 20\n2:%c%d -> %d:%c%d 5\n",
        tray, row, column, row, column, tray, row, column
}' > list
"$PROGRAM" list run > out
expect_figures old 528000 528000
expect_figures new 297000 528000

# Washes 250 trays from one trough into another, a well at a time, 11 times over. Each wash of a
# tray takes 24 moves.
awk 'BEGIN {
  print "troughs 1"
  for (pass = 0; pass < 11; pass++) for (tray = 2; tray < 252; tray++)
    for (row = 65; row < 73; row++) for (column = 1; column <= 12; column++)
      printf "1:T1 -> %d:%c%d 150\n%d:%c%d -> 1:T12 150\n", tray, row, column, tray, row, column
}' > list
"$PROGRAM" --wells list run > out
expect_figures old 528000 528000
expect_figures new 66000 528000
grep -Eqx '1:T12 +251:H12 +1650 +1650' out
test "$(tail -n 1 out)" = 'Pour at least 39600000 µl into 1:T1.'

# Adds to a trough from one well again and again, then from the next, and then from another trough.
# Nothing waits, so each part has to find a free tip without trying every move.
awk 'BEGIN {
  print "troughs 1"
  for (row = 65; row < 67; row++) for (i = 0; i < 200000; i++) printf "2:%c1 -> 1:T1 5\n", row
  for (i = 0; i < 100000; i++) print "1:T2 -> 1:T1 5"
}' > list
"$PROGRAM" list run > out
expect_figures new 300000 500000

# Adds buffer, a sample and substrate to each well of 250 trays, a well at a time, and then moves
# some of each well on to tray 5, 8 times over. Nearly all of that has to wait for a substrate.
awk 'BEGIN {
  print "troughs 1\ntroughs 4\nlast 4"
  for (pass = 0; pass < 8; pass++) for (tray = 6; tray < 256; tray++)
    for (column = 1; column <= 12; column++) for (row = 65; row < 73; row++) {
      at = sprintf("%c%d", row, column)
      printf "1:T1 -> %d:%s 40\n2:%s -> %d:%s 10\n", tray, at, at, tray, at
      printf "4:T1 -> %d:%s 50\n%d:%s -> 5:%s 20\n", tray, at, tray, at, at
    }
}' > list
"$PROGRAM" list run > out
expect_figures old 768000 768000
expect_figures new 96000 768000
test "$(tail -n 2 out | head -n 1)" = 'Pour at least 9600000 µl into 4:T1.'

# Only the first pass's buffer and samples come before the 24,000 moves of substrate, and only one
# draw comes after them.
test "$(tail -n 1 out)" = \
  'Warning: last trays are drawn from on moves 6001 to 95999, and other trays on 65999 of those.'
