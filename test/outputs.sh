#!/bin/sh
# However the run file is named, it's either just the robot's bytes, or refused with nothing written.
set -eu

printf '1:A1 -> 2:A1 50\n' > list
"$PROGRAM" list good > report
ln -s /dev/stdout link

# Runs the program with this run file, and keeps its exit code even in a pipeline.
save_as() { "$PROGRAM" list "$1" 2> err && echo 0 > code || echo $? > code; }

expect_refusal() {
  test "$(cat code)" = 2 && test ! -s out && grep -q 'is standard output' err ||
    { echo "$1: exit code $(cat code), and $(wc -c < out) bytes were written"; exit 1; }
}

for name in /dev/stdout /dev/fd/1 link; do
  save_as "$name" > out
  expect_refusal "$name, to a file"
  save_as "$name" | cat > out
  expect_refusal "$name, to a pipe"
done

save_as out > out
expect_refusal "the file that's printed to"

# Any other place gets the run file, and the report is printed.
save_as run | cat > out
test "$(cat code)" = 0
cmp run good
cmp out report

# A file that isn't a run file is kept, whichever name leads to it.
echo 'a protocol' > notes
ln -s notes soft
ln notes hard
for name in notes soft hard /dev/fd/3; do
  save_as "$name" > out 3>> notes
  test "$(cat code)" = 2
  test ! -s out
  test "$(cat err)" = "pipette: the run file would replace a file that isn't a run file"
  test "$(cat notes)" = 'a protocol'
done

# A link may lead to a new name, or to a damaged run file.
ln -s target to_target
for _ in new damaged; do
  save_as to_target > out
  test "$(cat code)" = 0
  test -L to_target
  cmp target good
  printf 'PRF1\002' > target
done

# A folder or a named pipe can't be saved to. Reading the pipe would wait forever.
mkdir folder
mkfifo pipe
for name in folder pipe; do
  save_as "$name" > out
  test "$(cat code)" = 3
done

# A worklist can be checked without keeping either.
save_as /dev/null > /dev/null
test "$(cat code)" = 0
