import ./helpers { file_of, parsed }
import ./plan { Plan }
import ./run_file

fn verdict(lines: Str, new_file: [u8]) -> Text {
  _ = compare(parsed(lines), new_file) catch e { return "{e}" }
  "same"
}

// Stands in for a faulty new writer, by writing the file from other lines.
fn verdict_on_lines(lines: Str, written: Str) -> Text {
  verdict(lines, run_file.encode(Plan(parsed(written))))
}

test "a combined and split run agrees with the old writer's" {
  worklist = parsed("empty 2, 1:A1 -> 2:A1 500, 1:B1 -> 2:B1 500")
  comparison = compare(worklist, run_file.encode(Plan(worklist)))
  expect comparison.older.tally.moves == 2 and comparison.older.tally.largest_draw == 500
  expect comparison.newer.tally.moves == 3 and comparison.newer.tally.largest_draw == 167
}

test "a wrong, missing or extra transfer is found, and its well is named" {
  (written, well) = each(
    ("1:A1 -> 2:B1 6, 1:A1 -> 2:D1 5", "2:B1"),
    ("1:A1 -> 2:B1 5, 1:A2 -> 2:D1 5", "2:D1"),
    ("1:A1 -> 2:D1 5", "2:B1"),
    ("1:A1 -> 2:B1 5", "2:D1"),
    ("1:A1 -> 2:B1 5, 1:A1 -> 2:D1 5, 1:A1 -> 2:C1 5", "2:C1"),
    ("1:A1 -> 2:B1 5, 1:A1 -> 2:D1 5, 1:A1 -> 2:E1 5", "2:E1"),
  )

  expect verdict_on_lines("1:A1 -> 2:B1 5, 1:A1 -> 2:D1 5", written)
    == "the two writers don't fill {well} in the same way"
}

test "a transfer that's made out of turn is found, though the totals are the same" {
  (first, second) = each(
    ("1:A1 -> 2:A1 5", "2:A1 -> 3:A1 5"),
    ("2:A1 -> 3:A1 5", "1:A1 -> 2:A1 5"),
    ("1:A1 -> 2:A1 5", "3:A1 -> 2:A1 5"),
  )

  expect verdict_on_lines("{first}, {second}", "{second}, {first}")
    == "the two writers don't fill 2:A1 in the same way"
}

test "a trough's additions between two draws may come in any order, and in parts" {
  (start, end) = ("troughs 1, 1:T1 -> 3:A1 5", "1:T1 -> 3:A2 5")
  expect verdict_on_lines(
    "{start}, 2:A1 -> 1:T1 9, 2:A2 -> 1:T1 7, {end}",
    "{start}, 2:A2 -> 1:T1 3, 2:A1 -> 1:T1 9, 2:A2 -> 1:T1 4, {end}",
  ) == "same"
}

test "a trough's addition can't pass a draw from it, or an addition to its source" {
  (first, second) = each(
    ("2:A1 -> 1:T1 5", "1:T1 -> 3:A1 5"),
    ("1:T1 -> 3:A1 5", "2:A1 -> 1:T1 5"),
    ("2:A1 -> 1:T1 5", "1:T1 -> 1:T2 5"),
    ("3:A1 -> 2:A1 5", "2:A1 -> 1:T1 5"),
  )

  expect verdict_on_lines("troughs 1, {first}, {second}", "troughs 1, {second}, {first}")
    .starts_with("the two writers don't fill")

  // Here the draw finds the same amount either way, but of another liquid.
  expect verdict_on_lines(
    "troughs 1, 2:A1 -> 1:T1 5, 1:T1 -> 3:A1 5, 2:B1 -> 1:T1 5",
    "troughs 1, 2:B1 -> 1:T1 5, 1:T1 -> 3:A1 5, 2:A1 -> 1:T1 5",
  ) == "the two writers don't fill 1:T1 in the same way"
}

test "a wrong, missing or extra addition to a trough is found, and the trough is named" {
  (written, trough) = each(
    ("2:A1 -> 1:T1 5, 2:B1 -> 1:T2 6", "1:T2"),
    ("2:A1 -> 1:T1 5, 2:C1 -> 1:T2 5", "1:T2"),
    ("2:B1 -> 1:T2 5", "1:T1"),
    ("2:A1 -> 1:T1 5, 2:B1 -> 1:T2 5, 2:B1 -> 1:T3 5", "1:T3"),
  )

  expect verdict_on_lines("troughs 1, 2:A1 -> 1:T1 5, 2:B1 -> 1:T2 5", "troughs 1, {written}")
    == "the two writers don't fill {trough} in the same way"
}

test "a tip that's kept for another source is found" {
  file = file_of([2, 1, 3, 1, 0, 5, 0, 4, 2, 0, 3, 3, 0, 5, 0, 4, 4, 0, 5])
  expect verdict("1:A1 -> 2:A1 5, 3:A1 -> 4:A1 5", file) == "a used tip enters another source"
}

test "a file can't excuse its carryover by calling a tray empty" {
  // One tip goes back to 1:A1 after it has been in the sample in 2:A1.
  lines = "1:A1 -> 2:A1 5, 1:A1 -> 2:A2 5"
  expect verdict_on_lines(lines, "empty 2, {lines}")
    == "the new file and the worklist disagree on whether tray 2 starts empty"
}

test "the new file has to name just the worklist's empty trays, in any order" {
  expect verdict_on_lines("empty 255, empty 1", "empty 1, empty 255") == "same"

  (written, tray) = each(("empty 1", 255), ("empty 255", 1), ("empty 1, empty 7, empty 255", 7))
  expect verdict_on_lines("empty 255, empty 1", written)
    == "the new file and the worklist disagree on whether tray {tray} starts empty"
}

test "a volume that wasn't split is found" {
  lines = "1:A1 -> 2:A1 201"
  expect verdict(lines, Legacy.write([], parsed(lines).transfers))
    == "a tip draws more than it can hold"
}

expect verdict("", "PRF1") == "the new file is refused at byte 0: it isn't a run file"
