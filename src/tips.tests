import ./helpers { parsed }
import ./schedule { combine }

fn changes_for(lines: Str) -> List<Bool> {
  worklist = parsed(lines)
  changes(combine(worklist.transfers), worklist.trays.empty)
}

test "one tip fills an empty tray from one source" {
  expect changes_for("empty 2, 1:A1 -> 2:A1 5, 1:A1 -> 2:A1 9, 1:A1 -> 2:C7 5")
    == [true, false, false]
}

test "another source needs another tip" {
  expect changes_for("empty 2, 1:A1 -> 2:A1 5, 1:A2 -> 2:A2 5") == [true, true]
}

test "a tip isn't reused after a well that started with a sample" {
  expect changes_for("empty 3, 1:A1 -> 2:A1 5, 1:A1 -> 3:A1 5, 1:A1 -> 3:A2 5")
    == [true, true, false]
}

test "a tip isn't reused after a well that has held another source's liquid" {
  expect changes_for("empty 2, 1:A2 -> 2:A1 5, 1:A1 -> 2:A1 5, 1:A1 -> 2:A2 5")
    == [true, true, true]
  expect changes_for("empty 2, 1:A2 -> 2:A1 5, 2:A1 -> 3:A1 5, 1:A1 -> 2:A1 5, 1:A1 -> 2:A2 5")
    == [true, true, true, true]
}

test "a tip isn't reused after a well that holds what its source used to hold" {
  // 2:A1 passes one sample on to 3:A1, and is then filled with another.
  refilled = "empty 2, empty 3, 1:A1 -> 2:A1 100, 2:A1 -> 3:A1 100, 1:B1 -> 2:A1 200"
  expect changes_for("{refilled}, 2:A1 -> 3:A1 50, 2:A1 -> 3:A2 50, 2:A1 -> 3:A3 50")
    == [true, true, true, true, true, false]

  // 3:A1 keeps some of 1:A1 from before it was diluted.
  diluted = "empty 3, 1:A1 -> 3:A1 100, 2:A1 -> 1:A1 200"
  expect changes_for("{diluted}, 1:A1 -> 3:A1 5, 1:A1 -> 3:A2 5") == [true, true, true, true]
}

test "all of the tips change if one of them has to" {
  two_moves = "1:A1 -> 2:A1 5, 1:B1 -> 2:B1 5, 1:A1 -> 2:A2 5, 1:B1 -> 2:B2 5"
  expect changes_for("empty 2, {two_moves}") == [true, false]
  expect changes_for("empty 2, 3:A1 -> 2:B1 5, {two_moves}") == [true, true, true]
}

test "the tips change if a move needs more or fewer of them" {
  expect changes_for("empty 2, 1:A1 -> 2:A1 5, 1:A1 -> 2:A2 5, 1:B1 -> 2:B2 5, 1:A1 -> 2:A3 5")
    == [true, true, true]
}

test "tips go back to a trough only if the next move needs the same ones" {
  start = "troughs 1, empty 2, 1:T1 -> 2:C1 5, 1:T1 -> 2:E1 5"
  expect changes_for("{start}, 1:T1 -> 2:H2 5, 1:T1 -> 2:F2 5") == [true, false]
  expect changes_for("{start}, 1:T1 -> 2:C2 5, 1:T1 -> 2:D2 5") == [true, true]
  expect changes_for("{start}, 1:T1 -> 2:C2 5") == [true, true]
  expect changes_for("{start}, 1:T2 -> 2:C2 5, 1:T2 -> 2:E2 5") == [true, true]
}

test "tips that add different liquids to an empty trough aren't kept, though one alone is" {
  start = "troughs 2, empty 2, 1:A1 -> 2:T1 5, 1:A1 -> 2:T1 5"
  expect changes_for(start) == [true, false]
  expect changes_for("{start}, 1:B1 -> 2:T1 5, 1:B1 -> 2:T1 5") == [true, true]
}
