import ./helpers { parsed }

fn rounds_for(lines: Str) -> List<Int> { rounds_of(parsed(lines).transfers) }

fn lines_by_round(lines: Str) -> List<Int> {
  by_round(parsed(lines).transfers).map(transfer => transfer.line)
}

expect lines_by_round("") == []

test "a transfer waits for an addition to either of its wells, and for a draw from its target" {
  second = each("2:A1 -> 3:A1 5", "3:A1 -> 2:A1 5", "3:A1 -> 1:A1 5", "1:A1 -> 2:A1 5")
  expect rounds_for("1:A1 -> 2:A1 5, {second}") == [1, 2]
}

test "draws from one well don't wait for each other, and an addition waits for the last round" {
  expect rounds_for("3:A1 -> 2:A1 5, 1:A1 -> 2:A1 5, 1:A1 -> 2:B1 5, 4:A1 -> 1:A1 5")
    == [1, 2, 1, 3]
}

test "a volume that will be split takes one round" {
  expect rounds_for("1:A1 -> 2:A1 601, 2:A1 -> 3:A1 5") == [1, 2]
}

test "a round goes by the source's tray, then its column, then its row" {
  expect lines_by_round("2:A1 -> 3:A1 5, 1:A10 -> 3:A2 5, 1:H2 -> 3:A3 5, 1:A2 -> 3:A4 5")
    == [4, 3, 2, 1]
}

test "transfers from one source in one round stay as listed" {
  expect lines_by_round("1:A2 -> 2:A1 5, 1:A1 -> 4:H1 9, 1:A1 -> 3:A1 5, 1:A1 -> 4:A1 7")
    == [2, 3, 4, 1]
}

test "a later round comes later, whatever its sources are" {
  expect lines_by_round("9:A1 -> 1:A1 5, 1:A1 -> 2:A1 5, 255:H12 -> 1:B1 5") == [1, 3, 2]
}

test "additions to a trough wait for its draws but not each other, and a draw waits for them all" {
  additions = "3:A1 -> 2:A1 5, 2:A1 -> 1:T1 5, 2:B1 -> 1:T1 5"
  expect rounds_for("troughs 1, {additions}, 1:T1 -> 4:A1 5, 2:C1 -> 1:T1 5") == [1, 2, 1, 3, 4]
}
