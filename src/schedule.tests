import ./helpers { parsed, wells_by_row }

// Returns the lines that each move makes.
fn grouped(lines: Str) -> List<List<Int>> {
  moves = combine(parsed(lines).transfers)
  moves.map(move => move.transfers.map(transfer => transfer.line))
}

test "a whole tray takes twelve moves, even if it's listed by rows" {
  lines = wells_by_row().map(well => "1:{well} -> 2:{well} 50")
  expect grouped(lines.join(",")).map(move => move.size) == List.filled(12, Size(8))
}

test "transfers can share a move across a gap, in any order, and into other rows" {
  expect grouped("1:F1 -> 2:H3 5, 1:A1 -> 2:C3 5, 1:B1 -> 2:D3 5") == [[1, 2, 3]]
  expect grouped("1:B1 -> 1:A1 5, 1:D1 -> 1:C1 5") == [[1, 2]]
}

test "transfers that don't line up get a move each" {
  second = each(
    "3:B1 -> 2:B1 5",
    "1:B2 -> 2:B1 5",
    "1:B1 -> 3:B1 5",
    "1:B1 -> 2:B2 5",
    "1:B1 -> 2:C1 5",
    "1:B1 -> 2:B1 6",
    "1:A1 -> 2:A1 5",
  )

  expect grouped("1:A1 -> 2:A1 5, {second}") == [[1], [2]]
}

test "a draw doesn't pass an addition to its well" {
  expect grouped("1:A1 -> 2:A1 5, 3:A1 -> 1:B1 9, 1:B1 -> 2:B1 5") == [[1], [2], [3]]
}

test "an addition doesn't pass a draw from its well, or another addition" {
  expect grouped("1:A1 -> 2:A1 5, 2:B1 -> 3:A1 9, 1:B1 -> 2:B1 5") == [[1], [2], [3]]
  expect grouped("1:A1 -> 2:A1 5, 3:A1 -> 2:B1 9, 1:B1 -> 2:B1 5") == [[1], [2], [3]]
}

test "a draw may pass another draw, and an addition then waits for both" {
  start = "1:A1 -> 2:A1 5, 3:A1 -> 1:A1 7, 1:B1 -> 4:A1 9, 1:B1 -> 2:B1 5"
  expect grouped(start) == [[1, 4], [2], [3]]
  expect grouped("{start}, 3:B1 -> 1:B1 7") == [[1, 4], [2], [3], [5]]
}

test "a dilution down a column isn't combined, though it lines up" {
  expect grouped("1:A1 -> 1:B1 5, 1:B1 -> 1:C1 5") == [[1], [2]]
  expect grouped("1:B1 -> 1:C1 5, 1:A1 -> 1:B1 5") == [[1], [2]]
}

test "dilutions along rows are combined a step at a time" {
  expect grouped("1:A1 -> 1:A2 5, 1:A2 -> 1:A3 5, 1:B1 -> 1:B2 5, 1:B2 -> 1:B3 5")
    == [[1, 3], [2, 4]]
}

test "draws from one trough share a move if their targets are different wells of one column" {
  start = "troughs 1, 1:T1 -> 2:E1 5"
  expect grouped("{start}, 1:T1 -> 2:H1 5, 1:T1 -> 2:A1 5") == [[2, 3, 4]]

  other =
    each("1:T1 -> 2:E1 5", "1:T2 -> 2:F1 5", "1:T1 -> 2:F2 5", "1:T1 -> 3:F1 5", "1:T1 -> 2:F1 6")
  expect grouped("{start}, {other}") == [[2], [3]]
}

test "transfers between two troughs are never combined" {
  expect grouped("troughs 1, 1:T1 -> 1:T2 5, 1:T1 -> 1:T2 5") == [[2], [3]]
}

test "additions to one trough share a move if their sources are different wells of one column" {
  start = "troughs 1, 2:E1 -> 1:T1 5"
  expect grouped("{start}, 2:H1 -> 1:T1 5, 2:A1 -> 1:T1 5") == [[2, 3, 4]]

  other =
    each("2:E1 -> 1:T1 5", "2:F1 -> 1:T2 5", "2:F2 -> 1:T1 5", "3:F1 -> 1:T1 5", "2:F1 -> 1:T1 6")
  expect grouped("{start}, {other}") == [[2], [3]]
}

test "an addition to a trough joins the first move that has its tip free" {
  lines = "ABAABBB".chars.map(row => "2:{row}1 -> 1:T1 5")
  expect grouped("troughs 1, {lines.join(",")}") == [[2, 3], [4, 6], [5, 7], [8]]
}

test "an addition to a trough may pass another, and a draw then waits for both" {
  start = "troughs 1, 2:A1 -> 1:T1 5, 1:T1 -> 3:A1 7, 2:A1 -> 1:T1 5, 2:A2 -> 1:T1 9"
  expect grouped("{start}, 2:B1 -> 1:T1 5") == [[2], [3], [4, 6], [5]]
  expect grouped("{start}, 2:B1 -> 1:T1 5, 1:T1 -> 3:B1 7") == [[2], [3], [4, 6], [5], [7]]
}
