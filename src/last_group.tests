import ./helpers { parsed }

// Returns the transfers' lines in their new order.
fn order_of(lines: Str) -> List<Int> {
  worklist = parsed(lines)
  put_last(worklist.transfers, worklist.trays.last).map(transfer => transfer.line)
}

expect order_of("last 4") == []

test "it goes by the source alone" {
  expect order_of("last 4, 4:A1 -> 3:A1 5, 1:A1 -> 4:B1 5, 4:B1 -> 4:C1 5, 1:A1 -> 3:B1 5")
    == [3, 5, 2, 4]
}

test "several trays make one group, whatever the order of their lines" {
  start = each("last 1, last 2", "last 2, last 1")
  expect order_of("{start}, 2:A1 -> 3:A1 5, 1:A1 -> 3:B1 5, 2:A1 -> 3:C1 5, 4:A1 -> 3:D1 5")
    == [6, 3, 4, 5]
}

test "a tray that's never drawn from changes nothing" {
  expect order_of("last {each(3, 9)}, 2:A1 -> 3:A1 5, 1:A1 -> 4:A1 5") == [2, 3]
}

test "a transfer that waits for one in the group is in it too" {
  waiting = each("3:A1 -> 5:A1 5", "2:A1 -> 3:A1 5", "2:A1 -> 4:A1 5")
  expect order_of("last 4, 4:A1 -> 3:A1 5, {waiting}, 2:A1 -> 3:B1 5") == [4, 2, 3]
}

test "so is one that waits for that one, but not one that only shares its source" {
  chain = "4:A1 -> 3:A1 5, 2:A1 -> 3:A1 5, 1:A1 -> 2:A1 5, 1:A1 -> 5:A1 5, 2:A1 -> 5:B1 5"
  expect order_of("last 4, {chain}") == [5, 2, 3, 4, 6]
}

test "an addition to a trough passes the group's additions, but not its draws" {
  lines = "4:A1 -> 1:T1 5, 2:A1 -> 1:T1 5, 1:T1 -> 3:A1 5, 2:B1 -> 1:T1 5, 2:B1 -> 1:T2 5"
  expect order_of("last 4, troughs 1, {lines}") == [4, 7, 3, 5, 6]
}
