// Describes each move by its lines and volume, with a star if it begins with new tips.
fn outline(lines: Str) -> Text {
  plan = Plan(Worklist.parse(lines.replace(",", "\n")))
  var words = List<Text>()
  for at, move in plan.moves {
    star = if plan.tip_changes[at] { "*" } else { "" }
    numbers = move.transfers.map(transfer => "{transfer.line}").join("+")
    words.push("{star}{numbers}:{move.transfers[0].microliters}")
  }

  words.join(" ")
}

test "large transfers that line up share each of their trips" {
  expect outline("empty 2, 1:A1 -> 2:A1 451, 1:B1 -> 2:B1 451") == "*2+3:151 2+3:150 2+3:150"
}

test "each trip into a well with a sample gets a new tip" {
  expect outline("1:A1 -> 2:A1 451") == "*1:151 *1:150 *1:150"
}

test "a draw waits for the last trip of a large addition" {
  expect outline("1:A1 -> 2:A1 200, 2:A1 -> 3:A1 5, 1:B1 -> 2:B1 400, 2:B1 -> 3:B1 5")
    == "*1+3:200 *2:5 *3:200 *4:5"
}
