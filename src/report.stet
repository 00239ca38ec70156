// Shows what the old reader found in the two files, what to load, and whether `last` has worked.
import unicode
import ./comparison { Comparison, Version }
import ./interruption { Interruption }
import ./legacy { Tally }
import ./transfer { Well }

fn figures(writer: Str, version: Version) -> List<Text> {
  tally = version.tally
  [writer, "{tally.moves}", "{tally.tips}", "{tally.largest_draw} µl", "{version.byte_count}"]
}

fn summary(comparison: Comparison) -> Text {
  rows: List<List<Text>> = [
    ["writer", "moves", "tips", "largest draw", "bytes"],
    figures("old", comparison.older),
    figures("new", comparison.newer),
  ]

  wells = Set.of(comparison.newer.tally.portions.map(portion => portion.to))
  unicode.format_table(rows, [:left, :right, :right, :right, :right])
    + "Both writers fill {wells.size.with_noun("well", "wells")} in the same way.\n"
}

fn to_pour(amounts: Map<Well, Int>) -> Text {
  troughs = amounts.keys().sorted_by(trough => (trough.tray, trough.column))
  troughs.map(trough => "Pour at least {amounts[trough]} µl into {trough}.\n").join("")
}

fn warning(interruption: Interruption?) -> Text {
  Interruption { first_move, final_move, other_moves } = interruption else return ""
  "Warning: last trays are drawn from on moves {first_move} to {final_move}, "
    + "and other trays on {other_moves} of those.\n"
}

// The microliters for each well and source, in the reader's order.
fn totals(tally: Tally) -> Map<(Well, Well), Int> {
  var received = Map<(Well, Well), Int>()
  for portion in tally.portions {
    received.get_or_insert((portion.to, portion.from), 0) += portion.microliters
  }

  received
}

fn by_well(comparison: Comparison) -> Text {
  newer = totals(comparison.newer.tally)
  var rows: List<List<Text>> = [["well", "source", "old µl", "new µl"]]
  for (well, source), microliters in totals(comparison.older.tally) {
    rows.push(["{well}", "{source}", "{microliters}", "{newer[(well, source)]}"])
  }

  unicode.format_table(rows, [:left, :left, :right, :right])
}

pub fn full_text(
  comparison: Comparison,
  amounts_to_pour: Map<Well, Int>,
  interruption: Interruption?,
  lists_wells: Bool,
) -> Text {
  listing = if lists_wells { by_well(comparison) + "\n" } else { "" }
  listing + summary(comparison) + to_pour(amounts_to_pour) + warning(interruption)
}
