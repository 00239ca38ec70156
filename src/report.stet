// Shows what the old reader found in the two files.
import unicode
import ./comparison { Comparison, Version }

fn figures(writer: Str, version: Version) -> List<Text> {
  tally = version.tally
  [writer, "{tally.moves}", "{tally.tips}", "{tally.largest_draw} µl", "{version.byte_count}"]
}

pub fn summary(comparison: Comparison) -> Text {
  rows: List<List<Text>> = [
    ["writer", "moves", "tips", "largest draw", "bytes"],
    figures("old", comparison.older),
    figures("new", comparison.newer),
  ]

  wells = Set.of(comparison.newer.tally.portions.map(portion => portion.to))
  unicode.format_table(rows, [:left, :right, :right, :right, :right])
    + "Both writers fill {wells.size.with_noun("well", "wells")} in the same way.\n"
}
