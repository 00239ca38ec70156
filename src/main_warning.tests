// The command keeps the moves from last trays together, or warns that it hasn't.
import random
import server/scenarios
import ./helpers { wells_by_column }
import ./main { report_on, saved_file, with_tool }

// The tray that each move of the saved file draws from.
fn saved_source_trays() -> List<u8> {
  file = saved_file()
  var trays = List<u8>(), at = 4
  while file[at] != 0 {
    if file[at] == 3 { trays.push(file[at + 1]) }
    at += [1, 2, 2, 5, 3, 1][file[at]]
  }

  trays
}

// Buffer, sample, substrate and stop solution for one well of tray 3.
fn stopped_assay(well: Str) -> Text {
  "1:T1 -> 3:{well} 40, 2:{well} -> 3:{well} 10, 4:T1 -> 3:{well} 50, 1:T2 -> 3:{well} 25"
}

// The substrate is in the same tray as the buffer.
fn shared_assay(wells: [Text], microliters: Int) -> Text {
  lines = wells.map(well => {
    "1:T1 -> 3:{well} 40, 2:{well} -> 3:{well} 10, 1:T2 -> 3:{well} {microliters}"
  })

  "troughs 1, last 1, {lines.join(",")}"
}

// Uses so few wells that transfers often wait for each other, or share a move. Tray 1 has troughs.
fn random_line(edit rng: random.Rng) -> Text {
  row = Char("AB"[rng.below(2)])
  from = ["1:T1", "1:T2", "2:{row}1", "3:{row}1", "4:{row}1"][rng.below(5)]
  to = ["1:T3", "3:{row}1", "3:{row}2", "3:{row}2"][rng.below(4)]
  "{from} -> {if to == from { "5:A1" } else { to[..] }} {[50, 50, 450][rng.below(3)]}"
}

test "a stop solution goes in after all of the substrate" with scenarios {
  lines = ["A1", "B1", "A2", "B2"].map(well => stopped_assay(well))
  with_tool(() => {
    expect report_on("troughs 1, troughs 4, last 4, {lines.join(",")}") == """
      writer  moves  tips  largest draw  bytes
      old        16    16         50 µl    185
      new         8    16         50 µl     97
      Both writers fill 4 wells in the same way.
      Pour at least 160 µl into 1:T1.
      Pour at least 100 µl into 1:T2.
      Pour at least 200 µl into 4:T1.

      """
    expect saved_source_trays() == [1, 1, 2, 2, 4, 4, 1, 1]
  })
}

test "a stop solution that still falls among the substrate gets a warning" with scenarios {
  blank = "1:T1 -> 3:A3 40, 4:T1 -> 3:A3 50, 1:T2 -> 3:A3 25"  // It has no sample.
  lines = "{stopped_assay("A1")}, {stopped_assay("A2")}, {blank}"
  with_tool(() => {
    expect report_on("troughs 1, troughs 4, last 4, {lines}") == """
      writer  moves  tips  largest draw  bytes
      old        11    11         50 µl    130
      new        11    11         50 µl    130
      Both writers fill 3 wells in the same way.
      Pour at least 120 µl into 1:T1.
      Pour at least 75 µl into 1:T2.
      Pour at least 150 µl into 4:T1.
      Warning: last trays are drawn from on moves 6 to 10, and other trays on 2 of those.

      """
  })
}

test "a substrate that shares the buffer's tray gets a warning" with scenarios {
  with_tool(() => {
    expect report_on(shared_assay(wells_by_column(), 50)).lines().last()
      == "Warning: last trays are drawn from on moves 1 to 36, and other trays on 12 of those."
  })
}

test "the warning counts each part of a split volume as a move" with scenarios {
  with_tool(() => {
    expect report_on(shared_assay(["A1", "B1", "A2", "B2"], 250)) == """
      writer  moves  tips  largest draw  bytes
      old        12    12        250 µl    141
      new         8    16        125 µl     97
      Both writers fill 4 wells in the same way.
      Pour at least 160 µl into 1:T1.
      Pour at least 1000 µl into 1:T2.
      Warning: last trays are drawn from on moves 1 to 8, and other trays on 2 of those.

      """
  })
}

test "a plan with fewer tips is kept even if it's interrupted, with a warning" with scenarios {
  lines = "4:A1 -> 3:A1 20, 4:A2 -> 3:A1 20, 4:A1 -> 3:A2 20, 1:A1 -> 3:A2 20"
  with_tool(() => {
    expect report_on("empty 3, last 4, {lines}") == """
      writer  moves  tips  largest draw  bytes
      old         4     4         20 µl     55
      new         4     3         20 µl     52
      Both writers fill 2 wells in the same way.
      Warning: last trays are drawn from on moves 1 to 4, and other trays on 1 of those.

      """
  })
}

test "the report ends with a warning just if the saved file is interrupted, and it's true" (
  seed: u64,
) with scenarios {
  var rng = random.new(seed)
  with_tool(
    () => for _ in 0..10 {
      last_trays = [u8(1), 2, 3, 4].filter(_ => rng.below(2) == 0)
      lines = last_trays.map(tray => "last {tray}")
        + List.filled_by(1 + rng.below(12), _ => random_line(edit rng))
      printed = report_on("troughs 1, {lines.join(",")}", ["", "--wells"][rng.below(2)])

      var numbers = List<Int>()  // of the moves from last trays
      for at, tray in saved_source_trays() {
        if last_trays.has(tray) { numbers.push(at + 1) }
      }

      if numbers is [first, .., final] and final - first + 1 > numbers.size {
        others = "other trays on {final - first + 1 - numbers.size} of those"
        expect printed.cut_text("\nWarning: ").1
          == "last trays are drawn from on moves {first} to {final}, and {others}.\n"
      } else {
        expect not printed.contains("Warning")
      }
    }
  )
}
