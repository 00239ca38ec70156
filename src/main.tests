// These tests run the real main, and the real C code, on a simulated machine.
import file_details
import random
import server/scenarios {
  CommandResult, check_all_or_nothing, check_concurrent, read_file, read_file_bytes, run_command,
  start_command, write_file,
}
import ./helpers { wells_by_column, wells_by_row, with_line_breaks }
import ./legacy { Legacy }

const sample = "empty 2\n1:A1 -> 2:A1 300\n1:B1 -> 2:B1 300\n3:A1 -> 2:A1 20\n3:B1 -> 2:B1 20\n"

const sample_summary = """
  writer  moves  tips  largest draw  bytes
  old         4     4        300 µl     55
  new         3     4        150 µl     41
  Both writers fill 2 wells in the same way.

  """

const earlier_run = "PRF1\u{2}, and then an earlier run"

fn with_tool(scene: fn()) {
  files = [("list", sample), ("other", "1:A1 -> 2:A1 5\n"), ("run", earlier_run)]
  scenarios.run(main, autostart: false, files: files.map(x => (x.0, x.1.bytes)), scene)
}

fn refusal(exit_code: u8, message: Str) -> CommandResult {
  CommandResult { exit_code, stderr: "pipette: {message}\n" }
}

test "it saves the new writer's file, and prints the comparison" with scenarios {
  with_tool(() => {
    expect run_command("list run") == CommandResult { stdout: sample_summary }
    saved = read_file_bytes("run") else panic("the run file is there")
    expect saved == run_file.encode(Plan(Worklist.parse(sample)))
  })
}

test "--wells lists the total for each well and source" with scenarios {
  with_tool(() => {
    write_file("mix", "1:B1 -> 2:H12 5\n1:A1 -> 2:A1 300\n3:A1 -> 2:A1 7\n1:A1 -> 2:A1 1\n")
    expect run_command("--wells mix run").stdout == """
      well   source  old µl  new µl
      2:A1   1:A1       301     301
      2:A1   3:A1         7       7
      2:H12  1:B1         5       5

      writer  moves  tips  largest draw  bytes
      old         4     4        300 µl     53
      new         5     5        150 µl     64
      Both writers fill 2 wells in the same way.

      """
  })
}

// Returns what's printed for lines that are separated by commas.
fn report_on(lines: Str, options: Str = "") -> Text {
  write_file("protocol", with_line_breaks(lines))
  outcome = run_command("{options} protocol run")
  expect outcome.exit_code == 0
  outcome.stdout
}

test "a list that's written a well at a time is combined" with scenarios {
  lines = wells_by_column()[..16].map(well => "1:A1 -> 3:{well} 20, 2:{well} -> 3:{well} 5")
  with_tool(() => {
    expect report_on("empty 3, {lines.join(",")}") == """
      writer  moves  tips  largest draw  bytes
      old        32    32         20 µl    363
      new        18    17         20 µl    164
      Both writers fill 16 wells in the same way.

      """
  })
}

test "copies of a tray share their tips" with scenarios {
  lines = [2, 3].flat_map(tray => ["A1", "B1", "A2", "B2"].map(at => "1:{at} -> {tray}:{at} 20"))
  with_tool(() => {
    expect report_on("empty 2, empty 3, {lines.join(",")}") == """
      writer  moves  tips  largest draw  bytes
      old         8     8         20 µl    101
      new         4     4         20 µl     51
      Both writers fill 8 wells in the same way.

      """
  })
}

test "fewer moves count for more than fewer tips" with scenarios {
  lines = "1:A3 -> 2:A1 20, 1:A2 -> 2:A1 50, 1:B2 -> 2:B1 50, 1:A3 -> 3:A1 20"
  with_tool(() => {
    expect report_on("empty 2, empty 3, {lines}") == """
      writer  moves  tips  largest draw  bytes
      old         4     4         50 µl     57
      new         3     4         50 µl     46
      Both writers fill 3 wells in the same way.

      """
  })
}

test "wells that are refilled are drawn from at the right times" with scenarios {
  first = "1:A1 -> 2:A1 250, 2:A1 -> 3:A1 100, 1:A2 -> 2:A1 30, 2:A1 -> 3:A2 100"
  second = "1:A1 -> 2:B1 250, 2:B1 -> 3:B1 100, 1:B2 -> 2:B1 30, 2:B1 -> 3:B2 100"
  with_tool(() => {
    expect report_on("empty 2, empty 3, {first}, {second}", "--wells") == """
      well  source  old µl  new µl
      2:A1  1:A1       250     250
      2:A1  1:A2        30      30
      2:B1  1:A1       250     250
      2:B1  1:B2        30      30
      3:A1  2:A1       100     100
      3:B1  2:B1       100     100
      3:A2  2:A1       100     100
      3:B2  2:B1       100     100

      writer  moves  tips  largest draw  bytes
      old         8     8        250 µl    101
      new         7     7        125 µl     81
      Both writers fill 6 wells in the same way.

      """
  })
}

test "a PCR tray from a trough of mix takes 24 moves" with scenarios {
  lines = wells_by_column().map(well => "1:T1 -> 3:{well} 20, 2:{well} -> 3:{well} 5")
  with_tool(() => {
    expect report_on("troughs 1, empty 3, {lines.join(",")}") == """
      writer  moves  tips  largest draw  bytes
      old       192   192         20 µl   2123
      new        24   104         20 µl    242
      Both writers fill 96 wells in the same way.
      Pour at least 1920 µl into 1:T1.

      """
  })
}

test "wells are washed from one trough into another, a column at a time" with scenarios {
  wells = wells_by_row().filter(well => well[1..] is "1" | "2")
  lines = wells.map(well => "1:T1 -> 2:{well} 300, 2:{well} -> 1:T12 300")
  with_tool(() => {
    expect report_on("troughs 1, {lines.join(",")}") == """
      writer  moves  tips  largest draw  bytes
      old        32    32        300 µl    361
      new         8    64        150 µl     97
      Both writers fill 17 wells in the same way.
      Pour at least 4800 µl into 1:T1.

      """
  })
}

test "--wells shows a trough by name, with its sources as they were first added" with scenarios {
  pooled = "1:C1 -> 3:T1 100, 1:A1 -> 3:T1 100, 1:B1 -> 3:t1 100"
  rest = "3:T1 -> 2:A1 60, 3:T1 -> 2:B1 60, 1:D1 -> 3:T1 100, 3:T1 -> 2:C1 60"
  with_tool(() => {
    expect report_on("empty 3, troughs 3, empty 2, {pooled}, {rest}", "--wells") == """
      well  source  old µl  new µl
      2:A1  3:T1        60      60
      2:B1  3:T1        60      60
      2:C1  3:T1        60      60
      3:T1  1:C1       100     100
      3:T1  1:A1       100     100
      3:T1  1:B1       100     100
      3:T1  1:D1       100     100

      writer  moves  tips  largest draw  bytes
      old         7     7        100 µl     90
      new         4     7        100 µl     57
      Both writers fill 4 wells in the same way.

      """
  })
}

test "tips from a trough are kept for any rows that are spaced alike" with scenarios {
  targets = ["A1 30", "F1 40", "H5 50", "C2 20", "E2 20", "H3 20", "F3 20", "A4 20", "B4 20"]
  lines = targets.map(target => "1:T1 -> 2:{target}")
  with_tool(() => {
    expect report_on("troughs 1, empty 2, {lines.join(",")}") == """
      writer  moves  tips  largest draw  bytes
      old         9     9         50 µl    110
      new         6     5         50 µl     68
      Both writers fill 9 wells in the same way.
      Pour at least 240 µl into 1:T1.

      """
  })
}

test "what to pour allows for refills, and goes by tray and then by number" with scenarios {
  first = "4:T2 -> 2:A1 50, 2:A1 -> 4:T2 30, 1:T10 -> 2:B1 120, 1:T2 -> 1:T10 500"
  second = "1:T10 -> 2:C1 700, 2:D1 -> 4:T5 40, 4:T5 -> 2:E1 40"
  with_tool(() => {
    expect report_on("troughs 4, troughs 1, troughs 4, {first}, {second}") == """
      writer  moves  tips  largest draw  bytes
      old         7     7        700 µl     86
      new        12    12        175 µl    141
      Both writers fill 7 wells in the same way.
      Pour at least 500 µl into 1:T2.
      Pour at least 320 µl into 1:T10.
      Pour at least 50 µl into 4:T2.

      """
  })
}

test "substrate goes into a column in one move, even with a control listed first" with scenarios {
  lines = "ABCDEFG".chars.map(row => {
    "1:T1 -> 3:{row}1 40, 2:{row}1 -> 3:{row}1 10, 4:T1 -> 3:{row}1 50"
  })

  with_tool(() => {
    expect report_on("troughs 1, troughs 4, last 4, 4:T1 -> 3:H1 50, {lines.join(",")}") == """
      writer  moves  tips  largest draw  bytes
      old        22    22         50 µl    251
      new         3    22         50 µl     42
      Both writers fill 8 wells in the same way.
      Pour at least 280 µl into 1:T1.
      Pour at least 400 µl into 4:T1.

      """
  })
}

test "the saved file draws from a last tray after the others" with scenarios {
  with_tool(() => {
    expect report_on("last 1, 1:A1 -> 3:A1 5, 2:B1 -> 3:B1 20, 1:B1 -> 3:B1 5") == """
      writer  moves  tips  largest draw  bytes
      old         3     3         20 µl     42
      new         2     3         20 µl     31
      Both writers fill 2 wells in the same way.

      """

    // Each move takes tips, draws, dispenses and drops them.
    saved = read_file_bytes("run") else panic("the run file is there")
    expect saved[4..15] == [2, 0b10, 3, 2, 0x10, 20, 0, 4, 3, 0x10, 5]
    expect saved[15..26] == [2, 0b11, 3, 1, 0x00, 5, 0, 4, 3, 0x00, 5]
  })
}

test "a last tray may start empty, and be filled by ordinary transfers" with scenarios {
  first = "2:A1 -> 1:A1 300, 2:B1 -> 1:A1 30, 1:A1 -> 3:A1 250"
  second = "2:A2 -> 5:A1 10, 5:A1 -> 5:A2 10, 5:A2 -> 3:A2 10, 1:A1 -> 3:A2 50"
  with_tool(() => {
    expect report_on("empty 1, last 1, empty 3, {first}, {second}", "--wells") == """
      well  source  old µl  new µl
      1:A1  2:A1       300     300
      1:A1  2:B1        30      30
      3:A1  1:A1       250     250
      3:A2  5:A2        10      10
      3:A2  1:A1        50      50
      5:A1  2:A2        10      10
      5:A2  5:A1        10      10

      writer  moves  tips  largest draw  bytes
      old         7     7        300 µl     90
      new         9     6        150 µl    103
      Both writers fill 5 wells in the same way.

      """
  })
}

test "several trays may go last" with scenarios {
  lines = "2:A1 -> 3:A1 10, 1:A1 -> 3:A1 5, 4:B1 -> 3:B1 30, 2:B1 -> 3:B1 10, 1:B1 -> 3:B1 5"
  with_tool(() => {
    expect report_on("last 2, last 1, last 2, last 9, {lines}") == """
      writer  moves  tips  largest draw  bytes
      old         5     5         30 µl     64
      new         3     5         30 µl     42
      Both writers fill 2 wells in the same way.

      """
  })
}

test "tips are kept between the moves from a last tray" with scenarios {
  first = "1:T1 -> 3:A1 30, 2:A1 -> 4:A1 10, 4:A1 -> 5:A1 10"
  second = "1:T1 -> 3:A2 40, 5:A1 -> 3:A3 10, 1:T1 -> 3:A3 50"
  with_tool(() => {
    expect report_on("troughs 1, empty 3, last 1, {first}, {second}") == """
      writer  moves  tips  largest draw  bytes
      old         6     6         50 µl     77
      new         6     4         50 µl     71
      Both writers fill 5 wells in the same way.
      Pour at least 120 µl into 1:T1.

      """
  })
}

// The tray that each move of the saved file draws from.
fn saved_source_trays() -> List<u8> {
  file = read_file_bytes("run") else panic("the run file is there")
  var trays = List<u8>(), at = 4
  while file[at] != 0 {
    if file[at] == 3 { trays.push(file[at + 1]) }
    at += [1, 2, 2, 5, 3, 1][file[at]]
  }

  trays
}

// Buffer, sample, substrate and stop solution for one well of tray 3.
fn stopped_assay(well: Str) -> Text {
  "1:T1 -> 3:{well} 40, 2:{well} -> 3:{well} 10, 4:T1 -> 3:{well} 50, 1:T2 -> 3:{well} 25"
}

test "a stop solution goes in after all of the substrate" with scenarios {
  lines = ["A1", "B1", "A2", "B2"].map(well => stopped_assay(well))
  with_tool(() => {
    expect report_on("troughs 1, troughs 4, last 4, {lines.join(",")}") == """
      writer  moves  tips  largest draw  bytes
      old        16    16         50 µl    185
      new         8    16         50 µl     97
      Both writers fill 4 wells in the same way.
      Pour at least 160 µl into 1:T1.
      Pour at least 100 µl into 1:T2.
      Pour at least 200 µl into 4:T1.

      """
    expect saved_source_trays() == [1, 1, 2, 2, 4, 4, 1, 1]
  })
}

test "a stop solution that still falls among the substrate gets a warning" with scenarios {
  blank = "1:T1 -> 3:A3 40, 4:T1 -> 3:A3 50, 1:T2 -> 3:A3 25"  // It has no sample.
  lines = "{stopped_assay("A1")}, {stopped_assay("A2")}, {blank}"
  with_tool(() => {
    expect report_on("troughs 1, troughs 4, last 4, {lines}") == """
      writer  moves  tips  largest draw  bytes
      old        11    11         50 µl    130
      new        11    11         50 µl    130
      Both writers fill 3 wells in the same way.
      Pour at least 120 µl into 1:T1.
      Pour at least 75 µl into 1:T2.
      Pour at least 150 µl into 4:T1.
      Warning: last trays are drawn from on moves 6 to 10, and other trays on 2 of those.

      """
  })
}

// The substrate is in the same tray as the buffer.
fn shared_assay(wells: [Text], microliters: Int) -> Text {
  lines = wells.map(well => {
    "1:T1 -> 3:{well} 40, 2:{well} -> 3:{well} 10, 1:T2 -> 3:{well} {microliters}"
  })

  "troughs 1, last 1, {lines.join(",")}"
}

test "a substrate that shares the buffer's tray gets a warning" with scenarios {
  with_tool(() => {
    expect report_on(shared_assay(wells_by_column(), 50)).lines().last()
      == "Warning: last trays are drawn from on moves 1 to 36, and other trays on 12 of those."
  })
}

test "the warning counts each part of a split volume as a move" with scenarios {
  with_tool(() => {
    expect report_on(shared_assay(["A1", "B1", "A2", "B2"], 250)) == """
      writer  moves  tips  largest draw  bytes
      old        12    12        250 µl    141
      new         8    16        125 µl     97
      Both writers fill 4 wells in the same way.
      Pour at least 160 µl into 1:T1.
      Pour at least 1000 µl into 1:T2.
      Warning: last trays are drawn from on moves 1 to 8, and other trays on 2 of those.

      """
  })
}

test "a plan with fewer tips is kept even if it's interrupted, with a warning" with scenarios {
  lines = "4:A1 -> 3:A1 20, 4:A2 -> 3:A1 20, 4:A1 -> 3:A2 20, 1:A1 -> 3:A2 20"
  with_tool(() => {
    expect report_on("empty 3, last 4, {lines}") == """
      writer  moves  tips  largest draw  bytes
      old         4     4         20 µl     55
      new         4     3         20 µl     52
      Both writers fill 2 wells in the same way.
      Warning: last trays are drawn from on moves 1 to 4, and other trays on 1 of those.

      """
  })
}

// Uses so few wells that transfers often wait for each other, or share a move. Tray 1 has troughs.
fn random_line(edit rng: random.Rng) -> Text {
  row = Char("AB"[rng.below(2)])
  from = ["1:T1", "1:T2", "2:{row}1", "3:{row}1", "4:{row}1"][rng.below(5)]
  to = ["1:T3", "3:{row}1", "3:{row}2", "3:{row}2"][rng.below(4)]
  "{from} -> {if to == from { "5:A1" } else { to[..] }} {[50, 50, 450][rng.below(3)]}"
}

test "the report ends with a warning just if the saved file is interrupted, and it's true" (
  seed: u64,
) with scenarios {
  var rng = random.new(seed)
  with_tool(
    () => for _ in 0..10 {
      last_trays = [u8(1), 2, 3, 4].filter(_ => rng.below(2) == 0)
      lines = last_trays.map(tray => "last {tray}")
        + List.filled_by(1 + rng.below(12), _ => random_line(edit rng))
      printed = report_on("troughs 1, {lines.join(",")}", ["", "--wells"][rng.below(2)])

      var numbers = List<Int>()  // of the moves from last trays
      for at, tray in saved_source_trays() {
        if last_trays.has(tray) { numbers.push(at + 1) }
      }

      if numbers is [first, .., final] and final - first + 1 > numbers.size {
        others = "other trays on {final - first + 1 - numbers.size} of those"
        expect printed.cut_text("\nWarning: ").1
          == "last trays are drawn from on moves {first} to {final}, and {others}.\n"
      } else {
        expect not printed.contains("Warning")
      }
    }
  )
}

test "a run that's refused leaves both files as they were" with scenarios {
  with_tool(() => {
    write_file("bad", "1:A1 -> 2:A1 5\n1:A1 -> 1:A1 5\n")
    expect run_command("bad run") == refusal(1, "line 2: a well can't be transferred to itself")
    expect run_command("x run") == refusal(2, "\"x\": no such file or folder")
    expect run_command("list ./list") == refusal(2, "the run file would replace the worklist")
    expect run_command("list x/run") == refusal(3, "\"x/run\": no such file or folder")
    expect run_command("list").exit_code == 2
    expect read_file("list") == sample and read_file("run") == earlier_run
  })
}

test "a mistake with troughs is refused with its line and what's wrong" with scenarios {
  with_tool(() => {
    write_file("well", "troughs 1\n1:T3 -> 2:A1 20\n1:A3 -> 2:B1 20\n")
    expect run_command("well run")
      == refusal(1, "line 3: a tray of troughs has no wells, so its places are T1 to T12")

    write_file("early", "# The tray is declared too late.\n1:T1 -> 2:A1 20\ntroughs 1\n")
    expect run_command("early run")
      == refusal(1, "line 2: a trough is named on a tray that no earlier 'troughs' line declares")

    write_file("late", "2:A1 -> 2:A2 20\ntroughs 1\n")
    expect run_command("late run")
      == refusal(1, "line 2: 'troughs' has to come before the first transfer")
    expect read_file("run") == earlier_run
  })
}

test "a mistake in a `last` line is refused with its line and what's wrong" with scenarios {
  with_tool(() => {
    write_file("late", "1:A1 -> 3:A1 20\nlast 4\n4:A1 -> 3:A1 5\n")
    expect run_command("late run")
      == refusal(1, "line 2: 'last' has to come before the first transfer")

    write_file("well", "empty 3\nlast 4\nlast 4:A1\n4:A1 -> 3:A1 5\n")
    expect run_command("well run") == refusal(1, "line 3: a tray is a number from 1 to 255")

    write_file("two", "last 4 5\n")
    forms = "a transfer such as '1:A1 -> 2:B3 50', or 'empty', 'troughs' or 'last' and one tray"
    expect run_command("two run") == refusal(1, "line 1: expected {forms}")
    expect read_file("run") == earlier_run
  })
}

test "a worklist with no transfers is refused, and no file is made or changed" with scenarios {
  text = each("", "\n \n", "\u{feff}", "# The script stopped here.\nempty 3\nlast 4\n", "troughs 1")
  with_tool(() => {
    write_file("none", text)
    for arguments in ["none run", "--wells none new", "none other", "none none"] {
      expect run_command(arguments) == refusal(1, "the worklist has no transfers")
    }

    expect read_file("run") == earlier_run and read_file("new") is none
  })
}

test "a malformed line is refused as such, even in a worklist with no transfers" with scenarios {
  with_tool(() => {
    write_file("none", "empty 3\nlast 0\n")
    expect run_command("none run") == refusal(1, "line 2: a tray is a number from 1 to 255")
  })
}

const not_a_run_file = "the run file would replace a file that isn't a run file"

test "a second worklist isn't taken for the run file, but an empty file is" with scenarios {
  with_tool(() => {
    second = "1:A1 -> 2:A1 70\n1:B1 -> 2:B1 70\n"
    write_file("second", second)
    expect run_command("other second") == refusal(2, not_a_run_file)
    expect read_file("second") == second

    write_file("blank", "")
    expect run_command("second blank") == CommandResult {
      stdout: """
        writer  moves  tips  largest draw  bytes
        old         2     2         70 µl     31
        new         1     2         70 µl     20
        Both writers fill 2 wells in the same way.

        """,
    }

    expect run_command("other blank") == CommandResult {
      stdout: """
        writer  moves  tips  largest draw  bytes
        old         1     1          5 µl     20
        new         1     1          5 µl     20
        Both writers fill 1 well in the same way.

        """,
    }
  })
}

test "a table that begins with the gene PRF1 isn't taken for a run file" with scenarios {
  contents = each("PRF1,GZMB,IFNG\n21.3,22.1,25.0\n", "PRF1")
  with_tool(() => {
    write_file("ct.csv", contents)
    expect run_command("list ct.csv") == refusal(2, not_a_run_file)
    expect read_file("ct.csv") == contents
  })
}

test "a file that only nearly begins as a run file does is left as it was" with scenarios {
  contents = each("P", "PR", "PRF", "PRF2", "prf1", " PRF1", "PRF\n1", "\n", "\u{0}", "PRF2\u{2}")
  with_tool(() => {
    write_file("run", contents)
    expect run_command("--wells list run") == refusal(2, not_a_run_file)
    expect read_file("run") == contents
  })
}

test "a file is left as it was if no run could begin with its fifth byte" with scenarios {
  with_tool(() => {
    for fifth in 3..=255 {
      contents = concat(["PRF1", [u8(fifth)], "\u{0}\u{1}\u{2}"])
      write_file("run", contents)
      expect run_command("list run") == refusal(2, not_a_run_file)
      expect read_file_bytes("run") == contents
    }
  })
}

test "a run file is replaced however damaged the rest of it is" (rest: List<u8>) with scenarios {
  start = each("PRF1\u{0}", "PRF1\u{1}", "PRF1\u{2}")
  with_tool(() => {
    write_file("run", concat([start, rest]))
    expect run_command("list run") == CommandResult { stdout: sample_summary }
    expect read_file_bytes("run") == run_file.encode(Plan(Worklist.parse(sample)))
  })
}

test "a file that can't be read is left as it was" with scenarios {
  with_tool(() => {
    file_details.chmod("run", 0o200)  // It could still be written.
    expect run_command("list run") == refusal(3, "\"run\": access is denied")
    expect read_file("run") == earlier_run
  })
}

test "a mistake in the worklist is reported before a file that isn't a run file" with scenarios {
  with_tool(() => {
    write_file("bad", "1:A1 -> 1:A1 5\n")
    expect run_command("bad other") == refusal(1, "line 1: a well can't be transferred to itself")
    expect run_command("x other") == refusal(2, "\"x\": no such file or folder")
  })
}

test "nothing is saved if the writers disagree" with scenarios {
  Legacy.write.answer_next(Legacy.write([], []))
  with_tool(() => {
    expect run_command("list run") == refusal(
      4,
      "the run file wasn't saved, because the two writers don't fill 2:A1 in the same way",
    )
    expect read_file("run") == earlier_run
  })
}

test "whatever fails, the run file is the old one or the new one" with scenarios {
  with_tool(() => check_all_or_nothing("list run"))
}

test "two runs that save to one file act as if one came after the other" with scenarios {
  with_tool(() => check_concurrent("list run", "other run"))
}

test "a report that can't be printed is an error" with scenarios {
  with_tool(() => {
    process = start_command("list run")
    process.close_output()
    expect process.wait_for_exit(1m) == 3
  })
}
