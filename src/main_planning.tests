// The plans that the command makes, and what it reports of them.
import server/scenarios
import ./helpers { wells_by_column, wells_by_row }
import ./main { report_on, saved_file, with_tool }

test "a list that's written a well at a time is combined" with scenarios {
  lines = wells_by_column()[..16].map(well => "1:A1 -> 3:{well} 20, 2:{well} -> 3:{well} 5")
  with_tool(() => {
    expect report_on("empty 3, {lines.join(",")}") == """
      writer  moves  tips  largest draw  bytes
      old        32    32         20 µl    363
      new        18    17         20 µl    164
      Both writers fill 16 wells in the same way.

      """
  })
}

test "copies of a tray share their tips" with scenarios {
  lines = [2, 3].flat_map(tray => ["A1", "B1", "A2", "B2"].map(at => "1:{at} -> {tray}:{at} 20"))
  with_tool(() => {
    expect report_on("empty 2, empty 3, {lines.join(",")}") == """
      writer  moves  tips  largest draw  bytes
      old         8     8         20 µl    101
      new         4     4         20 µl     51
      Both writers fill 8 wells in the same way.

      """
  })
}

test "fewer moves count for more than fewer tips" with scenarios {
  lines = "1:A3 -> 2:A1 20, 1:A2 -> 2:A1 50, 1:B2 -> 2:B1 50, 1:A3 -> 3:A1 20"
  with_tool(() => {
    expect report_on("empty 2, empty 3, {lines}") == """
      writer  moves  tips  largest draw  bytes
      old         4     4         50 µl     57
      new         3     4         50 µl     46
      Both writers fill 3 wells in the same way.

      """
  })
}

test "wells that are refilled are drawn from at the right times" with scenarios {
  first = "1:A1 -> 2:A1 250, 2:A1 -> 3:A1 100, 1:A2 -> 2:A1 30, 2:A1 -> 3:A2 100"
  second = "1:A1 -> 2:B1 250, 2:B1 -> 3:B1 100, 1:B2 -> 2:B1 30, 2:B1 -> 3:B2 100"
  with_tool(() => {
    expect report_on("empty 2, empty 3, {first}, {second}", "--wells") == """
      well  source  old µl  new µl
      2:A1  1:A1       250     250
      2:A1  1:A2        30      30
      2:B1  1:A1       250     250
      2:B1  1:B2        30      30
      3:A1  2:A1       100     100
      3:B1  2:B1       100     100
      3:A2  2:A1       100     100
      3:B2  2:B1       100     100

      writer  moves  tips  largest draw  bytes
      old         8     8        250 µl    101
      new         7     7        125 µl     81
      Both writers fill 6 wells in the same way.

      """
  })
}

test "a PCR tray from a trough of mix takes 24 moves" with scenarios {
  lines = wells_by_column().map(well => "1:T1 -> 3:{well} 20, 2:{well} -> 3:{well} 5")
  with_tool(() => {
    expect report_on("troughs 1, empty 3, {lines.join(",")}") == """
      writer  moves  tips  largest draw  bytes
      old       192   192         20 µl   2123
      new        24   104         20 µl    242
      Both writers fill 96 wells in the same way.
      Pour at least 1920 µl into 1:T1.

      """
  })
}

test "wells are washed from one trough into another, a column at a time" with scenarios {
  wells = wells_by_row().filter(well => well[1..] is "1" | "2")
  lines = wells.map(well => "1:T1 -> 2:{well} 300, 2:{well} -> 1:T12 300")
  with_tool(() => {
    expect report_on("troughs 1, {lines.join(",")}") == """
      writer  moves  tips  largest draw  bytes
      old        32    32        300 µl    361
      new         8    64        150 µl     97
      Both writers fill 17 wells in the same way.
      Pour at least 4800 µl into 1:T1.

      """
  })
}

test "--wells shows a trough by name, with its sources as they were first added" with scenarios {
  pooled = "1:C1 -> 3:T1 100, 1:A1 -> 3:T1 100, 1:B1 -> 3:t1 100"
  rest = "3:T1 -> 2:A1 60, 3:T1 -> 2:B1 60, 1:D1 -> 3:T1 100, 3:T1 -> 2:C1 60"
  with_tool(() => {
    expect report_on("empty 3, troughs 3, empty 2, {pooled}, {rest}", "--wells") == """
      well  source  old µl  new µl
      2:A1  3:T1        60      60
      2:B1  3:T1        60      60
      2:C1  3:T1        60      60
      3:T1  1:C1       100     100
      3:T1  1:A1       100     100
      3:T1  1:B1       100     100
      3:T1  1:D1       100     100

      writer  moves  tips  largest draw  bytes
      old         7     7        100 µl     90
      new         4     7        100 µl     57
      Both writers fill 4 wells in the same way.

      """
  })
}

test "tips from a trough are kept for any rows that are spaced alike" with scenarios {
  targets = ["A1 30", "F1 40", "H5 50", "C2 20", "E2 20", "H3 20", "F3 20", "A4 20", "B4 20"]
  lines = targets.map(target => "1:T1 -> 2:{target}")
  with_tool(() => {
    expect report_on("troughs 1, empty 2, {lines.join(",")}") == """
      writer  moves  tips  largest draw  bytes
      old         9     9         50 µl    110
      new         6     5         50 µl     68
      Both writers fill 9 wells in the same way.
      Pour at least 240 µl into 1:T1.

      """
  })
}

test "what to pour allows for refills, and goes by tray and then by number" with scenarios {
  first = "4:T2 -> 2:A1 50, 2:A1 -> 4:T2 30, 1:T10 -> 2:B1 120, 1:T2 -> 1:T10 500"
  second = "1:T10 -> 2:C1 700, 2:D1 -> 4:T5 40, 4:T5 -> 2:E1 40"
  with_tool(() => {
    expect report_on("troughs 4, troughs 1, troughs 4, {first}, {second}") == """
      writer  moves  tips  largest draw  bytes
      old         7     7        700 µl     86
      new        12    12        175 µl    141
      Both writers fill 7 wells in the same way.
      Pour at least 500 µl into 1:T2.
      Pour at least 320 µl into 1:T10.
      Pour at least 50 µl into 4:T2.

      """
  })
}

test "substrate goes into a column in one move, even with a control listed first" with scenarios {
  lines = "ABCDEFG".chars.map(row => {
    "1:T1 -> 3:{row}1 40, 2:{row}1 -> 3:{row}1 10, 4:T1 -> 3:{row}1 50"
  })

  with_tool(() => {
    expect report_on("troughs 1, troughs 4, last 4, 4:T1 -> 3:H1 50, {lines.join(",")}") == """
      writer  moves  tips  largest draw  bytes
      old        22    22         50 µl    251
      new         3    22         50 µl     42
      Both writers fill 8 wells in the same way.
      Pour at least 280 µl into 1:T1.
      Pour at least 400 µl into 4:T1.

      """
  })
}

test "the saved file draws from a last tray after the others" with scenarios {
  with_tool(() => {
    expect report_on("last 1, 1:A1 -> 3:A1 5, 2:B1 -> 3:B1 20, 1:B1 -> 3:B1 5") == """
      writer  moves  tips  largest draw  bytes
      old         3     3         20 µl     42
      new         2     3         20 µl     31
      Both writers fill 2 wells in the same way.

      """

    // Each move takes tips, draws, dispenses and drops them.
    saved = saved_file()
    expect saved[4..15] == [2, 0b10, 3, 2, 0x10, 20, 0, 4, 3, 0x10, 5]
    expect saved[15..26] == [2, 0b11, 3, 1, 0x00, 5, 0, 4, 3, 0x00, 5]
  })
}

test "a last tray may start empty, and be filled by ordinary transfers" with scenarios {
  first = "2:A1 -> 1:A1 300, 2:B1 -> 1:A1 30, 1:A1 -> 3:A1 250"
  second = "2:A2 -> 5:A1 10, 5:A1 -> 5:A2 10, 5:A2 -> 3:A2 10, 1:A1 -> 3:A2 50"
  with_tool(() => {
    expect report_on("empty 1, last 1, empty 3, {first}, {second}", "--wells") == """
      well  source  old µl  new µl
      1:A1  2:A1       300     300
      1:A1  2:B1        30      30
      3:A1  1:A1       250     250
      3:A2  5:A2        10      10
      3:A2  1:A1        50      50
      5:A1  2:A2        10      10
      5:A2  5:A1        10      10

      writer  moves  tips  largest draw  bytes
      old         7     7        300 µl     90
      new         9     6        150 µl    103
      Both writers fill 5 wells in the same way.

      """
  })
}

test "several trays may go last" with scenarios {
  lines = "2:A1 -> 3:A1 10, 1:A1 -> 3:A1 5, 4:B1 -> 3:B1 30, 2:B1 -> 3:B1 10, 1:B1 -> 3:B1 5"
  with_tool(() => {
    expect report_on("last 2, last 1, last 2, last 9, {lines}") == """
      writer  moves  tips  largest draw  bytes
      old         5     5         30 µl     64
      new         3     5         30 µl     42
      Both writers fill 2 wells in the same way.

      """
  })
}

test "tips are kept between the moves from a last tray" with scenarios {
  first = "1:T1 -> 3:A1 30, 2:A1 -> 4:A1 10, 4:A1 -> 5:A1 10"
  second = "1:T1 -> 3:A2 40, 5:A1 -> 3:A3 10, 1:T1 -> 3:A3 50"
  with_tool(() => {
    expect report_on("troughs 1, empty 3, last 1, {first}, {second}") == """
      writer  moves  tips  largest draw  bytes
      old         6     6         50 µl     77
      new         6     4         50 µl     71
      Both writers fill 5 wells in the same way.
      Pour at least 120 µl into 1:T1.

      """
  })
}
