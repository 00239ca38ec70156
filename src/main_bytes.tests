// Whole runs, whose reports and saved bytes are pinned to what an earlier build gave.
import codec
import sha256
import server/scenarios
import ./main { report_on, saved_file, with_tool }

fn saved_digest() -> Text { codec.hex(sha256.sha256(saved_file())) }

test "a spreadsheet's export is read, however it's spaced and spelled" with scenarios {
  text = "\u{feff}empty 02\r\n\r\n# From a spreadsheet.\r\n\t1:a01\t->\t2:g12\t050\r\n"
    + "1:B1 -> 2:H12 50#9:A1 -> 9:A2 5\r\n001:A1  ->  2:G12  7"
  with_tool(() => {
    expect report_on(text, "--wells") == """
      well   source  old µl  new µl
      2:G12  1:A1        57      57
      2:H12  1:B1        50      50

      writer  moves  tips  largest draw  bytes
      old         3     3         50 µl     44
      new         2     3         50 µl     33
      Both writers fill 2 wells in the same way.

      """
    expect saved_digest() == "d788d7b55168d12a2ff3fa1de6e2988d58f1f649f5fdaf9d25a03a3348f4792e"
  })
}

test "volumes are split from 201 µl up to the largest" with scenarios {
  lines = "empty 2, 1:A1 -> 2:A1 200, 1:A1 -> 2:A2 201, 255:H12 -> 3:A1 65535"
  with_tool(() => {
    expect report_on(lines) == """
      writer  moves  tips  largest draw  bytes
      old         3     3      65535 µl     44
      new       331   329        200 µl   3646
      Both writers fill 3 wells in the same way.

      """
    expect saved_digest() == "38320a0dddcebd408d7d4a8d815b496dd88904dca2beb9d57f02e8b9317f8944"
  })
}

test "a tip is changed after a well that holds what its source used to" with scenarios {
  diluted = "empty 3, 1:A1 -> 3:A1 100, 2:A1 -> 1:A1 200"
  with_tool(() => {
    expect report_on("{diluted}, 1:A1 -> 3:A1 5, 1:A1 -> 3:A2 5, 1:A1 -> 3:A3 5") == """
      writer  moves  tips  largest draw  bytes
      old         5     5        200 µl     66
      new         5     4        200 µl     63
      Both writers fill 4 wells in the same way.

      """
    expect saved_digest() == "40614fa0a17ccdb6e7919f922d0c864660d8dadb709343bac1f66357b6077428"
  })
}

test "a substrate that's listed first in each well goes in first, with no warning" with scenarios {
  lines = ["A1", "B1", "A2", "B2"].map(well => {
    "4:T1 -> 3:{well} 50, 1:T1 -> 3:{well} 40, 2:{well} -> 3:{well} 10"
  })

  with_tool(() => {
    expect report_on("troughs 1, troughs 4, last 4, {lines.join(",")}") == """
      writer  moves  tips  largest draw  bytes
      old        12    12         50 µl    141
      new         6    12         50 µl     75
      Both writers fill 4 wells in the same way.
      Pour at least 160 µl into 1:T1.
      Pour at least 200 µl into 4:T1.

      """
    expect saved_digest() == "49cc78bd855948f8f412575dd00ee9dad6941d8e06da76fb4236be53d412ab68"
  })
}

test "a top-up between two draws of substrate gets a report with every part" with scenarios {
  lines = "1:T1 -> 4:T1 50, 4:T1 -> 3:A1 50, 1:T1 -> 4:T1 50, 4:T1 -> 3:A2 50"
  with_tool(() => {
    expect report_on("last 4, empty 4, troughs 4, troughs 1, {lines}", "--wells") == """
      well  source  old µl  new µl
      3:A1  4:T1        50      50
      3:A2  4:T1        50      50
      4:T1  1:T1       100     100

      writer  moves  tips  largest draw  bytes
      old         4     4         50 µl     55
      new         4     4         50 µl     55
      Both writers fill 3 wells in the same way.
      Pour at least 100 µl into 1:T1.
      Warning: last trays are drawn from on moves 2 to 4, and other trays on 1 of those.

      """
    expect saved_digest() == "8a8bfa6a37033f377a5312e7a150a9adc98bf7c485f134528f360740b74df44a"
  })
}
