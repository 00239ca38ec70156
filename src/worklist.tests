test "a worklist has empty trays, transfers, comments and blank lines" {
  worklist = Worklist.parse("\u{feff}empty 2\r\nempty 2\n\n# Buffer\n\t1:a01  -> 2:H12 50 # last")
  from = Well { tray: 1, row: 0, column: 0 }
  to = Well { tray: 2, row: 7, column: 11 }
  expect worklist.trays.empty == [2]
  expect worklist.transfers == [Transfer { line: 5, from, to, microliters: 50 }]
}

test "a tray may hold troughs, and be empty too" {
  start = each("troughs 1\nempty 1\ntroughs 01", "empty 1\ntroughs 1 # waste\ntroughs 1")
  worklist = Worklist.parse("{start}\n2:B1 -> 1:t012 50")
  expect worklist.trays.empty == [1] and worklist.trays.troughs == [1]
  expect worklist.transfers[0].to == Well { tray: 1, row: 0, column: 11, is_trough: true }
}

test "any tray may go last, and be named more than once" {
  worklist =
    Worklist.parse("last 4\ntroughs 4\nlast 255 # unused\nempty 4\nlast 04\n1:A1 -> 4:T1 5")
  expect worklist.trays.last == [4, 255]
  expect worklist.trays.empty == [4] and worklist.trays.troughs == [4]
}

// The lines that declare the trays on which these transfers name troughs.
fn declarations(transfers: [Transfer]) -> Text {
  troughs = transfers.flat_map(it => [it.from, it.to]).filter(well => well.is_trough)
  troughs.map(trough => "troughs {trough.tray}\n").join("")
}

// Expects the transfers to be read, up to any that names a well on a tray of troughs.
fn expect_reading(text: Str, transfers: [Transfer]) {
  wells = transfers.flat_map(it => [(it.line, it.from), (it.line, it.to)])
  misnamed = wells.first_where(((_, well)) => {
    not well.is_trough and wells.any(((_, other)) => other.is_trough and other.tray == well.tray)
  })

  match misnamed {
    some((line, _)) => expect refusal(text) == (line, Problem.needs_trough)
    none => expect Worklist.parse(text).transfers == transfers
  }
}

test "a transfer reads back as it was printed" (transfer: Transfer) {
  text = declarations([transfer]) + "{transfer.from} -> {transfer.to} {transfer.microliters}"
  expect_reading(text, [Transfer { ..transfer, line: text.count("\n") + 1 }])
}

type Spacing = single | tabs | wide
type Extra = nothing | comment | commented_transfer | blank_line
data Style { spacing: Spacing, extra: Extra, is_lowercase: Bool, has_zeros: Bool, has_crlf: Bool }

fn Style.number(self, number: Int) -> Text {
  number.zero_pad(if @has_zeros { 21 } else { 1 })
}

fn Style.well(self, well: Well) -> Text {
  letters = if @is_lowercase { "abcdefght" } else { "ABCDEFGHT" }
  letter = Char(letters[if well.is_trough { 8 } else { well.row }])
  "{@number(well.tray)}:{letter}{@number(well.column + 1)}"
}

fn Style.line(self, transfer: Transfer) -> Text {
  gap = [" ", "\t", "   "][Int(@spacing)]
  extra = ["", " # 50 µl # twice", "#9:A1 -> 9:A2 5", "\n \t"][Int(@extra)]
  words: List<Text> = [
    @well(transfer.from),
    "->",
    @well(transfer.to),
    @number(transfer.microliters),
  ]
  gap[1..] + words.join(gap) + extra + if @has_crlf { "\r\n" } else { "\n" }
}

test "each transfer of a list is read once, however it's written" (
  entries: List<(Transfer, Style)>,
  has_last_break: Bool,
) {
  // A long list with troughs nearly always has a well on one of their trays, and is refused.
  has_troughs = each(false, true)
  listed = entries.filter(((it, _)) => has_troughs or not (it.from.is_trough or it.to.is_trough))
  var text = declarations(listed.map(entry => entry.0)), expected = List<Transfer>()
  for (transfer, style) in listed {
    expected.push(Transfer { ..transfer, line: text.count("\n") + 1 })
    text.add(style.line(transfer))
  }

  expect_reading(if has_last_break { text[..] } else { text.trim_end() }, expected)
}

fn refusal(text: Str) -> (Int, Problem)? {
  _ = Worklist.parse(text) catch e { return (e.line, e.problem) }
  none
}

test refusal {
  ""                                  => none
  "255:H12 -> 1:A1 65535"             => none
  "1:A1 2:A1 5"                       => (1, :bad_line)
  "1:A1 -> 2:A1 5 ul"                 => (1, :bad_line)
  "\nempty"                           => (2, :bad_line)
  "empty 0"                           => (1, :bad_tray)
  "256:A1 -> 2:A1 5"                  => (1, :bad_tray)
  "x:A1 -> 2:A1 5"                    => (1, :bad_tray)
  "A1 -> 2:A1 5"                      => (1, :bad_well)
  "1: -> 2:A1 5"                      => (1, :bad_well)
  "1:A -> 2:A1 5"                     => (1, :bad_well)
  "1:I1 -> 2:A1 5"                    => (1, :bad_well)
  "1:É1 -> 2:A1 5"                    => (1, :bad_well)
  "1:A0 -> 2:A1 5"                    => (1, :bad_well)
  "1:A1 -> 2:A13 5"                   => (1, :bad_well)
  "1:A1 -> 2:A1 0"                    => (1, :bad_volume)
  "1:A1 -> 2:A1 -5"                   => (1, :bad_volume)
  "1:A1 -> 2:A1 2.5"                  => (1, :bad_volume)
  "1:A1 -> 2:A1 65536"                => (1, :bad_volume)
  "1:A1 -> 2:A1 99999999999999999999" => (1, :bad_volume)
  "1:A1 -> 1:a01 5"                   => (1, :same_well)
  "1:A1 -> 2:A1 5\nempty 3"           => (2, :late(:empty))
  "troughs"                           => (1, :bad_line)
  "troughs 1 2"                       => (1, :bad_line)
  "troughs 256"                       => (1, :bad_tray)
  "troughs 1\n1:T0 -> 2:A1 5"         => (2, :bad_trough)
  "troughs 1\n2:A1 -> 1:T13 5"        => (2, :bad_trough)
  "troughs 1\n1:T -> 2:A1 5"          => (2, :bad_trough)
  "troughs 1\n1:T1 -> 1:t01 5"        => (2, :same_well)
  "troughs 1\n1:T1 -> 1:A1 5"         => (2, :needs_trough)
  "troughs 1\n1:A3 -> 2:B1 5\nx"      => (2, :needs_trough)
  "troughs 1\n1:T1 -> 2:T3 5"         => (2, :needs_well)
  "1:T1 -> 2:A1 5\ntroughs 1"         => (1, :needs_well)
  "1:A1 -> 2:A1 5\ntroughs 3"         => (2, :late(:troughs))
  "last"                              => (1, :bad_line)
  "last 1 2"                          => (1, :bad_line)
  "last 0"                            => (1, :bad_tray)
  "last 256"                          => (1, :bad_tray)
  "last 1,2"                          => (1, :bad_tray)
  "last 4\n1:A1 -> 2:A1 5\nlast 4"    => (3, :late(:last))
}

test "transfers aren't lost in a comment if lines end with a lone CR" {
  expect refusal("# Plate 1\r1:A1 -> 2:A1 50\r") == (1, :hidden_line)
  expect refusal("\n1:A1 -> 2:A1 50 #\r1:B1 -> 2:B1 50") == (2, :hidden_line)
  expect refusal("1:A1 -> 2:A1 50\r1:B1 -> 2:B1 50") == (1, :bad_line)
  expect refusal("# Nothing follows these.\r\r\n#\r") is none
}

test "transfers aren't lost in a comment if lines end with a word processor's break" {
  mark = each("\u{b}", "\u{2028}")
  expect refusal("1:A1 -> 2:A1 50 # first{mark}1:B1 -> 2:B1 50\n") == (1, :hidden_line)
}

// These are the classes LF, BK, CR and NL of Unicode's line breaking rules, UAX 14.
fn starts_a_new_line(mark: Char) -> Bool { Int(mark) is 0x0a..=0x0d | 0x85 | 0x2028 | 0x2029 }

test "a comment is refused just if it hides what Unicode puts on a new line" {
  for code in 0..0x1_0000 {
    mark = Char.of(u32(code)) else continue
    if mark == '\n' { continue }

    expected = if starts_a_new_line(mark) { some((1, Problem.hidden_line)) } else { none }
    expect refusal("1:A1 -> 2:A1 5 # first{mark}1:B1 -> 2:B1 5") == expected
    expect refusal("1:A1 -> 2:A1 5 # last{mark} \n") is none
  }
}

test "a well that starts empty can give only what it has received so far" {
  start = "empty 2\n1:A1 -> 2:A1 50\n2:A1 -> 3:A1 30\n"
  expect refusal(start + "2:A1 -> 3:A2 20") is none
  expect refusal(start + "2:A1 -> 3:A2 21\n1:A1 -> 2:A1 50") == (4, :too_little)
  expect refusal(start + "2:B1 -> 3:A2 1") == (4, :too_little)
}

test "a trough that starts empty can give only what it has received, from any rows to any" {
  start = "troughs 3\nempty 3\n1:A1 -> 3:T1 50\n1:H1 -> 3:T1 50\n3:T1 -> 2:D1 60\n3:T1 -> 2:E1 40\n"
  expect refusal(start) is none
  expect refusal(start + "3:T1 -> 2:A1 1") == (7, :too_little)
}
