import ./legacy { Legacy }
import ./worklist { Worklist }

test "a plan with no moves is packed as the old writer packs it" {
  expect encode(Plan(Worklist.parse("empty 7"))) == Legacy.write([7], [])
}

test "each step is packed as legacy/runfile.h says" {
  file = encode(Plan(Worklist.parse("""
    empty 2
    1:D2 -> 2:H12 301
    1:B2 -> 2:F12 301
    255:H1 -> 3:A1 7
    """)))

  expect file[..file.size - 4] == concat([
    "PRF1",
    [1, 2],
    [2, 0b1010],
    [3, 1, 0x11, 151, 0, 4, 2, 0x5b],
    [3, 1, 0x11, 150, 0, 4, 2, 0x5b],
    [5, 2, 0x80],
    [3, 255, 0x70, 7, 0, 4, 3, 0x00],
    [5, 0],
  ])

  expect Legacy.read(file, []).tips == 3
}

test "a move from a trough mounts the first tip, and puts it in row A" {
  file = encode(Plan(Worklist.parse("troughs 1\n1:T12 -> 2:H3 7\n1:T12 -> 2:F3 7")))
  expect file[4..file.size - 4] == [2, 0b101, 3, 1, 0x0b, 7, 0, 4, 2, 0x52, 5, 0]
}

test "a move into a trough mounts the tips of its rows, and puts the lowest in row A" {
  file = encode(Plan(Worklist.parse("troughs 1\n2:H3 -> 1:T12 7\n2:F3 -> 1:T12 7")))
  expect file[4..file.size - 4] == [2, 0b1010_0000, 3, 2, 0x52, 7, 0, 4, 1, 0x0b, 5, 0]
}

test has_valid_start {
  "PRF1"             => false
  "PRF1\u{2}"        => true
  "PRF1\u{2} a rest" => true
  "PRF1\u{3}"        => false
}
