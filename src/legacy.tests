// These tests call the real C code, in its sandbox.
import crc
import ./worklist { Well }

// Makes a whole run file from its steps.
fn file_of(steps: [u8]) -> List<u8> {
  var file = concat(["PRF1", steps, [0]])
  file.put_le32(crc.crc32(0, file))
  file
}

test "the old writer writes a run with no transfers" { expect Legacy.write([], []) == file_of([]) }

test "the old writer gives each transfer a new tip and one move" {
  first = Well { tray: 1, row: 0, column: 0 }
  last = Well { tray: 255, row: 7, column: 11 }
  file = Legacy.write(
    [255],
    [
      Transfer { line: 1, from: first, to: last, microliters: 65_535 },
      Transfer { line: 2, from: last, to: first, microliters: 258 },
    ],
  )

  expect file == file_of(concat([
    [1, 255],
    [2, 1, 3, 1, 0x00, 255, 255, 4, 255, 0x7b, 5],
    [2, 1, 3, 255, 0x7b, 2, 1, 4, 1, 0x00, 5],
  ]))
}
