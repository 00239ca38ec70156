// Helpers that several test files share.
import crc
import ./worklist { Worklist }

// Tests write a worklist on one line, with commas where its lines end.
pub fn with_line_breaks(lines: Str) -> Text { lines.replace(",", "\n") }

pub fn parsed(lines: Str) -> Worklist { Worklist.parse(with_line_breaks(lines)) }

// A tray's 96 wells, in the order A1, B1 and so on.
pub fn wells_by_column() -> List<Text> {
  List.filled_by(96, at => "{Char("ABCDEFGH"[at % 8])}{at / 8 + 1}")
}

// The same wells, in the order A1, A2 and so on.
pub fn wells_by_row() -> List<Text> { wells_by_column().sorted_by(well => well[0]) }

// Makes a whole run file from its steps.
pub fn file_of(steps: [u8]) -> List<u8> {
  var file = concat(["PRF1", steps, [0]])
  file.put_le32(crc.crc32(0, file))
  file
}
