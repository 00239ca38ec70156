// What the user asks the robot to do: a list of transfers between wells.

// A run file has one byte for a tray's number, and two for a volume.
pub type Tray = u8 where it >= 1
pub type Microliters = Int where 1 <= it <= 65_535

// These count from 0, so well A1 is in row 0 and column 0.
pub type Row = u8 where it < 8
pub type Column = u8 where it < 12

pub data Well { tray: Tray, row: Row, column: Column }

// `line` is where the worklist asks for the transfer, so it says which of two is earlier.
pub data Transfer { line: Int, from: Well, to: Well, microliters: Microliters } where from != to
