// Wells and transfers, and the words for them that all of planning and its claims use.

// A run file has one byte for a tray's number, and two for a volume.
pub type Tray = u8 where it >= 1
pub type Microliters = Int where 1 <= it <= 65_535

// These count from 0, so well A1 is in row 0 and column 0.
pub type Row = u8 where it < 8
pub type Column = u8 where it < 12

// A trough counts as one well. It runs under all of a column's rows, and goes by the first.
pub data Well { tray: Tray, row: Row, column: Column, is_trough: Bool = false }
  where not is_trough or row == 0

pub Well is Shown {
  fn text(self) -> Text {
    letter = if @is_trough { 'T' } else { 'A' + @row }
    "{@tray}:{Char(letter)}{@column + 1}"
  }
}

// `line` is where the worklist asks for the transfer, so it says which of two is earlier.
pub data Transfer { line: Int, from: Well, to: Well, microliters: Microliters } where from != to

// A tray has either troughs or wells.
pub spec fn is_on_its_tray(well: Well, trough_trays: [Tray]) -> Bool {
  well.is_trough == trough_trays.has(well.tray)
}

pub spec fn suits_its_trays(transfer: Transfer, trough_trays: [Tray]) -> Bool {
  is_on_its_tray(transfer.from, trough_trays) and is_on_its_tray(transfer.to, trough_trays)
}

pub spec fn is_in_order(transfers: [Transfer]) -> Bool {
  every later in 0..transfers.size {
    every earlier in 0..later { transfers[earlier].line < transfers[later].line }
  }
}

// One of the two adds to a well that the other uses, so the one that's listed later has to wait.
// Additions to a trough don't wait for each other.
pub spec fn must_take_turns(a: Transfer, b: Transfer) -> Bool {
  a.to == b.from or (a.to == b.to and not a.to.is_trough) or a.from == b.to
}

// Transfers are out of their listed order only where neither has to wait for the other.
pub spec fn is_in_turn(transfers: [Transfer]) -> Bool {
  every later in 0..transfers.size, earlier in 0..later {
    if must_take_turns(transfers[earlier], transfers[later]) {
      transfers[earlier].line <= transfers[later].line
    }
  }
}

// It goes from the one well to the other. Here and below, none stands for any well.
pub spec fn goes(transfer: Transfer, from: Well?, to: Well?) -> Bool {
  (from is none or from == transfer.from) and (to is none or to == transfer.to)
}

// The microliters that one well receives from another, for the lines up to `last_line`.
pub spec fn delivered(transfers: [Transfer], from: Well?, to: Well?, last_line: Int) -> Int {
  transfers.sum(transfer => {
    is_counted = goes(transfer, from, to) and transfer.line <= last_line
    if is_counted { transfer.microliters } else { 0 }
  })
}

pub spec fn net_gain(transfers: [Transfer], well: Well) -> Int {
  transfers.sum(transfer => {
    if transfer.to == well {
      transfer.microliters
    } else if transfer.from == well {
      -transfer.microliters
    } else {
      0
    }
  })
}
