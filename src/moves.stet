// A move of the eight-tip head, and which transfers it can make together.
import ./transfer { Row, Transfer }

// One draw and one dispense.
pub type Move {
  pub readonly transfers: List<Transfer>,
  pub readonly top_target: Row,  // the row of the target that's nearest to row A
}
  claim every transfer in @transfers { @top_target <= transfer.to.row }
  claim any transfer in @transfers { @top_target == transfer.to.row }
  claim @transfers.size > 0
  claim every later in 0..@transfers.size {
    every earlier in 0..later { fit_the_head(@transfers[earlier], @transfers[later]) }
  }

pub fn Move.new(transfer: Transfer) -> Move {
  Move { transfers: [transfer], top_target: transfer.to.row }
}

pub fn Move.add(edit self, transfer: Transfer) {
  proved require every other in @transfers { fit_the_head(other, transfer) }

  @transfers.push(transfer)
  @top_target = min(@top_target, transfer.to.row)
}

// A well is drawn from by the tip over its row. A trough is drawn from by the head's first tip, and
// by others that are spaced as the targets are.
pub fn Move.tip_for(self, transfer: Transfer) -> Int {
  if transfer.from.is_trough { Int(transfer.to.row) - @top_target } else { transfer.from.row }
}

// Each has a tip of its own, which two transfers between the same troughs never do.
spec fn fit_the_head(a: Transfer, b: Transfer) -> Bool {
  line_up(a, b) and if a.from.is_trough { a.to != b.to } else { a.from != b.from }
}

pub spec fn line_up(a: Transfer, b: Transfer) -> Bool {
  a.microliters == b.microliters
    and a.from.tray == b.from.tray
    and a.from.column == b.from.column
    and a.from.is_trough == b.from.is_trough
    and a.to.tray == b.to.tray
    and a.to.column == b.to.column
    and a.to.is_trough == b.to.is_trough
    and (a.from.is_trough or a.to.is_trough or a.to.row - b.to.row == a.from.row - b.from.row)
}
