// Splits a transfer that's too large for a tip into several that fit.
import ./transfer { Transfer, Well, delivered, goes, is_in_turn }

pub const tip_capacity = 200  // microliters

// The parts are as even as they can be, since a tip is least accurate with a tiny remainder.
fn parts_of(transfer: Transfer) -> List<Transfer> {
  claim result.size == transfer.microliters.ceil_div(tip_capacity)
  claim every part in result {
    part == Transfer { ..transfer, microliters: part.microliters }
      and part.microliters <= tip_capacity
  }

  claim every from: Well?, to: Well?, line: Int {
    delivered(result, from, to, line) == delivered([transfer], from, to, line)
  }

  var parts = List<Transfer>(), left: Int = transfer.microliters
  for trips_left in reverse 1..transfer.microliters.ceil_div(tip_capacity) + 1 {
    invariant every from: Well?, to: Well?, line: Int {
      is_counted = goes(transfer, from, to) and transfer.line <= line
      delivered(parts, from, to, line) == if is_counted { transfer.microliters - left } else { 0 }
    }

    microliters = left.ceil_div(trips_left)
    parts.push(Transfer { ..transfer, microliters })
    left -= microliters
  }

  parts
}

// Each part keeps its transfer's line, and so its turn.
pub fn split(transfers: [Transfer]) -> List<Transfer> {
  claim every part in result { part.microliters <= tip_capacity }
  claim if is_in_turn(transfers) { is_in_turn(result) }
  claim every from: Well?, to: Well?, line: Int {
    delivered(result, from, to, line) == delivered(transfers, from, to, line)
  }

  var parts = List<Transfer>()
  for at, transfer in transfers {
    invariant every part in parts {
      any done in transfers[..at] { part == Transfer { ..done, microliters: part.microliters } }
    }

    parts.append(parts_of(transfer))
  }

  parts
}
