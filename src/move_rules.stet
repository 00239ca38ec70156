// The rules that a list of moves has to keep, for claims. schedule.stet makes moves that do.
import ./moves { Move, line_up }
import ./transfer { Transfer, Tray, Well, delivered }

// The microliters that one well receives from another, for the lines up to `last_line`.
pub spec fn moved(moves: [Move], from: Well?, to: Well?, last_line: Int) -> Int {
  moves.sum(move => delivered(move.transfers, from, to, last_line))
}

// The moves deliver just what the transfers ask for. That holds up to every line, so the lines by
// which the rules below order the moves' transfers are really the worklist's.
pub spec fn are_moves_for(moves: [Move], transfers: [Transfer]) -> Bool {
  every from: Well?, to: Well?, line: Int {
    moved(moves, from, to, line) == delivered(transfers, from, to, line)
  }
}

// No well is drawn from until each addition that was listed earlier is over.
pub spec fn draws_wait(moves: [Move]) -> Bool {
  every a in 0..moves.size, b in 0..moves.size {
    every addition in moves[a].transfers, draw in moves[b].transfers {
      if addition.to == draw.from and addition.line < draw.line { a < b }
    }
  }
}

// No well is added to until each draw and addition that was listed earlier is over, except that a
// trough's additions wait only for draws.
pub spec fn additions_wait(moves: [Move]) -> Bool {
  every a in 0..moves.size, b in 0..moves.size {
    every other in moves[a].transfers, addition in moves[b].transfers {
      is_same_well =
        other.from == addition.to or (other.to == addition.to and not addition.to.is_trough)
      if is_same_well and other.line < addition.line { a < b }
    }
  }
}

// The move has a transfer that's listed no later than this one, and that adds to its source,
// draws from its target, or adds to a target that isn't a trough.
pub spec fn holds_up(move: Move, transfer: Transfer) -> Bool {
  any other in move.transfers {
    other.line <= transfer.line
      and (other.to == transfer.from
        or (other.to == transfer.to and not transfer.to.is_trough)
        or other.from == transfer.to)
  }
}

// Transfers into a trough line up only if their sources are different.
spec fn repeats(transfer: Transfer, move: Move) -> Bool {
  transfer.to.is_trough and any other in move.transfers { other.from == transfer.from }
}

pub spec fn lines_up_with(transfer: Transfer, move: Move) -> Bool {
  line_up(move.transfers[0], transfer) and not repeats(transfer, move)
}

// A transfer is only left out of an earlier move that it lines up with if it has to wait for that
// move, or for one between the two.
pub spec fn are_combined(moves: [Move]) -> Bool {
  every later in 0..moves.size, earlier in 0..later {
    every transfer in moves[later].transfers {
      if lines_up_with(transfer, moves[earlier]) {
        any at in earlier..later { holds_up(moves[at], transfer) }
      }
    }
  }
}

// No move before `first` draws from a last tray. In each of the others, a transfer from any other
// tray is only there because it has to wait for one of those others.
pub spec fn end_with_group(moves: [Move], first: Int, last_trays: [Tray]) -> Bool {
  0 <= first <= moves.size and every at, move in moves, transfer in move.transfers {
    if at < first {
      not last_trays.has(transfer.from.tray)
    } else {
      last_trays.has(transfer.from.tray)
        or any earlier in first..at { holds_up(moves[earlier], transfer) }
    }
  }
}
