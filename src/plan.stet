// Turns a worklist into what the robot will do. The rules of NOTES.md are claimed here.
import ./moves { Move, additions_wait, are_combined, combine, draws_wait, moved }
import ./tips { has_no_carryover, may_keep_tips }
import ./volumes { tip_capacity }
import ./worklist { Tray, Well, Worklist, delivered }

pub type Plan {
  pub readonly empty_trays: List<Tray>,
  pub readonly moves: List<Move>,
  pub readonly tip_changes: List<Bool>,  // whether each move begins with new tips
}
  claim draws_wait(@moves)
  claim additions_wait(@moves)
  claim are_combined(@moves)
  claim has_no_carryover(@moves, @tip_changes, @empty_trays)
  claim every at, is_changed in @tip_changes {
    is_changed != may_keep_tips(@moves, at, @empty_trays)
  }
  claim every move in @moves {
    every transfer in move.transfers { transfer.microliters <= tip_capacity }
  }

pub fn Plan.new(worklist: Worklist) -> Plan {
  claim result.empty_trays == worklist.empty_trays

  // Each well gets just what was asked for from each source. That holds up to every line, so the
  // lines by which the claims above order the transfers are really the worklist's.
  claim every from: Well, to: Well, line: Int {
    moved(result.moves, from, to, line) == delivered(worklist.transfers, from, to, line)
  }

  moves = combine(volumes.split(worklist.transfers))
  tip_changes = tips.changes(moves, worklist.empty_trays)
  Plan { empty_trays: worklist.empty_trays, moves, tip_changes }
}
