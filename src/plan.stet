// Turns a worklist into what the robot will do. The rules of NOTES.md are claimed here.
import ./interruption { Interruption, describes, find_interruption, is_interrupted }
import ./last_group { put_last }
import ./move_rules { additions_wait, are_combined, draws_wait, end_with_group, moved }
import ./moves { Move }
import ./rounds
import ./schedule { combine }
import ./tips { has_no_carryover, may_keep_tips }
import ./transfer { Transfer, Tray, Well, delivered, is_in_turn }
import ./volumes { tip_capacity }
import ./worklist { Worklist }

pub type Plan {
  pub readonly empty_trays: List<Tray>,
  pub readonly moves: List<Move>,
  pub readonly tip_changes: List<Bool>,      // whether each move begins with new tips
  pub readonly interruption: Interruption?,  // of the moves from last trays
}
  claim draws_wait(@moves)
  claim additions_wait(@moves)
  claim are_combined(@moves)
  claim has_no_carryover(@moves, @tip_changes, @empty_trays)
  claim every at, is_changed in @tip_changes {
    is_changed != may_keep_tips(@moves, at, @empty_trays)
  }
  claim every move in @moves {
    every transfer in move.transfers { transfer.microliters <= tip_capacity }
  }

// Splits and combines the transfers, taking them in the order given, but the last group last.
fn plan_for(transfers: [Transfer], empty_trays: [Tray], last_trays: [Tray]) -> Plan {
  proved require is_in_turn(transfers)
  claim result.empty_trays == empty_trays
  claim any first in 0..=result.moves.size { end_with_group(result.moves, first, last_trays) }
  claim (result.interruption is not none) == is_interrupted(result.moves, last_trays)
  claim if result.interruption is some(found) { describes(found, result.moves, last_trays) }
  claim every from: Well?, to: Well?, line: Int {
    moved(result.moves, from, to, line) == delivered(transfers, from, to, line)
  }

  moves = combine(put_last(volumes.split(transfers), last_trays))
  tip_changes = tips.changes(moves, empty_trays)
  Plan { empty_trays, moves, tip_changes, interruption: find_interruption(moves, last_trays) }
}

fn Plan.tip_count(self) -> Int {
  var count = 0
  for at, move in @moves {
    if @tip_changes[at] { count += move.transfers.size }
  }

  count
}

// Moves count for most, then tips, and then whether the plan is interrupted.
fn Plan.cost(self) -> (Int, Int, Bool) { (@moves.size, @tip_count(), @interruption is not none) }

// The other plan has no fewer moves, or with as many no fewer tips. With as many of both, it's
// interrupted if this one is.
spec fn is_no_worse(plan: Plan, other: Plan, last_trays: [Tray]) -> Bool {
  plan.moves.size <= other.moves.size
    and if plan.moves.size == other.moves.size {
      plan.tip_count() <= other.tip_count()
        and if plan.tip_count() == other.tip_count() and is_interrupted(plan.moves, last_trays) {
          is_interrupted(other.moves, last_trays)
        }
    }
}

// Takes the transfers by round if that costs less, and otherwise as listed.
pub fn Plan.new(worklist: Worklist) -> Plan {
  claim result.empty_trays == worklist.trays.empty
  claim if worklist.transfers.size > 0 { result.moves.size > 0 } by {
    prove delivered(worklist.transfers, none, none, worklist.transfers[0].line) > 0
  }

  // Each well gets just what was asked for from each source. That holds up to every line, so the
  // lines by which the claims above order the transfers are really the worklist's.
  claim every from: Well?, to: Well?, line: Int {
    moved(result.moves, from, to, line) == delivered(worklist.transfers, from, to, line)
  }

  // Nothing follows a move from a last tray but more of those, and what has to wait for them.
  claim any first in 0..=result.moves.size {
    end_with_group(result.moves, first, worklist.trays.last)
  }

  claim (result.interruption is not none) == is_interrupted(result.moves, worklist.trays.last)
  claim if result.interruption is some(found) {
    describes(found, result.moves, worklist.trays.last)
  }

  // Neither order would take fewer moves.
  claim result.moves.size
    <= combine(put_last(volumes.split(worklist.transfers), worklist.trays.last)).size
  claim result.moves.size
    <= combine(
      put_last(volumes.split(rounds.by_round(worklist.transfers)), worklist.trays.last)
    ).size

  // Nor would either save tips, or keep the last trays' moves together at no cost.
  claim is_no_worse(
    result,
    plan_for(worklist.transfers, worklist.trays.empty, worklist.trays.last),
    worklist.trays.last,
  )
  claim is_no_worse(
    result,
    plan_for(rounds.by_round(worklist.transfers), worklist.trays.empty, worklist.trays.last),
    worklist.trays.last,
  )

  as_listed = plan_for(worklist.transfers, worklist.trays.empty, worklist.trays.last)
  by_round =
    plan_for(rounds.by_round(worklist.transfers), worklist.trays.empty, worklist.trays.last)
  if by_round.cost() < as_listed.cost() { by_round } else { as_listed }
}
