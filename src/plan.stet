// Turns a worklist into what the robot will do, by planning it in two orders and keeping the
// better. The claims here are about moves. rules.stet carries them over to the run file.
import ./interruption { Interruption, describes, find_interruption, is_interrupted }
import ./last_group { put_last }
import ./move_rules { additions_wait, are_combined, are_moves_for, draws_wait, end_with_group }
import ./moves { Move }
import ./rounds
import ./schedule { combine }
import ./tips { has_no_carryover, may_keep_tips }
import ./transfer { Tray, delivered }
import ./volumes { tip_capacity }
import ./worklist { Worklist }

pub type Plan {
  pub readonly empty_trays: List<Tray>,
  pub readonly moves: List<Move>,
  pub readonly tip_changes: List<Bool>,      // whether each move begins with new tips
  pub readonly interruption: Interruption?,  // of the moves from last trays
}
  claim draws_wait(@moves)
  claim additions_wait(@moves)
  claim are_combined(@moves)
  claim has_no_carryover(@moves, @tip_changes, @empty_trays)
  claim every at, is_changed in @tip_changes {
    is_changed != may_keep_tips(@moves, at, @empty_trays)
  }
  claim every move in @moves {
    every transfer in move.transfers { transfer.microliters <= tip_capacity }
  }

// Each well gets just what was asked for from each source. Nothing follows a move from a last tray
// but more of those, and what has to wait for them, and any interruption is reported as it is.
pub spec fn is_plan_for(plan: Plan, worklist: Worklist) -> Bool {
  last_trays = worklist.trays.last
  plan.empty_trays == worklist.trays.empty
    and are_moves_for(plan.moves, worklist.transfers)
    and (any first in 0..=plan.moves.size { end_with_group(plan.moves, first, last_trays) })
    and (plan.interruption is not none) == is_interrupted(plan.moves, last_trays)
    and if plan.interruption is some(found) { describes(found, plan.moves, last_trays) }
}

type Order = as_listed | by_round

// Splits and combines the transfers, taking them in that order, but the last group last.
fn plan_for(worklist: Worklist, order: Order) -> Plan {
  claim is_plan_for(result, worklist)

  // Plan.new's claim measures against this function, so this one pins down what it plans.
  claim result.moves == combine(
    put_last(
      volumes.split(
        if order == :by_round { rounds.by_round(worklist.transfers) } else { worklist.transfers }
      ),
      worklist.trays.last,
    )
  )

  trays = worklist.trays
  parts = match order {
    :as_listed => volumes.split(worklist.transfers)
    :by_round => volumes.split(rounds.by_round(worklist.transfers))
  }

  moves = combine(put_last(parts, trays.last))
  Plan {
    empty_trays: trays.empty,
    moves,
    tip_changes: tips.changes(moves, trays.empty),
    interruption: find_interruption(moves, trays.last),
  }
}

fn Plan.tip_count(self) -> Int {
  var count = 0
  for at, move in @moves {
    if @tip_changes[at] { count += move.transfers.size }
  }

  count
}

// Moves count for most, then tips, and then whether the plan is interrupted.
fn Plan.cost(self) -> (Int, Int, Bool) { (@moves.size, @tip_count(), @interruption is not none) }

// The other plan has no fewer moves, or with as many no fewer tips. With as many of both, it's
// interrupted if this one is.
spec fn is_no_worse(plan: Plan, other: Plan, last_trays: [Tray]) -> Bool {
  plan.moves.size <= other.moves.size
    and if plan.moves.size == other.moves.size {
      plan.tip_count() <= other.tip_count()
        and if plan.tip_count() == other.tip_count() and is_interrupted(plan.moves, last_trays) {
          is_interrupted(other.moves, last_trays)
        }
    }
}

// Takes the transfers by round if that costs less, and otherwise as listed.
pub fn Plan.new(worklist: Worklist) -> Plan {
  claim is_plan_for(result, worklist)
  claim every order: Order {
    is_no_worse(result, plan_for(worklist, order), worklist.trays.last)
  }

  claim if worklist.transfers.size > 0 { result.moves.size > 0 } by {
    prove delivered(worklist.transfers, none, none, worklist.transfers[0].line) > 0
  }

  as_listed = plan_for(worklist, :as_listed)
  by_round = plan_for(worklist, :by_round)
  if by_round.cost() < as_listed.cost() { by_round } else { as_listed }
}
