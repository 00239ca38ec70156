// Works out how much has to be poured into each trough before a run.
part proofs/loading

import ./move_rules { additions_wait, are_moves_for, draws_wait, moved }
import ./moves { Move }
import ./transfer { Transfer, Well, delivered, goes, is_in_order, net_gain }
import ./worklist { Worklist }

// Each amount is the most by which draws from the trough exceed additions to it, at any point in
// the list. A trough that needs none is left out.
pub fn amounts_to_pour(transfers: [Transfer]) -> Map<Well, Int> {
  claim are_amounts_for(result, transfers, transfers.size)

  var amounts = Map<Well, Int>(), gained = Map<Well, Int>()
  for at, transfer in transfers {
    invariant every trough: Well {
      if trough.is_trough {
        (gained.get(trough) else 0) == net_gain(transfers[..at], trough)
      }
    }

    invariant are_amounts_for(amounts, transfers, at)

    (from, to) = (transfer.from, transfer.to)
    if to.is_trough { gained.get_or_insert(to, 0) += transfer.microliters }
    if from.is_trough {
      edit left = gained.get_or_insert(from, 0)
      left -= transfer.microliters
      if -left > (amounts.get(from) else 0) { amounts[from] = -left }
    }
  }

  amounts
}

// The amounts are enough for the first `count` transfers, and at some point each is all used up.
pub spec fn are_amounts_for(amounts: Map<Well, Int>, transfers: [Transfer], count: Int) -> Bool {
  0 <= count <= transfers.size
    and (every done in 0..=count, trough: Well {
      if trough.is_trough {
        (amounts.get(trough) else 0) + net_gain(transfers[..done], trough) >= 0
      }
    })
    and every trough, amount in amounts {
      trough.is_trough
        and amount > 0
        and any done in 0..=count { amount + net_gain(transfers[..done], trough) == 0 }
    }
}

// Nobody is told to pour into a trough that the tips' rule takes to be empty.
pub proof fn empty_troughs_need_none(worklist: Worklist) {
  claim if amounts_to_pour(worklist.transfers) returns amounts {
    every trough, _ in amounts { not worklist.trays.empty.has(trough.tray) }
  }

  prove every done in 0..=worklist.transfers.size, well: Well {
    if worklist.trays.empty.has(well.tray) { net_gain(worklist.transfers[..done], well) >= 0 }
  }
}

// What's left of the amount, and of all that was added, just after a move has drawn.
pub spec fn left_after(moves: [Move], at: Int, trough: Well, amount: Int) -> Int {
  require 0 <= at < moves.size

  amount
    + moved(moves[..at], none, trough, Int.max_value())
    - moved(moves[..at + 1], trough, none, Int.max_value())
}

// The amounts are worked out from the list, but are just as right for the moves.
pub proof fn amounts_suit_the_moves(
  amounts: Map<Well, Int>,
  transfers: [Transfer],
  moves: [Move],
  trough: Well,
) {
  require are_amounts_for(amounts, transfers, transfers.size) and is_in_order(transfers)
  require are_moves_for(moves, transfers) and draws_wait(moves) and additions_wait(moves)
  require trough.is_trough

  spec amount = amounts.get(trough) else 0
  claim every at in 0..moves.size { left_after(moves, at, trough, amount) >= 0 }
  claim if amounts.has(trough) {
    any at in 0..moves.size { left_after(moves, at, trough, amount) <= 0 }
  }

  prove every at in 0..moves.size { left_after(moves, at, trough, amount) >= 0 } by {
    is_enough(moves, transfers, trough, amount, at)
  }

  prove every done in 0..=transfers.size {
    if amount > 0 and amount + net_gain(transfers[..done], trough) == 0 {
      any at in 0..moves.size { left_after(moves, at, trough, amount) <= 0 }
    }
  } by {
    is_used_up(moves, transfers, trough, amount, done)
  }
}
