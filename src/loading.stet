// Works out how much has to be poured into each trough before a run.
import ./worklist { Transfer, Well, net_gain }

// Each amount is the most by which draws from the trough exceed additions to it, at any point in
// the list. A trough that needs none is left out.
pub fn amounts_to_pour(transfers: [Transfer]) -> Map<Well, Int> {
  claim are_amounts_for(result, transfers, transfers.size)

  var amounts = Map<Well, Int>(), gained = Map<Well, Int>()
  for at, transfer in transfers {
    invariant every trough: Well {
      if trough.is_trough {
        (gained.get(trough) else 0) == net_gain(transfers[..at], trough)
      }
    }

    invariant are_amounts_for(amounts, transfers, at)

    (from, to) = (transfer.from, transfer.to)
    if to.is_trough { gained.get_or_insert(to, 0) += transfer.microliters }
    if from.is_trough {
      edit left = gained.get_or_insert(from, 0)
      left -= transfer.microliters
      if -left > (amounts.get(from) else 0) { amounts[from] = -left }
    }
  }

  amounts
}

// The amounts are enough for the first `count` transfers, and at some point each is all used up.
spec fn are_amounts_for(amounts: Map<Well, Int>, transfers: [Transfer], count: Int) -> Bool {
  0 <= count <= transfers.size
    and (every done in 0..=count, trough: Well {
      if trough.is_trough {
        (amounts.get(trough) else 0) + net_gain(transfers[..done], trough) >= 0
      }
    })
    and every trough, amount in amounts {
      trough.is_trough
        and amount > 0
        and any done in 0..=count { amount + net_gain(transfers[..done], trough) == 0 }
    }
}
