// Orders transfers by what depends on what, so that those that can be made together are side by
// side however they were listed.
import ./transfer { Transfer, Well, delivered, is_in_order, is_in_turn, must_take_turns }

// A transfer's round is one more than the highest among those that it waits for, or else 1.
fn rounds_of(transfers: [Transfer]) -> List<Int> {
  claim result.size == transfers.size and every round in result { round >= 1 }
  claim every later in 0..transfers.size, earlier in 0..later {
    if must_take_turns(transfers[earlier], transfers[later]) { result[earlier] < result[later] }
  }

  claim every at, round in result {
    round == 1 or any earlier in 0..at {
      must_take_turns(transfers[earlier], transfers[at]) and round == result[earlier] + 1
    }
  }

  var rounds = List<Int>(), last_addition = Map<Well, Int>(), last_draw = Map<Well, Int>()
  for at, transfer in transfers {
    invariant every done in 0..at {
      1 <= rounds[done] <= (last_addition.get(transfers[done].to) else 0)
        and rounds[done] <= (last_draw.get(transfers[done].from) else 0)
    }

    invariant every well, round in last_addition {
      any done in 0..at { transfers[done].to == well and rounds[done] == round }
    }

    invariant every well, round in last_draw {
      any done in 0..at { transfers[done].from == well and rounds[done] == round }
    }

    source_ready = last_addition.get(transfer.from) else 0
    target_added = last_addition.get(transfer.to) else 0
    target_drawn = last_draw.get(transfer.to) else 0
    target_ready = if transfer.to.is_trough {
      target_drawn
    } else {
      max(target_added, target_drawn)
    }

    round = max(source_ready, target_ready) + 1
    rounds.push(round)

    // Draws from one well don't wait for each other, and nor do additions to a trough, so an
    // earlier one may be in a later round.
    last_addition[transfer.to] = max(target_added, round)
    last_draw[transfer.from] = max(last_draw.get(transfer.from) else 0, round)
  }

  rounds
}

// Within a round, transfers go by the source's tray, column and row, and then as listed.
pub fn by_round(transfers: [Transfer]) -> List<Transfer> {
  proved require is_in_order(transfers)
  claim is_in_turn(result)
  claim every from: Well?, to: Well?, line: Int {
    delivered(result, from, to, line) == delivered(transfers, from, to, line)
  }

  rounds = rounds_of(transfers)
  var numbered = List.filled_by(transfers.size, at => (rounds[at], transfers[at]))
  numbered.sort_by(((round, transfer)) => {
    (round, transfer.from.tray, transfer.from.column, transfer.from.row)
  })

  numbered.map(((_, transfer)) => transfer)
}
