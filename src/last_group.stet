// Holds back the transfers from the trays that a worklist says go last.
import ./transfer { Transfer, Tray, Well, delivered, is_in_turn, must_take_turns }

// None of the transfers before `start` is from a last tray. Each of the others is, or else has to
// wait for one of those others.
pub spec fn is_group_from(transfers: [Transfer], start: Int, last_trays: [Tray]) -> Bool {
  0 <= start <= transfers.size
    and (every at in 0..start { not last_trays.has(transfers[at].from.tray) })
    and every at in start..transfers.size {
      last_trays.has(transfers[at].from.tray)
        or any earlier in start..at { must_take_turns(transfers[earlier], transfers[at]) }
    }
}

// Puts the last group after the rest, and keeps the order within each. A transfer that waits for
// one in the group is in it too, whatever its tray, since it would otherwise be made out of turn.
pub fn put_last(take transfers: List<Transfer>, last_trays: [Tray]) -> List<Transfer> {
  claim any start in 0..=result.size { is_group_from(result, start, last_trays) }
  claim if is_in_turn(old transfers) { is_in_turn(result) }
  claim every transfer in result { (old transfers).has(transfer) }
  claim every from: Well?, to: Well?, line: Int {
    delivered(result, from, to, line) == delivered(old transfers, from, to, line)
  }

  claim if every transfer in old transfers { not last_trays.has(transfer.from.tray) } {
    result == old transfers
  }

  if last_trays.is_empty() { return transfers }

  var rest = List<Transfer>(), group = List<Transfer>()
  var sources = Set<Well>(), targets = Set<Well>()  // of the group
  for at, transfer in transfers {
    invariant every well: Well {
      sources.has(well) == (any held in group { held.from == well })
        and targets.has(well) == any held in group { held.to == well }
    }

    invariant every done in rest { transfers[..at].has(done) }
    invariant every done in group { transfers[..at].has(done) }
    invariant if is_in_turn(transfers) {
      is_in_turn(rest) and is_in_turn(group) and every other in rest, held in group {
        if must_take_turns(other, held) { other.line <= held.line }
      }
    }

    invariant if group.size == 0 { rest == transfers[..at] }
    invariant every from: Well?, to: Well?, line: Int {
      delivered(rest, from, to, line) + delivered(group, from, to, line)
        == delivered(transfers[..at], from, to, line)
    }

    (from, to) = (transfer.from, transfer.to)
    has_to_wait = targets.has(from) or sources.has(to) or (targets.has(to) and not to.is_trough)
    if last_trays.has(from.tray) or has_to_wait {
      group.push(transfer)
      sources.add(from)
      targets.add(to)
    } else {
      rest.push(transfer)
    }
  }

  prove is_group_from(rest + group, rest.size, last_trays)
  rest + group
}
