// Carries what's claimed of a plan's moves over to the trips that the robot makes.
part of rules

// Each trip makes its move.
spec fn are_trips_for(trips: [Trip], moves: [Move]) -> Bool {
  trips.size == moves.size and every at in 0..trips.size { makes(trips[at], moves[at]) }
}

spec fn suit_their_trays(moves: [Move], trough_trays: [Tray]) -> Bool {
  every move in moves, transfer in move.transfers { suits_its_trays(transfer, trough_trays) }
}

proof fn sources_agree(trips: [Trip], moves: [Move], trays: [Tray]) {
  require are_trips_for(trips, moves)
  claim every at in 0..trips.size { is_from(trips[at], trays) == draws_from(moves[at], trays) }
  claim every end in 0..=trips.size, start in 0..=end {
    trips[start..end].count(trip => not is_from(trip, trays))
      == moves[start..end].count(move => not draws_from(move, trays))
  }
}

proof fn amounts_suit_the_trips(
  amounts: Map<Well, Int>,
  trips: [Trip],
  moves: [Move],
  worklist: Worklist,
) {
  spec trough_trays = worklist.trays.troughs

  require are_amounts_for(amounts, worklist.transfers, worklist.transfers.size)
  require are_moves_for(moves, worklist.transfers) and draws_wait(moves) and additions_wait(moves)
  require suit_their_trays(moves, trough_trays) and are_trips_for(trips, moves)

  claim every trough: Well {
    if trough.is_trough and is_on_its_tray(trough, trough_trays) {
      is_just_enough(amounts.get(trough) else 0, trips, trough, trough_trays)
    }
  } by {
    amounts_suit_the_moves(amounts, worklist.transfers, moves, trough)
    levels_agree(trips, moves, trough, amounts.get(trough) else 0, trough_trays)
  }
}

proof fn levels_agree(
  trips: [Trip],
  moves: [Move],
  trough: Well,
  amount: Int,
  trough_trays: [Tray],
) {
  require suit_their_trays(moves, trough_trays) and is_on_its_tray(trough, trough_trays)
  require are_trips_for(trips, moves)
  claim every at in 0..trips.size {
    level(amount, trips, at, trough, trough_trays) == left_after(moves, at, trough, amount)
  } by {
    trips_deliver(trips[..at], moves[..at], none, trough, trough_trays)
    trips_deliver(trips[..at + 1], moves[..at + 1], trough, none, trough_trays)
  }
}

// A transfer in a move delivers something, so the worklist has one between the same wells.
proof fn moves_suit_their_trays(moves: [Move], worklist: Worklist) {
  require are_moves_for(moves, worklist.transfers)
  claim suit_their_trays(moves, worklist.trays.troughs)

  prove every move in moves, transfer in move.transfers {
    suits_its_trays(transfer, worklist.trays.troughs)
  } by {
    prove delivered(move.transfers, transfer.from, transfer.to, transfer.line) > 0
    prove moved(moves, transfer.from, transfer.to, transfer.line) > 0
    prove any listed in worklist.transfers {
      listed.from == transfer.from and listed.to == transfer.to
    }
  }
}

proof fn worklist_is_delivered(trips: [Trip], moves: [Move], worklist: Worklist) {
  require are_moves_for(moves, worklist.transfers)
    and suit_their_trays(moves, worklist.trays.troughs)
  require are_trips_for(trips, moves)
  claim delivers_what_was_asked(trips, worklist)

  trough_trays = worklist.trays.troughs
  prove every from: Well, to: Well {
    if is_on_its_tray(from, trough_trays) and is_on_its_tray(to, trough_trays) {
      received(trips, from, to, trough_trays) == moved(moves, from, to, Int.max_value())
    }
  } by {
    trips_deliver(trips, moves, from, to, trough_trays)
  }
}

proof fn trips_deliver(trips: [Trip], moves: [Move], from: Well?, to: Well?, trough_trays: [Tray]) {
  require suit_their_trays(moves, trough_trays)
  require if from is some(well) { is_on_its_tray(well, trough_trays) }
  require if to is some(well) { is_on_its_tray(well, trough_trays) }
  require are_trips_for(trips, moves)
  claim received(trips, from, to, trough_trays) == moved(moves, from, to, Int.max_value())

  if trips.size > 0 {
    last = trips.size - 1
    trips_deliver(trips[..last], moves[..last], from, to, trough_trays)
    trip_delivers(trips[last], moves[last], from, to, trough_trays)
  }
}

// Each mounted tip makes just one of the move's transfers.
proof fn trip_delivers(trip: Trip, move: Move, from: Well?, to: Well?, trough_trays: [Tray]) {
  require every transfer in move.transfers { suits_its_trays(transfer, trough_trays) }
  require if from is some(well) { is_on_its_tray(well, trough_trays) }
  require if to is some(well) { is_on_its_tray(well, trough_trays) }
  require makes(trip, move)
  claim delivered(move.transfers, from, to, Int.max_value())
    == range_list(0, 8).sum(tip => carried(trip, tip, from, to, trough_trays))

  shares = range_list(0, 8).map(tip => carried(trip, tip, from, to, trough_trays))
  prove every transfer in move.transfers {
    0 <= move.tip_for(transfer) < 8
      and shares[move.tip_for(transfer)] == delivered([transfer], from, to, Int.max_value())
  }

  add_up_by_tip(move, move.transfers.size, shares, from, to)
}

// The first transfers of a move deliver the shares of the tips that make them.
proof fn add_up_by_tip(move: Move, count: Int, shares: [Int], from: Well?, to: Well?) {
  require 0 <= count <= move.transfers.size and shares.size == 8
  require every transfer in move.transfers {
    0 <= move.tip_for(transfer) < 8
      and shares[move.tip_for(transfer)] == delivered([transfer], from, to, Int.max_value())
  }

  claim delivered(move.transfers[..count], from, to, Int.max_value())
    == range_list(0, 8).sum(tip => if is_busy(move, count, tip) { shares[tip] } else { 0 })

  if count > 0 {
    add_up_by_tip(move, count - 1, shares, from, to)
    last = move.tip_for(move.transfers[count - 1])

    // Only that tip's share is new, since no other transfer of the move has the same tip.
    sum_differs_at(
      range_list(0, 8),
      last,
      tip => if is_busy(move, count, tip) { shares[tip] } else { 0 },
      tip => if is_busy(move, count - 1, tip) { shares[tip] } else { 0 },
    )
  }
}

spec fn is_busy(move: Move, count: Int, tip: Int) -> Bool {
  any at, transfer in move.transfers { at < count and move.tip_for(transfer) == tip }
}

proof fn samples_stay_apart(robot: Robot, plan: Plan, trough_trays: [Tray]) {
  require suit_their_trays(plan.moves, trough_trays)
  require has_followed(robot, plan, plan.moves.size)
  claim keeps_samples_apart(robot.trips, plan.empty_trays, trough_trays)

  trips = robot.trips
  prove every later in 0..trips.size, earlier in 0..later, tip in 0..8 {
    if (every at in earlier + 1..=later { not trips[at].has_new_tips })
        and is_mounted(trips[earlier].tips, tip) {
      is_fit_to_reuse(trips, plan.empty_trays, trough_trays, tip, earlier, later)
    }
  } by {
    tip_stays_clean(robot, plan, trough_trays, tip, earlier, later)
  }
}

// The tip makes the transfer that the move gives it, which is the one that the plan's tip rule
// follows.
proof fn tip_stays_clean(
  robot: Robot,
  plan: Plan,
  trough_trays: [Tray],
  tip: Int,
  earlier: Int,
  later: Int,
) {
  require suit_their_trays(plan.moves, trough_trays)
  require has_followed(robot, plan, plan.moves.size)
  require 0 <= earlier < later < robot.trips.size
  require every at in earlier + 1..=later { not robot.trips[at].has_new_tips }
  require is_mounted(robot.trips[earlier].tips, tip)
  claim is_fit_to_reuse(robot.trips, plan.empty_trays, trough_trays, tip, earlier, later)

  move = plan.moves[earlier]
  first = move.transfers.first_where(transfer => move.tip_for(transfer) == tip) else return
  source_is_kept(plan, tip, first.from, earlier, later)

  (trips, moves) = (robot.trips[..earlier + 1], plan.moves[..earlier + 1])
  filled_only_from(trips, moves, first.from, first.to, trough_trays)
  source_stays_unchanged(trips, moves, first.from, first.to, trough_trays)
}

// A tip is never left idle between changes, so the later move has a transfer for it too.
proof fn source_is_kept(plan: Plan, tip: Int, source: Well, earlier: Int, later: Int) {
  require 0 <= earlier <= later < plan.moves.size
  require every at in earlier + 1..=later { not plan.tip_changes[at] }
  require draws_with(plan.moves[earlier], tip, source)
  claim draws_with(plan.moves[later], tip, source)

  if earlier < later { source_is_kept(plan, tip, source, earlier, later - 1) }
}

proof fn filled_only_from(
  trips: [Trip],
  moves: [Move],
  source: Well,
  well: Well,
  trough_trays: [Tray],
) {
  require suit_their_trays(moves, trough_trays)
  require is_on_its_tray(source, trough_trays) and is_on_its_tray(well, trough_trays)
  require are_trips_for(trips, moves)
  require every move in moves, other in move.transfers {
    if other.to == well { other.from == source }
  }

  claim is_filled_only_from(trips, place_of(source), place_of(well), trough_trays)
}

proof fn source_stays_unchanged(
  trips: [Trip],
  moves: [Move],
  source: Well,
  well: Well,
  trough_trays: [Tray],
) {
  require suit_their_trays(moves, trough_trays)
  require is_on_its_tray(source, trough_trays) and is_on_its_tray(well, trough_trays)
  require are_trips_for(trips, moves)
  require every later in 0..moves.size, earlier in 0..=later {
    not (adds_to(moves[earlier], well) and adds_to(moves[later], source))
  }

  claim is_source_unchanged(trips, place_of(source), place_of(well), trough_trays)

  prove every at in 0..trips.size, any_well: Well {
    if is_on_its_tray(any_well, trough_trays)
        and fills(trips[at], place_of(any_well), trough_trays) {
      adds_to(moves[at], any_well)
    }
  }
}
