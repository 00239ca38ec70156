// The rules about what wells receive, what tips touch and what the report says, from a worklist all
// the way to the bytes. They're said of the robot's own tips, so they don't depend on how a plan
// numbers them.
import ./interruption { Interruption, draws_from }
import ./loading { amounts_suit_the_moves, amounts_to_pour, are_amounts_for, left_after }
import ./moves { Move, additions_wait, are_moves_for, draws_wait, moved }
import ./plan { Plan }
import ./robot {
  Place, Robot, Trip, after_file, carried, fills, is_source_unchanged, is_filled_only_from,
  is_fit_to_reuse, is_mounted, keeps_samples_apart, place_of, received, under,
}
import ./run_file { encode, has_followed, makes }
import ./tips { adds_to, draws_with }
import ./transfer { Transfer, Tray, Well, delivered, is_on_its_tray, suits_its_trays }
import ./worklist { Worklist }

pub proof fn run_file_keeps_the_rules(worklist: Worklist) {
  claim if Plan(worklist) returns plan and encode(plan) returns file {
    after_file(file) is some(robot)
      and keeps_samples_apart(robot.trips, worklist.trays.empty, worklist.trays.troughs)
      and (every trip in robot.trips { trip.microliters <= 200 })
      and delivers_what_was_asked(robot.trips, worklist)
  }

  if Plan(worklist) returns plan and encode(plan) returns file and after_file(file) is some(robot) {
    moves_suit_their_trays(plan.moves, worklist)
    samples_stay_apart(robot, plan, worklist.trays.troughs)
    worklist_is_delivered(robot.trips, plan.moves, worklist)
  }
}

spec fn delivers_what_was_asked(trips: [Trip], worklist: Worklist) -> Bool {
  every from: Well, to: Well {
    if is_on_its_tray(from, worklist.trays.troughs) and is_on_its_tray(to, worklist.trays.troughs) {
      received(trips, from, to, worklist.trays.troughs)
        == delivered(worklist.transfers, from, to, Int.max_value())
    }
  }
}

// With the amounts poured, no draw finds too little in a trough, and no smaller amount would do.
pub proof fn troughs_get_just_enough(worklist: Worklist) {
  claim if Plan(worklist) returns plan
      and encode(plan) returns file
      and amounts_to_pour(worklist.transfers) returns amounts {
    after_file(file) is some(robot) and every trough: Well {
      if trough.is_trough and is_on_its_tray(trough, worklist.trays.troughs) {
        is_just_enough(amounts.get(trough) else 0, robot.trips, trough, worklist.trays.troughs)
      }
    }
  }

  if Plan(worklist) returns plan
      and encode(plan) returns file
      and amounts_to_pour(worklist.transfers) returns amounts
      and after_file(file) is some(robot) {
    moves_suit_their_trays(plan.moves, worklist)
    prove every trough: Well {
      if trough.is_trough and is_on_its_tray(trough, worklist.trays.troughs) {
        is_just_enough(amounts.get(trough) else 0, robot.trips, trough, worklist.trays.troughs)
      }
    } by {
      amounts_suit_the_moves(amounts, worklist.transfers, plan.moves, trough)
      levels_agree(
        robot.trips,
        plan.moves,
        trough,
        amounts.get(trough) else 0,
        worklist.trays.troughs,
      )
    }
  }
}

// What's in a trough that began with this amount, just after all the tips of a trip have drawn.
spec fn level(amount: Int, trips: [Trip], at: Int, trough: Well, trough_trays: [Tray]) -> Int {
  require 0 <= at < trips.size

  amount
    + received(trips[..at], none, trough, trough_trays)
    - received(trips[..at + 1], trough, none, trough_trays)
}

// No trip takes the trough below nothing, and if it needs any, some trip leaves it with nothing.
spec fn is_just_enough(amount: Int, trips: [Trip], trough: Well, trough_trays: [Tray]) -> Bool {
  (every at in 0..trips.size { level(amount, trips, at, trough, trough_trays) >= 0 })
    and (amount == 0
      or any at in 0..trips.size { level(amount, trips, at, trough, trough_trays) == 0 })
}

// There's a warning just if the run file is interrupted, and its numbers are true of that file.
pub proof fn warning_is_true(worklist: Worklist) {
  claim if Plan(worklist) returns plan and encode(plan) returns file {
    after_file(file) is some(robot)
      and is_right_warning(plan.interruption, robot.trips, worklist.trays.last)
  }

  if Plan(worklist) returns plan and encode(plan) returns file and after_file(file) is some(robot) {
    sources_agree(robot.trips, plan.moves, worklist.trays.last)
  }
}

spec fn is_from(trip: Trip, trays: [Tray]) -> Bool { trays.any(tray => tray == trip.from.tray) }

spec fn is_right_warning(warning: Interruption?, trips: [Trip], last_trays: [Tray]) -> Bool {
  match warning {
    none => every later in 0..trips.size, between in 0..later, earlier in 0..between {
      if is_from(trips[earlier], last_trays) and is_from(trips[later], last_trays) {
        is_from(trips[between], last_trays)
      }
    }
    some(found) => {
      (first, final) = (found.first_move - 1, found.final_move - 1)
      0 <= first <= final < trips.size
        and is_from(trips[first], last_trays)
        and is_from(trips[final], last_trays)
        and (every at, trip in trips {
          if is_from(trip, last_trays) { first <= at <= final }
        })
        and found.other_moves == trips[first..final].count(trip => not is_from(trip, last_trays))
        and found.other_moves > 0
    }
  }
}

proof fn sources_agree(trips: [Trip], moves: [Move], trays: [Tray]) {
  require trips.size == moves.size
  require every at in 0..trips.size { makes(trips[at], moves[at]) }
  claim every at in 0..trips.size { is_from(trips[at], trays) == draws_from(moves[at], trays) }
  claim every end in 0..=trips.size, start in 0..=end {
    trips[start..end].count(trip => not is_from(trip, trays))
      == moves[start..end].count(move => not draws_from(move, trays))
  }
}

proof fn levels_agree(
  trips: [Trip],
  moves: [Move],
  trough: Well,
  amount: Int,
  trough_trays: [Tray],
) {
  require suit_their_trays(moves, trough_trays) and is_on_its_tray(trough, trough_trays)
  require trips.size == moves.size
  require every at in 0..trips.size { makes(trips[at], moves[at]) }
  claim every at in 0..trips.size {
    level(amount, trips, at, trough, trough_trays) == left_after(moves, at, trough, amount)
  } by {
    trips_deliver(trips[..at], moves[..at], none, trough, trough_trays)
    trips_deliver(trips[..at + 1], moves[..at + 1], trough, none, trough_trays)
  }
}

spec fn suit_their_trays(moves: [Move], trough_trays: [Tray]) -> Bool {
  every move in moves, transfer in move.transfers { suits_its_trays(transfer, trough_trays) }
}

// A transfer in a move delivers something, so the worklist has one between the same wells.
proof fn moves_suit_their_trays(moves: [Move], worklist: Worklist) {
  require are_moves_for(moves, worklist.transfers)
  claim suit_their_trays(moves, worklist.trays.troughs)

  prove every move in moves, transfer in move.transfers {
    suits_its_trays(transfer, worklist.trays.troughs)
  } by {
    prove delivered(move.transfers, transfer.from, transfer.to, transfer.line) > 0
    prove moved(moves, transfer.from, transfer.to, transfer.line) > 0
    prove any listed in worklist.transfers {
      listed.from == transfer.from and listed.to == transfer.to
    }
  }
}

proof fn worklist_is_delivered(trips: [Trip], moves: [Move], worklist: Worklist) {
  require are_moves_for(moves, worklist.transfers)
    and suit_their_trays(moves, worklist.trays.troughs)
  require trips.size == moves.size
  require every at in 0..trips.size { makes(trips[at], moves[at]) }
  claim delivers_what_was_asked(trips, worklist)

  trough_trays = worklist.trays.troughs
  prove every from: Well, to: Well {
    if is_on_its_tray(from, trough_trays) and is_on_its_tray(to, trough_trays) {
      received(trips, from, to, trough_trays) == moved(moves, from, to, Int.max_value())
    }
  } by {
    trips_deliver(trips, moves, from, to, trough_trays)
  }
}

proof fn trips_deliver(trips: [Trip], moves: [Move], from: Well?, to: Well?, trough_trays: [Tray]) {
  require suit_their_trays(moves, trough_trays)
  require if from is some(well) { is_on_its_tray(well, trough_trays) }
  require if to is some(well) { is_on_its_tray(well, trough_trays) }
  require trips.size == moves.size
  require every at in 0..trips.size { makes(trips[at], moves[at]) }
  claim received(trips, from, to, trough_trays) == moved(moves, from, to, Int.max_value())

  if trips.size > 0 {
    last = trips.size - 1
    trips_deliver(trips[..last], moves[..last], from, to, trough_trays)
    trip_delivers(trips[last], moves[last], from, to, trough_trays)
  }
}

// Each mounted tip makes just one of the move's transfers.
proof fn trip_delivers(trip: Trip, move: Move, from: Well?, to: Well?, trough_trays: [Tray]) {
  require every transfer in move.transfers { suits_its_trays(transfer, trough_trays) }
  require if from is some(well) { is_on_its_tray(well, trough_trays) }
  require if to is some(well) { is_on_its_tray(well, trough_trays) }
  require makes(trip, move)
  claim delivered(move.transfers, from, to, Int.max_value())
    == range_list(0, 8).sum(tip => carried(trip, tip, from, to, trough_trays))

  shares = range_list(0, 8).map(tip => carried(trip, tip, from, to, trough_trays))
  prove every transfer in move.transfers {
    0 <= move.tip_for(transfer) < 8
      and shares[move.tip_for(transfer)] == delivered([transfer], from, to, Int.max_value())
  }

  add_up_by_tip(move, move.transfers.size, shares, from, to)
}

// The first transfers of a move deliver the shares of the tips that make them.
proof fn add_up_by_tip(move: Move, count: Int, shares: [Int], from: Well?, to: Well?) {
  require 0 <= count <= move.transfers.size and shares.size == 8
  require every transfer in move.transfers {
    0 <= move.tip_for(transfer) < 8
      and shares[move.tip_for(transfer)] == delivered([transfer], from, to, Int.max_value())
  }

  claim delivered(move.transfers[..count], from, to, Int.max_value())
    == range_list(0, 8).sum(tip => if is_busy(move, count, tip) { shares[tip] } else { 0 })

  if count > 0 {
    add_up_by_tip(move, count - 1, shares, from, to)
    last = move.tip_for(move.transfers[count - 1])

    // Only that tip's share is new, since no other transfer of the move has the same tip.
    sum_differs_at(
      range_list(0, 8),
      last,
      tip => if is_busy(move, count, tip) { shares[tip] } else { 0 },
      tip => if is_busy(move, count - 1, tip) { shares[tip] } else { 0 },
    )
  }
}

spec fn is_busy(move: Move, count: Int, tip: Int) -> Bool {
  any at, transfer in move.transfers { at < count and move.tip_for(transfer) == tip }
}

proof fn samples_stay_apart(robot: Robot, plan: Plan, trough_trays: [Tray]) {
  require suit_their_trays(plan.moves, trough_trays)
  require has_followed(robot, plan, plan.moves.size)
  claim keeps_samples_apart(robot.trips, plan.empty_trays, trough_trays)

  trips = robot.trips
  prove every later in 0..trips.size, earlier in 0..later, tip in 0..8 {
    if (every at in earlier + 1..=later { not trips[at].has_new_tips })
        and is_mounted(trips[earlier].tips, tip) {
      is_fit_to_reuse(trips, plan.empty_trays, trough_trays, tip, earlier, later)
    }
  } by {
    tip_stays_clean(robot, plan, trough_trays, tip, earlier, later)
  }
}

// The tip makes the transfer that the move gives it, which is the one that the plan's tip rule
// follows.
proof fn tip_stays_clean(
  robot: Robot,
  plan: Plan,
  trough_trays: [Tray],
  tip: Int,
  earlier: Int,
  later: Int,
) {
  require suit_their_trays(plan.moves, trough_trays)
  require has_followed(robot, plan, plan.moves.size)
  require 0 <= earlier < later < robot.trips.size
  require every at in earlier + 1..=later { not robot.trips[at].has_new_tips }
  require is_mounted(robot.trips[earlier].tips, tip)
  claim is_fit_to_reuse(robot.trips, plan.empty_trays, trough_trays, tip, earlier, later)

  move = plan.moves[earlier]
  first = move.transfers.first_where(transfer => move.tip_for(transfer) == tip) else return
  source_is_kept(plan, tip, first.from, earlier, later)

  (trips, moves) = (robot.trips[..earlier + 1], plan.moves[..earlier + 1])
  filled_only_from(trips, moves, first.from, first.to, trough_trays)
  source_stays_unchanged(trips, moves, first.from, first.to, trough_trays)
}

// A tip is never left idle between changes, so the later move has a transfer for it too.
proof fn source_is_kept(plan: Plan, tip: Int, source: Well, earlier: Int, later: Int) {
  require 0 <= earlier <= later < plan.moves.size
  require every at in earlier + 1..=later { not plan.tip_changes[at] }
  require draws_with(plan.moves[earlier], tip, source)
  claim draws_with(plan.moves[later], tip, source)

  if earlier < later { source_is_kept(plan, tip, source, earlier, later - 1) }
}

proof fn filled_only_from(
  trips: [Trip],
  moves: [Move],
  source: Well,
  well: Well,
  trough_trays: [Tray],
) {
  require suit_their_trays(moves, trough_trays)
  require is_on_its_tray(source, trough_trays) and is_on_its_tray(well, trough_trays)
  require trips.size == moves.size
  require every at in 0..trips.size { makes(trips[at], moves[at]) }
  require every move in moves, other in move.transfers {
    if other.to == well { other.from == source }
  }

  claim is_filled_only_from(trips, place_of(source), place_of(well), trough_trays)
}

proof fn source_stays_unchanged(
  trips: [Trip],
  moves: [Move],
  source: Well,
  well: Well,
  trough_trays: [Tray],
) {
  require suit_their_trays(moves, trough_trays)
  require is_on_its_tray(source, trough_trays) and is_on_its_tray(well, trough_trays)
  require trips.size == moves.size
  require every at in 0..trips.size { makes(trips[at], moves[at]) }
  require every later in 0..moves.size, earlier in 0..=later {
    not (adds_to(moves[earlier], well) and adds_to(moves[later], source))
  }

  claim is_source_unchanged(trips, place_of(source), place_of(well), trough_trays)

  prove every at in 0..trips.size, any_well: Well {
    if is_on_its_tray(any_well, trough_trays)
        and fills(trips[at], place_of(any_well), trough_trays) {
      adds_to(moves[at], any_well)
    }
  }
}
