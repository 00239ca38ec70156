// The rules about what wells receive, what tips touch and what the report says, from a worklist all
// the way to the bytes. They're said of the robot's own tips, so they don't depend on how a plan
// numbers them.
part proofs/rules

import ./interruption { Interruption, draws_from }
import ./loading { amounts_suit_the_moves, amounts_to_pour, are_amounts_for, left_after }
import ./move_rules { additions_wait, are_moves_for, draws_wait, moved }
import ./moves { Move }
import ./plan { Plan }
import ./robot {
  Robot, Trip, after_file, carried, fills, is_source_unchanged, is_filled_only_from,
  is_fit_to_reuse, is_mounted, keeps_samples_apart, place_of, received,
}
import ./run_file { encode, has_followed, makes }
import ./tips { adds_to, draws_with }
import ./transfer { Tray, Well, delivered, is_on_its_tray, suits_its_trays }
import ./worklist { Worklist }

// The robot accepts the file, no tip carries anything over or holds too much, and each well
// receives what was asked for.
pub proof fn run_file_keeps_the_rules(worklist: Worklist) {
  claim if Plan(worklist) returns plan and encode(plan) returns file {
    after_file(file) is some(robot)
      and keeps_samples_apart(robot.trips, worklist.trays.empty, worklist.trays.troughs)
      and (every trip in robot.trips { trip.microliters <= 200 })
      and delivers_what_was_asked(robot.trips, worklist)
  }

  if Plan(worklist) returns plan and encode(plan) returns file and after_file(file) is some(robot) {
    moves_suit_their_trays(plan.moves, worklist)
    samples_stay_apart(robot, plan, worklist.trays.troughs)
    worklist_is_delivered(robot.trips, plan.moves, worklist)
  }
}

spec fn delivers_what_was_asked(trips: [Trip], worklist: Worklist) -> Bool {
  every from: Well, to: Well {
    if is_on_its_tray(from, worklist.trays.troughs) and is_on_its_tray(to, worklist.trays.troughs) {
      received(trips, from, to, worklist.trays.troughs)
        == delivered(worklist.transfers, from, to, Int.max_value())
    }
  }
}

// With the amounts poured, no draw finds too little in a trough, and no smaller amount would do.
pub proof fn troughs_get_just_enough(worklist: Worklist) {
  claim if Plan(worklist) returns plan
      and encode(plan) returns file
      and amounts_to_pour(worklist.transfers) returns amounts {
    after_file(file) is some(robot) and every trough: Well {
      if trough.is_trough and is_on_its_tray(trough, worklist.trays.troughs) {
        is_just_enough(amounts.get(trough) else 0, robot.trips, trough, worklist.trays.troughs)
      }
    }
  }

  if Plan(worklist) returns plan
      and encode(plan) returns file
      and amounts_to_pour(worklist.transfers) returns amounts
      and after_file(file) is some(robot) {
    moves_suit_their_trays(plan.moves, worklist)
    amounts_suit_the_trips(amounts, robot.trips, plan.moves, worklist)
  }
}

// What's in a trough that began with this amount, just after all the tips of a trip have drawn.
spec fn level(amount: Int, trips: [Trip], at: Int, trough: Well, trough_trays: [Tray]) -> Int {
  require 0 <= at < trips.size

  amount
    + received(trips[..at], none, trough, trough_trays)
    - received(trips[..at + 1], trough, none, trough_trays)
}

// No trip takes the trough below nothing, and if it needs any, some trip leaves it with nothing.
spec fn is_just_enough(amount: Int, trips: [Trip], trough: Well, trough_trays: [Tray]) -> Bool {
  (every at in 0..trips.size { level(amount, trips, at, trough, trough_trays) >= 0 })
    and (amount == 0
      or any at in 0..trips.size { level(amount, trips, at, trough, trough_trays) == 0 })
}

// There's a warning just if the run file is interrupted, and its numbers are true of that file.
pub proof fn warning_is_true(worklist: Worklist) {
  claim if Plan(worklist) returns plan and encode(plan) returns file {
    after_file(file) is some(robot)
      and is_right_warning(plan.interruption, robot.trips, worklist.trays.last)
  }

  if Plan(worklist) returns plan and encode(plan) returns file and after_file(file) is some(robot) {
    sources_agree(robot.trips, plan.moves, worklist.trays.last)
  }
}

spec fn is_from(trip: Trip, trays: [Tray]) -> Bool { trays.any(tray => tray == trip.from.tray) }

spec fn is_right_warning(warning: Interruption?, trips: [Trip], last_trays: [Tray]) -> Bool {
  match warning {
    none => every later in 0..trips.size, between in 0..later, earlier in 0..between {
      if is_from(trips[earlier], last_trays) and is_from(trips[later], last_trays) {
        is_from(trips[between], last_trays)
      }
    }
    some(found) => {
      (first, final) = (found.first_move - 1, found.final_move - 1)
      0 <= first <= final < trips.size
        and is_from(trips[first], last_trays)
        and is_from(trips[final], last_trays)
        and (every at, trip in trips {
          if is_from(trip, last_trays) { first <= at <= final }
        })
        and found.other_moves == trips[first..final].count(trip => not is_from(trip, last_trays))
        and found.other_moves > 0
    }
  }
}
