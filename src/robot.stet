// What a run file makes the robot do, for claims. It's written from legacy/runfile.h, and shares
// nothing with the code that packs a file, so its numbers are spelled out here.
import crc
import ./transfer { Well }

// Where a tip goes down, if it's on a tray.
pub spec data Place { tray: Int, row: Int, column: Int }

pub spec fn place_of(well: Well) -> Place {
  Place { tray: well.tray, row: well.row, column: well.column }
}

// A draw, and the dispense that follows it. The places are under the lowest mounted tip.
pub spec data Trip { tips: u8, has_new_tips: Bool, from: Place, to: Place, microliters: Int }

pub spec data Robot {
  empty_trays: List<u8> = [],
  trips: List<Trip> = [],
  tips: u8 = 0,                // a bit for each one that's mounted
  has_new_tips: Bool = false,  // they've made no trip yet
  source: Place = Place { tray: 0, row: 0, column: 0 },
  held: Int = 0,  // the microliters in each tip, which came from `source`
  has_ended: Bool = false,
}

pub spec fn is_mounted(tips: u8, tip: Int) -> Bool { 0 <= tip < 8 and ((tips >> tip) & 1) == 1 }

pub spec fn lowest_tip(tips: u8) -> Int {
  if is_mounted(tips, 0) { return 0 }
  if is_mounted(tips, 1) { return 1 }
  if is_mounted(tips, 2) { return 2 }
  if is_mounted(tips, 3) { return 3 }
  if is_mounted(tips, 4) { return 4 }
  if is_mounted(tips, 5) { return 5 }
  if is_mounted(tips, 6) { return 6 }
  7
}

// The head is rigid, so a tip whose number is n higher is n rows further down.
pub spec fn under(tips: u8, head: Place, tip: Int) -> Place {
  Place { ..head, row: head.row + tip - lowest_tip(tips) }
}

// The well that a tip is in. A trough is one well whichever row that's in, and goes by the first.
pub spec fn well_under(tips: u8, head: Place, tip: Int, trough_trays: [u8]) -> Place {
  if trough_trays.any(tray => tray == head.tray) {
    Place { ..head, row: 0 }
  } else {
    under(tips, head, tip)
  }
}

pub spec fn is_on_a_tray(tips: u8, head: Place) -> Bool {
  head.tray > 0 and head.column < 12 and every tip in 0..8 {
    if is_mounted(tips, tip) { under(tips, head, tip).row < 8 }
  }
}

spec fn step_size(opcode: u8) -> Int {
  match opcode {
    1 | 2 => 2
    3 => 5
    4 => 3
    else => 1
  }
}

// Returns none if the robot refuses the step.
pub spec fn after_step(robot: Robot, step: [u8]) -> Robot? {
  if robot.has_ended { return none }
  match step {
    [0] if robot.tips == 0 => Robot { ..robot, has_ended: true }
    [1, tray]
        if tray > 0 and robot.tips == 0 and not robot.has_new_tips and robot.trips.size == 0 => {
      Robot { ..robot, empty_trays: robot.empty_trays + [tray] }
    }
    [2, tips] if tips != 0 and robot.tips == 0 => Robot { ..robot, tips, has_new_tips: true }
    [3, tray, well, low, high] if robot.tips != 0 and robot.held == 0 => {
      source = Place { tray, row: well / 16, column: well % 16 }
      held = low + 256 * high
      if held == 0 or not is_on_a_tray(robot.tips, source) { return none }
      Robot { ..robot, source, held }
    }
    [4, tray, well] if robot.held > 0 => {
      to = Place { tray, row: well / 16, column: well % 16 }
      if not is_on_a_tray(robot.tips, to) { return none }
      trip = Trip {
        tips: robot.tips,
        has_new_tips: robot.has_new_tips,
        from: robot.source,
        to,
        microliters: robot.held,
      }

      Robot { ..robot, trips: robot.trips + [trip], has_new_tips: false, held: 0 }
    }
    [5] if robot.tips != 0 and robot.held == 0 => Robot { ..robot, tips: 0 }
    else => none
  }
}

pub spec fn after_steps(robot: Robot, steps: [u8]) -> Robot? {
  decreases steps.size

  if steps.size == 0 { return robot }
  size = step_size(steps[0])
  if size > steps.size { return none }
  after_steps(try after_step(robot, steps[..size]), steps[size..])
}

// The robot after the start of a file, which has to end between two steps.
pub spec fn after_start(start: [u8]) -> Robot? {
  if start.size < 4 or start[..4] != "PRF1".bytes { return none }
  after_steps(Robot {}, start[4..])
}

// The robot after a whole file, or none if it refuses the file.
pub spec fn after_file(file: [u8]) -> Robot? {
  if file.size < 4 { return none }
  end = file.size - 4
  if little_endian(file[end..]) != crc.crc32_of(0, file[..end]) { return none }
  robot = try after_start(file[..end])
  if robot.has_ended { robot } else { none }
}

// The four letters could begin a text, so the first step's opcode counts too.
pub spec fn begins_as_a_run(file: [u8]) -> Bool {
  file.size >= 5 and file[..4] == "PRF1".bytes and file[4] <= 2
}

pub proof fn every_run_begins_so(file: [u8]) {
  claim if after_file(file) is not none { begins_as_a_run(file) }
}

pub spec fn source_of(trip: Trip, tip: Int, trough_trays: [u8]) -> Place {
  well_under(trip.tips, trip.from, tip, trough_trays)
}

pub spec fn target_of(trip: Trip, tip: Int, trough_trays: [u8]) -> Place {
  well_under(trip.tips, trip.to, tip, trough_trays)
}

// The microliters that a tip takes from the one well to the other. Here and below, none stands for
// any well.
pub spec fn carried(trip: Trip, tip: Int, from: Well?, to: Well?, trough_trays: [u8]) -> Int {
  is_counted = is_mounted(trip.tips, tip)
    and (if from is some(well) { source_of(trip, tip, trough_trays) == place_of(well) })
    and (if to is some(well) { target_of(trip, tip, trough_trays) == place_of(well) })
  if is_counted { trip.microliters } else { 0 }
}

// The microliters that one well receives from another.
pub spec fn received(trips: [Trip], from: Well?, to: Well?, trough_trays: [u8]) -> Int {
  trips.sum(trip => range_list(0, 8).sum(tip => carried(trip, tip, from, to, trough_trays)))
}

// In these trips, the well receives from no other source.
pub spec fn is_filled_only_from(
  trips: [Trip],
  source: Place,
  well: Place,
  trough_trays: [u8],
) -> Bool {
  every trip in trips, tip in 0..8 {
    if is_mounted(trip.tips, tip) and target_of(trip, tip, trough_trays) == well {
      source_of(trip, tip, trough_trays) == source
    }
  }
}

pub spec fn fills(trip: Trip, well: Place, trough_trays: [u8]) -> Bool {
  any tip in 0..8 {
    is_mounted(trip.tips, tip) and target_of(trip, tip, trough_trays) == well
  }
}

// In these trips, nothing is added to the source once the well has begun to be filled.
pub spec fn is_source_unchanged(
  trips: [Trip],
  source: Place,
  well: Place,
  trough_trays: [u8],
) -> Bool {
  every later in 0..trips.size, earlier in 0..=later {
    not (fills(trips[earlier], well, trough_trays) and fills(trips[later], source, trough_trays))
  }
}

// The tip goes back to the same source in the later trip, and the well that it dispensed into in
// the earlier one had never held anything but the liquid that's in that source now.
pub spec fn is_fit_to_reuse(
  trips: [Trip],
  empty_trays: [u8],
  trough_trays: [u8],
  tip: Int,
  earlier: Int,
  later: Int,
) -> Bool {
  require 0 <= earlier < later < trips.size

  source = source_of(trips[earlier], tip, trough_trays)
  target = target_of(trips[earlier], tip, trough_trays)
  source_of(trips[later], tip, trough_trays) == source
    and empty_trays.any(tray => tray == target.tray)
    and is_filled_only_from(trips[..earlier + 1], source, target, trough_trays)
    and is_source_unchanged(trips[..earlier + 1], source, target, trough_trays)
}

// No tip takes anything into a source but the liquid that's already in it.
pub spec fn keeps_samples_apart(trips: [Trip], empty_trays: [u8], trough_trays: [u8]) -> Bool {
  every later in 0..trips.size, earlier in 0..later, tip in 0..8 {
    are_tips_kept = every at in earlier + 1..=later { not trips[at].has_new_tips }
    if are_tips_kept and is_mounted(trips[earlier].tips, tip) {
      is_fit_to_reuse(trips, empty_trays, trough_trays, tip, earlier, later)
    }
  }
}

// A writer can follow the robot a step at a time.
pub proof fn one_more_step(start: [u8], step: [u8]) {
  claim if after_start(start) is some(robot) and after_step(robot, step) is some(next) {
    after_start(start + step) == next
  }

  if start.size >= 4 { steps_join(Robot {}, start[4..], step) }
}

proof fn steps_join(robot: Robot, first: [u8], second: [u8]) {
  decreases first.size
  claim if after_steps(robot, first) is some(between) {
    after_steps(robot, first + second) == after_steps(between, second)
  }

  if first.size > 0 and step_size(first[0]) <= first.size {
    size = step_size(first[0])
    if after_step(robot, first[..size]) is some(next) { steps_join(next, first[size..], second) }
  }
}
