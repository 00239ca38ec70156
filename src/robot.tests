// The robot in the claims and the old reader were each written from legacy/runfile.h. These tests
// check that they agree, on good files and on bad ones.
import random
import ./helpers { file_of }
import ./legacy { Legacy, Tally }
import ./transfer { Tray }

fn random_trough_trays(edit rng: random.Rng) -> List<Tray> {
  trays: List<Tray> = [1, 2]
  trays.filter(_ => rng.below(3) == 0)
}

fn tally_of(file: [u8], trough_trays: [Tray]) -> Tally? {
  Legacy.read(file, trough_trays) catch _ { none }
}

// A tray and a well. There are so few that tips often go back to one.
fn random_place(edit rng: random.Rng) -> List<u8> {
  [u8(1 + rng.below(2)), [u8(0x00), 0x00, 0x00, 0x10, 0x1b][rng.below(5)]]
}

// Makes steps that the robot can follow, with no care for what the tips touch.
fn random_steps(edit rng: random.Rng) -> List<u8> {
  var steps = [u8(1), 2].filter(_ => rng.below(4) > 0).flat_map(tray => [u8(1), tray])
  for _ in 0..rng.below(4) {
    steps.extend([2, [u8(1), 0x80, 0b11, 0b1010, 0xfe][rng.below(5)]])
    var source = random_place(edit rng)
    for _ in 0..rng.below(4) {
      if rng.below(6) == 0 { source = random_place(edit rng) }
      volume = [u8(1 + rng.below(255)), u8(rng.below(2))]
      steps.extend(concat([[3], source, volume, [4], random_place(edit rng)]))
    }

    steps.push(5)
  }

  steps
}

spec fn is_tally_of(tally: Tally, robot: Robot, trough_trays: [u8]) -> Bool {
  (every tray in 0..256 {
    tally.empty_trays.any(each => each == tray) == robot.empty_trays.any(each => each == tray)
  })
    and tally.moves == robot.trips.size
    and tally.largest_draw == (robot.trips.map(trip => trip.microliters).max() else 0)
    and (tally.carryovers == 0) == keeps_samples_apart(robot.trips, robot.empty_trays, trough_trays)
    and tally.portions.sum(portion => portion.microliters) == robot.trips.sum(
      trip => trip.microliters * range_list(0, 8).count(tip => is_mounted(trip.tips, tip))
    )
    and every portion in tally.portions {
      (from, to) = (portion.from, portion.to)
      tally.portions.sum(other => if other.from == from and other.to == to {
        other.microliters
      } else {
        0
      }) == received(robot.trips, from, to, trough_trays)
    }
}

spec fn agrees_with_robot(found: Tally?, file: [u8], trough_trays: [u8]) -> Bool {
  match (found, after_file(file)) {
    (some(tally), some(robot)) => is_tally_of(tally, robot, trough_trays)
    (none, none) => true
    else => false
  }
}

test "the reader and the robot agree on what a file does" (seed: u64) {
  var rng = random.new(seed)
  file = file_of(random_steps(edit rng))
  trough_trays = random_trough_trays(edit rng)
  found = tally_of(file, trough_trays)
  expect found is not none
  claim agrees_with_robot(found, file, trough_trays)
}

test "they agree on a file with a wrong, missing or extra byte in its steps" (seed: u64) {
  var rng = random.new(seed)
  var steps = random_steps(edit rng)
  at = rng.below(steps.size + 1)
  if at < steps.size and rng.below(4) > 0 { _ = steps.remove(at) }
  if rng.below(4) > 0 {
    steps.insert(at, [u8(rng.below(7)), u8(rng.below(256))][rng.below(2)])
  }

  file = file_of(steps)
  trough_trays = random_trough_trays(edit rng)
  found = tally_of(file, trough_trays)
  claim agrees_with_robot(found, file, trough_trays)
}
