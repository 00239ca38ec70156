// Packs a plan into a run file. legacy/runfile.h describes the format.
import crc
import ./moves { Move }
import ./plan { Plan }
import ./robot {
  Place, Robot, Trip, after_file, after_start, begins_as_a_run, is_mounted, is_on_a_tray,
  lowest_tip, one_more_step, place_of, under,
}
import ./transfer { Tray, Well }

const magic = "PRF1"                   // Every run file begins with this.
pub const start_size = magic.size + 1  // has_valid_start looks at this many bytes.

table Step   | opcode: u8 {
  end        | 0
  empty_tray | 1
  take_tips  | 2
  draw       | 3
  dispense   | 4
  drop_tips  | 5
}

// A text could begin with the magic too, so it has to be followed by a step that can come first.
pub fn has_valid_start(bytes: [u8]) -> Bool {
  claim result == begins_as_a_run(bytes)

  some([opcode, ..]) = bytes.strip_prefix(magic) else return false
  [Step.end, :empty_tray, :take_tips].any(step => step.opcode == opcode)
}

// No tip is mounted without a transfer to make.
spec fn are_tips_for(tips: u8, move: Move) -> Bool {
  every tip in 0..8 {
    is_mounted(tips, tip) == any transfer in move.transfers { move.tip_for(transfer) == tip }
  }
}

// At a trough the lowest mounted tip is in row A, and so all of them are in it.
spec fn enters(tips: u8, head: Place, tip: Int, well: Well) -> Bool {
  place_of(well) == if well.is_trough { head } else { under(tips, head, tip) }
}

// The trip makes each of the move's transfers and nothing else. It draws from a well with the tip
// of that row, and from a trough with tips that include the first.
pub spec fn makes(trip: Trip, move: Move) -> Bool {
  are_tips_for(trip.tips, move) and every transfer in move.transfers {
    tip = move.tip_for(transfer)
    enters(trip.tips, trip.from, tip, transfer.from)
      and enters(trip.tips, trip.to, tip, transfer.to)
      and trip.microliters == transfer.microliters
      and if transfer.from.is_trough { is_mounted(trip.tips, 0) } else { tip == transfer.from.row }
  }
}

// The robot has made the plan's first moves, and has changed tips just where the plan does.
pub spec fn has_followed(robot: Robot, plan: Plan, move_count: Int) -> Bool {
  robot.empty_trays == plan.empty_trays
    and robot.trips.size == move_count
    and move_count <= plan.moves.size
    and every at, trip in robot.trips {
      makes(trip, plan.moves[at]) and trip.has_new_tips == plan.tip_changes[at]
    }
}

fn tip_mask(move: Move) -> u8 {
  claim are_tips_for(result, move)

  var mask: u8 = 0
  for transfer in move.transfers { mask |= 1 << move.tip_for(transfer) }
  mask
}

fn step_at(step: Step, well: Well) -> [u8; 3] {
  claim result[0] == step.opcode and result[1] == well.tray
  claim result[2] / 16 == well.row and result[2] % 16 == well.column

  [step.opcode, well.tray, (well.row << 4) | well.column]
}

// Each of these helpers adds some steps, and claims what they do to a robot that's ready for them.
fn put_start(edit file: List<u8>, empty_trays: [Tray]) {
  proved require file == "PRF1".bytes
  claim after_start(file) == Robot { empty_trays }

  for at, tray in empty_trays {
    invariant after_start(file) == Robot { empty_trays: empty_trays[..at] }

    proof one_more_step(file, [1, tray])
    file.extend([Step.empty_tray.opcode, tray])
  }
}

fn put_take(edit file: List<u8>, move: Move) {
  claim if after_start(old file) is some(before) and before.tips == 0 and not before.has_ended {
    after_start(file) is some(now)
      and are_tips_for(now.tips, move)
      and now == Robot { ..before, tips: now.tips, has_new_tips: true }
  }

  tips = tip_mask(move)
  prove is_mounted(tips, move.tip_for(move.transfers[0]))
  proof one_more_step(file, [2, tips])
  file.extend([Step.take_tips.opcode, tips])
}

fn put_drop(edit file: List<u8>) {
  claim if after_start(old file) is some(before)
      and before.tips != 0
      and before.held == 0
      and not before.has_ended {
    after_start(file) == Robot { ..before, tips: 0 }
  }

  proof one_more_step(file, [5])
  file.push(Step.drop_tips.opcode)
}

fn put_trip(edit file: List<u8>, move: Move) {
  claim if after_start(old file) is some(before)
      and are_tips_for(before.tips, move)
      and before.held == 0
      and not before.has_ended {
    after_start(file) is some(now)
      and now.trips.last() is some(trip)
      and makes(trip, move)
      and trip.has_new_tips == before.has_new_tips
      and now
        == Robot { ..before, trips: before.trips + [trip], has_new_tips: false, source: now.source }
      and now.tips != 0
  }

  first = move.transfers.min_by(transfer => move.tip_for(transfer)) else panic("a move isn't empty")
  prove every transfer in move.transfers {
    move.tip_for(first) <= move.tip_for(transfer)
      and transfer.from.is_trough == first.from.is_trough
      and transfer.to.is_trough == first.to.is_trough
      and transfer.from.tray == first.from.tray
      and transfer.from.column == first.from.column
      and transfer.to.tray == first.to.tray
      and transfer.to.column == first.to.column
      and (transfer.to.is_trough
        or transfer.to.row - first.to.row == move.tip_for(transfer) - move.tip_for(first))
      and transfer.microliters == first.microliters
  }

  prove if after_start(file) is some(before) and are_tips_for(before.tips, move) {
    before.tips != 0
      and lowest_tip(before.tips) == move.tip_for(first)
      and is_on_a_tray(before.tips, place_of(first.from))
      and is_on_a_tray(before.tips, place_of(first.to))
  }

  file.extend(step_at(:draw, first.from))
  file.put_le16(u16(first.microliters))
  spec draw =
    step_at(:draw, first.from)[..] + [u8.wrap(first.microliters), u8.wrap(first.microliters >> 8)]
  proof one_more_step(old file, draw)
  proof one_more_step(file, step_at(:dispense, first.to))
  file.extend(step_at(:dispense, first.to))
}

fn put_end(edit file: List<u8>) {
  claim if after_start(old file) is some(before) and before.tips == 0 and not before.has_ended {
    after_file(file) == Robot { ..before, has_ended: true }
  }

  proof one_more_step(file, [0])
  file.push(Step.end.opcode)
  file.put_le32(crc.crc32(0, file))
}

pub fn encode(plan: Plan) -> List<u8> {
  // The robot accepts the file, and does just what the plan says.
  claim after_file(result) is some(robot) and has_followed(robot, plan, plan.moves.size)

  var file = copy magic.bytes
  put_start(edit file, plan.empty_trays)
  for at, move in plan.moves {
    invariant after_start(file) is some(robot)
      and has_followed(robot, plan, at)
      and robot.held == 0
      and not robot.has_new_tips
      and not robot.has_ended
      and if at == 0 {
        robot.tips == 0
      } else {
        robot.tips != 0 and are_tips_for(robot.tips, plan.moves[at - 1])
      }

    if plan.tip_changes[at] {
      if at > 0 { put_drop(edit file) }
      put_take(edit file, move)
    }

    put_trip(edit file, move)
  }

  if not plan.moves.is_empty() { put_drop(edit file) }
  put_end(edit file)
  file
}
