// Packs a plan into a run file. legacy/runfile.h describes the format.
import crc
import ./moves { Move }
import ./plan { Plan }
import ./worklist { Well }

table Step   | opcode: u8 {
  end        | 0
  empty_tray | 1
  take_tips  | 2
  draw       | 3
  dispense   | 4
  drop_tips  | 5
}

// A tip's number is the row that it draws from, which tips.stet relies on.
fn tip_mask(move: Move) -> u8 {
  var mask: u8 = 0
  for transfer in move.transfers { mask |= 1 << transfer.from.row }
  mask
}

fn step_at(step: Step, well: Well) -> [u8; 3] {
  [step.opcode, well.tray, (well.row << 4) | well.column]
}

pub fn encode(plan: Plan) -> List<u8> {
  var file = copy "PRF1".bytes
  for tray in plan.empty_trays { file.extend([Step.empty_tray.opcode, tray]) }

  for at, move in plan.moves {
    if plan.tip_changes[at] {
      if at > 0 { file.push(Step.drop_tips.opcode) }
      file.extend([Step.take_tips.opcode, tip_mask(move)])
    }

    first = move.transfers.min_by(transfer => transfer.from.row) else panic("a move isn't empty")
    file.extend(step_at(:draw, first.from))
    file.put_le16(u16(first.microliters))
    file.extend(step_at(:dispense, first.to))
  }

  if not plan.moves.is_empty() { file.push(Step.drop_tips.opcode) }
  file.push(Step.end.opcode)
  file.put_le32(crc.crc32(0, file))
  file
}
