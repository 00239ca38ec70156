// The older C code in legacy/. legacy.c answers the port by calling it.
import ./transfer { Transfer, Tray, Well }

// What a well received from one source in one go, however many trips that took. The two running
// totals place it in the history of both wells, so a draw or an addition that's made out of turn
// changes them.
pub data Portion {
  to: Well,
  from: Well,
  microliters: Int,
  source_had_received: Int,  // all that was added to `from` before this was drawn
  target_had_given: Int,     // all that was drawn from `to` before this was added
}

pub data Tally {
  empty_trays: List<Tray>,  // as the file declares them, which `carryovers` takes on trust
  portions: List<Portion>,  // by the well that received them, and then in order of arrival
  moves: Int,
  tips: Int,
  largest_draw: Int,
  carryovers: Int,  // how many times a tip drew after touching any liquid but the one it drew
}

pub data BadFile { offset: Size, problem: Text }

pub port Legacy {
  // Writes each transfer as one move, with one new tip, however large its volume is.
  write(empty_trays: [Tray], transfers: [Transfer]) readonly -> List<u8>

  // Follows a run file as the robot would. The file doesn't say which trays hold troughs.
  read(file: [u8], trough_trays: [Tray]) readonly -> Tally fails BadFile
}
