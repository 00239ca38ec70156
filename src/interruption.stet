// A plan is interrupted if a move from another tray falls between two moves from last trays.
import ./moves { Move }
import ./worklist { Tray }

spec fn draws_from(move: Move, trays: [Tray]) -> Bool {
  any transfer in move.transfers { trays.has(transfer.from.tray) }
}

pub spec fn is_interrupted(moves: [Move], last_trays: [Tray]) -> Bool {
  any later in 0..moves.size, between in 0..later, earlier in 0..between {
    draws_from(moves[earlier], last_trays)
      and not draws_from(moves[between], last_trays)
      and draws_from(moves[later], last_trays)
  }
}
