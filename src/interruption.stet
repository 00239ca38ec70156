// A plan is interrupted if a move from another tray falls between two moves from last trays.
import ./moves { Move }
import ./transfer { Tray }

pub spec fn draws_from(move: Move, trays: [Tray]) -> Bool {
  any transfer in move.transfers { trays.has(transfer.from.tray) }
}

pub spec fn is_interrupted(moves: [Move], last_trays: [Tray]) -> Bool {
  any later in 0..moves.size, between in 0..later, earlier in 0..between {
    draws_from(moves[earlier], last_trays)
      and not draws_from(moves[between], last_trays)
      and draws_from(moves[later], last_trays)
  }
}

// The first and the final move from a last tray, counted from 1, and how many of the moves between
// them are from other trays.
pub data Interruption { first_move: Int, final_move: Int, other_moves: Int }

pub spec fn describes(found: Interruption, moves: [Move], last_trays: [Tray]) -> Bool {
  (first, final) = (found.first_move - 1, found.final_move - 1)
  0 <= first <= final < moves.size
    and draws_from(moves[first], last_trays)
    and draws_from(moves[final], last_trays)
    and (every at, move in moves {
      if draws_from(move, last_trays) { first <= at <= final }
    })
    and found.other_moves == moves[first..final].count(move => not draws_from(move, last_trays))
}

pub fn find_interruption(moves: [Move], last_trays: [Tray]) -> Interruption? {
  claim (result is not none) == is_interrupted(moves, last_trays)
  claim if result is some(found) { describes(found, moves, last_trays) }

  are_last = moves.map(move => last_trays.has(move.transfers[0].from.tray))
  first = try are_last.find_where(is_last => is_last)
  final = try are_last.find_last_where(is_last => is_last)
  other_moves = are_last[first..final].count(is_last => not is_last)
  if other_moves == 0 { return none }
  Interruption { first_move: first + 1, final_move: final + 1, other_moves }
}
