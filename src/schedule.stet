// Combines transfers into moves of the eight-tip head, without making any of them out of turn.
part proofs/schedule

import ./last_group { is_group_from }
import ./move_rules {
  additions_wait, are_combined, are_moves_for, draws_wait, end_with_group, holds_up, lines_up_with,
  moved,
}
import ./moves { Move }
import ./transfer { Microliters, Transfer, Tray, Well, delivered, is_in_turn, must_take_turns }

// What a transfer asks of the head, apart from which tip to use. The head is rigid and has one
// plunger, so only transfers with the same route can be made together.
data Route {
  from: Well,  // the trough, or the first well of the column
  to: Well,
  rows_down: Int,
  microliters: Microliters,
}

fn route_of(transfer: Transfer) -> Route {
  (from, to) = (transfer.from, transfer.to)
  Route {
    from: Well { ..from, row: 0 },
    to: Well { ..to, row: 0 },
    rows_down: if from.is_trough or to.is_trough { 0 } else { Int(to.row) - Int(from.row) },
    microliters: transfer.microliters,
  }
}

// The transfer went into the move at `place`, which may be a new one at the end.
spec fn is_added_at(before: [Move], after: [Move], added: Transfer, place: Int) -> Bool {
  0 <= place <= before.size
    and after.size == max(before.size, place + 1)
    and (every at in 0..before.size { at == place or after[at] == before[at] })
    and after[place].transfers
      == if place < before.size { before[place].transfers + [added] } else { [added] }
}

type Schedule {
  moves: List<Move> = [],
  positions: Map<Route, List<Size>> = Map(),  // of each route's moves, in rising order
  added_until: Map<Well, Size> = Map(),  // how many moves it takes to finish a well's additions
  drawn_until: Map<Well, Size> = Map(),  // and its draws

  // Additions to a trough don't wait for each other, so a well that adds to one again could join
  // any move on that route, except those in which its tip is already busy. Trying each of those
  // would take quadratic time. So for each such route and source, this is where the search starts:
  // just past the last move that has that source.
  repeated_until: Map<(Route, Well), Size> = Map(),
}
  claim every route, positions in @positions {
    every at in positions {
      at < @moves.size and every transfer in @moves[at].transfers { route_of(transfer) == route }
    }
  }
  claim every _, positions in @positions {
    every later in 0..positions.size, earlier in 0..later { positions[earlier] < positions[later] }
  }
  claim every at, move in @moves {
    @positions.get(route_of(move.transfers[0])) is some(positions) and positions.has(at)
  }
  claim every well, count in @added_until {
    1 <= count <= @moves.size
      and any transfer in @moves[count - 1].transfers { transfer.to == well }
  }
  claim every well, count in @drawn_until {
    1 <= count <= @moves.size
      and any transfer in @moves[count - 1].transfers { transfer.from == well }
  }
  claim every at, move in @moves {
    every transfer in move.transfers {
      at < until(@added_until, transfer.to) and at < until(@drawn_until, transfer.from)
    }
  }
  claim every _, count in @repeated_until { count <= @moves.size }
  // Starting at `repeated_until` is safe, since the source's tip is free in every move from there
  // on.
  claim every at, move in @moves, transfer in move.transfers {
    if transfer.to.is_trough {
      at < (@repeated_until.get((route_of(transfer), transfer.from)) else 0)
    }
  }
  // And it misses nothing, since the source is already in each earlier move on the route, apart
  // from those that come too soon for it.
  claim every (route, source), count in @repeated_until, at, move in @moves {
    is_ready = until(@added_until, source) <= at and until(@drawn_until, route.to) <= at
    if is_ready and at < count and route_of(move.transfers[0]) == route {
      any transfer in move.transfers { transfer.from == source }
    }
  }
  claim draws_wait(@moves), additions_wait(@moves), are_combined(@moves)

// As a call, this took a tenth of the time for a long list.
inline fn until(counts: Map<Well, Size>, well: Well) -> Size { counts.get(well) else 0 }

// Returns the position of the first move that the transfer can join, if there is one.
fn Schedule.move_to_join(self, transfer: Transfer) -> Size? {
  route = route_of(transfer)
  positions = try @positions.get(route)
  ready = max(until(@added_until, transfer.from), until(@drawn_until, transfer.to))

  // Waiting for a well's additions also leaves the tip free, since a transfer using that tip would
  // be one of them. A trough's additions don't wait, so they skip the moves where the tip is busy.
  free = if transfer.to.is_trough {
    @repeated_until.get((route, transfer.from)) else 0
  } else {
    until(@added_until, transfer.to)
  }

  positions.get(positions.partition_point(at => at < max(ready, free)))
}

fn Schedule.add(edit self, transfer: Transfer) {
  proved require every move in @moves {
    every placed in move.transfers {
      if must_take_turns(placed, transfer) { placed.line <= transfer.line }
    }
  }

  claim every move in @moves {
    every placed in move.transfers {
      placed == transfer or any before in old @moves { before.transfers.has(placed) }
    }
  }

  claim every from: Well?, to: Well?, line: Int {
    moved(@moves, from, to, line)
      == moved(old @moves, from, to, line) + delivered([transfer], from, to, line)
  }

  claim any place in 0..@moves.size {
    is_added_at(old @moves, @moves, transfer, place) and every earlier, move in old @moves {
      if holds_up(move, transfer) { earlier < place }
    }
  }

  at = @move_to_join(transfer) else @moves.size
  spec ready = max(
    until(@added_until, transfer.from),
    max(
      if transfer.to.is_trough { 0 } else { until(@added_until, transfer.to) },
      until(@drawn_until, transfer.to),
    ),
  )
  prove ready <= at
  prove if ready > 0 { holds_up(@moves[ready - 1], transfer) }
  prove every earlier in 0..at {
    if lines_up_with(transfer, @moves[earlier]) { earlier < ready }
  }

  if at < @moves.size {
    @moves[at].add(transfer)
  } else {
    @moves.push(Move(transfer))
    @positions.get_or_insert(route_of(transfer), []).push(at)
  }

  proof stay_combined(old @moves, @moves, transfer, at)
  if transfer.to.is_trough {
    @repeated_until[(route_of(transfer), transfer.from)] = at + 1
  }

  // Draws from one well may pass each other, and so may additions to a trough, so this needn't be
  // the last.
  @added_until[transfer.to] = max(until(@added_until, transfer.to), at + 1)
  @drawn_until[transfer.from] = max(until(@drawn_until, transfer.from), at + 1)
}

// Each transfer joins the first move that it safely can, or else starts a new one at the end.
pub fn combine(transfers: [Transfer]) -> List<Move> {
  proved require is_in_turn(transfers)
  claim are_moves_for(result, transfers)
  claim draws_wait(result), additions_wait(result), are_combined(result)
  claim every move in result {
    every placed in move.transfers { transfers.has(placed) }
  }

  claim every last_trays: List<Tray>, start: Int {
    if is_group_from(transfers, start, last_trays) {
      any first in 0..=result.size { end_with_group(result, first, last_trays) }
    }
  }

  var schedule = Schedule {}
  spec var counts: [Int] = [0]  // how many moves there were before each transfer was added
  for at, transfer in transfers {
    invariant counts.size == at + 1 and counts[at] == schedule.moves.size
    invariant every last_trays: List<Tray>, start: Int {
      if is_group_from(transfers, start, last_trays) {
        keep_groups_apart(
          schedule.moves,
          counts[min(start, at)],
          transfers[min(start, at)..at],
          last_trays,
        )
      }
    }

    spec before = schedule.moves
    schedule.add(transfer)
    spec counts = counts + [schedule.moves.size]
    prove every last_trays: List<Tray>, start: Int {
      if start <= at and is_group_from(transfers, start, last_trays) {
        keep_groups_apart(schedule.moves, counts[start], transfers[start..at + 1], last_trays)
      }
    } by {
      group_stays_last(
        before,
        schedule.moves,
        counts[start],
        transfers[start..at],
        transfer,
        last_trays,
      )
    }
  }

  schedule.moves
}
