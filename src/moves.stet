// Combines transfers into moves of the eight-tip head, without making any of them out of turn.
import ./last_group { is_group_from }
import ./transfer { Microliters, Row, Transfer, Tray, Well, delivered, is_in_turn, must_take_turns }

// What a transfer asks of the head, apart from which tip to use. The head is rigid and has one
// plunger, so only transfers with the same route can be made together.
pub data Route {
  from: Well,  // the trough, or the first well of the column
  to: Well,
  rows_down: Int,
  microliters: Microliters,
}

fn route_of(transfer: Transfer) -> Route {
  (from, to) = (transfer.from, transfer.to)
  Route {
    from: Well { ..from, row: 0 },
    to: Well { ..to, row: 0 },
    rows_down: if from.is_trough or to.is_trough { 0 } else { Int(to.row) - Int(from.row) },
    microliters: transfer.microliters,
  }
}

// One draw and one dispense.
pub type Move {
  pub readonly transfers: List<Transfer>,
  pub readonly top_target: Row,  // the row of the target that's nearest to row A
}
  claim every transfer in @transfers { @top_target <= transfer.to.row }
  claim any transfer in @transfers { @top_target == transfer.to.row }
  claim @transfers.size > 0
  claim every later in 0..@transfers.size {
    every earlier in 0..later { fit_the_head(@transfers[earlier], @transfers[later]) }
  }

// A well is drawn from by the tip over its row. A trough is drawn from by the head's first tip, and
// by others that are spaced as the targets are.
pub fn Move.tip_for(self, transfer: Transfer) -> Int {
  if transfer.from.is_trough { Int(transfer.to.row) - @top_target } else { transfer.from.row }
}

// Each has a tip of its own, which two transfers between the same troughs never do.
spec fn fit_the_head(a: Transfer, b: Transfer) -> Bool {
  line_up(a, b) and if a.from.is_trough { a.to != b.to } else { a.from != b.from }
}

spec fn line_up(a: Transfer, b: Transfer) -> Bool {
  a.microliters == b.microliters
    and a.from.tray == b.from.tray
    and a.from.column == b.from.column
    and a.from.is_trough == b.from.is_trough
    and a.to.tray == b.to.tray
    and a.to.column == b.to.column
    and a.to.is_trough == b.to.is_trough
    and (a.from.is_trough or a.to.is_trough or a.to.row - b.to.row == a.from.row - b.from.row)
}

// The microliters that one well receives from another, for the lines up to `last_line`.
pub spec fn moved(moves: [Move], from: Well?, to: Well?, last_line: Int) -> Int {
  moves.sum(move => delivered(move.transfers, from, to, last_line))
}

// Up to every line, the moves deliver just what the transfers ask for.
pub spec fn are_moves_for(moves: [Move], transfers: [Transfer]) -> Bool {
  every from: Well?, to: Well?, line: Int {
    moved(moves, from, to, line) == delivered(transfers, from, to, line)
  }
}

// No well is drawn from until each addition that was listed earlier is over.
pub spec fn draws_wait(moves: [Move]) -> Bool {
  every a in 0..moves.size, b in 0..moves.size {
    every addition in moves[a].transfers, draw in moves[b].transfers {
      if addition.to == draw.from and addition.line < draw.line { a < b }
    }
  }
}

// No well is added to until each draw and addition that was listed earlier is over, except that a
// trough's additions wait only for draws.
pub spec fn additions_wait(moves: [Move]) -> Bool {
  every a in 0..moves.size, b in 0..moves.size {
    every other in moves[a].transfers, addition in moves[b].transfers {
      is_same_well =
        other.from == addition.to or (other.to == addition.to and not addition.to.is_trough)
      if is_same_well and other.line < addition.line { a < b }
    }
  }
}

// The move has a transfer that's listed no later than this one, and that adds to its source,
// draws from its target, or adds to a target that isn't a trough.
spec fn holds_up(move: Move, transfer: Transfer) -> Bool {
  any other in move.transfers {
    other.line <= transfer.line
      and (other.to == transfer.from
        or (other.to == transfer.to and not transfer.to.is_trough)
        or other.from == transfer.to)
  }
}

// Transfers into a trough line up only if their sources are different.
spec fn repeats(transfer: Transfer, move: Move) -> Bool {
  transfer.to.is_trough and any other in move.transfers { other.from == transfer.from }
}

spec fn lines_up_with(transfer: Transfer, move: Move) -> Bool {
  line_up(move.transfers[0], transfer) and not repeats(transfer, move)
}

// A transfer is only left out of an earlier move that it lines up with if it has to wait for that
// move, or for one between the two.
pub spec fn are_combined(moves: [Move]) -> Bool {
  every later in 0..moves.size, earlier in 0..later {
    every transfer in moves[later].transfers {
      if lines_up_with(transfer, moves[earlier]) {
        any at in earlier..later { holds_up(moves[at], transfer) }
      }
    }
  }
}

// No move before `first` draws from a last tray. In each of the others, a transfer from any other
// tray is only there because it has to wait for one of those others.
pub spec fn end_with_group(moves: [Move], first: Int, last_trays: [Tray]) -> Bool {
  0 <= first <= moves.size and every at, move in moves, transfer in move.transfers {
    if at < first {
      not last_trays.has(transfer.from.tray)
    } else {
      last_trays.has(transfer.from.tray)
        or any earlier in first..at { holds_up(moves[earlier], transfer) }
    }
  }
}

// The transfer went into the move at `place`, which may be a new one at the end.
spec fn is_added_at(before: [Move], after: [Move], added: Transfer, place: Int) -> Bool {
  0 <= place <= before.size
    and after.size == max(before.size, place + 1)
    and (every at in 0..before.size { at == place or after[at] == before[at] })
    and after[place].transfers
      == if place < before.size { before[place].transfers + [added] } else { [added] }
}

type Schedule {
  moves: List<Move> = [],
  positions: Map<Route, List<Size>> = Map(),  // of each route's moves, in rising order
  added_until: Map<Well, Size> = Map(),  // how many moves it takes to finish a well's additions
  drawn_until: Map<Well, Size> = Map(),  // and its draws

  // For a route into a trough, how many moves it takes to finish one source's additions along it.
  repeated_until: Map<(Route, Well), Size> = Map(),
}
  claim every route, positions in @positions {
    every at in positions {
      at < @moves.size and every transfer in @moves[at].transfers { route_of(transfer) == route }
    }
  }
  claim every _, positions in @positions {
    every later in 0..positions.size, earlier in 0..later { positions[earlier] < positions[later] }
  }
  claim every at, move in @moves {
    @positions.get(route_of(move.transfers[0])) is some(positions) and positions.has(at)
  }
  claim every well, count in @added_until {
    1 <= count <= @moves.size
      and any transfer in @moves[count - 1].transfers { transfer.to == well }
  }
  claim every well, count in @drawn_until {
    1 <= count <= @moves.size
      and any transfer in @moves[count - 1].transfers { transfer.from == well }
  }
  claim every at, move in @moves {
    every transfer in move.transfers {
      at < until(@added_until, transfer.to) and at < until(@drawn_until, transfer.from)
    }
  }
  // A source is in none of that route's moves from its count on, and is already in each earlier one
  // that it's ready for. So its next part starts looking at that count.
  claim every _, count in @repeated_until { count <= @moves.size }
  claim every at, move in @moves, transfer in move.transfers {
    if transfer.to.is_trough {
      at < (@repeated_until.get((route_of(transfer), transfer.from)) else 0)
    }
  }
  claim every (route, source), count in @repeated_until, at, move in @moves {
    is_ready = until(@added_until, source) <= at and until(@drawn_until, route.to) <= at
    if is_ready and at < count and route_of(move.transfers[0]) == route {
      any transfer in move.transfers { transfer.from == source }
    }
  }
  claim draws_wait(@moves), additions_wait(@moves), are_combined(@moves)

// As a call, this took a tenth of the time for a long list.
inline fn until(counts: Map<Well, Size>, well: Well) -> Size { counts.get(well) else 0 }

// Returns the position of the first move that the transfer can join, if there is one.
fn Schedule.move_to_join(self, transfer: Transfer) -> Size? {
  route = route_of(transfer)
  positions = try @positions.get(route)
  ready = max(until(@added_until, transfer.from), until(@drawn_until, transfer.to))

  // Waiting for a well's additions also leaves the tip free, since a transfer using that tip would
  // be one of them. A trough's additions don't wait, so they skip the moves where the tip is busy.
  free = if transfer.to.is_trough {
    @repeated_until.get((route, transfer.from)) else 0
  } else {
    until(@added_until, transfer.to)
  }

  positions.get(positions.partition_point(at => at < max(ready, free)))
}

fn Schedule.add(edit self, transfer: Transfer) {
  proved require every move in @moves {
    every placed in move.transfers {
      if must_take_turns(placed, transfer) { placed.line <= transfer.line }
    }
  }

  claim every move in @moves {
    every placed in move.transfers {
      placed == transfer or any before in old @moves { before.transfers.has(placed) }
    }
  }

  claim every from: Well?, to: Well?, line: Int {
    moved(@moves, from, to, line)
      == moved(old @moves, from, to, line) + delivered([transfer], from, to, line)
  }

  claim any place in 0..@moves.size {
    is_added_at(old @moves, @moves, transfer, place) and every earlier, move in old @moves {
      if holds_up(move, transfer) { earlier < place }
    }
  }

  at = @move_to_join(transfer) else @moves.size
  spec ready = max(
    until(@added_until, transfer.from),
    max(
      if transfer.to.is_trough { 0 } else { until(@added_until, transfer.to) },
      until(@drawn_until, transfer.to),
    ),
  )
  prove ready <= at
  prove if ready > 0 { holds_up(@moves[ready - 1], transfer) }
  prove every earlier in 0..at {
    if lines_up_with(transfer, @moves[earlier]) { earlier < ready }
  }

  if at < @moves.size {
    edit move = @moves[at]
    move.transfers.push(transfer)
    move.top_target = min(move.top_target, transfer.to.row)
  } else {
    @moves.push(Move { transfers: [transfer], top_target: transfer.to.row })
    @positions.get_or_insert(route_of(transfer), []).push(at)
  }

  proof stay_combined(old @moves, @moves, transfer, at)
  if transfer.to.is_trough {
    @repeated_until[(route_of(transfer), transfer.from)] = at + 1
  }

  // Draws from one well may pass each other, and so may additions to a trough, so this needn't be
  // the last.
  @added_until[transfer.to] = max(until(@added_until, transfer.to), at + 1)
  @drawn_until[transfer.from] = max(until(@drawn_until, transfer.from), at + 1)
}

// Each transfer joins the first move that it safely can, or else starts a new one at the end.
pub fn combine(transfers: [Transfer]) -> List<Move> {
  proved require is_in_turn(transfers)
  claim draws_wait(result), additions_wait(result), are_combined(result)
  claim every move in result {
    every placed in move.transfers { transfers.has(placed) }
  }

  claim every from: Well?, to: Well?, line: Int {
    moved(result, from, to, line) == delivered(transfers, from, to, line)
  }

  claim every last_trays: List<Tray>, start: Int {
    if is_group_from(transfers, start, last_trays) {
      any first in 0..=result.size { end_with_group(result, first, last_trays) }
    }
  }

  var schedule = Schedule {}
  spec var counts: [Int] = [0]  // how many moves there were before each transfer was added
  for at, transfer in transfers {
    invariant counts.size == at + 1 and counts[at] == schedule.moves.size
    invariant every last_trays: List<Tray>, start: Int {
      if is_group_from(transfers, start, last_trays) {
        keep_groups_apart(
          schedule.moves,
          counts[min(start, at)],
          transfers[min(start, at)..at],
          last_trays,
        )
      }
    }

    spec before = schedule.moves
    schedule.add(transfer)
    spec counts = counts + [schedule.moves.size]
    prove every last_trays: List<Tray>, start: Int {
      if start <= at and is_group_from(transfers, start, last_trays) {
        keep_groups_apart(schedule.moves, counts[start], transfers[start..at + 1], last_trays)
      }
    } by {
      group_stays_last(
        before,
        schedule.moves,
        counts[start],
        transfers[start..at],
        transfer,
        last_trays,
      )
    }
  }

  schedule.moves
}

// Adding a transfer at the first place that it can go leaves the moves combined.
proof fn stay_combined(before: [Move], after: [Move], added: Transfer, place: Int) {
  require are_combined(before)
  require is_added_at(before, after, added, place)
  require every earlier in 0..place {
    if lines_up_with(added, before[earlier]) {
      any at in earlier..place { holds_up(before[at], added) }
    }
  }

  claim are_combined(after)
}

// The moves from `first` on have all of the last group so far.
spec fn keep_groups_apart(
  moves: [Move],
  first: Int,
  group: [Transfer],
  last_trays: [Tray],
) -> Bool {
  end_with_group(moves, first, last_trays) and every held in group {
    any at in first..moves.size { moves[at].transfers.has(held) }
  }
}

// A transfer of the last group can't join a move before `first`. It either draws from a tray that
// none of those do, or has to wait for a later one.
proof fn group_stays_last(
  before: [Move],
  after: [Move],
  first: Int,
  group: [Transfer],
  added: Transfer,
  last_trays: [Tray],
) {
  require keep_groups_apart(before, first, group, last_trays)
  require last_trays.has(added.from.tray)
    or any held in group { must_take_turns(held, added) and held.line <= added.line }
  require any place in 0..after.size {
    is_added_at(before, after, added, place) and every earlier, move in before {
      if holds_up(move, added) { earlier < place }
    }
  }

  claim keep_groups_apart(after, first, group + [added], last_trays)
}
