// A slow model of the two orders, and of the moves and tips for each, from the words of README.md
// and NOTES.md. plan.tests sets the planner beside it, so it mustn't use the planner's rules.
import ./transfer { Transfer, Tray, Well }
import ./volumes

fn waits_for(transfer: Transfer, earlier: Transfer) -> Bool {
  earlier.to == transfer.from
    or earlier.from == transfer.to
    or (earlier.to == transfer.to and not transfer.to.is_trough)
}

pub fn slowly_by_round(listed: [Transfer]) -> List<Transfer> {
  var numbered = List<(Int, Transfer)>()
  for transfer in listed {
    waited_for = numbered.filter(((_, earlier)) => waits_for(transfer, earlier))
    round = 1 + (waited_for.map(pair => pair.0).max() else 0)
    numbered.push((round, transfer))
  }

  numbered.sort_by(((round, it)) => (round, it.from.tray, it.from.column, it.from.row, it.line))
  numbered.map(pair => pair.1)
}

// The group is worked out from the list as written, and then moved to the end of the order given.
pub fn slowly_put_last(
  order: [Transfer],
  listed: [Transfer],
  last_trays: [Tray],
) -> List<Transfer> {
  var group = List<Transfer>()
  for it in listed {
    if last_trays.has(it.from.tray) or group.any(earlier => waits_for(it, earlier)) {
      group.push(it)
    }
  }

  order.filter(it => not group.has(it)) + order.filter(it => group.has(it))
}

fn are_in_one_column(a: Well, b: Well) -> Bool {
  a.tray == b.tray and a.column == b.column and a.row != b.row
}

fn can_share_a_move(a: Transfer, b: Transfer) -> Bool {
  a.microliters == b.microliters and match (a.from.is_trough, a.to.is_trough) {
    (true, true) => false
    (true, false) => a.from == b.from and are_in_one_column(a.to, b.to)
    (false, true) => a.to == b.to and are_in_one_column(a.from, b.from)
    (false, false) => are_in_one_column(a.from, b.from)
      and are_in_one_column(a.to, b.to)
      and Int(a.to.row) - a.from.row == Int(b.to.row) - b.from.row
  }
}

pub fn slowly_combined(transfers: [Transfer]) -> List<List<Transfer>> {
  var moves = List<List<Transfer>>()
  for part in volumes.split(transfers) {
    ready = 1 + (moves.find_last_where(move => move.any(other => waits_for(part, other))) else -1)
    match moves[ready..].find_where(move => move.all(other => can_share_a_move(part, other))) {
      some(at) => moves[ready + at].push(part)
      none => moves.push([part])
    }
  }

  moves
}

// The number of each mounted tip, and the well that it draws from.
fn tips_of(move: [Transfer]) -> Set<(Int, Well)> {
  top = move.map(it => Int(it.to.row)).min() else panic("a move isn't empty")
  Set.of(
    move.map(it => (if it.from.is_trough { it.to.row - top } else { Int(it.from.row) }, it.from))
  )
}

fn holds_only_its_source(transfer: Transfer, done: [List<Transfer>], empty_trays: [Tray]) -> Bool {
  first = done.find_where(move => move.any(it => it.to == transfer.to)) else panic("it was filled")
  empty_trays.has(transfer.to.tray)
    and done.all(move => move.all(it => it.to != transfer.to or it.from == transfer.from))
    and done[first..].all(move => move.all(it => it.to != transfer.from))
}

pub fn slow_tip_changes(moves: [List<Transfer>], empty_trays: [Tray]) -> List<Bool> {
  List.filled_by(moves.size, at => {
    at == 0
      or tips_of(moves[at - 1]) != tips_of(moves[at])
      or not moves[at - 1].all(it => holds_only_its_source(it, moves[..at], empty_trays))
  })
}

pub fn is_slowly_interrupted(order: [Transfer], last_trays: [Tray]) -> Bool {
  are_last = slowly_combined(order).map(move => last_trays.has(move[0].from.tray))
  List
    .filled_by(are_last.size, at => {
      not are_last[at] and are_last[..at].has(true) and are_last[at..].has(true)
    })
    .has(true)
}
