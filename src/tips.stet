// Decides when the tips have to change. A tip touches its source, and also whatever is in the well
// that it dispenses into.
import ./moves { Move }
import ./transfer { Transfer, Tray, Well }

pub spec fn adds_to(move: Move, well: Well) -> Bool {
  any transfer in move.transfers { transfer.to == well }
}

// After these moves, the transfer's target has never held anything but the liquid that's in its
// source now. It has had no other source, and this one hasn't changed since it began to fill it.
spec fn is_unmixed(transfer: Transfer, done: [Move], empty_trays: [Tray]) -> Bool {
  empty_trays.has(transfer.to.tray)
    and (every move in done {
      every other in move.transfers {
        if other.to == transfer.to { other.from == transfer.from }
      }
    })
    and every later in 0..done.size, earlier in 0..=later {
      not (adds_to(done[earlier], transfer.to) and adds_to(done[later], transfer.from))
    }
}

// Before a tip enters a source, it has touched only that well, and the same liquid in other wells.
pub spec fn has_no_carryover(moves: [Move], changes: [Bool], empty_trays: [Tray]) -> Bool {
  changes.size == moves.size and every later in 0..moves.size {
    every earlier in 0..later {
      if every at in earlier + 1..=later { not changes[at] } {
        every first in moves[earlier].transfers, second in moves[later].transfers {
          is_same_tip = moves[earlier].tip_for(first) == moves[later].tip_for(second)
          if is_same_tip {
            first.from == second.from and is_unmixed(first, moves[..earlier + 1], empty_trays)
          }
        }
      }
    }
  }
}

pub spec fn draws_with(move: Move, tip: Int, well: Well) -> Bool {
  any transfer in move.transfers { transfer.from == well and move.tip_for(transfer) == tip }
}

// Each tip of the first move draws from the same well in the second.
fn has_its_sources_in(first: Move, second: Move) -> Bool {
  first.transfers.all(a => {
    second.transfers.any(b => a.from == b.from and first.tip_for(a) == second.tip_for(b))
  })
}

// All mounted tips go down together, so a move can't leave one of them idle.
fn have_same_sources(a: Move, b: Move) -> Bool {
  // may_keep_tips calls this too, so only this claim would notice a slip here.
  claim result
    == every tip in 0..8, well: Well { draws_with(a, tip, well) == draws_with(b, tip, well) }

  has_its_sources_in(a, b) and has_its_sources_in(b, a)
}

// The tips go back to the same sources, having touched nothing else in the move before.
pub spec fn may_keep_tips(moves: [Move], at: Int, empty_trays: [Tray]) -> Bool {
  0 < at < moves.size
    and have_same_sources(moves[at - 1], moves[at])
    and every transfer in moves[at - 1].transfers { is_unmixed(transfer, moves[..at], empty_trays) }
}

// Where the liquid that was added to a well came from.
type Origin = only(Well) | several

// The well has received nothing, or only liquid from this source.
spec fn is_only_from(origins: Map<Well, Origin>, well: Well, source: Well) -> Bool {
  not origins.has(well) or origins[well] == :only(source)
}

fn record(edit origins: Map<Well, Origin>, transfers: [Transfer]) {
  claim every transfer in transfers { origins.has(transfer.to) }
  claim every well: Well, source: Well {
    is_only_from(origins, well, source)
      == (is_only_from(old origins, well, source) and every transfer in transfers {
        if transfer.to == well { transfer.from == source }
      })
  }

  for at, transfer in transfers {
    invariant every well: Well, source: Well {
      is_only_from(origins, well, source)
        == (is_only_from(old origins, well, source) and every done in transfers[..at] {
          if done.to == well { done.from == source }
        })
    }

    edit origin = origins.get_or_insert(transfer.to, :only(transfer.from))
    if origin != :only(transfer.from) { origin = :several }
  }
}

// The positions of the first and the last move that added to a well.
data Span { first: Int, last: Int }

spec fn are_spans_of(spans: Map<Well, Span>, done: [Move]) -> Bool {
  (every well, span in spans {
    0 <= span.first <= span.last < done.size
      and adds_to(done[span.first], well)
      and adds_to(done[span.last], well)
  })
    and every at in 0..done.size, well: Well {
      if adds_to(done[at], well) {
        spans.get(well) is some(span) and span.first <= at <= span.last
      }
    }
}

fn extend_spans(edit spans: Map<Well, Span>, move: Move, at: Int) {
  claim every well: Well {
    spans.get(well)
      == if adds_to(move, well) {
        some(Span { first: (old spans).get(well)?.first else at, last: at })
      } else {
        (old spans).get(well)
      }
  }

  for transfer in move.transfers {
    spans.get_or_insert(transfer.to, Span { first: at, last: at }).last = at
  }
}

// The source got its last addition before the target got its first.
fn is_source_unchanged(spans: Map<Well, Span>, transfer: Transfer) -> Bool {
  source = spans.get(transfer.from) else return true
  source.last < spans[transfer.to].first
}

// Says for each move whether it needs new tips.
pub fn changes(moves: [Move], empty_trays: [Tray]) -> List<Bool> {
  claim has_no_carryover(moves, result, empty_trays)
  claim every at in 0..moves.size { result[at] != may_keep_tips(moves, at, empty_trays) }

  var needs_change = List<Bool>(), are_clean = false
  var origins = Map<Well, Origin>(), spans = Map<Well, Span>()
  for at, move in moves {
    invariant every well: Well, source: Well {
      is_only_from(origins, well, source) == every done in moves[..at] {
        every transfer in done.transfers {
          if transfer.to == well { transfer.from == source }
        }
      }
    }

    invariant are_spans_of(spans, moves[..at])
    invariant are_clean
      == (at > 0 and every transfer in moves[at - 1].transfers {
        is_unmixed(transfer, moves[..at], empty_trays)
      })

    invariant needs_change.size == at
    invariant every done in 0..at {
      needs_change[done] != may_keep_tips(moves, done, empty_trays)
    }

    needs_change.push(not (are_clean and have_same_sources(moves[at - 1], move)))
    record(edit origins, move.transfers)
    extend_spans(edit spans, move, at)
    are_clean = move.transfers.all(transfer => {
      empty_trays.has(transfer.to.tray)
        and origins[transfer.to] == :only(transfer.from)
        and is_source_unchanged(spans, transfer)
    })
  }

  prove every later in 0..moves.size, earlier in 0..later {
    if every at in earlier + 1..=later { not needs_change[at] } {
      every transfer in moves[later].transfers {
        draws_with(moves[earlier], moves[later].tip_for(transfer), transfer.from)
      }
    }
  } by {
    sources_last(moves, needs_change, earlier, later)
  }

  needs_change
}

// For as long as the tips are kept, they draw from the wells that they began with.
proof fn sources_last(moves: [Move], changes: [Bool], earlier: Int, later: Int) {
  require 0 <= earlier <= later < moves.size == changes.size
  require every at in 1..moves.size { changes[at] or have_same_sources(moves[at - 1], moves[at]) }
  claim if every at in earlier + 1..=later { not changes[at] } {
    every transfer in moves[later].transfers {
      draws_with(moves[earlier], moves[later].tip_for(transfer), transfer.from)
    }
  }

  if earlier < later { sources_last(moves, changes, earlier, later - 1) }
}
