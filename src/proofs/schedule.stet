// Adding a transfer keeps the moves combined, and keeps the last group at the end.
part of schedule

// Adding a transfer at the first place that it can go leaves the moves combined.
proof fn stay_combined(before: [Move], after: [Move], added: Transfer, place: Int) {
  require are_combined(before)
  require is_added_at(before, after, added, place)
  require every earlier in 0..place {
    if lines_up_with(added, before[earlier]) {
      any at in earlier..place { holds_up(before[at], added) }
    }
  }

  claim are_combined(after)
}

// The moves from `first` on have all of the last group so far.
spec fn keep_groups_apart(
  moves: [Move],
  first: Int,
  group: [Transfer],
  last_trays: [Tray],
) -> Bool {
  end_with_group(moves, first, last_trays) and every held in group {
    any at in first..moves.size { moves[at].transfers.has(held) }
  }
}

// A transfer of the last group can't join a move before `first`. It either draws from a tray that
// none of those do, or has to wait for a later one.
proof fn group_stays_last(
  before: [Move],
  after: [Move],
  first: Int,
  group: [Transfer],
  added: Transfer,
  last_trays: [Tray],
) {
  require keep_groups_apart(before, first, group, last_trays)
  require last_trays.has(added.from.tray)
    or any held in group { must_take_turns(held, added) and held.line <= added.line }
  require any place in 0..after.size {
    is_added_at(before, after, added, place) and every earlier, move in before {
      if holds_up(move, added) { earlier < place }
    }
  }

  claim keep_groups_apart(after, first, group + [added], last_trays)
}
