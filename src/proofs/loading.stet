// Carries the amounts over from the list's order to the moves'. That works because a trough's draws
// and additions never pass each other.
part of loading

// Compares what's been drawn up to a line with what was added before that line.
proof fn is_enough_by_line(transfers: [Transfer], trough: Well, amount: Int, line: Int) {
  require is_in_order(transfers)
  require every done in 0..=transfers.size { amount + net_gain(transfers[..done], trough) >= 0 }
  claim delivered(transfers, trough, none, line)
    <= amount + delivered(transfers, none, trough, line - 1)

  if transfers.size > 0 {
    before = transfers[..transfers.size - 1]
    if transfers[before.size].line > line {
      is_enough_by_line(before, trough, amount, line)
    } else {
      // Only the last transfer can be on that line, so the rest count in full.
      gain_by_line(before, trough, line - 1, line)
    }
  }
}

proof fn gain_by_line(transfers: [Transfer], trough: Well, added_by: Int, drawn_by: Int) {
  require every transfer in transfers { transfer.line <= added_by and transfer.line <= drawn_by }
  claim net_gain(transfers, trough)
    == delivered(transfers, none, trough, added_by) - delivered(transfers, trough, none, drawn_by)
}

// Compares two ways of counting, each of the first so many moves and up to some line.
proof fn counts_no_more(moves: [Move], from: Well?, to: Well?, less: (Int, Int), more: (Int, Int)) {
  decreases less.0 + more.0
  require 0 <= less.0 <= moves.size and 0 <= more.0 <= moves.size
  require every at in 0..less.0, transfer in moves[at].transfers {
    if goes(transfer, from, to) and transfer.line <= less.1 {
      at < more.0 and transfer.line <= more.1
    }
  }

  claim moved(moves[..less.0], from, to, less.1) <= moved(moves[..more.0], from, to, more.1)

  if less.0 > 0 and more.0 > 0 {
    if less.0 > more.0 {
      counts_no_more(moves, from, to, (less.0 - 1, less.1), more)
    } else if less.0 < more.0 {
      counts_no_more(moves, from, to, less, (more.0 - 1, more.1))
    } else {
      counts_no_more(moves, from, to, (less.0 - 1, less.1), (more.0 - 1, more.1))
    }
  }
}

// The draws of the moves so far, up to a line, find enough. The last of them in the list waited
// for every addition that's listed before it.
proof fn is_enough_by_move(moves: [Move], trough: Well, amount: Int, at: Int, line: Int) {
  decreases line - Int.min_value() + 1
  require draws_wait(moves) and 0 <= at < moves.size and amount >= 0
  require Int.min_value() - 1 <= line <= Int.max_value()
  require every last: Int {
    moved(moves, trough, none, last) <= amount + moved(moves, none, trough, last - 1)
  }

  claim moved(moves[..at + 1], trough, none, line)
    <= amount + moved(moves[..at], none, trough, Int.max_value())

  if line < Int.min_value() { return }
  if any done in 0..=at, draw in moves[done].transfers {
    draw.from == trough and draw.line == line
  } {
    // These moves draw no more than the list does by this line, and follow the additions before it.
    counts_no_more(moves, trough, none, (at + 1, line), (moves.size, line))
    counts_no_more(moves, none, trough, (moves.size, line - 1), (at, Int.max_value()))
  } else {
    is_enough_by_move(moves, trough, amount, at, line - 1)
    counts_no_more(moves, trough, none, (at + 1, line), (at + 1, line - 1))
  }
}

// The trough is dry at this line, and so it is after the last move that has one of the draws up to
// that line. No addition that's listed later can have been made before that move.
proof fn is_used_up_by_move(moves: [Move], trough: Well, amount: Int, count: Int, line: Int) {
  decreases count
  require additions_wait(moves) and 0 <= count <= moves.size and amount > 0
  require moved(moves[..count], trough, none, line) >= amount + moved(moves, none, trough, line)
  claim any at in 0..moves.size { left_after(moves, at, trough, amount) <= 0 }

  if count > 0 {
    at = count - 1
    if any draw in moves[at].transfers { draw.from == trough and draw.line <= line } {
      counts_no_more(moves, trough, none, (count, line), (count, Int.max_value()))
      counts_no_more(moves, none, trough, (at, Int.max_value()), (moves.size, line))
      prove left_after(moves, at, trough, amount) <= 0
    } else {
      is_used_up_by_move(moves, trough, amount, at, line)
    }
  }
}

proof fn is_enough(moves: [Move], transfers: [Transfer], trough: Well, amount: Int, at: Int) {
  require is_in_order(transfers) and are_moves_for(moves, transfers) and draws_wait(moves)
  require every done in 0..=transfers.size { amount + net_gain(transfers[..done], trough) >= 0 }
  require 0 <= at < moves.size and amount >= 0
  claim left_after(moves, at, trough, amount) >= 0

  prove every line: Int {
    moved(moves, trough, none, line) <= amount + moved(moves, none, trough, line - 1)
  } by {
    is_enough_by_line(transfers, trough, amount, line)
  }

  is_enough_by_move(moves, trough, amount, at, Int.max_value())
}

proof fn is_used_up(moves: [Move], transfers: [Transfer], trough: Well, amount: Int, done: Int) {
  require is_in_order(transfers) and are_moves_for(moves, transfers) and additions_wait(moves)
  require 0 <= done <= transfers.size and amount > 0
  require amount + net_gain(transfers[..done], trough) == 0
  claim any at in 0..moves.size { left_after(moves, at, trough, amount) <= 0 }

  line = transfers[done - 1].line
  gain_by_line(transfers[..done], trough, line, line)
  is_used_up_by_move(moves, trough, amount, moves.size, line)
}
