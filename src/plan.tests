import random
import ./comparison { compare }
import ./helpers { parsed, wells_by_column, wells_by_row }
import ./legacy { Legacy }
import ./run_file
import ./slow_plan {
  is_slowly_interrupted, slow_tip_changes, slowly_by_round, slowly_combined, slowly_put_last,
}
import ./transfer { Transfer, Well }

fn outline(lines: Str) -> Text { Plan(parsed(lines)).outline() }

fn listed_plan(lines: Str) -> Plan { plan_for(parsed(lines), :as_listed) }

// Describes each move by its lines and volume, with a star if it begins with new tips.
fn Plan.outline(self) -> Text {
  var words = List<Text>()
  for at, move in @moves {
    star = if @tip_changes[at] { "*" } else { "" }
    numbers = move.transfers.map(transfer => "{transfer.line}").join("+")
    words.push("{star}{numbers}:{move.transfers[0].microliters}")
  }

  words.join(" ")
}

// One step of a protocol, which is made in the same way in each row.
data Step { from: (Int, Int), to: (Int, Int), microliters: Int }

// Uses so few trays and columns that most steps depend on an earlier one.
fn random_protocol(edit rng: random.Rng) -> List<Step> {
  steps = List.filled_by(rng.below(10), _ => Step {
    from: (1 + rng.below(2), 1 + rng.below(2)),
    to: (1 + rng.below(2), [1, 2, 12][rng.below(3)]),
    microliters: [5, 5, 200, 201, 400, 601][rng.below(6)],
  })

  steps.filter(step => step.from != step.to)
}

fn lines_for(transfers: [Transfer]) -> Text {
  transfers.map(it => "{it.from} -> {it.to} {it.microliters}").join(",")
}

// Uses so few wells that either plan can be the better one. Only tray 3 starts empty.
fn random_transfers(edit rng: random.Rng, trough_trays: [Tray]) -> List<Transfer> {
  var transfers = List<Transfer>()
  for line in 0..rng.below(30) {
    row = u8(rng.below(3))
    var from = Well { tray: u8(1 + rng.below(2)), row, column: u8(rng.below(2)) }
    var to = Well {
      tray: [u8(1), 2, 3, 3][rng.below(4)],
      row: if rng.below(4) > 0 { row } else { 0 },
      column: u8(rng.below(2)),
    }

    if trough_trays.has(from.tray) { from = Well { ..from, row: 0, is_trough: true } }
    if trough_trays.has(to.tray) { to = Well { ..to, row: 0, is_trough: true } }
    microliters = [50, 50, 50, 400][rng.below(4)]
    if from != to { transfers.push(Transfer { line, from, to, microliters }) }
  }

  transfers
}

fn random_trays(edit rng: random.Rng) -> List<Tray> {
  trays: List<Tray> = [1, 2, 3]
  trays.filter(_ => rng.below(2) == 0)
}

fn declarations(trough_trays: [Tray], last_trays: [Tray] = []) -> Text {
  "empty 3"
    + trough_trays.map(tray => ", troughs {tray}").join("")
    + last_trays.map(tray => ", last {tray}").join("")
}

test "large transfers that line up share each of their trips" {
  expect outline("empty 2, 1:A1 -> 2:A1 451, 1:B1 -> 2:B1 451") == "*2+3:151 2+3:150 2+3:150"
}

test "each trip into a well with a sample gets a new tip" {
  expect outline("1:A1 -> 2:A1 451") == "*1:151 *1:150 *1:150"
}

test "a draw waits for the last trip of a large addition" {
  lines = "1:A1 -> 2:A1 200, 2:A1 -> 3:A1 5, 1:B1 -> 2:B1 400, 2:B1 -> 3:B1 5"
  expect listed_plan(lines).outline() == "*1+3:200 *2:5 *3:200 *4:5"
  expect outline(lines) == "*1+3:200 *3:200 *2+4:5"
}

test "the parts of large transfers into a trough share moves, but those between troughs don't" {
  expect outline("troughs 1, 2:A1 -> 1:T1 451, 2:B1 -> 1:T1 451") == "*2+3:151 *2+3:150 *2+3:150"
  expect outline("troughs 1, 1:T2 -> 1:T1 400") == "*2:200 *2:200"
}

test "buffer and then sample takes 108 moves and 97 tips, however it's listed" {
  wells = wells_by_row()
  buffer = wells.map(well => "1:A1 -> 3:{well} 20")
  samples = wells.map(well => "2:{well} -> 3:{well} 5")
  well_by_well = List.filled_by(96, at => "{buffer[at]}, {samples[at]}")
  lines = if each(true, false) { well_by_well } else { buffer + samples }
  tally = Legacy.read(run_file.encode(Plan(parsed("empty 3, {lines.join(",")}"))), [])
  expect (tally.moves, tally.tips) == (108, 97)
}

test "with as many moves, the plan with fewer tips is chosen" {
  expect outline("empty 2, 1:A1 -> 2:A1 5, 1:A2 -> 2:A2 5, 1:A1 -> 2:A3 5") == "*2:5 4:5 *3:5"

  // By round, line 4 would come between the two draws from 1:A1.
  expect outline("empty 2, 1:A1 -> 2:A1 5, 1:A1 -> 2:A1 5, 1:A2 -> 2:A2 5") == "*2:5 3:5 *4:5"
}

test "with as many moves and tips, the plan as listed is chosen" {
  expect outline("1:A2 -> 2:A2 5, 1:A1 -> 2:A1 5") == "*1:5 *2:5"
}

test "a last tray's transfers are combined after the others" {
  expect outline("last 1, 1:A1 -> 3:A1 5, 2:B1 -> 3:B1 20, 1:B1 -> 3:B1 5") == "*3:20 *2+4:5"
}

test "a tray's substrate goes in on moves 25 to 36, though it's listed well by well" {
  lines = wells_by_column().map(at => "1:T1 -> 3:{at} 40, 2:{at} -> 3:{at} 10, 4:T1 -> 3:{at} 50")
  plan = Plan(parsed("troughs 1, troughs 4, last 4, {lines.join(",")}"))
  expect plan.moves.map(move => move.transfers[0].from.tray == 4)
    == List.filled(24, false) + List.filled(12, true)
}

test "a tray's substrate stays together, though each well's stop solution is listed after it" {
  lines = wells_by_column().map(at => {
    "1:T1 -> 3:{at} 40, 2:{at} -> 3:{at} 10, 4:T1 -> 3:{at} 50, 1:T2 -> 3:{at} 25"
  })

  plan = Plan(parsed("troughs 1, troughs 4, last 4, {lines.join(",")}"))
  expect plan.moves[24..].map(move => "{move.transfers[0].from}")
    == List<Text>.filled(12, "4:T1") + List<Text>.filled(12, "1:T2")
}

test "rounds are counted over the whole list, and not within the last group" {
  // Line 4 waits for line 3, so it's in round 2, and follows the group's higher columns.
  lines = "2:A1 -> 3:A1 9, 1:A1 -> 3:A1 5, 1:A2 -> 3:A2 6, 1:A3 -> 3:A3 7, 1:A2 -> 3:A4 8"
  expect outline("last 1, empty 3, {lines}") == "*3:9 *5:6 7:8 *6:7 *4:5"
}

test "a well is drawn from after all the parts of its substrate, though that goes last" {
  expect outline("last 4, 4:A1 -> 3:A1 300, 3:A1 -> 5:A1 20, 3:B1 -> 5:B1 20")
    == "*4:20 *2:150 *2:150 *3:20"
}

test "a protocol takes no more moves for many rows than for one, however they're interleaved" (
  seed: u64,
) {
  var rng = random.new(seed)
  protocol = random_protocol(edit rng)
  mask = [255, 1 + rng.below(255)][rng.below(2)]
  rows = [0, 1, 2, 3, 4, 5, 6, 7].filter(row => ((mask >> row) & 1) == 1)
  var turns = rows.flat_map(row => List.filled(protocol.size, row)), steps_done = [0; 8], text = ""
  rng.shuffle(edit turns)
  for row in turns {
    Step { from, to, microliters } = protocol[steps_done[row]]
    letter = Char("ABCDEFGH"[row])
    text.add("{from.0}:{letter}{from.1} -> {to.0}:{letter}{to.1} {microliters}\n")
    steps_done[row] += 1
  }

  tally = Legacy.read(run_file.encode(Plan(Worklist.parse(text))), [])
  expect tally.moves == protocol.sum(step => step.microliters.ceil_div(200))
}

test "each part joins the first move that it can, and tips are kept by the rule" (seed: u64) {
  var rng = random.new(seed)
  trough_trays = random_trays(edit rng)
  lines = lines_for(random_transfers(edit rng, trough_trays))
  last_trays = if each(false, true) { random_trays(edit rng) } else { [] }
  worklist = parsed("{declarations(trough_trays, last_trays)}, {lines}")
  listed = worklist.transfers
  order = each(Order.all)
  transfers = if order == :as_listed { listed } else { slowly_by_round(listed) }
  plan = plan_for(worklist, order)
  moves = slowly_combined(slowly_put_last(transfers, listed, last_trays))
  expect plan.moves.map(move => move.transfers) == moves
  expect plan.tip_changes == slow_tip_changes(moves, [3])
}

test "the run file is the better of the list's own and the one for sorting it by hand" (seed: u64) {
  var rng = random.new(seed)
  trough_trays = if each(false, true) { random_trays(edit rng) } else { [] }
  (start, transfers) = (declarations(trough_trays), random_transfers(edit rng, trough_trays))
  last_trays = if each(false, true) { random_trays(edit rng) } else { [] }
  lines = "{declarations(trough_trays, last_trays)}, {lines_for(transfers)}"
  listed_order = slowly_put_last(transfers, transfers, last_trays)
  round_order = slowly_put_last(slowly_by_round(transfers), transfers, last_trays)
  as_listed = run_file.encode(listed_plan("{start}, {lines_for(listed_order)}"))
  sorted = run_file.encode(listed_plan("{start}, {lines_for(round_order)}"))
  (first, second) = (Legacy.read(as_listed, trough_trays), Legacy.read(sorted, trough_trays))
  is_better = if second.moves != first.moves {
    second.moves < first.moves
  } else if second.tips != first.tips {
    second.tips < first.tips
  } else {
    is_slowly_interrupted(listed_order, last_trays)
      and not is_slowly_interrupted(round_order, last_trays)
  }

  expect run_file.encode(Plan(parsed(lines))) == if is_better { sorted } else { as_listed }
  if trough_trays.is_empty() { expect second.portions == first.portions }
  for file in [as_listed, sorted] { _ = compare(parsed(lines), file) }
}
