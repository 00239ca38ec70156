// These tests call the real C code, in its sandbox.
import ./helpers { file_of }

test "the old writer writes a run with no transfers" { expect Legacy.write([], []) == file_of([]) }

test "the old writer gives each transfer a new tip and one move" {
  first = Well { tray: 1, row: 0, column: 0 }
  last = Well { tray: 255, row: 7, column: 11 }
  file = Legacy.write(
    [255],
    [
      Transfer { line: 1, from: first, to: last, microliters: 65_535 },
      Transfer { line: 2, from: last, to: first, microliters: 258 },
    ],
  )

  expect file == file_of(concat([
    [1, 255],
    [2, 1, 3, 1, 0x00, 255, 255, 4, 255, 0x7b, 5],
    [2, 1, 3, 255, 0x7b, 2, 1, 4, 1, 0x00, 5],
  ]))
}

fn well(tray: Tray, row: u8, column: u8) -> Well { Well { tray, row, column } }

fn portion(to: Well, from: Well, microliters: Int, received: Int = 0, given: Int = 0) -> Portion {
  Portion { to, from, microliters, source_had_received: received, target_had_given: given }
}

// One trip from A1 of one tray to A1 of another, with the tips that are mounted.
fn trip(from: u8, to: u8, microliters: u8 = 10) -> List<u8> {
  [3, from, 0, microliters, 0, 4, to, 0]
}

fn read_with_one_tip(trips: [List<u8>], empty_trays: [u8] = []) -> Tally {
  declarations = empty_trays.flat_map(tray => [u8(1), tray])
  Legacy.read(file_of(concat([declarations, [2, 1], trips.join([]), [5]])), [])
}

test "the reader puts each mounted tip over its own row" {
  // Tips 1 and 3 draw 300 µl at A2 of tray 1, and dispense at F12 of tray 2.
  tally = Legacy.read(file_of([2, 0b1010, 3, 1, 0x01, 44, 1, 4, 2, 0x5b, 5]), [])
  portions: List<Portion> = [
    portion(well(2, 5, 11), well(1, 0, 1), 300),
    portion(well(2, 7, 11), well(1, 2, 1), 300),
  ]

  expect tally
    == Tally { empty_trays: [], portions, moves: 1, tips: 2, largest_draw: 300, carryovers: 0 }
}

test "the reader reports each tray that's declared empty, once" {
  expect read_with_one_tip([], [255, 1, 9, 1]).empty_trays == [1, 9, 255]
}

test "the reader sums the trips of one transfer" {
  expect read_with_one_tip([trip(1, 2, 30), trip(1, 2, 12)]).portions
    == [portion(well(2, 0, 0), well(1, 0, 0), 42)]
}

test "the reader shows what was done to both wells before each portion" {
  (a, b, c) = (well(1, 0, 0), well(2, 0, 0), well(3, 0, 0))
  expect read_with_one_tip([trip(1, 2, 30), trip(2, 3, 5), trip(1, 2, 12), trip(2, 3, 5)]).portions
    == [
      portion(b, a, 30),
      portion(b, a, 12, given: 5),
      portion(c, b, 5, received: 30),
      portion(c, b, 5, received: 42),
    ]
}

test "the reader counts the draws of a tip that has touched another well's liquid" {
  expect read_with_one_tip([trip(1, 2), trip(1, 2), trip(1, 3)], [2]).carryovers == 0
  expect read_with_one_tip([trip(1, 2), trip(3, 4)], [2, 4]).carryovers == 1
  expect read_with_one_tip([trip(1, 2), trip(1, 3)], [3]).carryovers == 1

  // The second tip dips into what the first one left.
  expect read_with_one_tip([trip(1, 2), [5, 2, 1], trip(3, 2), trip(3, 4)], [2, 4]).carryovers == 1
}

test "the reader counts a tip that takes a source's earlier contents back into it" {
  // Tray 2 gets some of tray 1's sample before tray 3's is added to that, and some after.
  (change, before) = ([u8(5), 2, 1], [trip(1, 2), [5, 2, 1], trip(3, 1)].join([]))
  expect read_with_one_tip([before, change, trip(1, 2), trip(1, 4)], [2, 4]).carryovers == 1
  expect read_with_one_tip([before, change, trip(1, 4), trip(1, 2)], [2, 4]).carryovers == 0
}

fn trough(tray: Tray, column: u8) -> Well { Well { tray, row: 0, column, is_trough: true } }

test "the old writer enters a trough in row A" {
  transfer = Transfer { line: 1, from: trough(1, 0), to: trough(1, 11), microliters: 5 }
  expect Legacy.write([], [transfer]) == file_of([2, 1, 3, 1, 0x00, 5, 0, 4, 1, 0x0b, 5])
}

test "the reader counts a trough as one well, whichever rows the tips enter it in" {
  // Two tips go from a column of wells to a trough, and then from other rows of it to wells.
  (into, out_of) = ([u8(3), 1, 0x00, 9, 0, 4, 2, 0x31], [u8(3), 2, 0x51, 4, 0, 4, 3, 0x00])
  expect Legacy.read(file_of(concat([[2, 0b101], into, out_of, [5]])), [2]).portions == [
    portion(trough(2, 1), well(1, 0, 0), 9),
    portion(trough(2, 1), well(1, 2, 0), 9),
    portion(well(3, 0, 0), trough(2, 1), 4, received: 18),
    portion(well(3, 2, 0), trough(2, 1), 4, received: 18),
  ]
}

test "a tip in a trough touches what the other tips add in that move" {
  file = file_of(concat([[1, 2, 2, 0b11], trip(1, 2), trip(1, 2), [5]]))
  expect Legacy.read(file, []).carryovers == 0
  expect Legacy.read(file, [2]).carryovers == 2

  // From one trough, they all add the same liquid.
  expect Legacy.read(file, [1, 2]).carryovers == 0
}

fn problem_with(file: [u8]) -> Text {
  _ = Legacy.read(file, []) catch e { return "{e.offset}: {e.problem}" }
  "none"
}

fn problem_with_steps(steps: [u8]) -> Text { problem_with(file_of(steps)) }

test problem_with_steps {
  [6]                                  => "4: the step is unknown"
  [2, 1, 3, 1]                         => "6: the step is cut short"
  [0]                                  => "4: there are steps after the end"
  [2, 1, 3, 1, 0, 1]                   => "11: the run has no end"
  [2, 1]                               => "6: the run ends with tips on the head"
  [1, 0]                               => "4: there is no tray 0"
  [2, 1, 1, 1]                         => "6: a tray is declared empty after the run began"
  [2, 0]                               => "4: no tip is chosen"
  [2, 1, 2, 1]                         => "6: the head already has tips"
  [5]                                  => "4: the head has no tips"
  [3, 1, 0, 1, 0]                      => "4: the head has no tips"
  [2, 1, 3, 1, 0, 0, 0]                => "6: nothing is drawn"
  [2, 1, 3, 0, 0, 1, 0]                => "6: a tip is off the tray"
  [2, 1, 3, 1, 0x0c, 1, 0]             => "6: a tip is off the tray"
  [2, 3, 3, 1, 0x70, 1, 0]             => "6: a tip is off the tray"
  [2, 3, 3, 1, 0, 1, 0, 4, 2, 0x70]    => "11: a tip is off the tray"
  [2, 1, 4, 1, 0]                      => "6: there is nothing to dispense"
  [2, 1, 3, 1, 0, 1, 0, 5]             => "11: the tips still hold liquid"
  [2, 1, 3, 1, 0, 1, 0, 3, 1, 0, 1, 0] => "11: the tips still hold liquid"
}

test "the reader refuses a file that's damaged or cut off anywhere" {
  var file = file_of(concat([[2, 1], trip(1, 2), [5]]))
  expect problem_with(file) == "none"

  at = each(0..20)
  expect problem_with(file[..at])
    == if at < 8 { "0: it isn't a run file" } else { "{at - 4}: the CRC is wrong" }

  file[at] ^= 1
  expect problem_with(file)
    == if at < 4 { "0: it isn't a run file" } else { "16: the CRC is wrong" }
}
