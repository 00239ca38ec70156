// A slow model of real liquid, written from SPEC.md. It knows nothing of routes or portions: it
// mixes what's in each well, and keeps the samples and mixtures that each well and tip has touched.
import random
import ./comparison { compare }
import ./loading
import ./plan { Plan }
import ./run_file
import ./worklist { Worklist }

data Place { tray: Int, row: Int, column: Int }

data Liquid {
  volume: Int = 0,
  amounts: Map<Place, F64> = Map(),  // of each starting sample, which is named for its well
  touched: Set<Place> = Set(),       // the samples that have ever been here
}

data Bench {
  empty_trays: List<Int> = [],
  trough_trays: List<Int> = [],
  wells: Map<Place, Liquid> = Map(),
  lowest: Map<Place, Int> = Map(),  // the least that a draw has left in each well
  received: Map<(Place, Place), Int> = Map(),
}

// A trough is one body of liquid under all the rows.
fn Bench.well_at(self, place: Place) -> Place {
  if @trough_trays.has(place.tray) { Place { ..place, row: 0 } } else { place }
}

fn Bench.liquid(self, place: Place) -> Liquid {
  if @wells.get(place) is some(liquid) { return liquid }
  if @empty_trays.has(place.tray) { return Liquid {} }
  Liquid { volume: 100_000, amounts: Map.of_pairs([(place, 100_000.0)]), touched: Set.of([place]) }
}

fn Bench.draw(edit self, place: Place, volume: Int) -> Liquid {
  var well = @liquid(place), drawn = Liquid { volume, touched: well.touched }
  expect volume <= well.volume
  for sample, amount in copy well.amounts {
    drawn.amounts[sample] = amount * F64(volume) / F64(well.volume)
    well.amounts[sample] = amount - drawn.amounts[sample]
  }

  well.volume -= volume
  @lowest[place] = min(well.volume, @lowest.get(place) else well.volume)
  @wells[place] = well
  drawn
}

fn Bench.pour(edit self, from: Place, to: Place, liquid: Liquid) {
  var well = @liquid(to)
  well.volume += liquid.volume
  for sample, amount in liquid.amounts { well.amounts.get_or_insert(sample, 0.0) += amount }
  well.touched.add_all(liquid.touched)
  @wells[to] = well
  @received.get_or_insert((from, to), 0) += liquid.volume
}

fn Liquid.share_of(self, sample: Place) -> F64 { (@amounts.get(sample) else 0.0) / F64(@volume) }

// This only allows for rounding in the model's floats.
fn is_same_mixture(a: Liquid, b: Liquid) -> Bool {
  a.touched.union(b.touched).all(sample => (a.share_of(sample) - b.share_of(sample)).abs() < 1e-9)
}

data Tip {
  offset: Int,
  source: Place? = none,
  liquid: Liquid = Liquid {},
  wetted_by: List<Liquid> = [],  // all that it has held or dipped into
}

fn Bench.well_under(self, tip: Tip, step: [u8]) -> Place {
  row = Int(step[2] / 16) + tip.offset
  expect row < 8
  @well_at(Place { tray: step[1], row, column: step[2] % 16 })
}

// Runs a file as the robot would, and expects each tip to be fit for the source that it enters.
fn bench_after(file: [u8], trough_trays: [Int]) -> Bench {
  var bench = Bench { trough_trays }, tips = List<Tip>(), at = 4
  while file[at] != 0 {
    step = file[at..]
    match step[0] {
      1 => bench.empty_trays.push(step[1])
      2 => {
        numbers = [0, 1, 2, 3, 4, 5, 6, 7].filter(number => ((step[1] >> number) & 1) == 1)
        tips = numbers.map(number => Tip { offset: number - numbers[0] })
      }
      3 => for edit tip in tips {
        source = bench.well_under(tip, step)
        volume = Int(step[3]) + 256 * Int(step[4])
        expect volume <= 200
        expect tip.source is none or tip.source == source
        expect bench.liquid(source).touched.has_all(tip.liquid.touched)
        expect tip.wetted_by.all(liquid => is_same_mixture(liquid, bench.liquid(source)))
        tip.source = source
        tip.liquid = bench.draw(source, volume)
        tip.wetted_by.push(tip.liquid)
      }
      4 => {
        for tip in tips {
          source = tip.source else panic("a tip draws first")
          bench.pour(source, bench.well_under(tip, step), tip.liquid)
        }

        // The tips are in a trough together, so each touches what all of them add.
        for edit tip in tips {
          target = bench.liquid(bench.well_under(tip, step))
          tip.liquid.touched.add_all(target.touched)
          tip.wetted_by.push(target)
        }
      }
      else => tips.clear()
    }

    at += [1, 2, 2, 5, 3, 1][step[0]]
  }

  bench
}

data Request { from: Place, to: Place, volume: Int }

// Makes runs of transfers that line up, in so few columns that they often depend on each other.
fn random_requests(edit rng: random.Rng) -> List<Request> {
  var requests = List<Request>()
  for _ in 0..rng.below(14) {
    (from_tray, from_column) = (1 + rng.below(3), rng.below(2))
    (to_tray, to_column) = (1 + rng.below(3), [0, 1, 11][rng.below(3)])
    rows_down = [0, 0, 0, 1, -1, 7][rng.below(6)]
    volume = [1, 50, 50, 150, 200, 201, 300, 601][rng.below(8)]
    rows = [255, 3, 1, rng.below(256)][rng.below(4)]
    for row in 0..8 {
      from = Place { tray: from_tray, row, column: from_column }
      to = Place { tray: to_tray, row: row + rows_down, column: to_column }
      if ((rows >> row) & 1) == 1 and 0 <= to.row < 8 and from != to {
        requests.push(Request { from, to, volume })
      }
    }
  }

  if rng.below(2) == 0 { rng.shuffle(edit requests) }
  requests
}

fn Bench.name(self, place: Place) -> Text {
  letter = if @trough_trays.has(place.tray) { 'T' } else { u8(65 + place.row) }
  "{place.tray}:{Char(letter)}{place.column + 1}"
}

fn Bench.worklist_of(self, requests: [Request], last_trays: [Int] = []) -> Worklist {
  lines = @empty_trays.map(tray => "empty {tray}")
    + @trough_trays.map(tray => "troughs {tray}")
    + last_trays.map(tray => "last {tray}")
    + requests.map(request => "{@name(request.from)} -> {@name(request.to)} {request.volume}")
  Worklist.parse(lines.join("\n"))
}

fn Bench.make(edit self, request: Request) {
  drawn = @draw(request.from, request.volume)
  @pour(request.from, request.to, drawn)
}

fn expect_same_contents(actual: Bench, expected: Bench) {
  expect actual.received == expected.received
  for place, wanted in expected.wells {
    found = actual.liquid(place)
    expect found.volume == wanted.volume and found.touched == wanted.touched
    for sample, amount in wanted.amounts {
      // This only allows for rounding in the model's floats.
      expect (found.amounts[sample] - amount).abs() < 1e-6
    }
  }
}

// Uses one well of each of four trays, so that sources are drained, refilled and drawn from again.
fn crowded_requests(edit rng: random.Rng) -> List<Request> {
  requests = List.filled_by(rng.below(16), _ => Request {
    from: Place { tray: 1 + rng.below(4), row: 0, column: 0 },
    to: Place { tray: 1 + rng.below(4), row: 0, column: 0 },
    volume: [100, 300, 300][rng.below(3)],
  })

  requests.filter(request => request.from != request.to)
}

test "a run file leaves what making each transfer by hand would" (seed: u64) {
  var rng = random.new(seed)
  trough_trays: List<Int> = if each(false, true) {
    [1, 2, 3].filter(_ => rng.below(2) == 0)
  } else {
    []
  }

  var expected = Bench { empty_trays: [2, 3].filter(_ => rng.below(4) > 0), trough_trays }
  var made = List<Request>()
  requests = if each(true, false) { random_requests(edit rng) } else { crowded_requests(edit rng) }
  for Request { from, to, volume } in requests {
    request = Request { from: expected.well_at(from), to: expected.well_at(to), volume }

    // A worklist is refused if it draws more than a well holds, or from a trough into itself, which
    // worklist.tests covers.
    if volume > expected.liquid(request.from).volume or request.from == request.to { continue }
    expected.make(request)
    made.push(request)
  }

  last_trays: List<Int> = if each(false, true) {
    [1, 2, 3, 4].filter(_ => rng.below(3) == 0)
  } else {
    []
  }

  worklist = expected.worklist_of(made, last_trays)
  file = run_file.encode(Plan(worklist))
  actual = bench_after(file, trough_trays)
  expect_same_contents(actual, expected)

  // What's poured into a trough is just as much as the run ever takes it below its starting level.
  var needed = Map<Text, Int>()
  for place, lowest in actual.lowest {
    start = Bench { empty_trays: actual.empty_trays }.liquid(place).volume
    if trough_trays.has(place.tray) and lowest < start {
      needed[actual.name(place)] = start - lowest
    }
  }

  amounts = loading.amounts_to_pour(worklist.transfers)
  expect Map.of_pairs(amounts.map((trough, amount) => ("{trough}", amount))) == needed

  // The old reader has to agree with the model, and so accept the file.
  var tallied = Map<(Text, Text), Int>()
  comparison = compare(worklist, file)
  for portion in comparison.newer.tally.portions {
    tallied.get_or_insert(("{portion.from}", "{portion.to}"), 0) += portion.microliters
  }

  expect tallied == Map.of_pairs(
    expected.received.map(((from, to), total) => ((expected.name(from), expected.name(to)), total))
  )

  // The old writer and the amounts to pour take no notice of `last` lines.
  plain = expected.worklist_of(made)
  expect compare(plain, file).older == comparison.older
  expect loading.amounts_to_pour(plain.transfers) == amounts
}

test "a file that passes the comparison leaves the right mixtures, even if its order is another" (
  seed: u64,
) {
  trough_trays: List<Int> = if each(false, true) { [2] } else { [] }
  var rng = random.new(seed), requests = List<Request>(), expected = Bench { trough_trays }
  for _ in 0..2 + rng.below(6) {
    var wells = List.filled_by(4, at => Place { tray: 1, row: at % 2, column: at / 2 })
    if not trough_trays.is_empty() { wells[3] = Place { tray: 2, row: 0, column: 0 } }
    rng.shuffle(edit wells)
    request = Request { from: wells[0], to: wells[1], volume: [100, 100, 300][rng.below(3)] }
    expected.make(request)
    requests.push(request)
  }

  // This stands in for a faulty new writer, which makes one transfer out of turn.
  var reordered = copy requests
  moved = reordered.remove(rng.below(requests.size))
  reordered.insert(rng.below(requests.size), moved)
  file = run_file.encode(Plan(expected.worklist_of(reordered)))

  _ = compare(expected.worklist_of(requests), file) catch e {
    expect e is :differs(_) and reordered != requests
    return
  }

  expect_same_contents(bench_after(file, trough_trays), expected)
}
