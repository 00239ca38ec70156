// Puts a new run file and the old writer's through the old reader, and refuses any difference.
import ./legacy { Legacy, Portion, Tally }
import ./transfer { Tray, Well }
import ./volumes { tip_capacity }
import ./worklist { Worklist }

pub data Version { tally: Tally, byte_count: Size }

pub type Comparison { pub readonly older: Version, pub readonly newer: Version }
  claim are_alike(@older.tally.portions, @newer.tally.portions)
  claim @newer.tally.carryovers == 0
  claim @newer.tally.largest_draw <= tip_capacity

// Wells get the same portions in the same order. A trough's additions between two draws may come in
// any order, so there the parts of one transfer may be apart, and only their totals have to agree.
spec fn are_alike(older: [Portion], newer: [Portion]) -> Bool {
  older.filter(portion => not portion.to.is_trough)
      == newer.filter(portion => not portion.to.is_trough)
    and every kind: Portion {
      if kind.to.is_trough { total_like(older, kind) == total_like(newer, kind) }
    }
}

// The microliters in the portions that differ from this one only in volume.
spec fn total_like(portions: [Portion], kind: Portion) -> Int {
  portions.sum(portion => {
    is_counted = Portion { ..portion, microliters: 0 } == Portion { ..kind, microliters: 0 }
    if is_counted { portion.microliters } else { 0 }
  })
}

// Each of these is a bug in one of the writers, or in the reader.
pub type Mismatch =
  | unreadable(writer: Text, legacy.BadFile)
  | differs(Well)
  | wrong_start(Tray)
  | carryover
  | overfilled

pub Mismatch is Shown {
  fn text(self) -> Text {
    match self {
      :unreadable(writer, bad) => "the {writer} file is refused at byte {bad.offset}: {bad.problem}"
      :differs(well) => "the two writers don't fill {well} in the same way"
      :wrong_start(tray) =>
        "the new file and the worklist disagree on whether tray {tray} starts empty"
      :carryover => "a used tip enters another source"
      :overfilled => "a tip draws more than it can hold"
    }
  }
}

fn read_version(writer: Str, file: [u8], trough_trays: [Tray]) -> Version {
  tally = Legacy.read(file, trough_trays) catch e { fail Mismatch.unreadable(writer, e) }
  Version { tally, byte_count: file.size }
}

fn portions_of(portions: [Portion], well: Well) -> List<Portion> {
  portions.filter(portion => portion.to == well)
}

// The lists have to differ. Both are sorted by well, so where they first part, one of the two
// wells there is filled differently.
fn differing_well(older: [Portion], newer: [Portion]) -> Well {
  var at = 0
  while at < older.size and older.get(at) == newer.get(at) { at += 1 }
  if older.get(at) is some(portion) {
    if portions_of(older, portion.to) != portions_of(newer, portion.to) { return portion.to }
  }

  newer[at].to
}

// Adds up the portions of each kind that went into troughs. A key's own volume is 0.
fn trough_totals(portions: [Portion]) -> Map<Portion, Int> {
  claim every kind: Portion {
    if kind.to.is_trough {
      (result.get(Portion { ..kind, microliters: 0 }) else 0) == total_like(portions, kind)
    }
  }

  var totals = Map<Portion, Int>()
  for at, portion in portions {
    invariant every kind: Portion {
      if kind.to.is_trough {
        (totals.get(Portion { ..kind, microliters: 0 }) else 0) == total_like(portions[..at], kind)
      }
    }

    if portion.to.is_trough {
      totals.get_or_insert(Portion { ..portion, microliters: 0 }, 0) += portion.microliters
    }
  }

  totals
}

fn check_portions(older: [Portion], newer: [Portion]) {
  claim if succeeds { are_alike(older, newer) }

  if older == newer { return }
  older_wells = older.filter(portion => not portion.to.is_trough)
  newer_wells = newer.filter(portion => not portion.to.is_trough)
  if older_wells != newer_wells {
    fail Mismatch.differs(differing_well(older_wells, newer_wells))
  }

  (older_totals, newer_totals) = (trough_totals(older), trough_totals(newer))
  for kind, total in older_totals {
    if newer_totals.get(kind) != total { fail Mismatch.differs(kind.to) }
  }

  for kind, _ in newer_totals {
    if not older_totals.has(kind) { fail Mismatch.differs(kind.to) }
  }
}

// Returns a tray that's in only one of the lists.
fn differing_tray(a: [Tray], b: [Tray]) -> Tray? {
  a.first_where(tray => not b.has(tray)) else b.first_where(tray => not a.has(tray))
}

pub fn compare(worklist: Worklist, new_file: [u8]) -> Comparison {
  // The two tallies are the reader's, of the new file and of the old writer's for this worklist.
  claim if succeeds {
    any Legacy.read(file, trough_trays) returned tally {
      file == new_file and trough_trays == worklist.trays.troughs and tally == result.newer.tally
    }
  }

  claim if succeeds {
    any Legacy.write(empty_trays, transfers) returned old_file {
      empty_trays == worklist.trays.empty
        and transfers == worklist.transfers
        and any Legacy.read(file, trough_trays) returned tally {
          file == old_file
            and trough_trays == worklist.trays.troughs
            and tally == result.older.tally
        }
    }
  }

  // The reader counts carryovers by the file's own empty trays, so those have to be the real ones.
  claim if succeeds {
    every tray: Tray {
      result.newer.tally.empty_trays.has(tray) == worklist.trays.empty.has(tray)
    }
  }

  older_file = Legacy.write(worklist.trays.empty, worklist.transfers)
  older = read_version("old", older_file, worklist.trays.troughs)
  newer = read_version("new", new_file, worklist.trays.troughs)
  check_portions(older.tally.portions, newer.tally.portions)
  if differing_tray(newer.tally.empty_trays, worklist.trays.empty) is some(tray) {
    fail Mismatch.wrong_start(tray)
  }

  if newer.tally.carryovers != 0 { fail Mismatch.carryover }
  if newer.tally.largest_draw > tip_capacity { fail Mismatch.overfilled }
  Comparison { older, newer }
}
