// Reads what the user asks the robot to do: a list of transfers between wells.
import ./notation {
  asks_for, declares, has_line_break, is_blank, is_malformed, is_misnamed, is_reading_of,
  spells_number, spells_well,
}
import ./transfer { Microliters, Transfer, Tray, Well, is_in_order, net_gain, suits_its_trays }

// A line such as `empty 2` declares a tray, and begins with the name of one of these.
pub type Keyword = empty | troughs | last

// The trays that a worklist declares with each keyword.
pub data Trays {
  empty: List<Tray> = [],    // Any other is taken to start with a different sample in each well.
  troughs: List<Tray> = [],  // These hold twelve troughs in place of wells.
  last: List<Tray> = [],     // Transfers from these are made after the rest.
}

fn Trays.declare(edit self, keyword: Keyword, tray: Tray) {
  match keyword {
    :empty => @empty.push_unique(tray)
    :troughs => @troughs.push_unique(tray)
    :last => @last.push_unique(tray)
  }
}

pub type Worklist { pub readonly trays: Trays, pub readonly transfers: List<Transfer> }
  claim every transfer in @transfers { suits_its_trays(transfer, @trays.troughs) }
  claim is_in_order(@transfers)
  claim never_runs_dry(@trays.empty, @transfers)

// No transfer draws more than a well that started empty holds by then.
spec fn never_runs_dry(empty_trays: [Tray], transfers: [Transfer]) -> Bool {
  every at, transfer in transfers {
    if empty_trays.has(transfer.from.tray) {
      transfer.microliters <= net_gain(transfers[..at], transfer.from)
    }
  }
}

pub type Problem =
  | bad_line
  | hidden_line
  | bad_tray
  | bad_well
  | bad_trough
  | needs_trough
  | needs_well
  | bad_volume
  | same_well
  | late(Keyword)
  | too_little

pub Problem is Shown {
  fn text(self) -> Text {
    match self {
      :bad_line => "expected a transfer such as '1:A1 -> 2:B3 50', or 'empty', 'troughs' or 'last' and one tray"
      :hidden_line => "a comment has a line break inside it, but lines have to end with LF or CR LF"
      :bad_tray => "a tray is a number from 1 to 255"
      :bad_well => "a well is a tray and a place from A1 to H12, such as 2:B3"
      :bad_trough => "a trough is a tray and a place from T1 to T12, such as 1:T3"
      :needs_trough => "a tray of troughs has no wells, so its places are T1 to T12"
      :needs_well => "a trough is named on a tray that no earlier 'troughs' line declares"
      :bad_volume => "a volume is a whole number of microliters from 1 to 65535"
      :same_well => "a well can't be transferred to itself"
      :late(keyword) => "'{keyword.name}' has to come before the first transfer"
      :too_little => "the source starts empty, and doesn't hold that much by this line"
    }
  }
}

pub data BadLine { line: Int, problem: Problem }

fn parse_tray(word: Str) -> Tray {
  claim every tray: Tray { spells_number(word, tray) == (succeeds and result == tray) }

  number = word.parse_digits(10) else fail Problem.bad_tray
  Tray.of(number) else fail Problem.bad_tray
}

fn parse_well(word: Str) -> Well {
  claim every well: Well { spells_well(word, well) == (succeeds and result == well) }

  (tray, some(place)) = word.cut(':') else fail Problem.bad_well
  letter = place.upper_ascii().get(0) else fail Problem.bad_well
  if letter is not 'A'..='H' | 'T' { fail Problem.bad_well }
  is_trough = letter == 'T'
  bad_number = if is_trough { Problem.bad_trough } else { Problem.bad_well }
  number = place.bytes[1..].parse_digits(10) else fail bad_number
  if not (1 <= number <= 12) { fail bad_number }
  row = if is_trough { 0 } else { letter - 'A' }
  Well { tray: parse_tray(tray), row, column: u8(number - 1), is_trough }
}

fn parse_volume(word: Str) -> Microliters {
  claim every volume: Microliters {
    spells_number(word, volume) == (succeeds and result == volume)
  }

  number = word.parse_digits(10) else fail Problem.bad_volume
  Microliters.of(number) else fail Problem.bad_volume
}

// These are Unicode's line breaks, apart from LF.
const line_breaks: List<Text> = ["\r", "\u{b}", "\u{c}", "\u{85}", "\u{2028}", "\u{2029}"]

// An editor may show what follows one of them as another line, which the comment would swallow.
fn hides_a_line(remark: Str) -> Bool {
  line_breaks.any(mark => remark.cut_text(mark).1 is some(rest) and not rest.is_blank())
}

type Entry = blank | declaration(Keyword, Tray) | transfer(Transfer)

fn parse_entry(text: Str, line: Int) -> Entry {
  claim if succeeds {
    match result {
      :blank => is_blank(text)
      :declaration(keyword, tray) => declares(text, keyword, tray)
      :transfer(transfer) => transfer.line == line and asks_for(text, transfer)
    }
  }

  claim if fails Problem.hidden_line { has_line_break(text) } else if fails { is_malformed(text) }

  // These problems depend on other lines.
  claim if fails Problem(problem) {
    problem is not :late(_) | :needs_trough | :needs_well | :too_little
  }

  (content, comment) = text.cut('#')
  if comment is some(remark) and hides_a_line(remark) { fail Problem.hidden_line }

  match content.words().list() {
    [] => :blank
    [word, tray] => {
      keyword = Keyword.from_name(word) else fail Problem.bad_line
      :declaration(keyword, parse_tray(tray))
    }
    [source, "->", target, volume] => {
      (from, to) = (parse_well(source), parse_well(target))
      if from == to { fail Problem.same_well }
      :transfer(Transfer { line, from, to, microliters: parse_volume(volume) })
    }
    else => fail Problem.bad_line
  }
}

fn check_kinds(trough_trays: [Tray], transfer: Transfer) {
  claim succeeds == suits_its_trays(transfer, trough_trays)
  claim if fails BadLine { line, problem } {
    line == transfer.line and problem is :needs_trough | :needs_well
  }

  for well in [transfer.from, transfer.to] {
    if well.is_trough != trough_trays.has(well.tray) {
      problem = if well.is_trough { Problem.needs_well } else { Problem.needs_trough }
      fail BadLine { line: transfer.line, problem }
    }
  }
}

// Only a well that starts empty has a known volume, so only it can be found to run dry.
fn check_volumes(empty_trays: [Tray], transfers: [Transfer]) {
  claim succeeds == never_runs_dry(empty_trays, transfers)
  claim if fails BadLine { line, problem } {
    problem == :too_little and any transfer in transfers { transfer.line == line }
  }

  var gained = Map<Well, Int>()
  for at, transfer in transfers {
    invariant every well: Well { (gained.get(well) else 0) == net_gain(transfers[..at], well) }
    invariant never_runs_dry(empty_trays, transfers[..at])

    edit left = gained.get_or_insert(transfer.from, 0)
    left -= transfer.microliters
    if left < 0 and empty_trays.has(transfer.from.tray) {
      fail BadLine { line: transfer.line, problem: :too_little }
    }

    gained.get_or_insert(transfer.to, 0) += transfer.microliters
  }
}

pub fn Worklist.parse(text: Str) -> Worklist {
  spec all_lines = text.trim_prefix("\u{feff}").lines()

  // Both writers work from this one reading, so the comparison can't catch a mistake in it.
  claim if succeeds { is_reading_of(all_lines, result.trays, result.transfers) }

  // What's declared of a tray after a transfer might not have been so for that transfer.
  claim if succeeds {
    every at, line in all_lines, transfer in result.transfers, keyword: Keyword, tray: Tray {
      if declares(line, keyword, tray) { at + 1 < transfer.line }
    }
  }

  // A line is only refused for a reason. check_volumes says when a source has too little.
  claim if fails BadLine { line, problem } {
    1 <= line <= all_lines.size and match problem {
      :hidden_line => has_line_break(all_lines[line - 1])
      :late(keyword) => (any tray: Tray { declares(all_lines[line - 1], keyword, tray) })
        and any earlier in all_lines[..line - 1], transfer: Transfer { asks_for(earlier, transfer) }
      :needs_trough | :needs_well => any transfer: Transfer {
        asks_for(all_lines[line - 1], transfer)
          and (is_misnamed(transfer.from, all_lines[..line - 1])
            or is_misnamed(transfer.to, all_lines[..line - 1]))
      }
      :too_little => any transfer: Transfer { asks_for(all_lines[line - 1], transfer) }
      else => is_malformed(all_lines[line - 1])
    }
  }

  var trays = Trays {}, transfers = List<Transfer>()
  lines = text.trim_prefix("\u{feff}").lines()
  for index, entry_text in lines {
    invariant is_reading_of(lines[..index], trays, transfers)

    line = index + 1
    entry = parse_entry(entry_text, line) catch problem { fail BadLine { line, problem } }
    match entry {
      :blank => {}
      :declaration(keyword, tray) => {
        // Further down, it could be mistaken for a step, such as swapping in an empty tray.
        if not transfers.is_empty() { fail BadLine { line, problem: :late(keyword) } }
        trays.declare(keyword, tray)
      }
      :transfer(transfer) => {
        check_kinds(trays.troughs, transfer)
        transfers.push(transfer)
      }
    }
  }

  check_volumes(trays.empty, transfers)
  Worklist { trays, transfers }
}
