// What a worklist's lines mean, for claims. It's written from README.md, and shares nothing with
// the parser but std's reading of lines, words and digits.
import ./transfer { Transfer, Tray, Well }
import ./worklist { Keyword, Trays }

// A comment runs from # to the end of the line.
pub spec fn words_of(line: [u8]) -> List<List<u8>> { line[..line.find_or_end('#')].word_list() }

// CR, VT, FF, NEL, or Unicode's separator of lines or paragraphs.
pub spec fn has_line_break(line: [u8]) -> Bool {
  line.contains("\r".bytes)
    or line.contains("\u{b}".bytes)
    or line.contains("\u{c}".bytes)
    or line.contains("\u{85}".bytes)
    or line.contains("\u{2028}".bytes)
    or line.contains("\u{2029}".bytes)
}

pub spec fn spells_number(word: [u8], number: Int) -> Bool {
  word.parse_digits(10) is some(value) and value == number
}

spec fn spells_row(letter: u8, well: Well) -> Bool {
  if well.is_trough {
    letter == 'T' or letter == 't'
  } else {
    letter == 'A' + well.row or letter == 'a' + well.row
  }
}

// As in 2:B3 or 2:b03, or for a trough 1:T3.
pub spec fn spells_well(word: [u8], well: Well) -> Bool {
  colon = word.find_or_end(':')
  colon + 1 < word.size
    and spells_number(word[..colon], well.tray)
    and spells_row(word[colon + 1], well)
    and spells_number(word[colon + 2..], well.column + 1)
}

pub spec fn is_blank(line: [u8]) -> Bool { words_of(line).size == 0 }

spec fn spelling(keyword: Keyword) -> [u8] {
  match keyword {
    :empty => "empty".bytes
    :troughs => "troughs".bytes
    :last => "last".bytes
  }
}

// As in `empty 2`, `troughs 1` or `last 4`.
pub spec fn declares(line: [u8], keyword: Keyword, tray: Tray) -> Bool {
  words_of(line) is [word, number] and word == spelling(keyword) and spells_number(number, tray)
}

// It's a well on a tray that these lines declare to hold troughs, or a trough on any other.
pub spec fn is_misnamed(well: Well, lines: [Str]) -> Bool {
  well.is_trough != any line in lines { declares(line, :troughs, well.tray) }
}

// As in `1:A1 -> 2:B3 50`.
pub spec fn asks_for(line: [u8], transfer: Transfer) -> Bool {
  words_of(line) is [source, arrow, target, volume]
    and spells_well(source, transfer.from)
    and arrow == "->".bytes
    and spells_well(target, transfer.to)
    and spells_number(volume, transfer.microliters)
}

pub spec fn is_malformed(line: [u8]) -> Bool {
  not is_blank(line)
    and (every keyword: Keyword, tray: Tray { not declares(line, keyword, tray) })
    and every transfer: Transfer { not asks_for(line, transfer) }
}

spec fn is_declared(trays: Trays, keyword: Keyword, tray: Tray) -> Bool {
  match keyword {
    :empty => trays.empty.has(tray)
    :troughs => trays.troughs.has(tray)
    :last => trays.last.has(tray)
  }
}

// These are the trays and the transfers that the lines have, and nothing else. No line is skipped
// unless it's blank, none is read twice, and they stay in order.
pub spec fn is_reading_of(lines: [Str], trays: Trays, transfers: [Transfer]) -> Bool {
  (every keyword: Keyword, tray: Tray {
    if is_declared(trays, keyword, tray) {
      any line in lines { declares(line, keyword, tray) }
    }
  })
    and (every transfer in transfers {
      1 <= transfer.line <= lines.size and asks_for(lines[transfer.line - 1], transfer)
    })
    and (every at in 1..transfers.size { transfers[at - 1].line < transfers[at].line })
    and every index, line in lines {
      is_blank(line)
        or (any keyword: Keyword, tray: Tray {
          declares(line, keyword, tray) and is_declared(trays, keyword, tray)
        })
        or any transfer in transfers { transfer.line == index + 1 }
    }
}
