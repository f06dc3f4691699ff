// What the things that people type mean, as README.md describes them. The readers are proved
// against these definitions, which use none of their code.
import time { Date }
import ./code { Symbol }

// `digit_of` is from std. It gives 0 to 9 for a digit, and 10 to 35 for a letter of either case.
pub spec fn is_character(byte: u8) -> Bool { digit_of(byte) < 36 }

pub spec fn is_punctuation(byte: u8) -> Bool { byte is '-' | '.' | '/' }

pub spec fn is_skipped(byte: u8) -> Bool { byte == ' ' or is_punctuation(byte) }

// A number that's written in full is all of its letters and digits, including any leading zeros.
pub spec fn symbols_in(text: [u8]) -> List<Symbol> {
  last = text.last() else return []
  before = symbols_in(text[..text.size - 1])
  if is_character(last) { before + [Symbol(digit_of(last))] } else { before }
}

// Whether a label's text from `column` on could be the symbols from `at` on.
pub spec fn label_allows(text: [u8], column: Int, symbols: [Symbol], at: Int) -> Bool {
  decreases text.size - column

  if column < 0 or at < 0 or at > symbols.size { return false }
  if column >= text.size { return at == symbols.size }

  next = piece_end(text, column)
  if is_skipped(text[column]) { return label_allows(text, next, symbols, at) }
  if text[column] == '*' {
    return any end in at..=symbols.size { label_allows(text, next, symbols, end) }
  }

  (at < symbols.size
      and piece_allows(text, column, symbols[at])
      and label_allows(text, next, symbols, at + 1))
    or (may_hide_a_dash(text, column) and label_allows(text, next, symbols, at))
}

// A piece of a label is one byte, or a pair of brackets with all that's between them.
pub spec fn piece_end(text: [u8], column: Int) -> Int {
  claim result > column

  if text.get(column) is some('[') and text[column + 1..].find(']') is some(size) {
    column + size + 2
  } else {
    column + 1
  }
}

pub spec fn piece_allows(text: [u8], column: Int, symbol: Symbol) -> Bool {
  byte = text.get(column) else return false
  match byte {
    '?' | '*' => true
    '[' => text[column + 1..].find(']') is some(size)
      and lists(text[column + 1..column + 1 + size], symbol)
    else => digit_of(byte) == symbol
  }
}

// Whether the text between two brackets has the symbol, by itself or in a run.
pub spec fn lists(text: [u8], symbol: Symbol) -> Bool {
  (any byte in text { digit_of(byte) == symbol }) or any at in 1..text.size - 1 {
    text[at] == '-' and digit_of(text[at - 1]) <= symbol <= digit_of(text[at + 1])
  }
}

pub spec fn may_hide_a_dash(text: [u8], column: Int) -> Bool {
  0 < column < text.size - 1 and text[column] == '?'
}

pub spec fn period_has(text: [u8], day: Date) -> Bool {
  match text.word_list() {
    [unit] => compare(day, unit) == 0
    [word, unit] =>
      (word == "from" and compare(day, unit) >= 0) or (word == "until" and compare(day, unit) <= 0)
    [start, word, end] => word == "to" and compare(day, start) >= 0 and compare(day, end) <= 0
    else => false
  }
}

// This is below 0 for a day before the year, month or day that's written, and 0 for one in it.
pub spec fn compare(day: Date, unit: [u8]) -> Int {
  if day.year != year_at(unit, 0) or unit.size == "YYYY".size { return day.year - year_at(unit, 0) }
  if day.month != pair_at(unit, 5) or unit.size == "YYYY-MM".size {
    return day.month - pair_at(unit, 5)
  }

  day.day - pair_at(unit, 8)
}

pub spec fn year_at(text: [u8], at: Int) -> Int { pair_at(text, at) * 100 + pair_at(text, at + 2) }

pub spec fn pair_at(text: [u8], at: Int) -> Int {
  if 0 <= at < text.size - 1 { digit_of(text[at]) * 10 + digit_of(text[at + 1]) } else { 0 }
}
