// What the things that people type mean, as README.md describes them. The readers are proved
// against these definitions, which use none of their code.
import time { Date }
import ./code { Symbol }
import ./shape { Slot }

// `digit_of` is from std. It gives 0 to 9 for a digit, and 10 to 35 for a letter of either case.
pub spec fn is_character(byte: u8) -> Bool { digit_of(byte) < 36 }

pub spec fn is_punctuation(byte: u8) -> Bool { byte is '-' | '.' | '/' }

pub spec fn is_skipped(byte: u8) -> Bool { byte == ' ' or is_punctuation(byte) }

// Each dash, dot or slash joins two things. Any other, as in 12..56 or 1234-, may stand for
// characters that were left out.
pub spec fn is_well_punctuated(text: [u8]) -> Bool {
  every at in 0..text.size {
    if is_punctuation(text[at]) { follows_something(text, at) and precedes_something(text, at) }
  }
}

pub spec fn follows_something(text: [u8], at: Int) -> Bool {
  any before in 0..min(at, text.size) {
    not is_skipped(text[before]) and is_all_spaces(text, before + 1, at)
  }
}

pub spec fn precedes_something(text: [u8], at: Int) -> Bool {
  any after in max(at + 1, 0)..text.size { not is_skipped(text[after]) }
}

spec fn is_all_spaces(text: [u8], start: Int, end: Int) -> Bool {
  every at in max(start, 0)..min(end, text.size) { text[at] == ' ' }
}

// No slash or space parts two of its characters, as one would in a list of numbers.
pub spec fn is_unbroken(text: [u8]) -> Bool {
  every at in 0..text.size {
    if text[at] is '/' | ' ' {
      (every before in 0..at { not is_character(text[before]) })
        or every after in at + 1..text.size { not is_character(text[after]) }
    }
  }
}

// As a family's name does. Only spaces may follow the star.
pub spec fn ends_in_its_only_star(text: [u8]) -> Bool {
  any star in 0..text.size {
    text[star] == '*'
      and is_all_spaces(text, star + 1, text.size)
      and every at in 0..star { is_character(text[at]) or is_skipped(text[at]) }
  }
}

// A number that's written in full is all of its letters and digits, including any leading zeros.
pub spec fn symbols_in(text: [u8]) -> List<Symbol> {
  last = text.last() else return []
  before = symbols_in(text[..text.size - 1])
  if is_character(last) { before + [Symbol(digit_of(last))] } else { before }
}

// Whether a label's text from `column` on could be the symbols from `at` on.
pub spec fn label_allows(text: [u8], column: Int, symbols: [Symbol], at: Int) -> Bool {
  decreases text.size - column

  if column < 0 or at < 0 or at > symbols.size { return false }
  if column >= text.size { return at == symbols.size }

  next = piece_end(text, column)
  if is_skipped(text[column]) { return label_allows(text, next, symbols, at) }
  if text[column] == '*' {
    return any end in at..=symbols.size { label_allows(text, next, symbols, end) }
  }

  (at < symbols.size
      and piece_allows(text, column, symbols[at])
      and label_allows(text, next, symbols, at + 1))
    or (may_hide_a_dash(text, column) and label_allows(text, next, symbols, at))
}

// A piece of a label is one byte, or a pair of brackets with all that's between them.
pub spec fn piece_end(text: [u8], column: Int) -> Int {
  claim result > column

  if text.get(column) is some('[') and text[column + 1..].find(']') is some(size) {
    column + size + 2
  } else {
    column + 1
  }
}

pub spec fn piece_allows(text: [u8], column: Int, symbol: Symbol) -> Bool {
  byte = text.get(column) else return false
  match byte {
    '?' | '*' => true
    '[' => text[column + 1..].find(']') is some(size)
      and lists(text[column + 1..column + 1 + size], symbol)
    else => digit_of(byte) == symbol
  }
}

// Whether the text between two brackets has the symbol, by itself or in a run.
pub spec fn lists(text: [u8], symbol: Symbol) -> Bool {
  (any byte in text { digit_of(byte) == symbol }) or any at in 1..text.size - 1 {
    text[at] == '-' and digit_of(text[at - 1]) <= symbol <= digit_of(text[at + 1])
  }
}

pub spec fn may_hide_a_dash(text: [u8], column: Int) -> Bool {
  0 < column < text.size - 1 and text[column] == '?'
}

// As in ??? or ??-???, which people write for a label that they can't read at all.
pub spec fn is_only_question_marks(text: [u8]) -> Bool {
  every byte in text { byte == '?' or is_skipped(byte) }
}

// The piece that starts at this column could be either of two characters, so it wasn't read.
pub spec fn is_unread_at(text: [u8], column: Int) -> Bool {
  any a: Symbol {
    any b: Symbol {
      a != b and piece_allows(text, column, a) and piece_allows(text, column, b)
    }
  }
}

pub spec fn period_has(text: [u8], day: Date) -> Bool {
  match text.word_list() {
    [unit] => compare(day, unit) == 0
    [word, unit] =>
      (word == "from" and compare(day, unit) >= 0) or (word == "until" and compare(day, unit) <= 0)
    [start, word, end] => word == "to" and compare(day, start) >= 0 and compare(day, end) <= 0
    else => false
  }
}

// This is below 0 for a day before the year, month or day that's written, and 0 for one in it.
pub spec fn compare(day: Date, unit: [u8]) -> Int {
  if day.year != year_at(unit, 0) or unit.size == "YYYY".size { return day.year - year_at(unit, 0) }
  if day.month != pair_at(unit, 5) or unit.size == "YYYY-MM".size {
    return day.month - pair_at(unit, 5)
  }

  day.day - pair_at(unit, 8)
}

pub spec fn year_at(text: [u8], at: Int) -> Int { pair_at(text, at) * 100 + pair_at(text, at + 2) }

pub spec fn pair_at(text: [u8], at: Int) -> Int {
  if 0 <= at < text.size - 1 { digit_of(text[at]) * 10 + digit_of(text[at + 1]) } else { 0 }
}

// The codes that a pattern's text gives for a day.
pub spec fn code_on(pattern: [u8], day: Date) -> List<Slot> {
  opaque

  fields_in(pattern).flat_map(field => field_on(field, year_for(pattern, day), day))
}

// A field is one byte, or all from a < to the next >.
pub spec fn fields_in(pattern: [u8]) -> List<List<u8>> {
  decreases pattern.size

  first = pattern.first() else return []
  if is_skipped(first) { return fields_in(pattern[1..]) }
  size = if first == '<' and pattern[1..].find('>') is some(inside) { inside + 2 } else { 1 }
  [pattern[..size]] + fields_in(pattern[size..])
}

// A month or a day of the year belongs to the calendar year, even beside a week.
pub spec fn year_for(pattern: [u8], day: Date) -> Int {
  fields = fields_in(pattern)
  if any field in fields {
    field == "<MM>" or field.starts_with("<M:") or field == "<DDD>"
  } {
    return day.year
  }

  if fields.has("<WW>") { week_of(day).0 } else { day.year }
}

pub spec fn field_on(field: [u8], year: Int, day: Date) -> List<Slot> {
  if field == "?" { return [Slot { low: 0, high: 35 }] }
  symbols = if field.size < 2 {
    symbols_in(field)
  } else {
    named(field[1..field.size - 1], year, day)
  }

  symbols.map(symbol => Slot { low: symbol, high: symbol })
}

pub spec fn named(name: [u8], year: Int, day: Date) -> List<Symbol> {
  if name == "Y" { return last_digits(year, 1) }
  if name == "YY" { return last_digits(year, 2) }
  if name == "YYYY" { return last_digits(year, 4) }
  if name == "MM" { return last_digits(day.month, 2) }
  if name == "DD" { return last_digits(day.day, 2) }
  if name == "WW" { return last_digits(week_of(day).1, 2) }
  if name == "DDD" { return last_digits(place_in_year(day), 3) }
  if name.starts_with("M:") { return letter(name["M:".size..], day.month - 1) }
  if name.size < "Y2010:".size { return [] }
  letter(name["Y2010:".size..], year - year_at(name, 1))
}

pub spec fn last_digits(number: Int, count: Int) -> List<Symbol> {
  if count <= 0 {
    []
  } else {
    last_digits(number / 10, count - 1) + [Symbol(number.floor_mod(10))]
  }
}

// The letter that's this many steps after the first, going around. All that's written takes a step.
pub spec fn letter(letters: [u8], steps: Int) -> List<Symbol> {
  if letters.is_empty() { return [] }
  byte = letters[steps.floor_mod(letters.size)]
  if is_character(byte) { [Symbol(digit_of(byte))] } else { [] }
}

pub spec fn place_in_year(day: Date) -> Int {
  day.day_number() - Date { year: day.year, month: 1, day: 1 }.day_number() + 1
}

// An ISO week runs from Monday to Sunday. Week n of a year is the one with its nth Thursday.
pub spec fn week_of(day: Date) -> (Int, Int) {
  thursday = place_in_year(day) - day.weekday() + 4
  if thursday < 1 {
    return (day.year - 1, (thursday + year_length(day.year - 1) + 6) / 7)
  }

  if thursday > year_length(day.year) { (day.year + 1, 1) } else { (day.year, (thursday + 6) / 7) }
}

spec fn year_length(year: Int) -> Int {
  if year % 4 == 0 and (year % 100 != 0 or year % 400 == 0) { 366 } else { 365 }
}
