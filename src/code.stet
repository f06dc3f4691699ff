// Model numbers, serial numbers and kit numbers that are known in full.
import ./notation

// A digit or a letter, numbered in the order that serial numbers run: 0 to 9, and then A to Z.
pub type Symbol = Int where 0 <= it <= last_symbol

pub const last_symbol = 35

const alphabet = "0123456789ABCDEFGHIJKLMNOPQRSTUVWXYZ"

pub fn symbol_of(byte: u8) -> Symbol? { Symbol.of(Int(try byte.to_digit(36))) }

pub fn spell(symbols: [Symbol]) -> Text {
  symbols.map(symbol => "{Char(alphabet[symbol])}").join("")
}

// The order of two codes of the same length: the first symbol in which they differ decides.
pub spec fn is_before(a: [Symbol], b: [Symbol]) -> Bool {
  any at in 0..min(a.size, b.size) {
    a[at] < b[at] and every same in 0..at { a[same] == b[same] }
  }
}

pub spec fn begins_with(number: [Symbol], start: [Symbol]) -> Bool {
  start.size <= number.size and every at in 0..start.size { number[at] == start[at] }
}

// Labels and notices punctuate the same number in different ways, so these never count.
pub fn is_separator(byte: u8) -> Bool { byte is ' ' | '-' | '.' | '/' }

// People write 12..56 or 1234- for a number with a piece missing. Skipping that punctuation would
// make the number look complete, and could take an item out of a recall.
pub fn has_stray_punctuation(text: Str) -> Bool {
  claim result
    == (text.bytes.all(byte => notation.is_skipped(byte)) or not notation.is_well_punctuated(text))

  var is_after_mark = false
  for at, byte in text.bytes {
    invariant is_after_mark == notation.follows_something(text, at)
    invariant every done in 0..at {
      if notation.is_punctuation(text[done]) { notation.follows_something(text, done) }
    }

    if byte == ' ' { continue }
    if is_separator(byte) and not is_after_mark { return true }
    is_after_mark = not is_separator(byte)
  }

  not is_after_mark
}

// Two codes are the same if their symbols are. The text is kept to show it as it was written.
pub type Code { pub readonly written: Text, pub readonly symbols: List<Symbol> }
  claim @symbols == notation.symbols_in(@written)
  claim notation.is_well_punctuated(@written)

pub Code is Shown {
  fn text(self) -> Text { @written }
}

pub Code is FromText {
  misfit = "must be written in full, in the letters A to Z and digits, with no stray punctuation"

  fn read(text: Str) -> Code? {
    claim if result is some(code) { code.written == text }
    claim (result is not none)
      == (notation.symbols_in(text).size > 0
        and notation.is_well_punctuated(text)
        and every byte in text.bytes { notation.is_character(byte) or notation.is_skipped(byte) })

    if has_stray_punctuation(text) { return none }

    var symbols = List<Symbol>()
    for byte in text.bytes {
      if not is_separator(byte) { symbols.push(try symbol_of(byte)) }
    }

    if symbols.is_empty() { none } else { Code { written: text, symbols } }
  }
}

pub fn is_unbroken(text: Str) -> Bool {
  claim if result { notation.is_unbroken(text) }

  inside = text.trim()
  not inside.has('/') and not inside.has(' ')
}

expect Code.read("cr-01.z")?.symbols == Code.read("CR 01Z")?.symbols
expect Code.read("cr-01.z") is some(code) and spell(code.symbols) == "CR01Z"
expect Code.read("007")?.symbols != Code.read("7")?.symbols
expect Code.read(each("", " - ", "CR?", "CR*", "É1")) is none
