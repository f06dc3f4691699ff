// Sets of codes that have one length, and a run of allowed symbols at each position. A model
// number is one shape, and so is a day's date code. A serial range is a few of them.
import ./code { Symbol, last_symbol }

// Includes both ends.
pub data Slot { low: Symbol, high: Symbol } where low <= high

pub type Shape = List<Slot>

pub const any_symbol = Slot { low: 0, high: last_symbol }
pub const any_digit = Slot { low: 0, high: 9 }
pub const any_letter = Slot { low: 10, high: last_symbol }

pub fn only(symbol: Symbol) -> Slot { Slot { low: symbol, high: symbol } }

pub fn Slot.has(self, symbol: Symbol) -> Bool { @low <= symbol <= @high }

pub spec fn holds(slots: [Slot], symbols: [Symbol]) -> Bool {
  slots.size == symbols.size
    and every at in 0..slots.size { slots[at].low <= symbols[at] <= slots[at].high }
}

pub fn has(slots: [Slot], symbols: [Symbol]) -> Bool {
  if slots.size != symbols.size { return false }
  for at, slot in slots {
    if not slot.has(symbols[at]) { return false }
  }

  true
}

pub fn exactly(symbols: [Symbol]) -> Shape {
  claim holds(result, symbols)
  claim every other: List<Symbol> {
    if holds(result, other) { other == symbols }
  }

  symbols.map(symbol => only(symbol))
}
