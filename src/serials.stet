// Ranges of serial numbers. A serial is compared character by character and never as a number, so
// 0150 is in the range from 0100 to 0199, and 150 isn't.
import json { Json }
import ./code { Code, Symbol, last_symbol }
import ./reading { Reading }
import ./shape { Shape, Slot, any_symbol, exactly }

// Includes both ends.
pub data SerialRange { from: Code, to: Code }
  where from.symbols.size == to.symbols.size,
    "has ends of different lengths: keep the leading zeros, or give a range for each length",
    from.symbols <= to.symbols, "ends before it starts"

pub SerialRange is Json

// The lowest and highest serials of a range that a label could be.
pub data Span { lowest: List<Symbol>, highest: List<Symbol> }

pub fn SerialRange.has(self, serial: [Symbol]) -> Bool {
  serial.size == @from.symbols.size and @from.symbols <= serial <= @to.symbols
}

pub fn SerialRange.could_have(self, label: Reading) -> Bool {
  shapes_between(@from.symbols, @to.symbols).any(shape => label.could_be(shape))
}

pub fn SerialRange.span_of(self, label: Reading) -> Span? {
  shapes = shapes_between(@from.symbols, @to.symbols).filter(shape => label.could_be(shape))
  Span {
    lowest: try label.lowest(try shapes.first()),
    highest: try label.highest(try shapes.last()),
  }
}

// Splits a range into shapes, from lowest to highest. 0150 to 0420 is 0150, 015[1-Z], 01[6-Z]?,
// 0[2-3]??, 04[0-1]? and 0420.
fn shapes_between(low: [Symbol], high: [Symbol]) -> List<Shape> {
  require low.size == high.size

  var shapes: List<Shape> = [exactly(low)], fork: Size = 0
  while fork < low.size and low[fork] == high[fork] { fork += 1 }
  if fork == low.size { return shapes }

  for at in reverse fork + 1..low.size {
    add_branch(edit shapes, low, at, low[at] + 1, last_symbol)
  }

  add_branch(edit shapes, low, fork, low[fork] + 1, high[fork] - 1)
  for at in fork + 1..high.size { add_branch(edit shapes, high, at, 0, high[at] - 1) }
  shapes.push(exactly(high))
  shapes
}

// Adds the serials that follow `stem` up to position `at`, and have `low` to `high` there.
fn add_branch(edit shapes: List<Shape>, stem: [Symbol], at: Size, low: Int, high: Int) {
  if low > high { return }

  shapes.push(List.filled_by(stem.size, position => {
    if position < at {
      shape.only(stem[position])
    } else if position == at {
      Slot { low, high }
    } else {
      any_symbol
    }
  }))
}
