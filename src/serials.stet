// Ranges of serial numbers. A serial is compared character by character and never as a number, so
// 0150 is in the range from 0100 to 0199, and 150 isn't.
part proofs/serials

import json { Json }
import ./code { Code, Symbol, is_before, last_symbol }
import ./promises
import ./reading { Reading }
import ./shape { Shape, Slot, any_digit, any_letter, any_symbol, exactly, holds }

// Includes both ends.
pub data SerialRange { from: Code, to: Code }
  where from.symbols.size == to.symbols.size,
    "has ends of different lengths: keep the leading zeros, or give a range for each length",
    from.symbols <= to.symbols, "ends before it starts"

pub SerialRange is Json

// The lowest and highest serials of a range that a label could be.
pub data Span { lowest: List<Symbol>, highest: List<Symbol> }

pub fn SerialRange.has(self, serial: [Symbol]) -> Bool {
  claim result == @includes(serial)

  serial.size == @from.symbols.size and @from.symbols <= serial <= @to.symbols
}

// What a range means: the serial has as many characters as the ends, and is neither before the
// first nor after the last.
pub spec fn SerialRange.includes(self, serial: [Symbol]) -> Bool {
  is_between(@from.symbols, serial, @to.symbols)
}

spec fn is_between(low: [Symbol], serial: [Symbol], high: [Symbol]) -> Bool {
  low.size == serial.size == high.size
    and not is_before(serial, low)
    and not is_before(high, serial)
}

pub fn SerialRange.could_have(self, label: Reading) -> Bool {
  claim if label.allows(@from.symbols) or label.allows(@to.symbols) { result }
  claim result == any serial: List<Symbol> { label.allows(serial) and @includes(serial) }

  // A serial that has lost or gained leading zeros is outside the range.
  claim if label.whole() is some(serial) and serial.size != @from.symbols.size { not result }

  shapes_between(@from.symbols, @to.symbols).any(shape => label.could_be(shape))
}

// Whether the label could be a serial that looks like the range's, inside the range or not.
pub fn SerialRange.could_share_form(self, label: Reading) -> Bool {
  claim result
    == any serial: List<Symbol> { label.allows(serial) and promises.has_form_of(serial, self) }

  label.could_be(List.filled_by(@from.symbols.size, at => {
    shared_class(@from.symbols[at], @to.symbols[at])
  }))
}

// Whether the label could be as long as the sample, with digits and letters in the same places.
pub fn could_look_like(label: Reading, sample: Code) -> Bool {
  claim result
    == any serial: List<Symbol> { label.allows(serial) and promises.looks_like(serial, sample) }

  SerialRange { from: sample, to: sample }.could_share_form(label)
}

fn shared_class(a: Symbol, b: Symbol) -> Slot {
  if any_digit.has(a) and any_digit.has(b) { return any_digit }
  if any_letter.has(a) and any_letter.has(b) { any_letter } else { any_symbol }
}

pub fn SerialRange.span_of(self, label: Reading) -> Span? {
  claim if result is some(span) {
    label.allows(span.lowest)
      and @includes(span.lowest)
      and label.allows(span.highest)
      and @includes(span.highest)
  }

  claim every serial: List<Symbol> {
    if label.allows(serial) and @includes(serial) {
      result is some(span) and is_between(span.lowest, serial, span.highest)
    }
  }

  shapes = shapes_between(@from.symbols, @to.symbols)
  Span { lowest: try lowest_in(label, shapes), highest: try highest_in(label, shapes) }
}

// Splits a range into shapes, from lowest to highest. 0150 to 0420 is 0150, 015[1-Z], 01[6-Z]?,
// 0[2-3]??, 04[0-1]? and 0420.
fn shapes_between(low: [Symbol], high: [Symbol]) -> List<Shape> {
  require low.size == high.size
  proved require not is_before(high, low)
  claim is_in(result, low) and is_in(result, high)
  claim is_rising(result) and result.first() == exactly(low)
  claim every serial: List<Symbol> {
    if is_between(low, serial, high) { is_in(result, serial) }
  }

  claim every serial: List<Symbol> {
    if is_in(result, serial) { is_between(low, serial, high) }
  }

  var shapes: List<Shape> = [exactly(low)], fork: Size = 0
  while fork < low.size and low[fork] == high[fork] { fork += 1 }
  if fork == low.size {
    prove every serial: List<Symbol> {
      if is_between(low, serial, high) { serial == low }
    } by {
      _ = first_difference(serial, low)
    }

    return shapes
  }

  for at in reverse fork + 1..low.size {
    invariant every serial: List<Symbol> {
      if is_in(shapes, serial) {
        every same in 0..at { serial[same] == low[same] }
      }
    }

    invariant every serial: List<Symbol> {
      if is_in(shapes, serial) { is_between(low, serial, high) }
    }

    invariant every serial: List<Symbol> {
      every done in at..low.size {
        if branches(serial, low, done, low[done] + 1, last_symbol) { is_in(shapes, serial) }
      }
    }

    add_branch(edit shapes, low, at, low[at] + 1, last_symbol)
  }

  add_branch(edit shapes, low, fork, low[fork] + 1, high[fork] - 1)
  for at in fork + 1..high.size {
    invariant is_rising(shapes) and shapes.first() == exactly(low)
    invariant every serial: List<Symbol> {
      if is_in(shapes, serial) {
        any done in 0..at { branches(serial, high, done, 0, high[done] - 1) }
      }
    }

    invariant every serial: List<Symbol> {
      if is_in(shapes, serial) { is_between(low, serial, high) }
    }

    invariant every serial: List<Symbol> {
      every done in fork + 1..at {
        if branches(serial, high, done, 0, high[done] - 1) { is_in(shapes, serial) }
      }
    }

    add_branch(edit shapes, high, at, 0, high[at] - 1)
  }

  shapes.push(exactly(high))
  prove every serial: List<Symbol> {
    if is_between(low, serial, high) { is_in(shapes, serial) }
  } by {
    is_an_end_or_a_branch(low, serial, high, fork)
  }

  shapes
}

spec fn is_in(shapes: [Shape], serial: [Symbol]) -> Bool {
  any found in shapes { holds(found, serial) }
}

// Each shape's serials are before those of all later shapes.
spec fn is_rising(shapes: [Shape]) -> Bool {
  every later in 0..shapes.size {
    every earlier in 0..later { precedes(shapes[earlier], shapes[later]) }
  }
}

spec fn precedes(first: Shape, second: Shape) -> Bool {
  every a: List<Symbol> {
    every b: List<Symbol> {
      if holds(first, a) and holds(second, b) { is_before(a, b) }
    }
  }
}

// Adds the serials that follow `stem` up to position `at`, and have `low` to `high` there.
fn add_branch(edit shapes: List<Shape>, stem: [Symbol], at: Size, low: Int, high: Int) {
  require at < stem.size
  claim (old shapes).is_prefix_of(shapes)
  claim if is_rising(old shapes) and every serial: List<Symbol> {
    if is_in(old shapes, serial) {
      branches(serial, stem, at, 0, low - 1)
        or any done in 0..at { branches(serial, stem, done, 0, stem[done] - 1) }
    }
  } {
    is_rising(shapes)
  }

  claim every serial: List<Symbol> {
    is_in(shapes, serial) == (is_in(old shapes, serial) or branches(serial, stem, at, low, high))
  }

  if low > high { return }

  shapes.push(List.filled_by(stem.size, position => {
    if position < at {
      shape.only(stem[position])
    } else if position == at {
      Slot { low, high }
    } else {
      any_symbol
    }
  }))
}

// Returns a few codes that the label could be, which stand for all the rest: any other code that
// it could be is in just the same ranges as one of these. Membership changes only where a range
// starts or has just ended, so it's enough to take the first code from each such place on.
pub fn stand_ins(worn: Reading, ranges: [SerialRange]) -> Set<List<Symbol>> {
  claim every stand_in in result { worn.allows_at_face_value(stand_in) }
  claim if worn.marks.has(:gap) {
    any stand_in in result {
      every range in ranges { not range.includes(stand_in) }
    }
  }

  claim every serial: List<Symbol> {
    if worn.allows_at_face_value(serial) {
      any stand_in in result { is_in_no_more_ranges(stand_in, serial, ranges) }
    }
  } by {
    if not worn.marks.has(:gap) { nearest_will_do(result.keys(), serial, ranges) }
  }

  // If a `?` could be a dash here, hardly any worn label would be sure to be in a range.
  label = worn.at_face_value()

  // With a gap, a label could be too long for every range.
  longest = ranges.map(range => range.to.symbols.size).max() else 0
  var found = Set.of([label.first_filling(gap_size: longest + 1)])
  spec first = label.first_filling(gap_size: longest + 1)
  for done, range in ranges {
    invariant found.has(first)
    invariant every stand_in in found { label.allows(stand_in) }
    invariant every serial: List<Symbol> {
      every at in 0..done {
        if label.allows(serial) and ranges[at].is_passed_by(serial) {
          any stand_in in found {
            ranges[at].is_passed_by(stand_in) and not is_before(serial, stand_in)
          }
        }
      }
    }

    top = List.filled(range.to.symbols.size, Symbol(last_symbol))
    from_start = shapes_between(range.from.symbols, top)
    from_end = shapes_between(range.to.symbols, top)
    proof rest_is_past_the_first(from_end, range.to.symbols)
    prove every serial: List<Symbol> { is_in(from_end[1..], serial) == range.is_passed_by(serial) }
    if lowest_in(label, from_start) is some(stand_in) { _ = found.add(stand_in) }
    if lowest_in(label, from_end[1..]) is some(stand_in) { _ = found.add(stand_in) }
  }

  found
}

pub spec fn is_in_no_more_ranges(
  stand_in: [Symbol],
  serial: [Symbol],
  ranges: [SerialRange],
) -> Bool {
  every range in ranges {
    if range.includes(stand_in) { range.includes(serial) }
  }
}

fn lowest_in(label: Reading, shapes: [Shape]) -> List<Symbol>? {
  proved require is_rising(shapes)
  claim if result is some(found) { label.allows(found) and is_in(shapes, found) }
  claim every serial: List<Symbol> {
    if label.allows(serial) and is_in(shapes, serial) {
      result is some(found) and not is_before(serial, found)
    }
  }

  label.lowest(try shapes.first_where(shape => label.could_be(shape)))
}

fn highest_in(label: Reading, shapes: [Shape]) -> List<Symbol>? {
  proved require is_rising(shapes)
  claim if result is some(found) { label.allows(found) and is_in(shapes, found) }
  claim every serial: List<Symbol> {
    if label.allows(serial) and is_in(shapes, serial) {
      result is some(found) and not is_before(found, serial)
    }
  }

  label.highest(try shapes.last_where(shape => label.could_be(shape)))
}
