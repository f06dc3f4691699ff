// What a volunteer could make out on a worn label.
//
//   A 7     a character that was read
//   ?       one character that can't be read
//   [38]    one of these characters, or of a run of them, as in [0-9]
//   *       a missing piece of any length, which may have held nothing
part proofs/reading

import ./code {
  Symbol, begins_with, has_stray_punctuation, is_before, is_separator, last_symbol, symbol_of,
}
import ./notation
import ./promises { Truth }
import ./shape { Slot, holds, only }

pub type Choices = List<Symbol> where it.size > 0

pub type Mark =
  | one_of(Choices)
  // A `?` inside a label. It may hide a separator, so CR?100 could be CR-100, which is CR100.
  | smudge
  | gap

// `columns` says where each mark is in the written text.
pub type Reading { pub readonly written: Text, pub readonly marks: List<Mark>, columns: List<Size> }
  claim notation.is_well_punctuated(@written)
  claim @columns.size == @marks.size
  claim every at, mark in @marks {
    if mark is not :one_of([_]) { notation.is_unread_at(@written, @columns[at]) }
  }

pub Reading is Shown {
  fn text(self) -> Text { @written }
}

pub Reading is FromText {
  misfit = "must be letters and digits, with ?, * or [38] for what can't be read"

  fn read(text: Str) -> Reading? {
    // A reading allows just the codes that its text does.
    claim if result is some(label) {
      label.written == text.trim() and every symbols: List<Symbol> {
        label.allows(symbols) == notation.label_allows(text.trim(), 0, symbols, 0)
      }
    }

    parse(text.trim())
  }
}

// The reading of a label that's missing, or that nobody has looked at.
pub fn Reading.unread() -> Reading {
  claim every symbols: List<Symbol> { result.allows(symbols) }

  Reading { written: "*", marks: [:gap], columns: [0] }
}

// What a reading means: the label could really be these symbols.
pub spec fn Reading.allows(self, symbols: [Symbol]) -> Bool { stand_for(@marks, 0, symbols, 0) }

// The label could be these symbols, and no `?` would have to be a separator for that. A label with
// a gap can hide any number of characters, so there all that it allows is counted.
pub spec fn Reading.allows_at_face_value(self, symbols: [Symbol]) -> Bool {
  @allows(symbols) and (@marks.has(:gap) or symbols.size == @marks.size)
}

// Whether the marks from `done` on can stand for the symbols from `at` on.
spec fn stand_for(marks: [Mark], done: Int, symbols: [Symbol], at: Int) -> Bool {
  decreases marks.size - done

  if done < 0 or at < 0 or at > symbols.size { return false }
  if done >= marks.size { return at == symbols.size }
  match marks[done] {
    :one_of(choices) =>
      at < symbols.size and choices.has(symbols[at]) and stand_for(marks, done + 1, symbols, at + 1)
    :smudge =>
      stand_for(marks, done + 1, symbols, at) or stand_for(marks, done + 1, symbols, at + 1)
    :gap => any end in at..=symbols.size { stand_for(marks, done + 1, symbols, end) }
  }
}

fn parse(text: Str) -> Reading? {
  claim if result is some(label) { label.written == text }
  claim every symbols: List<Symbol> {
    if result is some(label) {
      label.allows(symbols) == notation.label_allows(text, 0, symbols, 0)
    }
  } by {
    if result is some(label) {
      marks_mean_their_text(text, label.marks, label.columns, 0, 0, symbols)
    }
  }

  if text.is_empty() or has_stray_punctuation(text) { return none }

  var marks = List<Mark>(), columns = List<Size>(), at: Size = 0
  while at < text.size {
    // This ties each mark to its piece of the text.
    invariant is_parsed_up_to(text, marks, columns, at)

    column = at
    at += 1
    if is_separator(text[column]) { continue }

    mark: Mark = match text[column] {
      '*' => :gap
      '?' if column == 0 or at == text.size => :one_of(every_symbol())
      '?' => :smudge
      '[' => {
        size = try text.bytes[at..].find(']')
        at += size + 1
        :one_of(try parse_choices(text.bytes[column + 1..at - 1]))
      }
      else => :one_of([try symbol_of(text[column])])
    }

    proof worn_mark_is_unread(mark, text, column)
    marks.push(mark)
    columns.push(column)
  }

  Reading { written: text, marks, columns }
}

fn parse_choices(text: [u8]) -> Choices? {
  claim if result is some(listed) {
    listed.all_distinct(choice => choice)
      and every symbol: Symbol { listed.has(symbol) == notation.lists(text, symbol) }
  }

  if is_run_of_numbers(text) { return none }

  var choices = List<Symbol>(), rest = text
  while not rest.is_empty() {
    spec done = text.size - rest.size

    invariant done >= 0 and rest == text[done..] and (done == 0 or text[done - 1] != '-')
    invariant every symbol: Symbol { choices.has(symbol) == notation.lists(text[..done], symbol) }

    is_run = rest.size >= 3 and rest[1] == '-'
    low = try symbol_of(rest[0])
    high = if is_run { try symbol_of(rest[2]) } else { low }
    if high < low { return none }
    add_run(edit choices, low, high)
    rest = rest[if is_run { 3 } else { 1 }..]
  }

  Choices.of(choices)
}

// Someone who writes [10-19] means two characters, and not one of 1, 0-1 and 9.
fn is_run_of_numbers(text: [u8]) -> Bool {
  (low, some(high)) = text.cut('-') else return false
  max(low.size, high.size) > 1
    and low.all(byte => byte.is_digit())
    and high.all(byte => byte.is_digit())
}

fn add_run(edit choices: List<Symbol>, low: Symbol, high: Symbol) {
  claim if (old choices).all_distinct(choice => choice) { choices.all_distinct(choice => choice) }
  claim every symbol: Symbol {
    choices.has(symbol) == ((old choices).has(symbol) or low <= symbol <= high)
  }

  for next in low..=high { choices.push_unique(next) }
}

fn every_symbol() -> Choices {
  claim every symbol: Symbol { result.has(symbol) }

  List.filled_by(last_symbol + 1, symbol => Symbol(symbol))
}

fn Mark.symbol(self) -> Symbol? {
  if self is :one_of([symbol]) { symbol } else { none }
}

pub fn Mark.is_worn(self) -> Bool { @symbol() is none }

// Returns the label's symbols if all of them were read.
pub fn Reading.whole(self) -> List<Symbol>? {
  claim (result is none) == @marks.any(mark => mark.is_worn())
  claim if result is some(known) {
    every symbols: List<Symbol> { @allows(symbols) == (symbols == known) }
  }

  var found = List<Symbol>()
  for done, mark in @marks {
    invariant every symbols: List<Symbol> {
      if @allows(symbols) {
        stand_for(@marks, done, symbols, done) and symbols[..done] == found
      }
    }

    found.push(try mark.symbol())
  }

  prove @allows(@some_filling())
  found
}

pub fn Reading.is_only_question_marks(self) -> Bool {
  claim result == notation.is_only_question_marks(@written)

  @written.bytes.all(byte => byte == '?' or is_separator(byte))
}

// Whether some way of filling in the label gives a code of this shape.
pub fn Reading.could_be(self, shape: [Slot]) -> Bool {
  claim result == any symbols: List<Symbol> { @allows(symbols) and holds(shape, symbols) }

  // fits[at] says whether the marks that are done could be the slots from `at` on.
  var fits = List.filled_by(shape.size + 1, at => at == shape.size)
  for done, mark in reverse @marks {
    invariant every at in 0..=shape.size { fits[at] == fit(@marks, done, shape, at) }

    fits = fits_with(mark, shape, fits)
  }

  proof fit_is_exact(@marks, shape)
  fits[0]
}

// Given where in the shape the marks after this one can start, returns where this one can.
fn fits_with(mark: Mark, shape: [Slot], rest: [Bool]) -> List<Bool> {
  require rest.size == shape.size + 1

  List.filled_by(rest.size, at => match mark {
    :one_of(choices) =>
      at < shape.size and rest[at + 1] and choices.any(symbol => shape[at].has(symbol))
    :smudge => rest[at] or (at < shape.size and rest[at + 1])
    :gap => rest[at..].has(true)
  })
}

pub fn Reading.could_spell(self, symbols: [Symbol]) -> Bool {
  claim result == @allows(symbols)

  @could_be(shape.exactly(symbols))
}

// Returns the first code of this shape that the label could be, in the order that serials run.
pub fn Reading.lowest(self, shape: [Slot]) -> List<Symbol>? { @extreme(shape, :lowest) }

pub fn Reading.highest(self, shape: [Slot]) -> List<Symbol>? { @extreme(shape, :highest) }

type End = lowest | highest

fn Reading.extreme(self, shape: [Slot], end: End) -> List<Symbol>? {
  claim if result is some(found) { @allows(found) and holds(shape, found) }
  claim every symbols: List<Symbol> {
    if @allows(symbols) and holds(shape, symbols) {
      result is some(found)
        and not if end is :lowest { is_before(symbols, found) } else { is_before(found, symbols) }
    }
  }

  if not @could_be(shape) { return none }

  var narrowed = copy shape
  for at in 0..shape.size {
    invariant every later in at..shape.size { narrowed[later] == shape[later] }
    invariant every done in 0..at {
      narrowed[done].low == narrowed[done].high and shape[done].has(narrowed[done].low)
    }

    invariant every symbols: List<Symbol> {
      every done in 0..at {
        if @allows(symbols)
            and holds(shape, symbols)
            and every same in 0..done { symbols[same] == narrowed[same].low } {
          not end.is_nearer(symbols[done], narrowed[done].low)
        }
      }
    }

    @settle(edit narrowed, at, end)
  }

  narrowed.map(slot => slot.low)
}

spec fn End.is_nearer(self, a: Symbol, b: Symbol) -> Bool {
  if self is :lowest { a < b } else { a > b }
}

// Narrows a slot to one symbol, by moving in from one end for as long as nothing fits there.
fn Reading.settle(self, edit shape: List<Slot>, at: Size, end: End) {
  require at < shape.size
  proved require any symbols: List<Symbol> { @allows(symbols) and holds(shape, symbols) }
  claim shape == (old shape).with_item_at(at, shape[at])
  claim shape[at].low == shape[at].high and (old shape)[at].has(shape[at].low)
  claim any symbols: List<Symbol> { @allows(symbols) and holds(shape, symbols) }
  claim every symbols: List<Symbol> {
    if @allows(symbols) and holds(old shape, symbols) {
      not end.is_nearer(symbols[at], shape[at].low)
    }
  }

  slot = shape[at]
  for step in 0..slot.high - slot.low + 1 {
    invariant every symbols: List<Symbol> {
      if @allows(symbols) and holds(old shape, symbols) {
        if end is :lowest {
          symbols[at] >= slot.low + step
        } else {
          symbols[at] <= slot.high - step
        }
      }
    }

    shape[at] = only(if end is :lowest { slot.low + step } else { slot.high - step })
    if @could_be(shape) { return }
  }
}

// Returns the first code that the label could be, if each gap hides this many characters.
pub fn Reading.first_filling(self, gap_size: Size) -> List<Symbol> {
  claim if @marks.has(:gap) { result.size >= gap_size } else { result.size == @marks.size }
  claim every symbols: List<Symbol> {
    if not @marks.has(:gap) and @allows_at_face_value(symbols) { not is_before(symbols, result) }
  } by {
    goes_mark_by_mark(@marks, 0, symbols)
  }

  claim @allows(result)

  var filling = List<Symbol>()
  for done, mark in @marks {
    invariant if @marks[..done].has(:gap) { filling.size >= gap_size } else { filling.size == done }
    invariant every symbols: List<Symbol> {
      if filling.is_prefix_of(symbols) and stand_for(@marks, done, symbols, filling.size) {
        @allows(symbols)
      }
    }

    invariant @marks.has(:gap) or every at in 0..done {
      @marks[at].may_be(filling[at]) and every symbol: Symbol {
        if @marks[at].may_be(symbol) { filling[at] <= symbol }
      }
    }

    match mark {
      :one_of(choices) => filling.push(choices.min() else panic("there's always a choice"))
      :smudge => filling.push(0)
      :gap => filling.grow_by(gap_size, 0)
    }
  }

  filling
}

// Returns a code that the label could be and that begins with `start`, if there is one.
pub fn Reading.filling_from(self, start: [Symbol]) -> List<Symbol>? {
  claim if result is some(found) { @allows(found) and begins_with(found, start) }
  claim every symbols: List<Symbol> {
    if @allows(symbols) and begins_with(symbols, start) { result is not none }
  }

  // A real number may be longer than any list.
  claim every truth: Truth {
    if @allows(truth.model) and begins_with(truth.model, start) { result is not none }
  }

  // reached[at] says whether the marks that are done could be the first `at` symbols.
  var reached = List.filled_by(start.size + 1, at => at == 0)
  for done, mark in @marks {
    invariant reached.size == start.size + 1
    invariant every symbols: List<Symbol> { @goes_on_from(reached, start, done, symbols) }
    invariant every truth: Truth { @goes_on_from(reached, start, done, truth.model) }

    if not reached.has(true) { return none }
    if reached[start.size] or mark is :gap { return @fill_after(start, rest: done) }

    reached = List.filled_by(reached.size, at => {
      (mark is :smudge and reached[at])
        or (at > 0 and reached[at - 1] and mark.could_hide(start[at - 1..at]))
    })
  }

  if reached[start.size] { copy start } else { none }
}

// Returns these symbols, and then one for each mark from `rest` on.
fn Reading.fill_after(self, start: [Symbol], rest: Size) -> List<Symbol> {
  require rest <= @marks.size
  claim begins_with(result, start) and stand_for(@marks, rest, result, start.size)

  var filling = copy start
  for done in rest..@marks.size {
    filling.push(if @marks[done] is :one_of(choices) { choices[0] } else { 0 })
  }

  filling
}

// Returns every code that the label could be. There are 37 times as many for each `?` inside it.
pub fn Reading.fillings(self) -> List<List<Symbol>> {
  require not @marks.has(:gap)
  claim every symbols: List<Symbol> { result.has(symbols) == @allows(symbols) }

  var ends: List<List<Symbol>> = [[]]
  for done, mark in reverse @marks {
    invariant every symbols: List<Symbol> {
      every at in 0..=symbols.size {
        ends.has(symbols[at..]) == stand_for(@marks, done, symbols, at)
      }
    }

    choices = if mark is :one_of(listed) { copy listed } else { every_symbol() }
    longer = prefixed(choices, ends)
    ends = if mark is :smudge { longer + ends } else { longer }
  }

  ends
}

fn prefixed(choices: [Symbol], ends: [List<Symbol>]) -> List<List<Symbol>> {
  claim every symbols: List<Symbol> {
    every at in 0..=symbols.size {
      result.has(symbols[at..])
        == (at < symbols.size and choices.has(symbols[at]) and ends.has(symbols[at + 1..]))
    }
  }

  choices.flat_map(symbol => ends.map(end => [symbol] + end))
}

// Returns the reading that takes each `?` for a letter or a digit, and never for a separator.
pub fn Reading.at_face_value(self) -> Reading {
  claim every symbols: List<Symbol> {
    if result.allows(symbols) { @allows_at_face_value(symbols) }
  } by {
    face_value_allows_less(@marks, result.marks, 0, symbols)
  }

  claim result.marks.size == @marks.size and result.marks.has(:gap) == @marks.has(:gap)
  claim every symbols: List<Symbol> {
    if not @marks.has(:gap) and @allows_at_face_value(symbols) { result.allows(symbols) }
  } by {
    goes_mark_by_mark(@marks, 0, symbols)
    goes_mark_by_mark(result.marks, 0, symbols)
  }

  Reading {
    ..self,
    marks: @marks.map(mark => if mark is :smudge { Mark.one_of(every_symbol()) } else { mark }),
  }
}

// Returns where in the written label the first missing piece is.
pub fn Reading.gap_column(self) -> Size? {
  claim if result is some(column) { notation.is_unread_at(@written, column) }

  @columns[try @marks.find(:gap)]
}

// Returns where the first missing piece is, or else the first worn character.
pub fn Reading.worn_column(self) -> Size? {
  claim if result is some(column) { notation.is_unread_at(@written, column) }
  claim if @marks.any(mark => mark.is_worn()) { result is not none }

  @gap_column() else @columns[try @marks.find_where(mark => mark.is_worn())]
}

// Returns where the first worn character is that could settle something by itself.
pub fn Reading.telling_column(self, settles: fn(Reading) -> Bool) -> Size? {
  claim if result is some(column) { notation.is_unread_at(@written, column) }

  for at, mark in @marks {
    if mark is :gap or not mark.is_worn() { continue }

    choices = if mark is :one_of(listed) { copy listed } else { every_symbol() }
    for symbol in choices {
      var filled = copy self
      filled.marks[at] = :one_of([symbol])
      if settles(filled) { return @columns[at] }
    }
  }

  none
}

// Reads the label as `code` from left to right, and returns where the worn part is at which
// something is settled. That part matters, even if it would tell nothing by itself.
pub fn Reading.deciding_column(self, code: [Symbol], settles: fn(Reading) -> Bool) -> Size? {
  claim if result is some(column) { notation.is_unread_at(@written, column) }

  var start: Size = 0
  for at, mark in @marks {
    for end in reverse start..code.size + 1 {
      if not mark.could_hide(code[start..end]) { continue }

      filled = @with_start(code[..end], rest: at + 1)
      if not filled.could_spell(code) { continue }
      if mark.is_worn() and settles(filled) { return @columns[at] }
      start = end
      break
    }
  }

  none
}

fn Mark.could_hide(self, symbols: [Symbol]) -> Bool {
  match self {
    :one_of(choices) => symbols is [symbol] and choices.has(symbol)
    :smudge => symbols.size <= 1
    :gap => true
  }
}

// Returns the label with these symbols in place of its marks before `rest`.
fn Reading.with_start(self, symbols: [Symbol], rest: Size) -> Reading {
  require rest <= @marks.size

  Reading {
    written: @written,
    marks: symbols.map(symbol => Mark.one_of([symbol])) + @marks[rest..],
    columns: List.filled(symbols.size, Size(0)) + @columns[rest..],
  }
}
