// Lemmas for the claims in reading.stet.
part of reading

// Whether the marks from `done` on fit the slots from `at` on.
spec fn fit(marks: [Mark], done: Int, slots: [Slot], at: Int) -> Bool {
  decreases marks.size - done

  if done < 0 or at < 0 or at > slots.size { return false }
  if done >= marks.size { return at == slots.size }
  match marks[done] {
    :one_of(choices) => at < slots.size
      and (any symbol in choices { slots[at].low <= symbol <= slots[at].high })
      and fit(marks, done + 1, slots, at + 1)
    :smudge => fit(marks, done + 1, slots, at) or fit(marks, done + 1, slots, at + 1)
    :gap => any end in at..=slots.size { fit(marks, done + 1, slots, end) }
  }
}

proof fn fit_misses_nothing(marks: [Mark], done: Int, slots: [Slot], symbols: [Symbol]) {
  require holds(slots, symbols)
  decreases marks.size - done
  claim every at in 0..=slots.size {
    if stand_for(marks, done, symbols, at) { fit(marks, done, slots, at) }
  }

  if 0 <= done < marks.size { fit_misses_nothing(marks, done + 1, slots, symbols) }
}

proof fn earlier_symbol_is_ignored(
  marks: [Mark],
  done: Int,
  symbols: [Symbol],
  changed: Int,
  symbol: Symbol,
) {
  require 0 <= changed < symbols.size
  decreases marks.size - done
  claim every at in changed + 1..=symbols.size {
    if stand_for(marks, done, symbols, at) {
      stand_for(marks, done, symbols.with_item_at(changed, symbol), at)
    }
  }

  if 0 <= done < marks.size {
    earlier_symbol_is_ignored(marks, done + 1, symbols, changed, symbol)
  }
}

// A code that shows that the marks fit.
spec fn example(marks: [Mark], done: Int, slots: [Slot], at: Int) -> List<Symbol> {
  decreases marks.size - done
  claim holds(slots, result)
  claim if fit(marks, done, slots, at) { stand_for(marks, done, result, at) }

  if done >= marks.size or not fit(marks, done, slots, at) { return slots.map(slot => slot.low) }
  match marks[done] {
    :one_of(choices) => {
      symbol =
        choices.first_where(choice => slots[at].low <= choice <= slots[at].high) else slots[at].low
      rest = example(marks, done + 1, slots, at + 1)
      earlier_symbol_is_ignored(marks, done + 1, rest, at, symbol)
      rest.with_item_at(at, symbol)
    }
    :smudge =>
      example(marks, done + 1, slots, if fit(marks, done + 1, slots, at) { at } else { at + 1 })
    :gap => {
      for end in at..slots.size {
        invariant every earlier in at..end { not fit(marks, done + 1, slots, earlier) }
        if fit(marks, done + 1, slots, end) { return example(marks, done + 1, slots, end) }
      }

      example(marks, done + 1, slots, slots.size)
    }
  }
}

proof fn fit_is_exact(marks: [Mark], slots: [Slot]) {
  require slots.size <= 1 << 48
  claim fit(marks, 0, slots, 0)
    == any symbols: List<Symbol> { stand_for(marks, 0, symbols, 0) and holds(slots, symbols) }

  _ = example(marks, 0, slots, 0)
  prove every symbols: List<Symbol> {
    if stand_for(marks, 0, symbols, 0) and holds(slots, symbols) { fit(marks, 0, slots, 0) }
  } by {
    fit_misses_nothing(marks, 0, slots, symbols)
  }
}

proof fn one_slot_each_fits(marks: [Mark], done: Int, slots: [Slot]) {
  require 0 <= done <= marks.size == slots.size
  require every slot in slots { slot == shape.any_symbol }
  decreases marks.size - done
  claim fit(marks, done, slots, done)

  if done < marks.size { one_slot_each_fits(marks, done + 1, slots) }
}

pub spec fn Reading.some_filling(self) -> List<Symbol> {
  opaque

  claim @allows_at_face_value(result) and result.size == @marks.size

  slots = @marks.map(_ => shape.any_symbol)
  one_slot_each_fits(@marks, 0, slots)
  example(@marks, 0, slots, 0)
}

spec fn Mark.may_be(self, symbol: Symbol) -> Bool {
  self is not :one_of(choices) or choices.has(symbol)
}

proof fn goes_mark_by_mark(marks: [Mark], done: Int, symbols: [Symbol]) {
  require not marks.has(:gap), 0 <= done <= marks.size == symbols.size
  decreases marks.size - done
  claim every at in 0..done { not stand_for(marks, done, symbols, at) }
  claim stand_for(marks, done, symbols, done)
    == every at in done..marks.size { marks[at].may_be(symbols[at]) }

  if done < marks.size { goes_mark_by_mark(marks, done + 1, symbols) }
}

spec fn Mark.is_written_at(self, text: [u8], column: Int) -> Bool {
  0 <= column < text.size
    and not notation.is_skipped(text[column])
    and (self is :gap) == (text[column] == '*')
    and (self is :smudge) == notation.may_hide_a_dash(text, column)
    and every symbol: Symbol {
      @may_be(symbol) == notation.piece_allows(text, column, symbol)
    }
}

// Where the first `done` marks end in the text.
spec fn end_of(text: [u8], columns: [Size], done: Int) -> Int {
  if 0 < done <= columns.size { notation.piece_end(text, columns[done - 1]) } else { 0 }
}

spec fn is_all_skipped(text: [u8], start: Int, end: Int) -> Bool {
  0 <= start <= end <= text.size and every at in start..end { notation.is_skipped(text[at]) }
}

// Each mark is the piece at its column, and there are only separators between them.
spec fn is_parsed_up_to(text: [u8], marks: [Mark], columns: [Size], end: Int) -> Bool {
  marks.size == columns.size
    and is_all_skipped(text, end_of(text, columns, marks.size), end)
    and every at in 0..marks.size {
      marks[at].is_written_at(text, columns[at])
        and is_all_skipped(text, end_of(text, columns, at), columns[at])
    }
}

proof fn marks_mean_their_text(
  text: [u8],
  marks: [Mark],
  columns: [Size],
  done: Int,
  column: Int,
  symbols: [Symbol],
) {
  require is_parsed_up_to(text, marks, columns, text.size), 0 <= done <= marks.size
  require is_all_skipped(text, column, if done < marks.size { columns[done] } else { text.size })
  decreases text.size - column
  claim every at in 0..=symbols.size + 1 {
    stand_for(marks, done, symbols, at) == notation.label_allows(text, column, symbols, at)
  }

  if done < marks.size and column == columns[done] {
    marks_mean_their_text(text, marks, columns, done + 1, end_of(text, columns, done + 1), symbols)
  } else if column < text.size {
    marks_mean_their_text(text, marks, columns, done, column + 1, symbols)
  }
}

proof fn worn_mark_is_unread(mark: Mark, text: [u8], column: Int) {
  require mark.is_written_at(text, column)
  require mark is not :one_of(listed) or listed.all_distinct(choice => choice)
  claim if mark is not :one_of([_]) { notation.is_unread_at(text, column) }

  if mark is :one_of([a, b, ..]) {
    prove a != b
      and notation.piece_allows(text, column, a)
      and notation.piece_allows(text, column, b)
  }
}

proof fn face_value_allows_less(marks: [Mark], plain: [Mark], done: Int, symbols: [Symbol]) {
  require 0 <= done <= marks.size == plain.size
  require every at, mark in marks {
    if mark is :smudge { plain[at] is :one_of(_) } else { plain[at] == mark }
  }

  decreases marks.size - done
  claim every at in 0..=symbols.size {
    if stand_for(plain, done, symbols, at) {
      stand_for(marks, done, symbols, at)
        and (marks.has(:gap) or symbols.size - at == marks.size - done)
    }
  }

  if done < marks.size { face_value_allows_less(marks, plain, done + 1, symbols) }
}

pub proof fn whole_label_has_one_length(label: Reading, codes: [List<Symbol>]) {
  require every mark in label.marks { mark is :one_of(_) }
  claim every symbols in codes {
    if label.allows(symbols) { symbols.size == label.marks.size }
  } by {
    face_value_allows_less(label.marks, label.marks, 0, symbols)
  }
}

proof fn marks_limit_the_length(marks: [Mark], done: Int, symbols: [Symbol]) {
  require not marks.has(:gap), 0 <= done <= marks.size
  decreases marks.size - done
  claim every at in 0..=symbols.size {
    if stand_for(marks, done, symbols, at) { symbols.size - at <= marks.size - done }
  }

  if done < marks.size { marks_limit_the_length(marks, done + 1, symbols) }
}

pub proof fn only_a_gap_hides_more(label: Reading, symbols: [Symbol]) {
  claim if label.allows(symbols) { label.marks.has(:gap) or symbols.size <= label.marks.size }

  if not label.marks.has(:gap) { marks_limit_the_length(label.marks, 0, symbols) }
}

// If the symbols begin with `start`, the label allows them just when its marks from `done` on can
// stand for what's after some place that was reached.
spec fn Reading.goes_on_from(
  self,
  reached: [Bool],
  start: [Symbol],
  done: Int,
  symbols: [Symbol],
) -> Bool {
  if begins_with(symbols, start) {
    @allows(symbols)
      == any at in 0..reached.size { reached[at] and stand_for(@marks, done, symbols, at) }
  }
}
