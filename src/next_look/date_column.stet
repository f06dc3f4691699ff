// Finds the part of a worn date code to read first.
import time { Date }
import ../book { Maker }
import ../code { Symbol }
import ../dating
import ../doubts { Doubts }
import ../item { Item }
import ../reading { Reading }
import ../shape { Shape }
import ./scores { DatedDoubt, doubt_on }

// Returns where to look in a date code, unless it has no more to tell.
pub fn find(maker: Maker, item: Item, doubts: Doubts, dated: [DatedDoubt], today: Date) -> Size? {
  label = item.date_code
  days = doubts.days
  if label.whole() is not none { return none }

  // A real code from a day that's already ruled out leaves just the days that have no pattern. Such
  // codes take long to list, so they're `known` only if that would settle something.
  known = if settles(days.filter(day => not dating.has_pattern_for(maker, day)), dated) {
    codes_for(maker, label, dating.days_until(maker, today))
  } else {
    Set<Shape>()
  }

  // If the label fits no pattern, nor does any reading of it, and trying them all would be slow.
  if known.is_empty() and not days.any(day => dating.pattern_fits(maker, label, day)) {
    return none
  }

  sure = sure_days(item, doubts)
  column = label.telling_column(filled => {
    code_settles(maker, filled, days, dated, known)
      or sure.any(lot_days => code_leaves_only(lot_days, maker, filled, days, today))
  })

  if column is not none { return column }

  telling = try telling_code(maker, label, days, dated, known)
  label.deciding_column(telling, filled => code_settles(maker, filled, days, dated, known))
}

// For each lot that a date could confirm by leaving only models that it names, returns those days.
fn sure_days(item: Item, doubts: Doubts) -> List<Set<Date>> {
  doubts.lots.filter_map(lot => {
    others = doubts.models.filter(model => not model.is_surely_named(item.model, lot))
    if others.is_empty() { return none }
    doubt_on(
      doubts.days,
      day => lot.made.has(day) and not others.any(model => model.made().has(day)),
    )
  })
}

// Returns a code that the label could be, and that would settle something.
fn telling_code(
  maker: Maker,
  label: Reading,
  days: [Date],
  dated: [DatedDoubt],
  known: Set<Shape>,
) -> List<Symbol>? {
  for doubt in dated {
    inside = days.filter(day => doubt.has(day))
    outside = days.filter(day => not doubt.has(day))
    return code_ruling_out(maker, label, inside, outside)
      else code_ruling_out(maker, label, outside, inside)
      else continue
  }

  if known.is_empty() { return none }
  code_outside(label, known, taken: codes_for(maker, label, days))
}

// A code that fits no pattern rules out nothing. So if it leaves only days that have none, it has
// to be one of those that are `known`.
fn code_settles(
  maker: Maker,
  label: Reading,
  days: [Date],
  dated: [DatedDoubt],
  known: Set<Shape>,
) -> Bool {
  left = days.filter(day => dating.could_print(maker, label, day))
  settles(left, dated)
    and (left.any(day => dating.has_pattern_for(maker, day))
      or known.any(code => label.could_be(code)))
}

// Whether the code rules out all but some of these days. One that fits no pattern rules out none.
fn code_leaves_only(
  some_days: Set<Date>,
  maker: Maker,
  label: Reading,
  days: [Date],
  today: Date,
) -> Bool {
  days.all(day => some_days.has(day) or not dating.could_print(maker, label, day))
    and days.any(day => dating.could_print(maker, label, day))
    and dating.days_until(maker, today).any(day => dating.pattern_fits(maker, label, day))
}

// Whether some doubt stands on all of the days that are left, or on none.
fn settles(left: [Date], dated: [DatedDoubt]) -> Bool {
  first = left.first() else return false
  dated.any(doubt => left.all(day => doubt.has(day) == doubt.has(first)))
}

// Returns a code that the label could be, which is that of one of the `others` and none of `days`.
fn code_ruling_out(maker: Maker, label: Reading, days: [Date], others: [Date]) -> List<Symbol>? {
  if not days.all(day => dating.has_pattern_for(maker, day)) { return none }
  code_outside(label, codes_for(maker, label, others), taken: codes_for(maker, label, days))
}

fn code_outside(label: Reading, codes: Set<Shape>, taken: Set<Shape>) -> List<Symbol>? {
  for slots in codes {
    if taken.has(slots) { continue }

    // Two patterns may still give the same code, if one has a ? where the other doesn't.
    symbols = try label.highest(slots)
    if not taken.any(other => shape.has(other, symbols)) { return symbols }
  }

  none
}

fn codes_for(maker: Maker, label: Reading, days: [Date]) -> Set<Shape> {
  var shapes = Set<Shape>()
  for day in days {
    for code in maker.date_codes {
      if code.used.has(day) { _ = shapes.add(code.pattern.encode(day)) }
    }
  }

  shapes.retain(shape => label.could_be(shape))
  shapes
}
