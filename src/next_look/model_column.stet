// Finds the part of a worn model number to read first.
import time { Date }
import ../candidates { Candidate }
import ../code { Symbol }
import ../doubts { Doubts }
import ../lots { Lot }
import ../reading { Reading }

// `number` is one that the label could be, and that would rule something out.
pub fn find(label: Reading, number: [Symbol], doubts: Doubts) -> Size? {
  // A missing piece could make the number too long for any lot that names models, but only if it
  // needn't be a listed one. No number is too long for a family.
  may_be_too_long = doubts.models.any(model => model is :unlisted(_)) and doubts.lots.any(lot => {
    lot.models is some(names)
      and not names.any(name => name is :family(_) and name.could_have(label))
  })

  before = extents(label, doubts)
  telling = label.telling_column(filled => {
    rules_out(filled, doubts) or extents(filled, doubts).is_further_than(before)
  })

  telling
    else (if may_be_too_long { label.gap_column() } else { none })
    else label.deciding_column(number, filled => rules_out(filled, doubts))
}

// Whether the label leaves some model, and some doubt stands for none that it leaves.
fn rules_out(label: Reading, doubts: Doubts) -> Bool {
  left = doubts.models.filter(model => model.fits(label))
  not left.is_empty()
    and (left.all(model => doubts.is_age_cleared_by(model))
      or doubts.lots.any(lot => not left.any(model => model.may_be_in(label, doubts.days, lot))))
}

// How far a doubt is confirmed: whether it stands for every model that's left, and if so, whether
// on every one of their days.
type Extent = unconfirmed | every_model | every_day

data Extents { lots: List<Extent>, age: Extent }

fn extents(label: Reading, doubts: Doubts) -> Extents {
  claim result.lots.size == doubts.lots.size

  left = doubts.models.filter(model => model.fits(label))
  left_days = candidates.days_of(left, doubts.days)
  Extents {
    lots: doubts.lots.map(lot => lot_extent(lot, label, left, left_days)),
    age: age_extent(doubts.old_days, left, left_days),
  }
}

fn lot_extent(lot: Lot, label: Reading, models: [Candidate], days: [Date]) -> Extent {
  has_every_model =
    models.all(model => model.is_surely_named(label, lot) and model.is_timely(days, lot))
  if days.is_empty() or not has_every_model { return :unconfirmed }
  if days.all(day => lot.made.has(day)) { :every_day } else { :every_model }
}

// The days are in order, so they're all too old if the latest is.
fn age_extent(old_days: [Date], models: [Candidate], days: [Date]) -> Extent {
  latest = days.last() else return :unconfirmed
  if not models.all(model => model.made().has_any(old_days)) { return :unconfirmed }
  if old_days.has(latest) { :every_day } else { :every_model }
}

fn Extents.is_further_than(self, before: Extents) -> Bool {
  require @lots.size == before.lots.size

  for at, reached in @lots {
    if Int(reached) > Int(before.lots[at]) { return true }
  }

  Int(@age) > Int(before.age)
}
