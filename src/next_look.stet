// Chooses what a volunteer should look for on a held item: the marking that could rule out the
// most doubts. Each lot that the item may be in is a doubt, and so is its age. Within that marking,
// it's the first character that could settle a doubt, by ruling it out or by confirming it as far
// as that marking goes.
import time { Date }
import ./book { Lot, Maker, Name, Notice }
import ./candidates { Candidate }
import ./code { Symbol }
import ./coverage
import ./item { Item }
import ./promises
import ./reading { Reading }
import ./recalls
import ./serials { SerialRange }
import ./shape { Shape }

// A tie goes to the earliest.
pub type Marking = model | serial | date_code | kit

// `column` is the position, in the label as it was written, of the part to look at first.
pub data Spot { marking: Marking, label: Reading, column: Size }

// A recalled range that an item's serial doesn't look like, with the id of its notice.
pub data ExpectedForm { maker: Name, notice: Text, range: SerialRange }

// A notice that only an item's model rules out.
pub data MissedNotice { maker: Name, notice: Text }

pub type Look =
  | worn(Spot)
  | serial_form(ExpectedForm)  // The serial may be mistyped, and nothing else is in doubt.
  | model_slip(MissedNotice)   // The model may be mistyped, and nothing else is in doubt.
  | maker_name                 // It's missing, or isn't in the book.
  | conflicting_dates          // The date code and any other date fit no day.
  | unlisted_model(Name)       // The label could be none of this maker's listed models.
  | conflicting_model(Name)    // Each listed model that it could be is of another kind or period.
  | full_date                  // The date code has no more to tell.

pub fn choose(
  maker: Maker,
  item: Item,
  models: [Candidate],
  days: [Date],
  young_days: [Date],
  open: [Notice],
  today: Date,
) -> Look {
  proved require every notice in open { recalls.may_be_unresolved(item, models, days, notice) }
  proved require fit_days(models, item, days)
  proved require is_in_doubt(item, models, days, young_days, open)
  claim result is :worn(_) | :full_date and promises.points_at_wear(result, item)
  claim never panics

  lots = recalls.possible_lots_of(item, models, days, open)
  young = Set.of(young_days)
  old_days = days.filter(day => not young.has(day))
  leads = model_leads(item, models, days, old_days, lots)
  doubts = date_doubts(item, models, days, young, lots)
  kit = best_kit(item, models, days, open)
  scores = [
    most(leads.map(lead => lead.doubts_cleared)),
    serial_score(item, lots),
    date_score(days, doubts),
    kit?.lots_cleared else 0,
  ]

  prove every score in scores { score >= 0 }
  prove if scores[0] == 0 {
    every lot in lots { not coverage.may_lack_model(item, models, lot) }
  }

  prove if scores[2] == 0 { doubts.is_empty() }
  prove if scores[1] == 0 and scores[2] == 0 {
    every lot in lots { not coverage.may_miss(item, days, lot) }
  }

  prove if scores[0] > 0 {
    (any lead in leads { lead.doubts_cleared > 0 }) and item.model.whole() is none
  }

  // This step keeps the proof quick.
  prove every notice in open {
    if recalls.may_be_repaired(item, notice) { scores[3] > 0 }
  }

  prove every notice in open {
    if coverage.may_escape(item, models, days, notice) {
      scores[0] > 0 or scores[1] > 0 or scores[2] > 0 or scores[3] > 0
    }
  }

  // Some marking could rule something out, and only a worn one can.
  prove scores[0] > 0 or scores[1] > 0 or scores[2] > 0 or scores[3] > 0

  match Marking.all.min_by(marking => -scores[Int(marking)]) else panic("there are four") {
    :model => {
      lead = leads.first_where(lead => lead.doubts_cleared > 0) else panic("it scored")
      column = model_column(item.model, lead.number, models, days, old_days, lots)
      look_at(:model, item.model, column)
    }
    :serial => look_at(:serial, item.serial, serial_column(item, lots))
    :date_code => {
      sure = sure_days(item, models, days, lots)
      column = date_column(maker, item.date_code, days, doubts, sure, today) else return :full_date
      :worn(Spot { marking: :date_code, label: item.date_code, column })
    }
    :kit => {
      label = (kit else panic("it scored")).label
      look_at(:kit, label, kit_column(label, open))
    }
  }
}

// Each day is some model's, and a model that was read in full has them all.
pub spec fn fit_days(models: [Candidate], item: Item, days: [Date]) -> Bool {
  candidates.agree_if_whole(models, item.model) and every day in days {
    any model in models { model.made().has(day) }
  }
}

// The item's age is unsettled, or there's a notice that may or may not apply.
spec fn is_in_doubt(
  item: Item,
  models: [Candidate],
  days: [Date],
  young_days: [Date],
  open: [Notice],
) -> Bool {
  ((any day in days { young_days.has(day) }) and any day in days { not young_days.has(day) })
    or any notice in open { coverage.may_escape(item, models, days, notice) }
}

// A number that the item's model could be, and how many doubts that would rule out.
data ModelLead { number: List<Symbol>, doubts_cleared: Size }

fn leads_for(
  label: Reading,
  model: Candidate,
  days: [Date],
  old_days: [Date],
  lots: [Lot],
) -> List<ModelLead> {
  claim if not clears_age(model, old_days)
      and label.whole() is some(known)
      and every lot in lots { model.is_timely(days, lot) and lot.has_model(known) } {
    every lead in result { lead.doubts_cleared == 0 }
  }

  claim every number: List<Symbol> {
    every lot in lots {
      if model.counts(label, number) and not lot.has_model(number) {
        any lead in result { lead.doubts_cleared > 0 }
      }
    }
  }

  for_age = if clears_age(model, old_days) { 1 } else { 0 }
  model.samples(label, lots).map(number => ModelLead {
    number,
    doubts_cleared: for_age
      + lots.count(lot => not (lot.has_model(number) and model.is_timely(days, lot))),
  })
}

fn model_leads(
  item: Item,
  models: [Candidate],
  days: [Date],
  old_days: [Date],
  lots: [Lot],
) -> List<ModelLead> {
  proved require fit_days(models, item, days), every day in old_days { days.has(day) }
  proved require every lot in lots { recalls.may_be_in(item, models, days, lot) }
  claim every lead in result { lead.doubts_cleared == 0 or item.model.whole() is none }
  claim (any lead in result { lead.doubts_cleared > 0 })
    or every lot in lots { not coverage.may_lack_model(item, models, lot) }

  prove if item.model.whole() is some(known) {
    every model in models {
      not clears_age(model, old_days)
        and every lot in lots { model.is_timely(days, lot) and lot.has_model(known) }
    }
  }

  models.flat_map(model => leads_for(item.model, model, days, old_days, lots))
}

// The item may be too old, but not as this model.
fn clears_age(model: Candidate, old_days: [Date]) -> Bool {
  not old_days.is_empty() and not model.made().has_any(old_days)
}

fn serial_score(item: Item, lots: [Lot]) -> Size {
  proved require every lot in lots { lot.may_have_serial(item.serial) }
  claim if item.serial.whole() is not none { result == 0 }
  claim every serial: List<Symbol> {
    if result == 0 and item.serial.allows_at_face_value(serial) {
      lots.all(lot => lot.has_serial(serial))
    }
  }

  prove if item.serial.whole() is some(known) {
    every lot in lots { lot.has_serial(known) }
  }

  samples = coverage.serial_samples(item, lots)
  most(samples.map(serial => lots.count(lot => not lot.has_serial(serial))))
}

// For each doubt that a date could rule out, returns the days on which it stands.
fn date_doubts(
  item: Item,
  models: [Candidate],
  days: [Date],
  young: Set<Date>,
  lots: [Lot],
) -> List<Set<Date>> {
  proved require every lot in lots { recalls.may_be_in(item, models, days, lot) }
  claim every doubt in result {
    any day in days { not doubt.has(day) }
  }

  claim every a in days {
    every b in days {
      if result.is_empty() {
        young.has(a) == young.has(b) and every lot in lots { lot.made.has(a) }
      }
    }
  }

  var doubts = lots.filter_map(lot => {
    named = models.filter(model => model.may_be_named(item.model, lot))
    doubt_on(days, day => lot.made.has(day) and named.any(model => model.made().has(day)))
  })

  if doubt_on(days, day => not young.has(day)) is some(old_days) { doubts.push(old_days) }
  doubts
}

// For each lot that a date could confirm by leaving only models that it names, returns those days.
fn sure_days(item: Item, models: [Candidate], days: [Date], lots: [Lot]) -> List<Set<Date>> {
  lots.filter_map(lot => {
    others = models.filter(model => not model.is_surely_named(item.model, lot))
    if others.is_empty() { return none }
    doubt_on(days, day => lot.made.has(day) and not others.any(model => model.made().has(day)))
  })
}

// Returns the days on which something stands, unless that's all or none of them.
fn doubt_on(days: [Date], stands: pure fn(Date) -> Bool) -> Set<Date>? {
  claim if result is some(doubt) {
    any day in days { not doubt.has(day) }
  }

  claim if result is none {
    (every day in days { stands(day) }) or every day in days { not stands(day) }
  }

  standing = days.filter(day => stands(day))
  prove if standing.size < days.size {
    any day in days { not stands(day) }
  }

  if 0 < standing.size < days.size { Set.of(standing) } else { none }
}

fn date_score(days: [Date], doubts: [Set<Date>]) -> Size {
  claim (result > 0) == any doubt in doubts {
    any day in days { not doubt.has(day) }
  }

  most(days.map(day => doubts.count(doubt => not doubt.has(day))))
}

fn most(counts: [Int]) -> Int { counts.max() else 0 }

// Without a `best` column, any worn part will do.
fn look_at(marking: Marking, label: Reading, best: Size?) -> Look {
  proved require label.whole() is none
  claim never panics

  column = best else label.worn_column() else panic("a marking that's in doubt is worn")
  :worn(Spot { marking, label, column })
}

// `number` is one that the label could be, and that would rule something out.
fn model_column(
  label: Reading,
  number: [Symbol],
  models: [Candidate],
  days: [Date],
  old_days: [Date],
  lots: [Lot],
) -> Size? {
  // A missing piece could make the number too long for any lot that names models, but only if it
  // needn't be a listed one. No number is too long for a family.
  may_be_too_long = models.any(model => model is :unlisted(_)) and lots.any(lot => {
    lot.models is some(names)
      and not names.any(name => name is :family(_) and name.could_have(label))
  })

  before = extents(label, models, days, old_days, lots)
  telling = label.telling_column(filled => {
    model_rules_out(filled, models, days, old_days, lots)
      or is_further(extents(filled, models, days, old_days, lots), before)
  })

  telling
    else (if may_be_too_long { label.gap_column() } else { none })
    else label.deciding_column(
      number,
      filled => model_rules_out(filled, models, days, old_days, lots),
    )
}

// Whether the label leaves some model, and some doubt stands for none that it leaves.
fn model_rules_out(
  label: Reading,
  models: [Candidate],
  days: [Date],
  old_days: [Date],
  lots: [Lot],
) -> Bool {
  left = models.filter(model => model.fits(label))
  not left.is_empty()
    and (left.all(model => clears_age(model, old_days))
      or lots.any(lot => not left.any(model => model.may_be_in(label, days, lot))))
}

// How far a doubt is confirmed: whether it stands for every model that's left, and if so, whether
// on every one of their days.
type Extent = unconfirmed | every_model | every_day

// Returns the extent of each lot's doubt, and then of the age's.
fn extents(
  label: Reading,
  models: [Candidate],
  days: [Date],
  old_days: [Date],
  lots: [Lot],
) -> List<Extent> {
  claim result.size == lots.size + 1

  left = models.filter(model => model.fits(label))
  left_days = candidates.days_of(left, days)
  var found = lots.map(lot => {
    extent(
      left_days,
      has_every_model: left.all(
        model => model.is_surely_named(label, lot) and model.is_timely(days, lot)
      ),
      stands: day => lot.made.has(day),
    )
  })

  old = Set.of(old_days)
  found.push(
    extent(left_days, left.all(model => model.made().has_any(old_days)), day => old.has(day))
  )
  found
}

fn extent(left_days: [Date], has_every_model: Bool, stands: fn(Date) -> Bool) -> Extent {
  if left_days.is_empty() or not has_every_model { return :unconfirmed }
  if left_days.all(day => stands(day)) { :every_day } else { :every_model }
}

fn is_further(after: [Extent], before: [Extent]) -> Bool {
  require after.size == before.size

  for at, reached in after {
    if Int(reached) > Int(before[at]) { return true }
  }

  false
}

fn serial_column(item: Item, lots: [Lot]) -> Size? {
  proved require any serial in coverage.serial_samples(item, lots) {
    any lot in lots { not lot.has_serial(serial) }
  }

  samples = coverage.serial_samples(item, lots).keys()
  outside = samples.first_where(serial => lots.any(lot => not lot.has_serial(serial)))
    else panic("it scored")
  unsure = lots.filter(lot => not lot.surely_has_serial(item.serial))
  telling = item.serial.telling_column(filled => {
    serial_rules_out(filled, unsure) or unsure.any(lot => lot.surely_has_serial(filled))
  })

  // A missing piece always matters, since it could make the serial too long for every lot.
  telling
    else item.serial.gap_column()
    else item.serial.deciding_column(outside, filled => serial_rules_out(filled, unsure))
}

fn serial_rules_out(label: Reading, lots: [Lot]) -> Bool {
  lots.any(lot => not lot.may_have_serial(label))
}

data KitLead { label: Reading, lots_cleared: Size }

// Finds the kit label that could clear the most lots. It's worn, or their notices wouldn't be open.
fn best_kit(item: Item, models: [Candidate], days: [Date], open: [Notice]) -> KitLead? {
  proved require every notice in open { recalls.may_be_unresolved(item, models, days, notice) }
  claim if result is some(lead) {
    item.kits.has(lead.label) and (lead.lots_cleared == 0 or lead.label.whole() is none)
  }

  claim if any notice in open { recalls.may_be_repaired(item, notice) } {
    result is some(lead) and lead.lots_cleared > 0
  }

  leads = item.kits.map(label => KitLead {
    label,
    lots_cleared: kit_score(item, label, models, days, open),
  })

  leads.min_by(lead => -lead.lots_cleared)
}

fn kit_score(
  item: Item,
  label: Reading,
  models: [Candidate],
  days: [Date],
  open: [Notice],
) -> Size {
  proved require every notice in open { recalls.may_be_unresolved(item, models, days, notice) }
  claim (result > 0) == any notice in open {
    any kit in notice.kits { label.allows(kit.symbols) }
  }

  named = open.filter(notice => could_resolve(label, notice))
  recalls.possible_lots_of(item, models, days, named).size
}

fn could_resolve(label: Reading, notice: Notice) -> Bool {
  notice.kits.any(kit => label.could_spell(kit.symbols))
}

// Finds a character that could show the kit to be the wrong one for a notice. Only a label's last
// worn part could show it to be the right one, and then there's no other to choose.
fn kit_column(label: Reading, open: [Notice]) -> Size? {
  named = open.filter(notice => could_resolve(label, notice))
  label.telling_column(filled => named.any(notice => not could_resolve(filled, notice)))
}

// Returns where to look in a date code, unless it has no more to tell.
fn date_column(
  maker: Maker,
  label: Reading,
  days: [Date],
  doubts: [Set<Date>],
  sure: [Set<Date>],
  today: Date,
) -> Size? {
  if label.whole() is not none { return none }

  // A real code from a day that's already ruled out leaves just the days that have no pattern. Such
  // codes take long to list, so they're `known` only if that would settle something.
  known = if settles(days.filter(day => not maker.has_pattern_for(day)), doubts) {
    codes_for(maker, label, maker.days_until(today))
  } else {
    Set<Shape>()
  }

  // If the label fits no pattern, nor does any reading of it, and trying them all would be slow.
  if known.is_empty() and not days.any(day => maker.pattern_fits(label, day)) { return none }

  column = label.telling_column(filled => {
    code_settles(maker, filled, days, doubts, known)
      or sure.any(lot_days => code_leaves_only(lot_days, maker, filled, days, today))
  })

  if column is not none { return column }

  telling = try telling_code(maker, label, days, doubts, known)
  label.deciding_column(telling, filled => code_settles(maker, filled, days, doubts, known))
}

// Returns a code that the label could be, and that would settle something.
fn telling_code(
  maker: Maker,
  label: Reading,
  days: [Date],
  doubts: [Set<Date>],
  known: Set<Shape>,
) -> List<Symbol>? {
  for doubt in doubts {
    inside = days.filter(day => doubt.has(day))
    outside = days.filter(day => not doubt.has(day))
    return code_ruling_out(maker, label, inside, outside)
      else code_ruling_out(maker, label, outside, inside)
      else continue
  }

  if known.is_empty() { return none }
  code_outside(label, known, taken: codes_for(maker, label, days))
}

// A code that fits no pattern rules out nothing. So if it leaves only days that have none, it has
// to be one of those that are `known`.
fn code_settles(
  maker: Maker,
  label: Reading,
  days: [Date],
  doubts: [Set<Date>],
  known: Set<Shape>,
) -> Bool {
  left = days.filter(day => maker.could_print(label, day))
  settles(left, doubts)
    and (left.any(day => maker.has_pattern_for(day)) or known.any(code => label.could_be(code)))
}

// Whether the code rules out all but some of these days. One that fits no pattern rules out none.
fn code_leaves_only(
  some_days: Set<Date>,
  maker: Maker,
  label: Reading,
  days: [Date],
  today: Date,
) -> Bool {
  days.all(day => some_days.has(day) or not maker.could_print(label, day))
    and days.any(day => maker.could_print(label, day))
    and maker.days_until(today).any(day => maker.pattern_fits(label, day))
}

// Whether some doubt stands on all of the days that are left, or on none.
fn settles(left: [Date], doubts: [Set<Date>]) -> Bool {
  first = left.first() else return false
  doubts.any(doubt => left.all(day => doubt.has(day) == doubt.has(first)))
}

// Returns a code that the label could be, which is that of one of the `others` and none of `days`.
fn code_ruling_out(maker: Maker, label: Reading, days: [Date], others: [Date]) -> List<Symbol>? {
  if not days.all(day => maker.has_pattern_for(day)) { return none }
  code_outside(label, codes_for(maker, label, others), taken: codes_for(maker, label, days))
}

fn code_outside(label: Reading, codes: Set<Shape>, taken: Set<Shape>) -> List<Symbol>? {
  for slots in codes {
    if taken.has(slots) { continue }

    // Two patterns may still give the same code, if one has a ? where the other doesn't.
    symbols = try label.highest(slots)
    if not taken.any(other => shape.has(other, symbols)) { return symbols }
  }

  none
}

fn codes_for(maker: Maker, label: Reading, days: [Date]) -> Set<Shape> {
  var shapes = Set<Shape>()
  for day in days {
    for code in maker.date_codes {
      if code.used.has(day) { _ = shapes.add(code.pattern.encode(day)) }
    }
  }

  shapes.retain(shape => label.could_be(shape))
  shapes
}
