// Chooses what a volunteer should look for on a held item: the marking that could rule out the
// most doubts. Each lot that the item may be in is a doubt, and so is its age. Within that marking,
// it's the first character that could settle a doubt, by ruling it out or by confirming it as far
// as that marking goes.
import time { Date }
import ./book { Lot, Maker, Name, Notice }
import ./candidates { Candidate }
import ./code { Symbol }
import ./coverage
import ./doubts { Doubts }
import ./item { Item }
import ./promises
import ./reading { Reading }
import ./recalls
import ./serials { SerialRange }
import ./shape { Shape }

// A tie goes to the earliest.
pub type Marking = model | serial | date_code | kit

// `column` is the position, in the label as it was written, of the part to look at first.
pub data Spot { marking: Marking, label: Reading, column: Size }

// A recalled range that an item's serial doesn't look like, with the id of its notice.
pub data ExpectedForm { maker: Name, notice: Text, range: SerialRange }

// A notice that only an item's model rules out.
pub data MissedNotice { maker: Name, notice: Text }

pub type Look =
  | worn(Spot)
  | serial_form(ExpectedForm)  // The serial may be mistyped, and nothing else is in doubt.
  | model_slip(MissedNotice)   // The model may be mistyped, and nothing else is in doubt.
  | maker_name                 // It's missing, or isn't in the book.
  | conflicting_dates          // The date code and any other date fit no day.
  | unlisted_model(Name)       // The label could be none of this maker's listed models.
  | conflicting_model(Name)    // Each listed model that it could be is of another kind or period.
  | full_date                  // The date code has no more to tell.

pub fn choose(maker: Maker, item: Item, doubts: Doubts, today: Date) -> Look {
  proved require doubts.are_about(item), doubts.are_unsettled(item)
  claim result is :worn(_) | :full_date and promises.points_at_wear(result, item)
  claim never panics

  match best_lead(item, doubts) {
    :model(number) => look_at(:model, item.model, model_column(item.model, number, doubts))
    :serial(serial) => look_at(:serial, item.serial, serial_column(item.serial, serial, doubts))
    :date_code(dated) => {
      column = date_column(maker, item, doubts, dated, today) else return :full_date
      :worn(Spot { marking: :date_code, label: item.date_code, column })
    }
    :kit(label) => look_at(:kit, label, kit_column(label, doubts))
  }
}

// The days on which a doubt stands, when that's only some of the item's.
type DatedDoubt = Set<Date>

// A marking, with what shows that it could rule something out.
type Lead =
  | model(number: List<Symbol>)  // The label could be this, which would rule something out.
  | serial(List<Symbol>)         // The label could be this, which is outside some lot.
  | date_code(List<DatedDoubt>)  // A date could rule out each of these.
  | kit(label: Reading)          // This could be the kit for some notice.

// How many doubts each marking could rule out.
data Scores { model: Size, serial: Size, date_code: Size, kit: Size }

fn Scores.of(self, marking: Marking) -> Size {
  match marking {
    :model => @model
    :serial => @serial
    :date_code => @date_code
    :kit => @kit
  }
}

fn Scores.best(self) -> Marking {
  Marking.all.min_by(marking => -@of(marking)) else panic("there are four")
}

fn best_lead(item: Item, doubts: Doubts) -> Lead {
  proved require doubts.are_about(item), doubts.are_unsettled(item)
  claim match result {
    :model(_) => item.model.whole() is none
    :serial(_) => item.serial.whole() is none
    :date_code(_) => true
    :kit(label) => item.kits.has(label) and label.whole() is none
  }

  claim never panics

  models = model_leads(item, doubts)
  dated = dated_doubts(item, doubts)
  kit = best_kit(item, doubts)
  scores = Scores {
    model: most(models.map(lead => lead.doubts_cleared)),
    serial: serial_score(item, doubts.lots),
    date_code: date_score(doubts.days, dated),
    kit: kit?.lots_cleared else 0,
  }

  prove if scores.model == 0 {
    every lot in doubts.lots { not coverage.may_lack_model(item, doubts.models, lot) }
  }

  prove if scores.date_code == 0 { dated.is_empty() }
  prove if scores.serial == 0 and scores.date_code == 0 {
    every lot in doubts.lots { not coverage.may_miss(item, doubts.days, lot) }
  }

  prove if scores.model > 0 {
    (any lead in models { lead.doubts_cleared > 0 }) and item.model.whole() is none
  }

  // This step keeps the proof quick.
  prove every notice in doubts.unresolved {
    if recalls.may_be_repaired(item, notice) { scores.kit > 0 }
  }

  prove every notice in doubts.unresolved {
    if coverage.may_escape(item, doubts.models, doubts.days, notice) {
      scores.model > 0 or scores.serial > 0 or scores.date_code > 0 or scores.kit > 0
    }
  }

  // Some marking could rule something out, and only a worn one can.
  prove scores.model > 0 or scores.serial > 0 or scores.date_code > 0 or scores.kit > 0

  match scores.best() {
    :model => {
      lead = models.first_where(lead => lead.doubts_cleared > 0) else panic("it scored")
      :model(lead.number)
    }
    :serial => :serial(serial_outside(item, doubts.lots))
    :date_code => :date_code(dated)
    :kit => :kit((kit else panic("it scored")).label)
  }
}

// A number that the item's model could be, and how many doubts that would rule out.
data ModelLead { number: List<Symbol>, doubts_cleared: Size }

fn leads_for(label: Reading, model: Candidate, doubts: Doubts) -> List<ModelLead> {
  claim if not doubts.is_age_cleared_by(model)
      and label.whole() is some(known)
      and every lot in doubts.lots { model.is_timely(doubts.days, lot) and lot.has_model(known) } {
    every lead in result { lead.doubts_cleared == 0 }
  }

  claim every number: List<Symbol> {
    every lot in doubts.lots {
      if model.counts(label, number) and not lot.has_model(number) {
        any lead in result { lead.doubts_cleared > 0 }
      }
    }
  }

  for_age = if doubts.is_age_cleared_by(model) { 1 } else { 0 }
  model.samples(label, doubts.lots).map(number => ModelLead {
    number,
    doubts_cleared: for_age
      + doubts.lots.count(lot => not (lot.has_model(number) and model.is_timely(doubts.days, lot))),
  })
}

fn model_leads(item: Item, doubts: Doubts) -> List<ModelLead> {
  proved require doubts.are_about(item)
  claim every lead in result { lead.doubts_cleared == 0 or item.model.whole() is none }
  claim (any lead in result { lead.doubts_cleared > 0 })
    or every lot in doubts.lots { not coverage.may_lack_model(item, doubts.models, lot) }

  prove if item.model.whole() is some(known) {
    every model in doubts.models {
      not doubts.is_age_cleared_by(model)
        and every lot in doubts.lots { model.is_timely(doubts.days, lot) and lot.has_model(known) }
    }
  }

  doubts.models.flat_map(model => leads_for(item.model, model, doubts))
}

fn serial_score(item: Item, lots: [Lot]) -> Size {
  proved require every lot in lots { lot.may_have_serial(item.serial) }
  claim if item.serial.whole() is not none { result == 0 }
  claim every serial: List<Symbol> {
    if result == 0 and item.serial.allows_at_face_value(serial) {
      lots.all(lot => lot.has_serial(serial))
    }
  }

  prove if item.serial.whole() is some(known) {
    every lot in lots { lot.has_serial(known) }
  }

  samples = coverage.serial_samples(item, lots)
  most(samples.map(serial => lots.count(lot => not lot.has_serial(serial))))
}

fn serial_outside(item: Item, lots: [Lot]) -> List<Symbol> {
  proved require any serial in coverage.serial_samples(item, lots) {
    any lot in lots { not lot.has_serial(serial) }
  }

  samples = coverage.serial_samples(item, lots).keys()
  samples.first_where(serial => lots.any(lot => not lot.has_serial(serial))) else panic("it scored")
}

// Returns each doubt that a date could rule out.
fn dated_doubts(item: Item, doubts: Doubts) -> List<DatedDoubt> {
  proved require every lot in doubts.lots {
    recalls.may_be_in(item, doubts.models, doubts.days, lot)
  }

  claim every doubt in result {
    any day in doubts.days { not doubt.has(day) }
  }

  claim every a in doubts.days {
    every b in doubts.days {
      if result.is_empty() {
        doubts.old_days.has(a) == doubts.old_days.has(b)
          and every lot in doubts.lots { lot.made.has(a) }
      }
    }
  }

  var dated = doubts.lots.filter_map(lot => {
    named = doubts.models.filter(model => model.may_be_named(item.model, lot))
    doubt_on(doubts.days, day => lot.made.has(day) and named.any(model => model.made().has(day)))
  })

  prove every lot in doubts.lots {
    any day in doubts.days {
      lot.made.has(day) and any model in doubts.models {
        model.may_be_named(item.model, lot) and model.made().has(day)
      }
    }
  }

  prove every lot in doubts.lots {
    every day in doubts.days {
      if dated.is_empty() { lot.made.has(day) }
    }
  }

  age = Set.of(doubts.old_days)
  if not age.is_empty() and doubts.days.any(day => not age.has(day)) { dated.push(age) }
  dated
}

// For each lot that a date could confirm by leaving only models that it names, returns those days.
fn sure_days(item: Item, doubts: Doubts) -> List<Set<Date>> {
  doubts.lots.filter_map(lot => {
    others = doubts.models.filter(model => not model.is_surely_named(item.model, lot))
    if others.is_empty() { return none }
    doubt_on(
      doubts.days,
      day => lot.made.has(day) and not others.any(model => model.made().has(day)),
    )
  })
}

// Returns the days on which something stands, unless that's all or none of them.
fn doubt_on(days: [Date], stands: pure fn(Date) -> Bool) -> DatedDoubt? {
  claim if result is some(doubt) {
    any day in days { not doubt.has(day) }
  }

  claim if result is none {
    (every day in days { stands(day) }) or every day in days { not stands(day) }
  }

  standing = days.filter(day => stands(day))
  prove if standing.size < days.size {
    any day in days { not stands(day) }
  }

  if 0 < standing.size < days.size { Set.of(standing) } else { none }
}

fn date_score(days: [Date], dated: [DatedDoubt]) -> Size {
  claim (result > 0) == any doubt in dated {
    any day in days { not doubt.has(day) }
  }

  most(days.map(day => dated.count(doubt => not doubt.has(day))))
}

fn most(counts: [Int]) -> Int { counts.max() else 0 }

// Without a `best` column, any worn part will do.
fn look_at(marking: Marking, label: Reading, best: Size?) -> Look {
  proved require label.whole() is none
  claim never panics

  column = best else label.worn_column() else panic("a marking that's in doubt is worn")
  :worn(Spot { marking, label, column })
}

// `number` is one that the label could be, and that would rule something out.
fn model_column(label: Reading, number: [Symbol], doubts: Doubts) -> Size? {
  // A missing piece could make the number too long for any lot that names doubts.models, but only
  // if it needn't be a listed one. No number is too long for a family.
  may_be_too_long = doubts.models.any(model => model is :unlisted(_)) and doubts.lots.any(lot => {
    lot.models is some(names)
      and not names.any(name => name is :family(_) and name.could_have(label))
  })

  before = extents(label, doubts)
  telling = label.telling_column(filled => {
    model_rules_out(filled, doubts) or extents(filled, doubts).is_further_than(before)
  })

  telling
    else (if may_be_too_long { label.gap_column() } else { none })
    else label.deciding_column(number, filled => model_rules_out(filled, doubts))
}

// Whether the label leaves some model, and some doubt stands for none that it leaves.
fn model_rules_out(label: Reading, doubts: Doubts) -> Bool {
  left = doubts.models.filter(model => model.fits(label))
  not left.is_empty()
    and (left.all(model => doubts.is_age_cleared_by(model))
      or doubts.lots.any(lot => not left.any(model => model.may_be_in(label, doubts.days, lot))))
}

// How far a doubt is confirmed: whether it stands for every model that's left, and if so, whether
// on every one of their days.
type Extent = unconfirmed | every_model | every_day

data Extents { lots: List<Extent>, age: Extent }

fn extents(label: Reading, doubts: Doubts) -> Extents {
  claim result.lots.size == doubts.lots.size

  left = doubts.models.filter(model => model.fits(label))
  left_days = candidates.days_of(left, doubts.days)
  Extents {
    lots: doubts.lots.map(lot => lot_extent(lot, label, left, left_days)),
    age: age_extent(doubts.old_days, left, left_days),
  }
}

fn lot_extent(lot: Lot, label: Reading, models: [Candidate], days: [Date]) -> Extent {
  has_every_model =
    models.all(model => model.is_surely_named(label, lot) and model.is_timely(days, lot))
  if days.is_empty() or not has_every_model { return :unconfirmed }
  if days.all(day => lot.made.has(day)) { :every_day } else { :every_model }
}

fn age_extent(old_days: [Date], models: [Candidate], days: [Date]) -> Extent {
  latest = days.last() else return :unconfirmed
  if not models.all(model => model.made().has_any(old_days)) { return :unconfirmed }
  if old_days.has(latest) { :every_day } else { :every_model }
}

fn Extents.is_further_than(self, before: Extents) -> Bool {
  require @lots.size == before.lots.size

  for at, reached in @lots {
    if Int(reached) > Int(before.lots[at]) { return true }
  }

  Int(@age) > Int(before.age)
}

// `outside` is a serial that the label could be, and that's outside some lot.
fn serial_column(label: Reading, outside: [Symbol], doubts: Doubts) -> Size? {
  unsure = doubts.lots.filter(lot => not lot.surely_has_serial(label))
  telling = label.telling_column(filled => {
    serial_rules_out(filled, unsure) or unsure.any(lot => lot.surely_has_serial(filled))
  })

  // A missing piece always matters, since it could make the serial too long for every lot.
  telling
    else label.gap_column()
    else label.deciding_column(outside, filled => serial_rules_out(filled, unsure))
}

fn serial_rules_out(label: Reading, lots: [Lot]) -> Bool {
  lots.any(lot => not lot.may_have_serial(label))
}

data KitLead { label: Reading, lots_cleared: Size }

// Finds the kit label that could clear the most lots. It's worn, or it would have resolved them.
fn best_kit(item: Item, doubts: Doubts) -> KitLead? {
  proved require every notice in doubts.unresolved {
    recalls.may_be_unresolved(item, doubts.models, doubts.days, notice)
  }

  claim if result is some(lead) {
    item.kits.has(lead.label) and (lead.lots_cleared == 0 or lead.label.whole() is none)
  }

  claim if any notice in doubts.unresolved { recalls.may_be_repaired(item, notice) } {
    result is some(lead) and lead.lots_cleared > 0
  }

  leads = item.kits.map(label => KitLead { label, lots_cleared: kit_score(item, label, doubts) })

  leads.min_by(lead => -lead.lots_cleared)
}

fn kit_score(item: Item, label: Reading, doubts: Doubts) -> Size {
  proved require every notice in doubts.unresolved {
    recalls.may_be_unresolved(item, doubts.models, doubts.days, notice)
  }

  claim (result > 0) == any notice in doubts.unresolved {
    any kit in notice.kits { label.allows(kit.symbols) }
  }

  named = doubts.unresolved.filter(notice => could_resolve(label, notice))
  recalls.possible_lots_of(item, doubts.models, doubts.days, named).size
}

fn could_resolve(label: Reading, notice: Notice) -> Bool {
  notice.kits.any(kit => label.could_spell(kit.symbols))
}

// Finds a character that could show the kit to be the wrong one for a notice. Only a label's last
// worn part could show it to be the right one, and then there's no other to choose.
fn kit_column(label: Reading, doubts: Doubts) -> Size? {
  named = doubts.unresolved.filter(notice => could_resolve(label, notice))
  label.telling_column(filled => named.any(notice => not could_resolve(filled, notice)))
}

// Returns where to look in a date code, unless it has no more to tell.
fn date_column(
  maker: Maker,
  item: Item,
  doubts: Doubts,
  dated: [DatedDoubt],
  today: Date,
) -> Size? {
  label = item.date_code
  days = doubts.days
  if label.whole() is not none { return none }

  // A real code from a day that's already ruled out leaves just the days that have no pattern. Such
  // codes take long to list, so they're `known` only if that would settle something.
  known = if settles(days.filter(day => not maker.has_pattern_for(day)), dated) {
    codes_for(maker, label, maker.days_until(today))
  } else {
    Set<Shape>()
  }

  // If the label fits no pattern, nor does any reading of it, and trying them all would be slow.
  if known.is_empty() and not days.any(day => maker.pattern_fits(label, day)) { return none }

  sure = sure_days(item, doubts)
  column = label.telling_column(filled => {
    code_settles(maker, filled, days, dated, known)
      or sure.any(lot_days => code_leaves_only(lot_days, maker, filled, days, today))
  })

  if column is not none { return column }

  telling = try telling_code(maker, label, days, dated, known)
  label.deciding_column(telling, filled => code_settles(maker, filled, days, dated, known))
}

// Returns a code that the label could be, and that would settle something.
fn telling_code(
  maker: Maker,
  label: Reading,
  days: [Date],
  dated: [DatedDoubt],
  known: Set<Shape>,
) -> List<Symbol>? {
  for doubt in dated {
    inside = days.filter(day => doubt.has(day))
    outside = days.filter(day => not doubt.has(day))
    return code_ruling_out(maker, label, inside, outside)
      else code_ruling_out(maker, label, outside, inside)
      else continue
  }

  if known.is_empty() { return none }
  code_outside(label, known, taken: codes_for(maker, label, days))
}

// A code that fits no pattern rules out nothing. So if it leaves only days that have none, it has
// to be one of those that are `known`.
fn code_settles(
  maker: Maker,
  label: Reading,
  days: [Date],
  dated: [DatedDoubt],
  known: Set<Shape>,
) -> Bool {
  left = days.filter(day => maker.could_print(label, day))
  settles(left, dated)
    and (left.any(day => maker.has_pattern_for(day)) or known.any(code => label.could_be(code)))
}

// Whether the code rules out all but some of these days. One that fits no pattern rules out none.
fn code_leaves_only(
  some_days: Set<Date>,
  maker: Maker,
  label: Reading,
  days: [Date],
  today: Date,
) -> Bool {
  days.all(day => some_days.has(day) or not maker.could_print(label, day))
    and days.any(day => maker.could_print(label, day))
    and maker.days_until(today).any(day => maker.pattern_fits(label, day))
}

// Whether some doubt stands on all of the days that are left, or on none.
fn settles(left: [Date], dated: [DatedDoubt]) -> Bool {
  first = left.first() else return false
  dated.any(doubt => left.all(day => doubt.has(day) == doubt.has(first)))
}

// Returns a code that the label could be, which is that of one of the `others` and none of `days`.
fn code_ruling_out(maker: Maker, label: Reading, days: [Date], others: [Date]) -> List<Symbol>? {
  if not days.all(day => maker.has_pattern_for(day)) { return none }
  code_outside(label, codes_for(maker, label, others), taken: codes_for(maker, label, days))
}

fn code_outside(label: Reading, codes: Set<Shape>, taken: Set<Shape>) -> List<Symbol>? {
  for slots in codes {
    if taken.has(slots) { continue }

    // Two patterns may still give the same code, if one has a ? where the other doesn't.
    symbols = try label.highest(slots)
    if not taken.any(other => shape.has(other, symbols)) { return symbols }
  }

  none
}

fn codes_for(maker: Maker, label: Reading, days: [Date]) -> Set<Shape> {
  var shapes = Set<Shape>()
  for day in days {
    for code in maker.date_codes {
      if code.used.has(day) { _ = shapes.add(code.pattern.encode(day)) }
    }
  }

  shapes.retain(shape => label.could_be(shape))
  shapes
}
