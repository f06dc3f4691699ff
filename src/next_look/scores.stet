// Finds the marking that could rule out the most of an item's doubts.
import time { Date }
import ../candidates { Candidate }
import ../code { Symbol }
import ../coverage
import ../doubts { Doubts }
import ../item { Item }
import ../lots { Lot }
import ../next_look { Marking }
import ../reading { Reading }
import ../recalls

// The days on which a doubt stands, when that's only some of the item's.
pub type DatedDoubt = Set<Date>

// A marking, with what shows that it could rule something out.
pub type Lead =
  | model(number: List<Symbol>)  // The label could be this, which would rule something out.
  | serial(List<Symbol>)         // The label could be this, which is outside some lot.
  | date_code(List<DatedDoubt>)  // A date could rule out each of these.
  | kit(label: Reading)          // This could be the kit for some notice.

// How many doubts each marking could rule out.
data Scores { model: Size, serial: Size, date_code: Size, kit: Size }

fn Scores.of(self, marking: Marking) -> Size {
  match marking {
    :model => @model
    :serial => @serial
    :date_code => @date_code
    :kit => @kit
  }
}

fn Scores.best(self) -> Marking {
  Marking.all.min_by(marking => -@of(marking)) else panic("there are four")
}

pub fn best_lead(item: Item, doubts: Doubts) -> Lead {
  proved require doubts.are_about(item), doubts.are_unsettled(item)
  claim match result {
    :model(_) => item.model.whole() is none
    :serial(_) => item.serial.whole() is none
    :date_code(_) => true
    :kit(label) => item.kits.has(label) and label.whole() is none
  }

  claim never panics

  models = model_leads(item, doubts)
  dated = dated_doubts(item, doubts)
  kit = best_kit(item, doubts)
  scores = Scores {
    model: most(models.map(lead => lead.doubts_cleared)),
    serial: serial_score(item, doubts.lots),
    date_code: date_score(doubts.days, dated),
    kit: kit?.lots_cleared else 0,
  }

  prove if scores.model == 0 {
    every lot in doubts.lots { not coverage.may_lack_model(item, doubts.models, lot) }
  }

  prove if scores.date_code == 0 { dated.is_empty() }
  prove if scores.serial == 0 and scores.date_code == 0 {
    every lot in doubts.lots { not coverage.may_miss(item, doubts.days, lot) }
  }

  // This step keeps the proof quick.
  prove every notice in doubts.unresolved {
    if recalls.may_be_repaired(item, notice) { scores.kit > 0 }
  }

  prove every notice in doubts.unresolved {
    if coverage.may_escape(item, doubts.models, doubts.days, notice) {
      scores.model > 0 or scores.serial > 0 or scores.date_code > 0 or scores.kit > 0
    }
  }

  // Some marking could rule something out, and only a worn one can.
  prove scores.model > 0 or scores.serial > 0 or scores.date_code > 0 or scores.kit > 0

  match scores.best() {
    :model => {
      lead = models.first_where(lead => lead.doubts_cleared > 0) else panic("it scored")
      :model(lead.number)
    }
    :serial => :serial(serial_outside(item, doubts.lots))
    :date_code => :date_code(dated)
    :kit => :kit((kit else panic("it scored")).label)
  }
}

fn most(counts: [Int]) -> Int { counts.max() else 0 }

// A number that the item's model could be, and how many doubts that would rule out.
data ModelLead { number: List<Symbol>, doubts_cleared: Size }

fn model_leads(item: Item, doubts: Doubts) -> List<ModelLead> {
  proved require doubts.are_about(item)
  claim every lead in result { lead.doubts_cleared == 0 or item.model.whole() is none }
  claim (any lead in result { lead.doubts_cleared > 0 })
    or every lot in doubts.lots { not coverage.may_lack_model(item, doubts.models, lot) }

  prove if item.model.whole() is some(known) {
    every model in doubts.models {
      not doubts.is_age_cleared_by(model)
        and every lot in doubts.lots { model.is_timely(doubts.days, lot) and lot.has_model(known) }
    }
  }

  doubts.models.flat_map(model => leads_for(item.model, model, doubts))
}

fn leads_for(label: Reading, model: Candidate, doubts: Doubts) -> List<ModelLead> {
  claim if not doubts.is_age_cleared_by(model)
      and label.whole() is some(known)
      and every lot in doubts.lots { model.is_timely(doubts.days, lot) and lot.has_model(known) } {
    every lead in result { lead.doubts_cleared == 0 }
  }

  claim every number: List<Symbol> {
    every lot in doubts.lots {
      if model.counts(label, number) and not lot.has_model(number) {
        any lead in result { lead.doubts_cleared > 0 }
      }
    }
  }

  for_age = if doubts.is_age_cleared_by(model) { 1 } else { 0 }
  model.stand_ins(label, doubts.lots).map(number => ModelLead {
    number,
    doubts_cleared: for_age
      + doubts.lots.count(lot => not (lot.has_model(number) and model.is_timely(doubts.days, lot))),
  })
}

fn serial_score(item: Item, lots: [Lot]) -> Size {
  proved require every lot in lots { lot.may_have_serial(item.serial) }
  claim if item.serial.whole() is not none { result == 0 }
  claim every serial: List<Symbol> {
    if result == 0 and item.serial.allows_at_face_value(serial) {
      lots.all(lot => lot.has_serial(serial))
    }
  }

  prove if item.serial.whole() is some(known) {
    every lot in lots { lot.has_serial(known) }
  }

  stand_ins = coverage.serial_stand_ins(item, lots)
  most(stand_ins.map(serial => lots.count(lot => not lot.has_serial(serial))))
}

fn serial_outside(item: Item, lots: [Lot]) -> List<Symbol> {
  proved require any serial in coverage.serial_stand_ins(item, lots) {
    any lot in lots { not lot.has_serial(serial) }
  }

  stand_ins = coverage.serial_stand_ins(item, lots).keys()
  stand_ins.first_where(serial => lots.any(lot => not lot.has_serial(serial)))
    else panic("it scored")
}

// Returns each doubt that a date could rule out.
fn dated_doubts(item: Item, doubts: Doubts) -> List<DatedDoubt> {
  proved require every lot in doubts.lots { lot.may_have(item, doubts.models, doubts.days) }

  claim every doubt in result {
    any day in doubts.days { not doubt.has(day) }
  }

  claim every a in doubts.days {
    every b in doubts.days {
      if result.is_empty() {
        doubts.old_days.has(a) == doubts.old_days.has(b)
          and every lot in doubts.lots { lot.made.has(a) }
      }
    }
  }

  var dated = doubts.lots.filter_map(lot => {
    named = doubts.models.filter(model => model.may_be_named(item.model, lot))
    doubt_on(doubts.days, day => lot.made.has(day) and named.any(model => model.made().has(day)))
  })

  prove every lot in doubts.lots {
    any day in doubts.days {
      lot.made.has(day) and any model in doubts.models {
        model.may_be_named(item.model, lot) and model.made().has(day)
      }
    }
  }

  prove every lot in doubts.lots {
    every day in doubts.days {
      if dated.is_empty() { lot.made.has(day) }
    }
  }

  age = Set.of(doubts.old_days)
  if not age.is_empty() and doubts.days.any(day => not age.has(day)) { dated.push(age) }
  dated
}

// Returns the days on which something stands, unless that's all or none of them.
pub fn doubt_on(days: [Date], stands: pure fn(Date) -> Bool) -> DatedDoubt? {
  claim if result is some(doubt) {
    any day in days { not doubt.has(day) }
  }

  claim if result is none {
    (every day in days { stands(day) }) or every day in days { not stands(day) }
  }

  standing = days.filter(day => stands(day))
  prove if standing.size < days.size {
    any day in days { not stands(day) }
  }

  if 0 < standing.size < days.size { Set.of(standing) } else { none }
}

fn date_score(days: [Date], dated: [DatedDoubt]) -> Size {
  claim (result > 0) == any doubt in dated {
    any day in days { not doubt.has(day) }
  }

  most(days.map(day => dated.count(doubt => not doubt.has(day))))
}

data KitLead { label: Reading, lots_cleared: Size }

// Finds the kit label that could clear the most lots. It's worn, or it would have resolved them.
fn best_kit(item: Item, doubts: Doubts) -> KitLead? {
  proved require every notice in doubts.unresolved {
    recalls.may_be_unresolved(item, doubts.models, doubts.days, notice)
  }

  claim if result is some(lead) {
    item.kits.has(lead.label) and (lead.lots_cleared == 0 or lead.label.whole() is none)
  }

  claim if any notice in doubts.unresolved { recalls.may_be_repaired(item, notice) } {
    result is some(lead) and lead.lots_cleared > 0
  }

  leads = item.kits.map(label => KitLead { label, lots_cleared: kit_score(item, label, doubts) })

  leads.min_by(lead => -lead.lots_cleared)
}

fn kit_score(item: Item, label: Reading, doubts: Doubts) -> Size {
  proved require every notice in doubts.unresolved {
    recalls.may_be_unresolved(item, doubts.models, doubts.days, notice)
  }

  claim (result > 0) == any notice in doubts.unresolved {
    any kit in notice.kits { label.allows(kit.symbols) }
  }

  named = doubts.unresolved.filter(notice => recalls.could_resolve(label, notice))
  recalls.possible_lots_of(item, doubts.models, doubts.days, named).size
}
