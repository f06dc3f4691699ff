// Whether some lots cover everything that an item could be. They may do so only together, as when
// one has the lower half of the possible serials and another has the upper half.
import time { Date }
import ./book { Notice }
import ./candidates { Candidate }
import ./code { Symbol }
import ./item { Item }
import ./lots { Lot }
import ./promises { Truth }
import ./recalls
import ./serials

// Whether the item is under one of these notices, with no kit for it, whatever its labels hide.
pub fn is_surely_recalled(
  item: Item,
  models: [Candidate],
  days: [Date],
  notices: [Notice],
) -> Bool {
  claim every truth: Truth {
    if result and candidates.count_for(models, truth, item) and days.has(truth.made) {
      any notice in notices { promises.is_unresolved(truth, item, notice) }
    }
  }

  claim result or every notice in notices { may_escape(item, models, days, notice) }
  claim if days.is_empty() { result }

  unrepaired = notices.filter(notice => not recalls.may_be_repaired(item, notice))
  lots = recalls.possible_lots_of(item, models, days, unrepaired)

  // This step keeps the proof quick.
  prove every notice in notices {
    recalls.may_be_repaired(item, notice) or every lot in notice.lots {
      if lot.may_have(item, models, days) { lots.has(lot) }
    }
  }

  is_covered(item, models, days, lots)
}

// The item may have the notice's kit, or isn't sure to be in any one of its lots.
pub spec fn may_escape(item: Item, models: [Candidate], days: [Date], notice: Notice) -> Bool {
  recalls.may_be_repaired(item, notice) or every lot in notice.lots {
    if lot.may_have(item, models, days) { may_be_outside(item, models, days, lot) }
  }
}

pub fn is_covered(item: Item, models: [Candidate], days: [Date], lots: [Lot]) -> Bool {
  proved require every lot in lots { lot.has_kind(item.kind) }
  claim every truth: Truth {
    if result and candidates.count_for(models, truth, item) and days.has(truth.made) {
      any lot in lots { promises.is_in_lot(truth, item, lot) }
    }
  }

  claim if days.is_empty() { result }
  claim result or every lot in lots { may_be_outside(item, models, days, lot) }

  models.all(model => covers_model(item, model, candidates.days_of([model], days), lots))
}

fn covers_model(item: Item, model: Candidate, days: [Date], lots: [Lot]) -> Bool {
  proved require every lot in lots { lot.has_kind(item.kind) }
  claim every truth: Truth {
    if result
        and promises.is_at_face_value_but_for_model(truth, item)
        and model.counts(item.model, truth.model)
        and days.has(truth.made) {
      any lot in lots { promises.is_in_lot(truth, item, lot) }
    }
  } by {
    // This step keeps the proof quick.
    prove every lot in lots {
      if lot.has_model(truth.model) { promises.is_among(truth.model, lot) }
    }

    prove any lot in lots {
      lot.has_model(truth.model) and lot.has_serial(truth.serial) and lot.made.has(truth.made)
    }
  }

  claim if days.is_empty() { result }
  claim result or every lot in lots {
    may_miss(item, days, lot) or any number: List<Symbol> {
      model.counts(item.model, number) and not lot.has_model(number)
    }
  }

  model.stand_ins(item.model, lots).all(number => {
    covers_serials(item, days, lots.filter(lot => lot.has_model(number)))
  })
}

pub spec fn may_be_outside(item: Item, models: [Candidate], days: [Date], lot: Lot) -> Bool {
  may_lack_model(item, models, lot) or may_miss(item, days, lot)
}

pub spec fn may_lack_model(item: Item, models: [Candidate], lot: Lot) -> Bool {
  any model in models {
    any number: List<Symbol> {
      model.counts(item.model, number) and not lot.has_model(number)
    }
  }
}

// The serial or the day may be outside the lot.
pub spec fn may_miss(item: Item, days: [Date], lot: Lot) -> Bool {
  (any serial: List<Symbol> {
    item.serial.allows_at_face_value(serial) and not lot.has_serial(serial)
  }) or any day in days { not lot.made.has(day) }
}

fn covers_serials(item: Item, days: [Date], lots: [Lot]) -> Bool {
  claim every serial: List<Symbol> {
    every day in days {
      if result and item.serial.allows_at_face_value(serial) {
        any lot in lots { lot.has_serial(serial) and lot.made.has(day) }
      }
    }
  }

  claim if days.is_empty() { result }
  claim result or every lot in lots { may_miss(item, days, lot) }

  serial_stand_ins(item, lots).all(serial => {
    periods = lots.filter_map(lot => if lot.has_serial(serial) { lot.made } else { none })
    days.all(day => periods.any(period => period.has(day)))
  })
}

pub fn serial_stand_ins(item: Item, lots: [Lot]) -> Set<List<Symbol>> {
  claim every serial: List<Symbol> {
    if item.serial.allows_at_face_value(serial) {
      any stand_in in result {
        every lot in lots {
          if lot.has_serial(stand_in) { lot.has_serial(serial) }
        }
      }
    }
  }

  ranges = lots.flat_map(lot => copy lot.listed_serials())
  prove every lot in lots {
    every range in lot.listed_serials() { ranges.has(range) }
  }

  serials.stand_ins(item.serial, ranges)
}
