// Which notices an item could be under, and which of them its repair kits resolve.
import time { Date }
import ./book { Notice }
import ./candidates { Candidate }
import ./code { Code }
import ./item { Item }
import ./lots { Lot }
import ./promises { Truth }
import ./reading { Reading }
import ./serials { SerialRange }

pub fn possible_lots(item: Item, models: [Candidate], days: [Date], notice: Notice) -> List<Lot> {
  notice.lots.filter(lot => lot.may_have(item, models, days))
}

pub fn possible_lots_of(
  item: Item,
  models: [Candidate],
  days: [Date],
  notices: [Notice],
) -> List<Lot> {
  claim every lot in result {
    lot.may_have(item, models, days) and any notice in notices { notice.lots.has(lot) }
  }

  claim every notice in notices {
    every lot in notice.lots {
      if lot.may_have(item, models, days) { result.has(lot) }
    }
  }

  notices.flat_map(notice => possible_lots(item, models, days, notice))
}

// Returns the kit that resolves the notice. A kit counts only if its number was read in full.
pub fn fitted_kit(item: Item, notice: Notice) -> Code? {
  claim if result is some(kit) { notice.kits.has(kit) and promises.is_fitted(kit, item) }

  notice.kits.first_where(kit => has_kit(item, kit))
}

fn has_kit(item: Item, kit: Code) -> Bool {
  claim if result { promises.is_fitted(kit, item) }
  claim every truth: Truth {
    if result and promises.fits_labels(truth, item) { truth.kits.has(kit.symbols) }
  } by {
    prove every label in item.kits {
      every fitted in truth.kits {
        if label.whole() is not none and label.allows(fitted) { fitted.size == label.marks.size }
      }
    } by {
      if label.whole() is not none { reading.whole_label_has_one_length(label, truth.kits) }
    }
  }

  item.kits.any(label => label.whole() is some(symbols) and symbols == kit.symbols)
}

// Whether one of the item's kits, worn or not, could be one that the notice names.
pub fn may_be_repaired(item: Item, notice: Notice) -> Bool {
  claim every truth: Truth {
    every kit in notice.kits {
      if promises.is_at_face_value_but_for_model(truth, item) and truth.kits.has(kit.symbols) {
        result
      }
    }
  }

  notice.kits.any(kit => item.kits.any(label => label.could_spell(kit.symbols)))
}

// Whether this kit's label could be one that the notice names.
pub fn could_resolve(label: Reading, notice: Notice) -> Bool {
  notice.kits.any(kit => label.could_spell(kit.symbols))
}

pub fn may_be_unresolved(item: Item, models: [Candidate], days: [Date], notice: Notice) -> Bool {
  claim every truth: Truth {
    if promises.fits_labels(truth, item)
        and days.has(truth.made)
        and candidates.allow_model_and_day(models, truth) {
      if promises.is_unresolved(truth, item, notice) { result }
    }
  }

  fitted_kit(item, notice) is none and notice.lots.any(lot => lot.may_have(item, models, days))
}

// Finds the notice's first lot that only the form of the item's serial keeps it out of, and returns
// that lot's first range. Such a serial may be mistyped, which matters unless a kit is fitted, or
// each model that could be in the lot has a sample of that form.
pub fn range_missed_by_form(
  item: Item,
  models: [Candidate],
  days: [Date],
  notice: Notice,
) -> SerialRange? {
  claim every truth: Truth {
    if promises.fits_labels(truth, item)
        and days.has(truth.made)
        and candidates.allow_without_sample(models, truth, item) {
      if promises.escapes_by_form(truth, item, notice) { result is not none }
    }
  }

  claim if result is some(range) { promises.is_range_of_other_form(range, item, notice) }

  if fitted_kit(item, notice) is not none { return none }

  missed = try notice.lots.first_where(lot => {
    lot.has_kind(item.kind)
      and lot.may_have_model(item.model)
      and not lot.may_have_serial_form(item.serial)
      and models.any(
        model => not model.vouches_for(item.serial) and model.may_be_in(item.model, days, lot)
      )
  })

  missed.listed_serials()[0]
}

// Whether the item could be under the notice but for its model, and that may be mistyped: a lot has
// its serial, or the model is only `?`s, whose number is a guess.
pub fn may_be_missed_by_model(item: Item, days: [Date], notice: Notice) -> Bool {
  claim every truth: Truth {
    if promises.fits_labels(truth, item) and days.has(truth.made) {
      if promises.escapes_by_model(truth, item, notice) { result }
    }
  }

  claim if result {
    any lot in notice.lots { promises.casts_doubt_on_model(lot, item) }
  }

  fitted_kit(item, notice) is none and notice.lots.any(lot => {
    lot.has_kind(item.kind)
      and lot.may_have_serial(item.serial)
      and lot.made.has_any(days)
      and (item.model.is_only_question_marks()
        or (lot.serials is not none and lot.surely_has_serial(item.serial)))
  })
}
