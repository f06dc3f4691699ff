// Which notices an item could be under, and which of them its repair kits resolve.
import time { Date }
import ./book { Lot, Notice }
import ./candidates { Candidate }
import ./code { Code }
import ./item { Item }
import ./lot_model { LotModel }
import ./period { Period }
import ./promises { Truth }
import ./reading { Reading }
import ./serials { SerialRange, Span }

// Whether some way of filling in the item's labels puts it in the lot, as one of these models on
// one of these days.
pub fn may_be_in(item: Item, models: [Candidate], days: [Date], lot: Lot) -> Bool {
  claim every truth: Truth {
    if item.model.allows(truth.model)
        and item.serial.allows(truth.serial)
        and days.has(truth.made)
        and candidates.include(models, truth) {
      if promises.is_in_lot(truth, item, lot) { result }
    }
  }

  labels_may_fit(item, lot) and models.any(model => model.may_be_in(item.model, days, lot))
}

pub fn labels_may_fit(item: Item, lot: Lot) -> Bool {
  kind_and_model_may_fit(item, lot) and lot.may_have_serial(item.serial)
}

fn kind_and_model_may_fit(item: Item, lot: Lot) -> Bool {
  kind_fits(item, lot) and lot.may_have_model(item.model)
}

fn kind_fits(item: Item, lot: Lot) -> Bool {
  lot.kind is not some(kind) or kind.key == item.kind.key
}

pub fn possible_lots(item: Item, models: [Candidate], days: [Date], notice: Notice) -> List<Lot> {
  notice.lots.filter(lot => may_be_in(item, models, days, lot))
}

pub fn possible_lots_of(
  item: Item,
  models: [Candidate],
  days: [Date],
  notices: [Notice],
) -> List<Lot> {
  claim every lot in result {
    may_be_in(item, models, days, lot) and any notice in notices { notice.lots.has(lot) }
  }

  claim every notice in notices {
    every lot in notice.lots {
      if may_be_in(item, models, days, lot) { result.has(lot) }
    }
  }

  notices.flat_map(notice => possible_lots(item, models, days, notice))
}

// Returns the kit that resolves the notice. A kit counts only if its number was read in full.
pub fn fitted_kit(item: Item, notice: Notice) -> Code? {
  claim if result is some(kit) { notice.kits.has(kit) and promises.is_fitted(kit, item) }

  notice.kits.first_where(kit => has_kit(item, kit))
}

fn has_kit(item: Item, kit: Code) -> Bool {
  claim if result { promises.is_fitted(kit, item) }
  claim every truth: Truth {
    if result and promises.fits_labels(truth, item) { truth.kits.has(kit.symbols) }
  } by {
    prove every label in item.kits {
      every fitted in truth.kits {
        if label.whole() is not none and label.allows(fitted) { fitted.size == label.marks.size }
      }
    } by {
      if label.whole() is not none { reading.whole_label_has_one_length(label, truth.kits) }
    }
  }

  item.kits.any(label => label.whole() is some(symbols) and symbols == kit.symbols)
}

// Whether one of the item's kits, worn or not, could be one that the notice names.
pub fn may_be_repaired(item: Item, notice: Notice) -> Bool {
  claim every truth: Truth {
    every kit in notice.kits {
      if promises.is_at_face_value_but_for_model(truth, item) and truth.kits.has(kit.symbols) {
        result
      }
    }
  }

  notice.kits.any(kit => item.kits.any(label => label.could_spell(kit.symbols)))
}

// Whether this kit's label could be one that the notice names.
pub fn could_resolve(label: Reading, notice: Notice) -> Bool {
  notice.kits.any(kit => label.could_spell(kit.symbols))
}

pub fn may_be_unresolved(item: Item, models: [Candidate], days: [Date], notice: Notice) -> Bool {
  claim every truth: Truth {
    if promises.fits_labels(truth, item)
        and days.has(truth.made)
        and candidates.include(models, truth) {
      if promises.is_unresolved(truth, item, notice) { result }
    }
  }

  fitted_kit(item, notice) is none and notice.lots.any(lot => may_be_in(item, models, days, lot))
}

// Finds the notice's first lot that only the form of the item's serial keeps it out of, and returns
// that lot's first range. Such a serial may be mistyped, which matters unless a kit is fitted, or
// each model that could be in the lot has a sample of that form.
pub fn range_missed_by_form(
  item: Item,
  models: [Candidate],
  days: [Date],
  notice: Notice,
) -> SerialRange? {
  claim every truth: Truth {
    if promises.fits_labels(truth, item)
        and days.has(truth.made)
        and candidates.include_unsampled(models, truth, item) {
      if promises.escapes_by_form(truth, item, notice) { result is not none }
    }
  }

  claim if result is some(range) { promises.is_range_of_other_form(range, item, notice) }

  if fitted_kit(item, notice) is not none { return none }

  missed = try notice.lots.first_where(lot => {
    kind_and_model_may_fit(item, lot)
      and not lot.may_have_serial_form(item.serial)
      and models.any(
        model => not model.vouches_for(item.serial) and model.may_be_in(item.model, days, lot)
      )
  })

  missed.listed_serials()[0]
}

// Whether the item could be under the notice but for its model, and that may be mistyped: a lot has
// its serial, or the model is only `?`s, whose number is a guess.
pub fn may_be_missed_by_model(item: Item, days: [Date], notice: Notice) -> Bool {
  claim every truth: Truth {
    if promises.fits_labels(truth, item) and days.has(truth.made) {
      if promises.escapes_by_model(truth, item, notice) { result }
    }
  }

  claim if result {
    any lot in notice.lots { promises.casts_doubt_on_model(lot, item) }
  }

  fitted_kit(item, notice) is none and notice.lots.any(lot => {
    kind_fits(item, lot)
      and lot.may_have_serial(item.serial)
      and lot.made.has_any(days)
      and (item.model.is_only_question_marks()
        or (lot.serials is not none and lot.surely_has_serial(item.serial)))
  })
}

// The part of a lot that an item could be in. A list is empty if the lot doesn't go by that
// marking.
pub data Overlap { models: List<LotModel>, serials: List<Span>, made: List<Period> }

pub fn overlap(item: Item, models: [Candidate], days: [Date], lot: Lot) -> Overlap {
  inside = models.filter(model => model.may_be_in(item.model, days, lot))
  Overlap {
    models: lot.listed_models().filter(name => inside.any(model => model.may_be(item.model, name))),
    serials: lot.listed_serials().filter_map(range => range.span_of(item.serial)),
    made: if lot.made == period.always {
      []
    } else {
      period.runs(candidates.days_of(inside, days.filter(day => lot.made.has(day))))
    },
  }
}
