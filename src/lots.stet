// The lots that notices recall, and whether an item could be in one.
import json { Json }
import time { Date }
import ./book { ListedModel, Name }
import ./candidates { Candidate }
import ./code { Symbol }
import ./item { Item }
import ./lot_model { LotModel, ModelOrFamily }
import ./notation
import ./period { Period }
import ./promises { Truth }
import ./reading { Reading }
import ./serials { SerialRange, Span }

// An empty list would recall nothing, where its writer probably meant everything.
pub type ModelsOrFamilies = List<ModelOrFamily>
  where it.size > 0, "can't be empty: leave it out for every model"

pub type Ranges = List<SerialRange>
  where it.size > 0, "can't be empty: leave it out for every serial"

// Some of the items that a notice recalls. An item has to meet every condition that's given.
pub data Lot {
  kind: Name?,
  models: ModelsOrFamilies?,
  serials: Ranges?,
  made: Period = period.always,
}

pub Lot is Json

// Whether some way of filling in the item's labels puts it in the lot, as one of these models on
// one of these days.
pub fn Lot.may_have(self, item: Item, models: [Candidate], days: [Date]) -> Bool {
  claim every truth: Truth {
    if item.model.allows(truth.model)
        and item.serial.allows(truth.serial)
        and days.has(truth.made)
        and candidates.allow_model_and_day(models, truth) {
      if promises.is_in_lot(truth, item, self) { result }
    }
  }

  @may_have_labels(item) and models.any(model => model.may_be_in(item.model, days, self))
}

// Whether the item could be in the lot, leaving aside its dates and its maker's list of models.
pub fn Lot.may_have_labels(self, item: Item) -> Bool {
  @has_kind(item.kind) and @may_have_model(item.model) and @may_have_serial(item.serial)
}

// Whether the model's number, kind and period fit the lot's.
pub fn Lot.could_hold(self, model: ListedModel) -> Bool {
  @has_model(model.name.symbols)
    and (@kind is not some(kind) or model.may_be_of(kind))
    and @made.shared_with(model.made) is not none
}

pub fn Lot.has_kind(self, kind: Name) -> Bool { @kind is not some(own) or own.key == kind.key }

pub fn Lot.listed_models(self) -> [LotModel] {
  // No entry that a lot is matched by could be a list of several models.
  claim every model in result { notation.is_unbroken(model.written()) }

  if @models is some(models) { models } else { [] }
}

pub fn Lot.listed_serials(self) -> [SerialRange] {
  if @serials is some(ranges) { ranges } else { [] }
}

pub fn Lot.may_have_model(self, label: Reading) -> Bool {
  claim every truth: Truth {
    if label.allows(truth.model) and promises.is_among(truth.model, self) { result }
  }

  @models is none or @listed_models().any(model => model.could_have(label))
}

pub fn Lot.may_have_serial(self, label: Reading) -> Bool {
  @serials is none or @listed_serials().any(range => range.could_have(label))
}

// Whether the lot has the serial, whichever letters and digits it hides.
pub fn Lot.surely_has_serial(self, label: Reading) -> Bool {
  claim result == every serial: List<Symbol> {
    if label.allows_at_face_value(serial) { promises.is_in_ranges(serial, self) }
  }

  serials.stand_ins(label, @listed_serials()).all(serial => @has_serial(serial))
}

pub fn Lot.may_have_serial_form(self, label: Reading) -> Bool {
  @serials is none or @listed_serials().any(range => range.could_share_form(label))
}

pub fn Lot.has_model(self, symbols: [Symbol]) -> Bool {
  @models is none or @listed_models().any(model => model.has(symbols))
}

pub fn Lot.has_serial(self, symbols: [Symbol]) -> Bool {
  @serials is none or @listed_serials().any(range => range.has(symbols))
}

// The part of a lot that an item could be in. A list is empty if the lot doesn't go by that
// marking.
pub data Overlap { models: List<LotModel>, serials: List<Span>, made: List<Period> }

pub fn Lot.overlap(self, item: Item, models: [Candidate], days: [Date]) -> Overlap {
  inside = models.filter(model => model.may_be_in(item.model, days, self))
  Overlap {
    models: @listed_models().filter(name => inside.any(model => model.may_be(item.model, name))),
    serials: @listed_serials().filter_map(range => range.span_of(item.serial)),
    made: if @made == period.always {
      []
    } else {
      period.runs(candidates.days_of(inside, days.filter(day => @made.has(day))))
    },
  }
}
