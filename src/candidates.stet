// Which of its maker's models an item could be. A maker with no list is like one whose partial list
// is empty.
part proofs/candidates

import time { Date }
import ./beginnings
import ./book { ListedModel, Maker }
import ./code { Code, Symbol }
import ./item { Item }
import ./lot_model { LotModel }
import ./lots { Lot }
import ./period { Period }
import ./promises { Truth }
import ./reading { Reading }
import ./serials { SerialRange }

pub type Candidate =
  | listed(ListedModel)
  | unlisted(except: List<Code>)  // Every other number that the item's label could be.

// What an item could be if no list counts.
pub const any_model: List<Candidate> = [:unlisted([])]

// Returns the models that are possible on some of these days, in the book's order.
pub fn possible(item: Item, maker: Maker, days: [Date]) -> List<Candidate> {
  claim are_possible(result, item, maker, days)

  from_list(item, maker).filter(model => model.fits(item.model) and model.made().has_any(days))
}

// Returns the listed models that fit the item's label and kind, and any others that the list
// allows.
fn from_list(item: Item, maker: Maker) -> List<Candidate> {
  claim every model in result { model.is_from_list(item, maker) }
  claim every model in promises.models_of(maker) {
    if item.model.allows(model.name.symbols) and model.may_be_of(item.kind) {
      result.has(:listed(model))
    }
  }

  claim maker.models_complete or any model in result { model is :unlisted(_) }

  named = named_by(item.model, maker)
  var found =
    named.filter(model => model.may_be_of(item.kind)).map(model => Candidate.listed(model))
  if not maker.models_complete { found.push(:unlisted(named.map(model => model.name))) }
  found
}

// Returns the listed models that the item could be but for their periods, as if they had none.
pub fn out_of_period(item: Item, maker: Maker, days: [Date]) -> List<Candidate> {
  claim every model in promises.models_of(maker) {
    if item.model.allows(model.name.symbols)
        and model.may_be_of(item.kind)
        and not model.made.has_any(days) {
      any found in result {
        found.includes(model.name.symbols) and found.made() == period.always
      }
    }
  }

  claim result.is_empty() or any model in promises.models_of(maker) {
    item.model.allows(model.name.symbols) and not model.made.has_any(days)
  }

  named_by(item.model, maker)
    .filter(model => model.may_be_of(item.kind) and not model.made.has_any(days))
    .map(model => Candidate.listed(ListedModel { ..model, made: period.always }))
}

// Returns the listed models whose names the label could be.
pub fn named_by(label: Reading, maker: Maker) -> List<ListedModel> {
  claim every model in result {
    promises.models_of(maker).has(model) and label.allows(model.name.symbols)
  }

  claim every model in promises.models_of(maker) {
    if label.allows(model.name.symbols) { result.has(model) }
  }

  maker.listed_models().filter(model => label.could_spell(model.name.symbols))
}

pub fn Candidate.made(self) -> Period {
  match self {
    :listed(model) => model.made
    :unlisted(_) => period.always
  }
}

pub spec fn Candidate.includes(self, number: [Symbol]) -> Bool {
  match self {
    :listed(model) => model.name.symbols == number
    :unlisted(names) => every name in names { name.symbols != number }
  }
}

// The numbers that a refusal has to hold for. A `?` is taken for a dash in an unlisted one only if
// nothing else is left.
pub spec fn Candidate.counts(self, label: Reading, number: [Symbol]) -> Bool {
  label.allows(number)
    and @includes(number)
    and (label.allows_at_face_value(number)
      or every other: List<Symbol> { not (label.allows_at_face_value(other) and @includes(other)) })
}

pub fn Candidate.has(self, number: [Symbol]) -> Bool {
  claim result == @includes(number)

  match self {
    :listed(model) => model.name.symbols == number
    :unlisted(names) => names.all(name => name.symbols != number)
  }
}

// Whether the name has one of this model's numbers that the label could be.
pub fn Candidate.may_be(self, label: Reading, name: LotModel) -> Bool {
  claim every truth: Truth {
    if label.allows(truth.model)
        and @includes(truth.model)
        and promises.is_named(truth.model, name) {
      result
    }
  } by {
    reading.only_a_gap_hides_more(label, truth.model)
  }

  claim if result and not label.marks.has(:gap) {
    any number: List<Symbol> {
      label.allows(number) and @includes(number) and promises.is_named(number, name)
    }
  }

  match self {
    :listed(model) => name.has(model.name.symbols) and label.could_spell(model.name.symbols)
    :unlisted(names) => match name {
      :single(number) => @has(number.symbols) and label.could_spell(number.symbols)
      :family(family) => {
        first = label.filling_from(family.start) else return false

        // A gap leaves more numbers than any list has.
        if label.marks.has(:gap) or @has(first) { return true }

        listed = names.map(number => number.symbols).filter(number => name.has(number))
        beginnings.stand_ins(label, listed + [family.start])
          .any(number => name.has(number) and @has(number))
      }
    }
  }
}

// Whether the lot has one of this model's numbers that the label could be.
pub fn Candidate.may_be_named(self, label: Reading, lot: Lot) -> Bool {
  claim every truth: Truth {
    if label.allows(truth.model)
        and @includes(truth.model)
        and promises.is_among(truth.model, lot) {
      result
    }
  }

  lot.models is none or lot.listed_models().any(name => @may_be(label, name))
}

// Whether the lot has each of this model's numbers that a refusal would have to hold for.
pub fn Candidate.is_surely_named(self, label: Reading, lot: Lot) -> Bool {
  lot.models is none or @stand_ins(label, [lot]).all(number => lot.has_model(number))
}

// Whether this model and the lot share one of these days.
pub fn Candidate.is_timely(self, days: [Date], lot: Lot) -> Bool {
  claim result == any day in days { @made().has(day) and lot.made.has(day) }

  @made().shared_with(lot.made) is some(shared) and shared.has_any(days)
}

// Whether the label and the days let this model be in the lot, if its kind and serial do.
pub fn Candidate.may_be_in(self, label: Reading, days: [Date], lot: Lot) -> Bool {
  @may_be_named(label, lot) and @is_timely(days, lot)
}

// Whether this model is known to have serials of a form that the label could have.
pub fn Candidate.vouches_for(self, serial: Reading) -> Bool {
  self is :listed(model)
    and model.serials_like.any(sample => serials.could_look_like(serial, sample))
}

// Returns those of the days on which any of these models was made.
pub fn days_of(models: [Candidate], days: [Date]) -> List<Date> {
  claim every day: Date {
    result.has(day) == (days.has(day) and any model in models { model.made().has(day) })
  }

  periods = Set.of(models.map(model => model.made())).keys()
  if periods.has(period.always) { return copy days }
  days.filter(day => periods.any(made => made.has(day)))
}

// Whether the label could be this model's number.
pub fn Candidate.fits(self, label: Reading) -> Bool {
  claim result == any number: List<Symbol> { label.allows(number) and @includes(number) }
  claim every truth: Truth {
    if label.allows(truth.model) and @includes(truth.model) { result }
  } by {
    reading.only_a_gap_hides_more(label, truth.model)
  }

  not @stand_ins(label, []).is_empty()
}

// Returns a few of this model's numbers that the label could be, which stand for all the rest: any
// other is in all the lots that one of these is in.
pub fn Candidate.stand_ins(self, label: Reading, lots: [Lot]) -> List<List<Symbol>> {
  claim every stand_in in result { @counts(label, stand_in) }
  claim if label.marks.has(:gap) and self is :unlisted(_) { not result.is_empty() }
  claim every number: List<Symbol> {
    if @counts(label, number) {
      any stand_in in result {
        every lot in lots {
          if lot.has_model(stand_in) { lot.has_model(number) }
        }
      }
    }
  }

  match self {
    :listed(model) => if label.could_spell(model.name.symbols) { [model.name.symbols] } else { [] }
    :unlisted(names) => {
      models =
        lots.flat_map(lot => copy lot.listed_models()) + names.map(name => LotModel.single(name))
      prove every lot in lots {
        every model in lot.listed_models() { models.has(model) }
      }

      prove every name in names { models.has(:single(name)) }
      plain = plain_stand_ins(label, models).filter(number => @has(number))
      if not plain.is_empty() { return plain }

      // The list has every plain reading, so there are few, but a `?` may still hide a dash.
      label.fillings().filter(number => @has(number))
    }
  }
}

// Returns a few numbers that the label could plainly be: any other has all the names that one of
// these has.
fn plain_stand_ins(label: Reading, names: [LotModel]) -> List<List<Symbol>> {
  claim every stand_in in result { label.allows_at_face_value(stand_in) }
  claim if label.marks.has(:gap) {
    any stand_in in result {
      every name in names { name is :family(_) or name.symbols() != stand_in }
    }
  }

  claim every number: List<Symbol> {
    if label.allows_at_face_value(number) {
      any stand_in in result {
        every name in names {
          if promises.is_named(stand_in, name) { promises.is_named(number, name) }
        }
      }
    }
  }

  singles = names.filter_map(name => if name is :single(number) { number } else { none })
  found = single_stand_ins(label, singles)
  if names.all(name => name is :single(_)) { return found }

  // With a family, it also matters how a number begins.
  plain = if label.marks.has(:gap) { label } else { label.at_face_value() }
  starts = names.map(name => copy name.symbols())
  found + beginnings.stand_ins(plain, starts)
}

// Returns each of these models that the label could plainly be, and another number if it could be
// one.
fn single_stand_ins(label: Reading, models: [Code]) -> List<List<Symbol>> {
  claim every stand_in in result { label.allows_at_face_value(stand_in) }
  claim if label.marks.has(:gap) {
    any stand_in in result {
      every model in models { model.symbols != stand_in }
    }
  }

  claim every number: List<Symbol> {
    if label.allows_at_face_value(number) {
      any stand_in in result {
        every model in models {
          if model.symbols == stand_in { model.symbols == number }
        }
      }
    }
  }

  ranges = models.map(model => SerialRange { from: model, to: model })
  prove every symbols: List<Symbol> {
    every at, model in models { ranges[at].includes(symbols) == (symbols == model.symbols) }
  }

  serials.stand_ins(label, ranges).keys()
}
