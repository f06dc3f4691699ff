// Which of its maker's models an item could be. A maker with no list is like one whose partial list
// is empty.
import time { Date }
import ./book { ListedModel, Lot, Maker }
import ./code { Code, Symbol }
import ./item { Item }
import ./period { Period }
import ./reading { Reading }
import ./serials { SerialRange }

pub type Candidate =
  | listed(ListedModel)
  | unlisted(except: List<Code>)  // Every other number that the item's label could be.

// What an item could be if no list counts.
pub const any_model: List<Candidate> = [:unlisted([])]

// Returns the models that are possible on some of these days, in the book's order.
pub fn possible(item: Item, maker: Maker, days: [Date]) -> List<Candidate> {
  named = named_by(item.model, maker)
  var found =
    named.filter(model => model.may_be_of(item.kind)).map(model => Candidate.listed(model))
  if not maker.models_complete { found.push(:unlisted(named.map(model => model.name))) }
  found.filter(model => model.fits(item.model) and model.made().has_any(days))
}

// Returns the listed models whose names the label could be.
pub fn named_by(label: Reading, maker: Maker) -> List<ListedModel> {
  maker.listed_models().filter(model => label.could_spell(model.name.symbols))
}

pub fn Candidate.made(self) -> Period {
  match self {
    :listed(model) => model.made
    :unlisted(_) => period.always
  }
}

pub fn Candidate.has(self, number: [Symbol]) -> Bool {
  match self {
    :listed(model) => model.name.symbols == number
    :unlisted(names) => names.all(name => name.symbols != number)
  }
}

// Whether the lot has one of this model's numbers that the label could be.
pub fn Candidate.may_be_named(self, label: Reading, lot: Lot) -> Bool {
  lot.models is none
    or lot.listed_models().any(model => @has(model.symbols) and label.could_spell(model.symbols))
}

// Whether this model and the lot share one of these days.
pub fn Candidate.is_timely(self, days: [Date], lot: Lot) -> Bool {
  @made().shared_with(lot.made) is some(shared) and shared.has_any(days)
}

// Whether the label and the days let this model be in the lot, if its kind and serial do.
pub fn Candidate.may_be_in(self, label: Reading, days: [Date], lot: Lot) -> Bool {
  @may_be_named(label, lot) and @is_timely(days, lot)
}

// Whether this model is known to have serials of a form that the label could have.
pub fn Candidate.vouches_for(self, serial: Reading) -> Bool {
  self is :listed(model)
    and model.serials_like.any(sample => serials.could_look_like(serial, sample))
}

// Returns those of the days on which any of these models was made.
pub fn days_of(models: [Candidate], days: [Date]) -> List<Date> {
  periods = Set.of(models.map(model => model.made())).keys()
  if periods.has(period.always) { return copy days }
  days.filter(day => periods.any(made => made.has(day)))
}

// Whether the label could be this model's number.
pub fn Candidate.fits(self, label: Reading) -> Bool { not @samples(label, []).is_empty() }

// Returns a few of this model's numbers that the label could be, which stand for all the rest: any
// other is in all the lots that one of these is in.
pub fn Candidate.samples(self, label: Reading, lots: [Lot]) -> List<List<Symbol>> {
  match self {
    :listed(model) => if label.could_spell(model.name.symbols) { [model.name.symbols] } else { [] }
    :unlisted(names) => {
      models = lots.flat_map(lot => copy lot.listed_models()) + names
      ranges = models.map(model => SerialRange { from: model, to: model })
      plain = serials.samples(label, ranges).keys().filter(number => @has(number))
      if not plain.is_empty() { return plain }

      // The list has every plain reading, so there are few, but a `?` may still hide a dash.
      label.fillings().filter(number => @has(number))
    }
  }
}
