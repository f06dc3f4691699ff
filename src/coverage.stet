// Whether some lots cover everything that an item could be. They may do so only together, as when
// one has the lower half of the possible serials and another has the upper half.
import time { Date }
import ./book { Lot }
import ./code { Symbol }
import ./item { Item }
import ./serials { SerialRange }

// The lots have to be for the item's kind.
pub fn is_covered(item: Item, days: [Date], lots: [Lot]) -> Bool {
  model_samples(item, lots).all(model => {
    with_model = lots.filter(lot => lot.has_model(model))
    serial_samples(item, with_model).all(serial => {
      periods = with_model.filter_map(lot => if lot.has_serial(serial) { lot.made } else { none })
      days.all(day => periods.any(period => period.has(day)))
    })
  })
}

pub fn model_samples(item: Item, lots: [Lot]) -> Set<List<Symbol>> {
  ranges =
    lots.flat_map(lot => lot.listed_models().map(model => SerialRange { from: model, to: model }))
  serials.samples(item.model, ranges)
}

pub fn serial_samples(item: Item, lots: [Lot]) -> Set<List<Symbol>> {
  serials.samples(item.serial, lots.flat_map(lot => copy lot.listed_serials()))
}
