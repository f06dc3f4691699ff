// Whether some lots cover everything that an item could be. They may do so only together, as when
// one has the lower half of the possible serials and another has the upper half.
import time { Date }
import ./book { Lot }
import ./candidates { Candidate }
import ./code { Symbol }
import ./item { Item }
import ./promises { Truth }
import ./serials

pub fn is_covered(item: Item, models: [Candidate], days: [Date], lots: [Lot]) -> Bool {
  proved require every lot in lots { lot.kind is not some(kind) or kind.key == item.kind.key }
  claim every truth: Truth {
    if result and promises.is_at_face_value(truth, item) and days.has(truth.made) {
      any lot in lots { promises.is_in_lot(truth, item, lot) }
    }
  } by {
    prove any lot in lots {
      lot.has_model(truth.model) and lot.has_serial(truth.serial) and lot.made.has(truth.made)
    }
  }

  claim if days.is_empty() { result }
  claim result or every lot in lots { may_be_outside(item, days, lot) }

  models.all(model => {
    own_days = candidates.days_of([model], days)
    model.samples(item.model, lots).all(number => {
      covers_serials(item, own_days, lots.filter(lot => lot.has_model(number)))
    })
  })
}

pub spec fn may_be_outside(item: Item, days: [Date], lot: Lot) -> Bool {
  (any model: List<Symbol> {
    item.model.allows_at_face_value(model) and not lot.has_model(model)
  })
    or (any serial: List<Symbol> {
      item.serial.allows_at_face_value(serial) and not lot.has_serial(serial)
    })
    or any day in days { not lot.made.has(day) }
}

fn covers_serials(item: Item, days: [Date], lots: [Lot]) -> Bool {
  claim every serial: List<Symbol> {
    every day in days {
      if result and item.serial.allows_at_face_value(serial) {
        any lot in lots { lot.has_serial(serial) and lot.made.has(day) }
      }
    }
  }

  claim if days.is_empty() { result }
  claim result or every lot in lots { may_be_outside(item, days, lot) }

  serial_samples(item, lots).all(serial => {
    periods = lots.filter_map(lot => if lot.has_serial(serial) { lot.made } else { none })
    days.all(day => periods.any(period => period.has(day)))
  })
}

pub fn serial_samples(item: Item, lots: [Lot]) -> Set<List<Symbol>> {
  claim every serial: List<Symbol> {
    if item.serial.allows_at_face_value(serial) {
      any sample in result {
        every lot in lots {
          if lot.has_serial(sample) { lot.has_serial(serial) }
        }
      }
    }
  }

  ranges = lots.flat_map(lot => copy lot.listed_serials())
  prove every lot in lots {
    every range in lot.listed_serials() { ranges.has(range) }
  }

  serials.samples(item.serial, ranges)
}
