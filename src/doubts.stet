// What keeps an item from being accepted, when it can't be refused either. Each lot that it may be
// in is a doubt, and so is its age.
import time { Date }
import ./book { Notice }
import ./candidates { Candidate }
import ./coverage
import ./item { Item }
import ./lots { Lot }
import ./recalls

pub data Doubts {
  models: [Candidate],
  days: [Date],          // These are in order.
  old_days: [Date],      // The days that would make the item too old, which are the earliest.
  unresolved: [Notice],  // The notices that the item may be under, with no kit that's sure.
  lots: [Lot],           // Their lots that it may be in.
}

// The item may be too old, but not as this model.
pub fn Doubts.is_age_cleared_by(self, model: Candidate) -> Bool {
  not @old_days.is_empty() and not model.made().has_any(@old_days)
}

// The fields agree with the item, and with each other.
pub spec fn Doubts.are_about(self, item: Item) -> Bool {
  fit_days(@models, item, @days)
    and (every day in @old_days { @days.has(day) })
    and (every lot in @lots { lot.may_have(item, @models, @days) })
    and every notice in @unresolved {
      recalls.may_be_unresolved(item, @models, @days, notice) and every lot in notice.lots {
        if lot.may_have(item, @models, @days) { @lots.has(lot) }
      }
    }
}

// The item's age is unsettled, or there's a notice that may or may not apply.
pub spec fn Doubts.are_unsettled(self, item: Item) -> Bool {
  (not @old_days.is_empty() and any day in @days { not @old_days.has(day) })
    or any notice in @unresolved { coverage.may_escape(item, @models, @days, notice) }
}

// Each day is some model's, and a model that was read in full has them all.
pub spec fn fit_days(models: [Candidate], item: Item, days: [Date]) -> Bool {
  candidates.agree_if_whole(models, item.model) and every day in days {
    any model in models { model.made().has(day) }
  }
}
