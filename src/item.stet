// A donated item, as a volunteer enters it.
part proofs/item

import json { Json }
import time { Date }
import ./book { Maker, Name }
import ./code { Symbol }
import ./period { Period }
import ./promises
import ./reading { Reading }

// A marking that's left out could be anything, except that no kit is assumed to be fitted.
pub data Item {
  id: Text,
  kind: Name,
  maker: Name? = none,
  model: Reading = Reading.unread(),
  serial: Reading = Reading.unread(),
  date_code: Reading = Reading.unread(),
  made: Period = period.always,  // From a printed date or a date wheel. A sale only sets its end.
  kits: List<Reading> = [],
}

pub Item is Json

// Returns an id that two of the items have. Their verdicts couldn't be told apart.
pub fn repeated_id(items: [Item]) -> Text? {
  claim if result is none {
    every at in 0..items.size {
      every other in 0..at { items[other].id != items[at].id }
    }
  }

  var seen = Set<Text>()
  for item in items {
    if not seen.add(item.id) { return item.id }
  }

  none
}

// The days on which an item could have been made, in order. If its dates fit no day, something was
// misread, so `has_conflict` is set and every day of the maker's is kept.
pub data Dating { days: List<Date>, has_conflict: Bool }

pub fn Item.dating(self, maker: Maker, today: Date) -> Dating {
  claim every truth: promises.Truth {
    if promises.could_be_true(truth, self, maker, today) { result.days.has(truth.made) }
  }

  claim result.has_conflict == not promises.is_consistent(self, maker, today)
  claim result.has_conflict or not result.days.is_empty()
  claim every day in result.days { promises.is_makers_day(day, maker, today) }
  claim every day in result.days {
    result.has_conflict or (@made.has(day) and promises.code_allows(day, self, maker, today))
  }

  claim every day: Date {
    if result.has_conflict and promises.is_makers_day(day, maker, today) { result.days.has(day) }
  }

  all_days = maker.days_until(today)
  days = all_days.filter(day => @made.has(day) and maker.could_print(@date_code, day))
  prove every truth: promises.Truth {
    if promises.fits_but_for_code(truth, self, maker, today)
        and promises.is_code_for(truth.date_code, truth.made, maker) {
      days.has(truth.made)
    }
  } by {
    prove all_days.has(truth.made)
    prove @made.has(truth.made) and maker.could_print(@date_code, truth.made)
  }

  if days.is_empty() { return Dating { days: all_days, has_conflict: true } }
  proof one_day_is_enough(self, maker, today, days[0])

  // A day that has a pattern was kept because the code fits it, which saves a second search.
  fits_a_pattern = days.any(day => maker.has_pattern_for(day))
    or all_days.any(day => maker.pattern_fits(@date_code, day))
  prove if fits_a_pattern {
    any day in all_days { maker.pattern_fits(@date_code, day) }
  }

  prove if fits_a_pattern { not promises.fits_no_pattern(self, maker, today) }
  if fits_a_pattern { return Dating { days, has_conflict: false } }

  // The code may be misread, so it mustn't pick out the days that have no pattern.
  Dating { days: all_days.filter(day => @made.has(day)), has_conflict: false }
}
