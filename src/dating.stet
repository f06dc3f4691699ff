// The days on which an item could have been made, going by its maker's date codes and any other
// date.
part proofs/dating

import time { Date }
import ./book { Maker }
import ./code { Symbol }
import ./item { Item }
import ./promises
import ./reading { Reading }

// The days on which an item could have been made, in order. If its dates fit no day, something was
// misread, so `has_conflict` is set and every day of the maker's is kept.
pub data Dating { days: List<Date>, has_conflict: Bool }

pub fn of_item(item: Item, maker: Maker, today: Date) -> Dating {
  claim every truth: promises.Truth {
    if promises.could_be_true(truth, item, maker, today) { result.days.has(truth.made) }
  }

  claim result.has_conflict == not promises.is_consistent(item, maker, today)
  claim result.has_conflict or not result.days.is_empty()
  claim every day in result.days { promises.is_makers_day(day, maker, today) }
  claim every day in result.days {
    result.has_conflict or (item.made.has(day) and promises.code_allows(day, item, maker, today))
  }

  claim every day: Date {
    if result.has_conflict and promises.is_makers_day(day, maker, today) { result.days.has(day) }
  }

  all_days = days_until(maker, today)
  days = all_days.filter(day => item.made.has(day) and could_print(maker, item.date_code, day))
  prove every truth: promises.Truth {
    if promises.fits_but_for_code(truth, item, maker, today)
        and promises.is_code_for(truth.date_code, truth.made, maker) {
      days.has(truth.made)
    }
  } by {
    prove all_days.has(truth.made)
    prove item.made.has(truth.made) and could_print(maker, item.date_code, truth.made)
  }

  if days.is_empty() { return Dating { days: all_days, has_conflict: true } }
  proof one_day_is_enough(item, maker, today, days[0])

  // A day that has a pattern was kept because the code fits it, which saves a second search.
  fits_a_pattern = days.any(day => has_pattern_for(maker, day))
    or all_days.any(day => pattern_fits(maker, item.date_code, day))
  prove if fits_a_pattern {
    any day in all_days { pattern_fits(maker, item.date_code, day) }
  }

  prove if fits_a_pattern { not promises.fits_no_pattern(item, maker, today) }
  if fits_a_pattern { return Dating { days, has_conflict: false } }

  // The code may be misread, so it mustn't pick out the days that have no pattern.
  Dating { days: all_days.filter(day => item.made.has(day)), has_conflict: false }
}

pub fn days_until(maker: Maker, today: Date) -> List<Date> {
  claim every day: Date {
    result.has(day) == (maker.since <= day.year and day.day_number() <= today.day_number())
  }

  Date { year: maker.since, month: 1, day: 1 }.through(today)
}

pub fn has_pattern_for(maker: Maker, day: Date) -> Bool {
  maker.date_codes.any(code => code.used.has(day))
}

// Whether the maker could have printed this date code on that day. Where the book has no pattern
// for a day, any code could have been printed, or an old item might pass for a new one.
pub fn could_print(maker: Maker, label: Reading, day: Date) -> Bool {
  claim result == any printed: List<Symbol> {
    label.allows(printed) and promises.is_code_for(printed, day, maker)
  }

  prove label.allows(label.some_filling())
  not has_pattern_for(maker, day) or pattern_fits(maker, label, day)
}

// Whether a pattern that was used on that day gives a code that the label could be.
pub fn pattern_fits(maker: Maker, label: Reading, day: Date) -> Bool {
  claim result == any printed: List<Symbol> {
    label.allows(printed) and promises.follows_a_pattern(printed, day, maker)
  }

  maker.date_codes.any(code => code.used.has(day) and label.could_be(code.pattern.encode(day)))
}
