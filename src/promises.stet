// The words that screening's claims are made in. They describe the real item behind a volunteer's
// entry, and are kept apart from the code that they judge.
import time { Date }
import ./age_limits { Kind }
import ./book { Book, ListedModel, Maker, Notice }
import ./code { Code, Symbol, begins_with }
import ./item { Item }
import ./lot_model { LotModel }
import ./lots { Lot }
import ./next_look { Look }
import ./notation
import ./period { Period }
import ./screening { Finding }
import ./serials { SerialRange }
import ./shape

// What an item's labels said when they were new, and when it was made.
pub spec data Truth {
  model: List<Symbol>,
  serial: List<Symbol>,
  date_code: List<Symbol>,
  kits: List<List<Symbol>>,
  made: Date,
}

// A date code that fits no pattern may be misread, so it rules out no day.
pub spec fn could_be_true(truth: Truth, item: Item, maker: Maker, today: Date) -> Bool {
  fits_but_for_code(truth, item, maker, today)
    and (is_code_for(truth.date_code, truth.made, maker) or fits_no_pattern(item, maker, today))
}

pub spec fn fits_but_for_code(truth: Truth, item: Item, maker: Maker, today: Date) -> Bool {
  fits_labels(truth, item)
    and is_makers_day(truth.made, maker, today)
    and is_during(truth.made, item.made)
}

// No reading of the date code is one that a pattern gave on any of the maker's days.
pub spec fn fits_no_pattern(item: Item, maker: Maker, today: Date) -> Bool {
  every day: Date {
    every printed: List<Symbol> {
      if is_makers_day(day, maker, today) and item.date_code.allows(printed) {
        not follows_a_pattern(printed, day, maker)
      }
    }
  }
}

pub spec fn code_allows(day: Date, item: Item, maker: Maker, today: Date) -> Bool {
  fits_no_pattern(item, maker, today) or any printed: List<Symbol> {
    item.date_code.allows(printed) and is_code_for(printed, day, maker)
  }
}

pub spec fn is_makers_day(day: Date, maker: Maker, today: Date) -> Bool {
  maker.since <= day.year and day.day_number() <= today.day_number()
}

// Each lot has a day that has come. One that has none would recall nothing.
pub spec fn has_no_future_lot(book: Book, today: Date) -> Bool {
  every maker in book.makers {
    every notice in maker.notices {
      every lot in notice.lots {
        any day: Date {
          is_during(day, lot.made) and day.day_number() <= today.day_number()
        }
      }
    }
  }
}

// Some real item could be behind the entry, with the date code just as it was read. If none could,
// `is_safe` might say nothing.
pub spec fn is_consistent(item: Item, maker: Maker, today: Date) -> Bool {
  any truth: Truth {
    fits_but_for_code(truth, item, maker, today) and is_code_for(truth.date_code, truth.made, maker)
  }
}

pub spec fn models_of(maker: Maker) -> [ListedModel] {
  if maker.models is some(models) { models } else { [] }
}

pub spec fn is_listed(number: [Symbol], maker: Maker) -> Bool {
  any model in models_of(maker) { model.name.symbols == number }
}

// The item is a listed model of its kind and period, or else one that a partial list leaves out.
// A maker with no list allows any.
pub spec fn fits_list(truth: Truth, item: Item, maker: Maker) -> Bool {
  (not maker.models_complete and not is_listed(truth.model, maker))
    or any model in models_of(maker) {
      model.name.symbols == truth.model
        and (if model.kind is some(kind) { kind.key == item.kind.key })
        and is_during(truth.made, model.made)
    }
}

pub spec fn is_possible(truth: Truth, item: Item, maker: Maker, today: Date) -> Bool {
  could_be_true(truth, item, maker, today) and fits_list(truth, item, maker)
}

pub spec fn has_possible_model(item: Item, maker: Maker, today: Date) -> Bool {
  is_consistent(item, maker, today) and any truth: Truth { is_possible(truth, item, maker, today) }
}

pub spec fn has_possible_listed_model(item: Item, maker: Maker, today: Date) -> Bool {
  any truth: Truth {
    is_possible(truth, item, maker, today) and is_listed(truth.model, maker)
  }
}

pub spec fn fits_labels(truth: Truth, item: Item) -> Bool {
  item.model.allows(truth.model)
    and item.serial.allows(truth.serial)
    and item.date_code.allows(truth.date_code)
    and every label in item.kits {
      any kit in truth.kits { label.allows(kit) }
    }
}

pub spec fn is_code_for(printed: [Symbol], day: Date, maker: Maker) -> Bool {
  (every code in maker.date_codes { not is_during(day, code.used) })
    or follows_a_pattern(printed, day, maker)
}

pub spec fn follows_a_pattern(printed: [Symbol], day: Date, maker: Maker) -> Bool {
  any code in maker.date_codes {
    is_during(day, code.used) and shape.holds(notation.code_on(code.pattern.written, day), printed)
  }
}

spec fn is_during(day: Date, during: Period) -> Bool {
  during.first.day_number() <= day.day_number() <= during.last.day_number()
}

// A family has every number that begins with what's before its star, including that beginning.
pub spec fn is_named(number: [Symbol], model: LotModel) -> Bool {
  match model {
    :single(code) => number == code.symbols
    :family(family) => begins_with(number, family.start)
  }
}

pub spec fn is_among(number: [Symbol], lot: Lot) -> Bool {
  if lot.models is some(models) {
    any model in models { is_named(number, model) }
  }
}

pub spec fn is_in_lot(truth: Truth, item: Item, lot: Lot) -> Bool {
  is_in_lot_but_for_serial(truth, item, lot) and is_in_ranges(truth.serial, lot)
}

pub spec fn is_in_ranges(serial: [Symbol], lot: Lot) -> Bool {
  if lot.serials is some(ranges) {
    any range in ranges { range.includes(serial) }
  }
}

pub spec fn is_in_lot_but_for_model(truth: Truth, item: Item, lot: Lot) -> Bool {
  (if lot.kind is some(kind) { kind.key == item.kind.key })
    and is_in_ranges(truth.serial, lot)
    and is_during(truth.made, lot.made)
}

pub spec fn is_in_lot_but_for_serial(truth: Truth, item: Item, lot: Lot) -> Bool {
  (if lot.kind is some(kind) { kind.key == item.kind.key })
    and is_among(truth.model, lot)
    and is_during(truth.made, lot.made)
}

pub spec fn is_unresolved(truth: Truth, item: Item, notice: Notice) -> Bool {
  (any lot in notice.lots { is_in_lot(truth, item, lot) }) and is_unrepaired(truth, notice)
}

pub spec fn is_unrepaired(truth: Truth, notice: Notice) -> Bool {
  every kit in notice.kits { not truth.kits.has(kit.symbols) }
}

// The serial is as long as the range's ends, with a digit wherever both have a digit, and a letter
// wherever both have a letter. The symbols below 10 are the digits.
pub spec fn has_form_of(serial: [Symbol], range: SerialRange) -> Bool {
  serial.size == range.from.symbols.size and every at, symbol in serial {
    (if range.from.symbols[at] < 10 and range.to.symbols[at] < 10 { symbol < 10 })
      and if range.from.symbols[at] >= 10 and range.to.symbols[at] >= 10 { symbol >= 10 }
  }
}

// The lot goes by serials, and no reading of the item's has the form of any of its ranges.
pub spec fn has_wrong_form(item: Item, lot: Lot) -> Bool {
  lot.serials is some(ranges) and every range in ranges {
    every serial: List<Symbol> {
      if item.serial.allows(serial) { not has_form_of(serial, range) }
    }
  }
}

// The range is the first of one of the notice's lots, for which the serial has the wrong form.
pub spec fn is_range_of_other_form(range: SerialRange, item: Item, notice: Notice) -> Bool {
  any lot in notice.lots {
    has_wrong_form(item, lot) and lot.serials is some(ranges) and ranges[0] == range
  }
}

// The model is listed with a sample that some reading of the item's serial is as long as, with its
// digits and letters in the same places.
pub spec fn has_sample(number: [Symbol], item: Item, maker: Maker) -> Bool {
  any model in models_of(maker) {
    model.name.symbols == number and any sample in model.serials_like {
      any serial: List<Symbol> { item.serial.allows(serial) and looks_like(serial, sample) }
    }
  }
}

pub spec fn looks_like(serial: [Symbol], sample: Code) -> Bool {
  serial.size == sample.symbols.size
    and every at, symbol in serial { (symbol < 10) == (sample.symbols[at] < 10) }
}

// Nothing but a serial of the wrong form keeps the item out of one of this notice's lots.
pub spec fn escapes_by_form(truth: Truth, item: Item, notice: Notice) -> Bool {
  is_unrepaired(truth, notice) and any lot in notice.lots {
    is_in_lot_but_for_serial(truth, item, lot) and has_wrong_form(item, lot)
  }
}

// The lot goes by serials and has the item's, whichever letters and digits that hides. Or else the
// model says nothing but how long it is.
pub spec fn casts_doubt_on_model(lot: Lot, item: Item) -> Bool {
  notation.is_only_question_marks(item.model.written)
    or (lot.serials is not none and every serial: List<Symbol> {
      if item.serial.allows_at_face_value(serial) { is_in_ranges(serial, lot) }
    })
}

// Nothing but a doubtful model could keep the item out of one of this notice's lots.
pub spec fn escapes_by_model(truth: Truth, item: Item, notice: Notice) -> Bool {
  is_unrepaired(truth, notice) and any lot in notice.lots {
    is_in_lot_but_for_model(truth, item, lot) and casts_doubt_on_model(lot, item)
  }
}

pub spec fn is_past_limit(made: Date, kind: Kind, today: Date) -> Bool {
  kind.max_age_years is some(limit) and as_number(today) > as_number(made) + limit * 1_00_00
}

spec fn as_number(day: Date) -> Int { day.year * 1_00_00 + day.month * 1_00 + day.day }

// However its labels are filled in, as any possible model on any of that model's days, the item is
// under no unresolved recall and isn't too old.
pub spec fn is_safe(item: Item, maker: Maker, kind: Kind, today: Date) -> Bool {
  every truth: Truth {
    if is_possible(truth, item, maker, today) {
      not is_past_limit(truth.made, kind, today)
        and every notice in maker.notices { not is_unresolved(truth, item, notice) }
    }
  }
}

pub spec fn never_escapes_by_form(item: Item, maker: Maker, today: Date) -> Bool {
  every truth: Truth {
    if is_possible(truth, item, maker, today) and not has_sample(truth.model, item, maker) {
      every notice in maker.notices { not escapes_by_form(truth, item, notice) }
    }
  }
}

pub spec fn never_escapes_by_model(item: Item, maker: Maker, today: Date) -> Bool {
  has_possible_listed_model(item, maker, today) or every truth: Truth {
    if could_be_true(truth, item, maker, today) {
      every notice in maker.notices { not escapes_by_model(truth, item, notice) }
    }
  }
}

// The model is of the item's kind, but its period has none of the days that the item's dates allow.
pub spec fn is_out_of_period(model: ListedModel, item: Item, maker: Maker, today: Date) -> Bool {
  (if model.kind is some(kind) { kind.key == item.kind.key }) and every day: Date {
    if is_makers_day(day, maker, today)
        and is_during(day, item.made)
        and code_allows(day, item, maker, today) {
      not is_during(day, model.made)
    }
  }
}

// As no such model could the item be under an unresolved recall, going by its own dates.
pub spec fn never_escapes_by_period(item: Item, maker: Maker, today: Date) -> Bool {
  every model in models_of(maker) {
    every truth: Truth {
      if is_out_of_period(model, item, maker, today)
          and could_be_true(truth, item, maker, today)
          and truth.model == model.name.symbols {
        every notice in maker.notices { not is_unresolved(truth, item, notice) }
      }
    }
  }
}

// No `?` in the model or serial hides a dash, and no kit was left out of the entry.
pub spec fn is_at_face_value(truth: Truth, item: Item) -> Bool {
  item.model.allows_at_face_value(truth.model) and is_at_face_value_but_for_model(truth, item)
}

pub spec fn is_at_face_value_but_for_model(truth: Truth, item: Item) -> Bool {
  item.serial.allows_at_face_value(truth.serial)
    and max(truth.model.size, truth.serial.size) <= 1 << 48  // No list can be longer.
    and every kit in truth.kits {
      any label in item.kits { label.allows(kit) }
    }
}

// What a refusal has to hold for. If the item's dates fit no day, that's any day of its maker's.
pub spec fn is_plausible(truth: Truth, item: Item, maker: Maker, today: Date) -> Bool {
  is_at_face_value(truth, item)
    and is_makers_day(truth.made, maker, today)
    and (could_be_true(truth, item, maker, today) or not is_consistent(item, maker, today))
}

// Whichever letters and digits its labels hide, the item is too old or under an unresolved recall.
pub spec fn is_surely_unsafe(item: Item, maker: Maker, kind: Kind, today: Date) -> Bool {
  (any day: Date { is_makers_day(day, maker, today) }) and every truth: Truth {
    if is_plausible(truth, item, maker, today) {
      is_past_limit(truth.made, kind, today)
        or any notice in maker.notices { is_unresolved(truth, item, notice) }
    }
  }
}

// The same goes for each possible model on its own days. A listed one counts even if a `?` has to
// hide a dash for it.
pub spec fn is_unsafe_as_every_model(item: Item, maker: Maker, kind: Kind, today: Date) -> Bool {
  every truth: Truth {
    if is_possible(truth, item, maker, today)
        and is_at_face_value_but_for_model(truth, item)
        and (is_listed(truth.model, maker) or item.model.allows_at_face_value(truth.model)) {
      is_past_limit(truth.made, kind, today)
        or any notice in maker.notices { is_unresolved(truth, item, notice) }
    }
  }
}

// The list plays no part in refusing an item that has no possible model.
pub spec fn is_fairly_refused(item: Item, maker: Maker, kind: Kind, today: Date) -> Bool {
  if has_possible_model(item, maker, today) {
    is_unsafe_as_every_model(item, maker, kind, today)
  } else {
    is_surely_unsafe(item, maker, kind, today)
  }
}

pub spec fn is_surely_too_old(item: Item, kind: Kind, today: Date) -> Bool {
  every day: Date {
    if is_during(day, item.made) { is_past_limit(day, kind, today) }
  }
}

pub spec fn is_by(item: Item, maker: Maker) -> Bool {
  item.maker is some(name) and name.key == maker.name.key
}

// An id alone doesn't tell notices apart.
pub spec fn shows(finding: Finding, maker: Maker, notice: Notice) -> Bool {
  finding.maker == maker.name
    and finding.id == notice.id
    and finding.hazard == notice.hazard
    and finding.kits == notice.kits
}

// One of the item's kit labels can be nothing but this kit's number.
pub spec fn is_fitted(kit: Code, item: Item) -> Bool {
  any label in item.kits {
    every symbols: List<Symbol> { label.allows(symbols) == (symbols == kit.symbols) }
  }
}

pub spec fn is_fairly_credited(finding: Finding, notice: Notice, item: Item) -> Bool {
  finding.standing is not :resolved(kit) or (notice.kits.has(kit) and is_fitted(kit, item))
}

pub spec fn is_fair(finding: Finding, maker: Maker, item: Item) -> Bool {
  any notice in maker.notices {
    shows(finding, maker, notice) and is_fairly_credited(finding, notice, item)
  }
}

pub spec fn warns_of_every_recall(
  findings: [Finding],
  item: Item,
  maker: Maker,
  today: Date,
) -> Bool {
  every truth: Truth {
    every notice in maker.notices {
      if could_be_true(truth, item, maker, today)
          and (fits_list(truth, item, maker) or not has_possible_model(item, maker, today))
          and is_unresolved(truth, item, notice) {
        any finding in findings {
          shows(finding, maker, notice) and finding.standing is not :resolved(_)
        }
      }
    }
  }
}

// A serial is questioned only for a range of the notice that's named, and only if it has the form
// of no range in that lot.
pub spec fn is_serial_fairly_questioned(look: Look, item: Item, maker: Maker) -> Bool {
  :serial_form(expected) = look else return true
  expected.maker == maker.name and any notice in maker.notices {
    notice.id == expected.notice and is_range_of_other_form(expected.range, item, notice)
  }
}

// The model is questioned just when the item's dates fit some day, but no model is possible.
pub spec fn is_model_fairly_questioned(look: Look, item: Item, maker: Maker, today: Date) -> Bool {
  (look is :unlisted_model(_) | :conflicting_model(_))
    == (is_consistent(item, maker, today) and not has_possible_model(item, maker, today))
}

// A slip is suspected only where no listed model is possible, and for a notice that casts doubt.
pub spec fn is_slip_fairly_suspected(look: Look, item: Item, maker: Maker, today: Date) -> Bool {
  :model_slip(missed) = look else return true
  not has_possible_listed_model(item, maker, today)
    and missed.maker == maker.name
    and any notice in maker.notices {
      notice.id == missed.notice and any lot in notice.lots { casts_doubt_on_model(lot, item) }
    }
}

// A volunteer is sent to the label that's named, and to a part of it that wasn't read.
pub spec fn points_at_wear(look: Look, item: Item) -> Bool {
  :worn(spot) = look else return true
  notation.is_unread_at(spot.label.written, spot.column) and match spot.marking {
    :model => spot.label == item.model
    :serial => spot.label == item.serial
    :date_code => spot.label == item.date_code
    :kit => item.kits.has(spot.label)
  }
}
