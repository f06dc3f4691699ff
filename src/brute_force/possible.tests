// All that a drawn item could be: its models, serials and days, and the lots that those are in.
import time { Date }
import ../cases { Case, DrawnLot, DrawnMaker, DrawnModel, DrawnNotice, Label, is_named, is_within }
import ./labels { could_be, fillings, is_worn }

// All that an item could be as one listed model, or as any that isn't listed.
pub data Possible {
  kind: Text,
  listed: DrawnModel?,
  models: List<Text>,
  serials: List<Text>,
  days: List<Date>,
}

// A listed model is possible through a dash, even without `with_dashes`.
pub fn possible(case: Case, maker: DrawnMaker, days: [Date], with_dashes: Bool) -> List<Possible> {
  kind = case.item.kind.name
  serials = fillings(case.item.serial, with_dashes)
  var ways = maker.models
    .filter(model => could_be(case.item.model, model.name))
    .filter(model => model.kind is not some(name) or name.lower_ascii() == kind)
    .map(model => Possible {
      kind,
      listed: model,
      models: [model.name],
      serials,
      days: days.filter(day => is_within(model.made, day)),
    })

  if not maker.is_complete {
    models = fillings(case.item.model, with_dashes)
      .filter(text => maker.models.all(model => model.name != text))
    ways.push(Possible { kind, listed: none, models, serials, days })
  }

  ways.filter(way => not way.models.is_empty() and not way.days.is_empty())
}

pub fn days_of(ways: [Possible]) -> List<Date> {
  Set.of(ways.flat_map(way => way.days)).keys().sorted()
}

pub fn may_be_in(ways: [Possible], lot: DrawnLot) -> Bool { ways.any(way => way.may_be_in(lot)) }

fn has_kind(lot: DrawnLot, kind: Str) -> Bool {
  lot.kind is not some(name) or name.lower_ascii() == kind
}

pub fn has_model(lot: DrawnLot, model: Text) -> Bool {
  lot.models.is_empty() or lot.models.any(name => is_named(model, name))
}

pub fn is_in_range(range: (Text, Text), serial: Text) -> Bool {
  serial.size == range.0.size and range.0 <= serial <= range.1
}

pub fn has_serial(lot: DrawnLot, serial: Text) -> Bool {
  lot.ranges.is_empty() or lot.ranges.any(range => is_in_range(range, serial))
}

pub fn Possible.may_be_in(self, lot: DrawnLot) -> Bool {
  @may_be_in_but_for_serial(lot) and @serials.any(serial => has_serial(lot, serial))
}

pub fn Possible.may_be_in_but_for_serial(self, lot: DrawnLot) -> Bool {
  has_kind(lot, @kind)
    and @models.any(model => has_model(lot, model))
    and @days.any(day => is_within(lot.made, day))
}

// The ends of a range are all digits here.
pub fn has_form(range: (Text, Text), serial: Text) -> Bool {
  serial.size == range.0.size and serial.bytes.all(byte => byte.is_digit())
}

// Two models, serials or days that are in the same lots needn't both be tried.
pub fn Possible.is_always_in(self, lots: [DrawnLot]) -> Bool {
  places = List.filled_by(lots.size, at => at).filter(at => has_kind(lots[at], @kind))
  by_model = Set.of(@models.map(model => places.filter(at => has_model(lots[at], model))))
  by_serial = Set.of(@serials.map(serial => places.filter(at => has_serial(lots[at], serial))))
  by_day = Set.of(@days.map(day => places.filter(at => is_within(lots[at].made, day))))
  by_model.all(a => by_serial.all(b => by_day.all(c => a.any(at => b.has(at) and c.has(at)))))
}

pub fn codes_on(maker: DrawnMaker, day: Date) -> List<Text> {
  maker.codes.filter_map(code => if is_within(code.used, day) {
    code.format.code_on(day)
  } else {
    none
  })
}

pub fn makers_days(case: Case, maker: DrawnMaker) -> List<Date> {
  Date { year: maker.since, month: 1, day: 1 }.through(case.today)
}

pub fn fits_no_pattern(case: Case, maker: DrawnMaker) -> Bool {
  makers_days(case, maker).all(day => {
    not codes_on(maker, day).any(code => could_be(case.item.date_code, code))
  })
}

// Returns the days on which the maker could have made the item, and whether its dates conflict.
pub fn dating(case: Case, maker: DrawnMaker) -> (List<Date>, Bool) {
  all_days = makers_days(case, maker)
  allowed = all_days.filter(day => is_within(case.item.made, day))
  days = allowed.filter(day => {
    codes = codes_on(maker, day)
    codes.is_empty() or codes.any(code => could_be(case.item.date_code, code))
  })

  if days.is_empty() { return (all_days, true) }
  (if fits_no_pattern(case, maker) { allowed } else { days }, false)
}

pub fn is_too_old(case: Case, day: Date) -> Bool {
  case.item.kind.limit is some(limit)
    and (day.year + limit, day.month, day.day) < (case.today.year, case.today.month, case.today.day)
}

pub fn has_old_day(case: Case, days: [Date]) -> Bool { days.any(day => is_too_old(case, day)) }

pub fn days_in(ways: [Possible], lot: DrawnLot) -> List<Date> {
  days_of(ways.filter(way => way.may_be_in(lot))).filter(day => is_within(lot.made, day))
}

pub fn fitted_kit(case: Case, notice: DrawnNotice) -> Text? {
  whole = case.item.kits.filter(label => not label.any(piece => is_worn(piece)))
  notice.kits.first_where(kit => whole.any(label => could_be(label, kit)))
}

pub fn may_repair(label: Label, notice: DrawnNotice) -> Bool {
  notice.kits.any(kit => could_be(label, kit))
}
