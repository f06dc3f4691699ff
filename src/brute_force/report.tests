// Checks a whole report against a slow model that follows README.md and NOTES.md, by trying every
// day and every way of filling in the labels.
import json
import time { Date }
import ../book { Book }
import ../cases { Case, DrawnLot, DrawnMaker, DrawnModel, DrawnNotice, is_named, is_within }
import ../helpers { code_of, lot_model_of, name_of }
import ../item { Item }
import ../lots { Overlap }
import ../next_look { ExpectedForm, MissedNotice }
import ../period { Period }
import ../screening { Age, Finding, PossibleModels, Report, Standing, Verdict }
import ../serials { SerialRange, Span }
import ../wording
import ./labels { could_be, fillings }
import ./look { check_look }
import ./possible {
  Possible, dating, days_in, days_of, fitted_kit, has_form, has_old_day, has_serial, is_in_range,
  is_too_old, may_be_in, may_repair, possible,
}
import ./printed { check_printed }

pub fn checked_report(case: Case) -> Report {
  report = report_on(case)
  if case.makers.first_where(listed => listed.name == case.item.maker) is some(maker) {
    check_with_maker(case, maker, report)
  } else {
    check_without_maker(case.without_lists(), report)
  }

  check_printed(report, wording.describe(entered_item(case), report).lines())
  report
}

pub fn report_on(case: Case) -> Report {
  screening.screen(Book.from_json(case.book_json()), entered_item(case), case.today)
}

fn entered_item(case: Case) -> Item { json.decode_strict<Item>(case.item.json()) }

fn age(case: Case, may_be_old: Bool, must_be_old: Bool) -> Age {
  limit = case.item.kind.limit else return :within_limit
  if must_be_old { :over(limit) } else if may_be_old { :may_be_over(limit) } else { :within_limit }
}

fn is_surely_recalled(case: Case, maker: DrawnMaker, days: [Date], notices: [DrawnNotice]) -> Bool {
  unrepaired = notices.filter(notice => not case.item.kits.any(label => may_repair(label, notice)))
  lots = unrepaired.flat_map(notice => notice.lots)
  possible(case, maker, days, with_dashes: false).all(way => way.is_always_in(lots))
}

fn runs(days: [Date]) -> List<Period> {
  listed = Set.of(days.map(day => day.day_number()))
  firsts = days.filter(day => not listed.has(day.day_number() - 1))
  lasts = days.filter(day => not listed.has(day.day_number() + 1))
  List.filled_by(firsts.size, at => Period { first: firsts[at], last: lasts[at] })
}

fn overlap(ways: [Possible], lot: DrawnLot) -> Overlap {
  inside = ways.filter(way => way.may_be_in(lot))
  Overlap {
    models: lot.models
      .filter(name => inside.any(way => way.models.any(model => is_named(model, name))))
      .map(model => lot_model_of(model)),
    serials: lot.ranges.filter_map(range => {
      serials = inside[0].serials.filter(serial => is_in_range(range, serial))
      Span {
        lowest: code_of(try serials.min()).symbols,
        highest: code_of(try serials.max()).symbols,
      }
    }),
    made: if lot.made is none { [] } else { runs(days_in(ways, lot)) },
  }
}

fn standing(case: Case, maker: DrawnMaker, notice: DrawnNotice, days: [Date]) -> Standing {
  if fitted_kit(case, notice) is some(kit) { return :resolved(code_of(kit)) }
  is_sure = maker.name == case.item.maker and is_surely_recalled(case, maker, days, [notice])
  if is_sure { :applies } else { :may_apply }
}

fn findings(case: Case, maker: DrawnMaker) -> List<Finding> {
  days = dating(case, maker).0
  ways = possible(case, maker, days, with_dashes: true)
  listed = maker.notices.filter(notice => notice.lots.any(lot => may_be_in(ways, lot)))
  listed.map(notice => Finding {
    maker: name_of(maker.name),
    id: notice.id,
    hazard: notice.hazard,
    kits: notice.kits.map(kit => code_of(kit)),
    standing: standing(case, maker, notice, days),
    overlaps: notice.lots.filter(lot => may_be_in(ways, lot)).map(lot => overlap(ways, lot)),
  })
}

fn form_of(serial: Str) -> List<Bool> { serial.bytes.map(byte => byte.is_digit()) }

fn Possible.has_sample(self) -> Bool {
  @listed is some(model)
    and model.samples.any(sample => @serials.any(serial => form_of(serial) == form_of(sample)))
}

// The verdict on an item that's young enough, and that can't be under any unresolved notice.
fn verdict_by_form(case: Case, maker: DrawnMaker, ways: [Possible]) -> Verdict {
  unsampled = ways.filter(way => not way.has_sample())
  for notice in maker.notices.filter(notice => fitted_kit(case, notice) is none) {
    for lot in notice.lots.filter(lot => unsampled.any(way => way.may_be_in_but_for_serial(lot))) {
      (from, to) = lot.ranges.first() else continue
      if lot.ranges.any(range => ways[0].serials.any(serial => has_form(range, serial))) {
        continue
      }

      range = SerialRange { from: code_of(from), to: code_of(to) }
      return :held(:serial_form(ExpectedForm {
        maker: name_of(maker.name),
        notice: notice.id,
        range,
      }))
    }
  }

  :accepted
}

// The verdict on an item that no other rule holds or refuses.
fn verdict_by_model(case: Case, maker: DrawnMaker, ways: [Possible]) -> Verdict {
  [way] = ways else return :accepted
  if way.listed is not none { return :accepted }

  is_unread = case.item.model.all(piece => piece == "?")
  plain_serials = fillings(case.item.serial, with_dashes: false)
  for notice in maker.notices.filter(notice => fitted_kit(case, notice) is none) {
    for lot in notice.lots.filter(lot => way.may_be_in(DrawnLot { ..lot, models: [] })) {
      is_sure = not lot.ranges.is_empty() and plain_serials.all(serial => has_serial(lot, serial))
      if is_sure or is_unread {
        return :held(:model_slip(MissedNotice { maker: name_of(maker.name), notice: notice.id }))
      }
    }
  }

  :accepted
}

// The item would be accepted, but could be under an unresolved notice as a listed model that only
// its period rules out.
pub fn is_held_by_period(case: Case, maker: DrawnMaker) -> Bool {
  (days, has_conflict) = dating(case, maker)
  ways = possible(case, maker, days, with_dashes: true)
  lots =
    maker.notices.filter(notice => fitted_kit(case, notice) is none).flat_map(notice => notice.lots)
  is_otherwise_accepted = not has_conflict
    and not ways.is_empty()
    and not has_old_day(case, days_of(ways))
    and not lots.any(lot => may_be_in(ways, lot))
    and verdict_by_form(case, maker, ways) is :accepted

  ruled_out = maker.models
    .filter(model => not days.any(day => is_within(model.made, day)))
    .map(model => DrawnModel { ..model, made: none })
  undated = DrawnMaker { ..maker, models: ruled_out, is_complete: true }
  is_otherwise_accepted
    and case.item.model != ["*"]
    and lots.any(lot => may_be_in(possible(case, undated, days, with_dashes: true), lot))
}

fn check_with_maker(case: Case, maker: DrawnMaker, report: Report) {
  (item_days, has_conflict) = dating(case, maker)
  ways = possible(case, maker, item_days, with_dashes: true)
  if maker.models.is_empty() {
    expect report.models is none
  } else if has_conflict or ways.is_empty() {
    return check_without_model(case, maker, has_conflict, report)
  } else if is_held_by_period(case, maker) {
    expect report.verdict is :held(_) and report == checked_report(case.without_lists())
    return
  } else {
    expect report.models == PossibleModels {
      listed: ways.filter_map(way => code_of(try way.listed?.name)),
      has_unlisted: ways.any(way => way.listed is none),
    }
  }

  days = days_of(ways)
  young_days = days.filter(day => not is_too_old(case, day))
  expect report.made == if has_conflict { [] } else { runs(days) }
  expect report.age == age(case, young_days != days, young_days.is_empty())
  expect report.findings == findings(case, maker)

  unresolved = maker.notices
    .filter(notice => fitted_kit(case, notice) is none)
    .map(notice => DrawnNotice { ..notice, lots: notice.lots.filter(lot => may_be_in(ways, lot)) })
  if is_surely_recalled(case, maker, young_days, maker.notices) {
    expect report.verdict is :refused
  } else if has_conflict {
    expect report.verdict == :held(:conflicting_dates)
  } else if young_days == days and unresolved.all(notice => notice.lots.is_empty()) {
    by_form = verdict_by_form(case, maker, ways)
    expect report.verdict
      == if by_form is :accepted { verdict_by_model(case, maker, ways) } else { by_form }
  } else {
    :held(look) = report.verdict else panic("expected it to be held, but got {report.verdict}")
    check_look(case, maker, days, unresolved, look)
  }
}

fn check_without_model(case: Case, maker: DrawnMaker, has_conflict: Bool, report: Report) {
  var expected = checked_report(case.without_lists())
  if expected.verdict is not :refused and not has_conflict {
    is_listed = maker.models.any(model => could_be(case.item.model, model.name))
    name = name_of(maker.name)
    expected.verdict =
      :held(if is_listed { :conflicting_model(name) } else { :unlisted_model(name) })
  }

  expect report == expected
}

fn check_without_maker(case: Case, report: Report) {
  may_be_old = case.item.made?.first is not some(first) or is_too_old(case, first)
  must_be_old = case.item.made?.last is some(last) and is_too_old(case, last)
  expect report.made.is_empty() and report.models is none
  expect report.age == age(case, may_be_old, must_be_old)
  expect report.findings == case.makers.flat_map(maker => findings(case, maker))
  expect report.verdict == if must_be_old { :refused } else { :held(:maker_name) }
}
