// Screens an item against the book. This is the library's main call.
import time { Date }
import ./book { Book, Kind, Lot, Maker, Name, Notice, Years }
import ./candidates { Candidate, any_model }
import ./code { Code }
import ./coverage
import ./item { Dating, Item }
import ./next_look { Look }
import ./period { Period }
import ./promises
import ./recalls { Overlap }

pub type Verdict = accepted | refused | held(next: Look)

pub type Age = within_limit | may_be_over(Years) | over(Years)

pub type Standing = applies | may_apply | resolved(kit: Code)

// A notice that the item is or could be under.
pub data Finding {
  maker: Name,
  id: Text,
  hazard: Text,
  kits: List<Code>,
  standing: Standing,
  overlaps: List<Overlap>,
}

// The models that an item could be. Those that are listed are in the book's order.
pub data PossibleModels { listed: List<Code>, has_unlisted: Bool }

pub data Report {
  verdict: Verdict,
  models: PossibleModels?,  // This is none without a list, or if no model is possible.
  made: List<Period>,  // This is empty if the maker isn't known, or the item's dates fit no day.
  age: Age,
  findings: List<Finding>,
}

pub data UnlistedKind { kind: Name }

pub fn screen(book: Book, item: Item, today: Date) -> Report {
  // An accepted item's maker and kind are in the book, its dates fit some day, some model is
  // possible, and it's safe by all that's said of them.
  claim if succeeds and result.verdict is :accepted {
    item.maker is some(name)
      and (any maker in book.makers { maker.name.key == name.key })
      and (any kind in book.kinds { kind.name.key == item.kind.key })
      and every maker in book.makers {
        every kind in book.kinds {
          if maker.name.key == name.key and kind.name.key == item.kind.key {
            promises.has_possible_model(item, maker, today)
              and promises.is_safe(item, maker, kind, today)
          }
        }
      }
  }

  // A serial of the wrong form may be mistyped, so it's never all that keeps an accepted item out
  // of an unresolved recall, unless its model has a sample of that form.
  claim every maker in book.makers {
    if succeeds and result.verdict is :accepted and promises.is_by(item, maker) {
      promises.never_escapes_by_form(item, maker, today)
    }
  }

  // A model that isn't listed may be mistyped, so it's never all that keeps an accepted item out of
  // an unresolved lot that surely has its serial, or out of any if it's nothing but ?s.
  claim every maker in book.makers {
    if succeeds and result.verdict is :accepted and promises.is_by(item, maker) {
      promises.never_escapes_by_model(item, maker, today)
    }
  }

  // A listed period may be a guess, so it's never all that rules out a recalled model that an
  // accepted item's label could be, unless that label is gone.
  claim every maker in book.makers {
    if succeeds and result.verdict is :accepted and promises.is_by(item, maker) {
      item.model.marks == [:gap] or promises.never_escapes_by_period(item, maker, today)
    }
  }

  // A refused item is surely unsafe. Without a listed maker, only its age can show that.
  claim every kind in book.kinds {
    if succeeds and result.verdict is :refused and kind.name.key == item.kind.key {
      promises.is_surely_too_old(item, kind, today) or any maker in book.makers {
        promises.is_by(item, maker) and promises.is_fairly_refused(item, maker, kind, today)
      }
    }
  }

  // Nobody is sent to a character that was read, to a name that's listed, to dates that agree, to
  // a serial of the right form, or to the list when a model is possible. Nor is a slip suspected in
  // a model that may be a listed one.
  claim if succeeds and result.verdict is :held(look) {
    promises.points_at_wear(look, item)
      and (look is :maker_name) == (every maker in book.makers { not promises.is_by(item, maker) })
      and every maker in book.makers {
        if promises.is_by(item, maker) {
          (look is :conflicting_dates) != promises.is_consistent(item, maker, today)
            and promises.is_fairly_questioned(look, item, maker)
            and promises.is_model_fairly_questioned(look, item, maker, today)
            and promises.is_slip_fairly_suspected(look, item, maker, today)
        }
      }
  }

  // Each finding shows a notice of the maker that it names. It's shown as resolved only by a kit
  // that the notice names, and that's surely fitted to the item.
  claim if succeeds {
    every finding in result.findings {
      any maker in book.makers { promises.is_fair(finding, maker, item) }
    }
  }

  // If the item's maker is in the book, the findings are all that maker's.
  claim every maker in book.makers {
    if succeeds and promises.is_by(item, maker) {
      every finding in result.findings { promises.is_fair(finding, maker, item) }
    }
  }

  // Each unresolved notice of its maker's that the item could be under is shown, as unresolved.
  claim every maker in book.makers {
    if succeeds and promises.is_by(item, maker) {
      promises.warns_of_every_recall(result.findings, item, maker, today)
    }
  }

  // Every item of a listed kind gets a report, so a held one always has something to look for.
  claim never panics
  claim terminates
  claim fails == every kind in book.kinds { kind.name.key != item.kind.key }

  kind = book.kind(item.kind) else fail UnlistedKind { kind: item.kind }
  if item.maker is some(name) and book.maker(name) is some(maker) {
    screen_with_maker(maker, kind, item, today)
  } else {
    screen_without_maker(book.makers, kind, item, today)
  }
}

fn screen_with_maker(maker: Maker, kind: Kind, item: Item, today: Date) -> Report {
  proved require maker.lists_each_model_once()
  claim if result.verdict is :accepted {
    promises.has_possible_model(item, maker, today)
      and promises.is_safe(item, maker, kind, today)
      and promises.never_escapes_by_form(item, maker, today)
      and promises.never_escapes_by_model(item, maker, today)
      and (item.model.marks == [:gap] or promises.never_escapes_by_period(item, maker, today))
  }

  claim if result.verdict is :refused { promises.is_fairly_refused(item, maker, kind, today) }
  claim if result.verdict is :held(look) {
    promises.points_at_wear(look, item)
      and look is not :maker_name
      and (look is :conflicting_dates) != promises.is_consistent(item, maker, today)
      and promises.is_fairly_questioned(look, item, maker)
      and promises.is_model_fairly_questioned(look, item, maker, today)
      and promises.is_slip_fairly_suspected(look, item, maker, today)
  }

  claim every finding in result.findings { promises.is_fair(finding, maker, item) }
  claim promises.warns_of_every_recall(result.findings, item, maker, today)

  dating = item.dating(maker, today)
  prove every truth: promises.Truth {
    if dating.days.has(truth.made) { candidates.include(any_model, truth) }
  }

  if dating.has_conflict { return judge(maker, kind, item, any_model, dating, today) }

  models = candidates.possible(item, maker, dating.days)
  prove promises.has_possible_model(item, maker, today) == not models.is_empty() by {
    if models.first() is some(model)
        and dating.days.first_where(day => model.made().has(day)) is some(made) {
      candidates.one_model_is_enough(model, item, maker, today, made)
    }
  }

  proof candidates.listed_model_is_found(models, item, maker, dating.days, today)

  if not models.is_empty() {
    var listed = screen_as(maker, kind, item, models, dating.days, today)
    if listed.verdict is :accepted and period_may_hide_recall(maker, item, dating.days) {
      proof candidates.whole_label_is_in_period(models, item, maker, dating.days)
      listed = screen_despite_periods(maker, kind, item, models, dating, today)
    }

    if listed.verdict is :accepted
        and next_look.question_slip(maker, item, models, dating.days) is some(look) {
      listed.verdict = :held(look)
    }

    return listed
  }

  // The entry or the list is wrong, so the list can neither clear the item nor refuse it.
  var report = judge(maker, kind, item, any_model, dating, today)
  if report.verdict is not :refused {
    report.verdict = :held(next_look.question_model(maker, item))
  }

  report
}

// Judges each of the item's possible models on its own days.
fn screen_as(
  maker: Maker,
  kind: Kind,
  item: Item,
  models: [Candidate],
  days: [Date],
  today: Date,
) -> Report {
  proved require candidates.are_possible(models, item, maker, days), maker.lists_each_model_once()
  proved require every truth: promises.Truth {
    if promises.could_be_true(truth, item, maker, today) { days.has(truth.made) }
  }

  claim if result.verdict is :accepted {
    promises.is_safe(item, maker, kind, today)
      and promises.never_escapes_by_form(item, maker, today)
  }

  claim if result.verdict is :refused {
    promises.is_unsafe_as_every_model(item, maker, kind, today)
  }

  claim if result.verdict is :held(look) {
    look is :worn(_) | :full_date | :serial_form(_)
      and promises.points_at_wear(look, item)
      and promises.is_fairly_questioned(look, item, maker)
  }

  claim every finding in result.findings { promises.is_fair(finding, maker, item) }
  claim if promises.has_possible_model(item, maker, today) {
    promises.warns_of_every_recall(result.findings, item, maker, today)
  }

  dating = Dating { days: candidates.days_of(models, days), has_conflict: false }
  proof candidates.whole_label_is_one_model(models, item, maker, days)
  prove every truth: promises.Truth {
    if promises.is_possible(truth, item, maker, today) {
      dating.days.has(truth.made)
        and candidates.include(models, truth)
        and (promises.has_sample(truth.model, item, maker)
          or candidates.include_unsampled(models, truth, item))
        and if promises.is_at_face_value_but_for_model(truth, item)
            and (promises.is_listed(truth.model, maker)
              or item.model.allows_at_face_value(truth.model)) {
                candidates.count_for(models, truth, item)
              }
    }
  } by {
    candidates.nothing_possible_is_left_out(models, item, maker, days, truth)
  }

  var report = judge(maker, kind, item, models, dating, today)
  if maker.models is not none { report.models = sum_up(models) }
  report
}

// Periods are often guesses. But a label that's gone points to no model more than another.
fn period_may_hide_recall(maker: Maker, item: Item, days: [Date]) -> Bool {
  claim every model in promises.models_of(maker) {
    every truth: promises.Truth {
      if not result
          and item.model.marks != [:gap]
          and model.may_be_of(item.kind)
          and not model.made.has_any(days)
          and promises.fits_labels(truth, item)
          and days.has(truth.made)
          and truth.model == model.name.symbols {
        every notice in maker.notices { not promises.is_unresolved(truth, item, notice) }
      }
    }
  }

  claim if result {
    any model in promises.models_of(maker) {
      item.model.allows(model.name.symbols) and not model.made.has_any(days)
    }
  }

  if item.model.marks == [:gap] { return false }

  models = candidates.out_of_period(item, maker, days)
  maker.notices.any(notice => recalls.may_be_unresolved(item, models, days, notice))
}

// Reports on an item as if there were no list, though it's safe as each of these models.
fn screen_despite_periods(
  maker: Maker,
  kind: Kind,
  item: Item,
  models: [Candidate],
  dating: Dating,
  today: Date,
) -> Report {
  proved require candidates.are_possible(models, item, maker, dating.days)
  proved require item.model.whole() is none, not dating.has_conflict
  proved require every truth: promises.Truth {
    if promises.could_be_true(truth, item, maker, today) { dating.days.has(truth.made) }
  }

  claim if result.verdict is :accepted { promises.never_escapes_by_period(item, maker, today) }
  claim if result.verdict is :refused {
    promises.is_unsafe_as_every_model(item, maker, kind, today)
  }

  claim if result.verdict is :held(look) {
    look is :worn(_) | :full_date | :serial_form(_)
      and promises.points_at_wear(look, item)
      and promises.is_fairly_questioned(look, item, maker)
  }

  claim every finding in result.findings { promises.is_fair(finding, maker, item) }
  claim promises.warns_of_every_recall(result.findings, item, maker, today)

  prove every truth: promises.Truth { candidates.include(any_model, truth) }
  report = judge(maker, kind, item, any_model, dating, today)
  if report.verdict is not :refused { return report }

  // Only a `?` that hides a dash makes these models possible, but they still stop a refusal.
  widened = models + any_model
  prove every truth: promises.Truth { candidates.include(widened, truth) }
  prove every truth: promises.Truth {
    if promises.is_possible(truth, item, maker, today)
        and promises.is_at_face_value_but_for_model(truth, item)
        and (promises.is_listed(truth.model, maker)
          or item.model.allows_at_face_value(truth.model)) {
      candidates.count_for(widened, truth, item)
    }
  } by {
    candidates.nothing_possible_is_left_out(models, item, maker, dating.days, truth)
  }

  judge(maker, kind, item, widened, dating, today)
}

fn sum_up(models: [Candidate]) -> PossibleModels {
  PossibleModels {
    listed: models.filter_map(model => if model is :listed(listed) { listed.name } else { none }),
    has_unlisted: models.any(model => model is :unlisted(_)),
  }
}

fn judge(
  maker: Maker,
  kind: Kind,
  item: Item,
  models: [Candidate],
  dating: Dating,
  today: Date,
) -> Report {
  proved require next_look.fit_days(models, item, dating.days)

  Report {
    verdict: decide(maker, kind, item, models, dating, today),
    models: none,
    made: if dating.has_conflict { [] } else { period.runs(dating.days) },
    age: age_of(kind, dating.days, today),
    findings: maker.notices.filter_map(
      notice => finding_for(maker, notice, item, models, dating.days)
    ),
  }
}

fn decide(
  maker: Maker,
  kind: Kind,
  item: Item,
  models: [Candidate],
  dating: Dating,
  today: Date,
) -> Verdict {
  proved require next_look.fit_days(models, item, dating.days)
  claim if dating.has_conflict { result is not :accepted }
  claim every truth: promises.Truth {
    if result is :accepted
        and promises.fits_labels(truth, item)
        and dating.days.has(truth.made)
        and candidates.include(models, truth) {
      not promises.is_past_limit(truth.made, kind, today)
        and every notice in maker.notices { not promises.is_unresolved(truth, item, notice) }
    }
  }

  claim every truth: promises.Truth {
    if result is :accepted
        and promises.fits_labels(truth, item)
        and dating.days.has(truth.made)
        and candidates.include_unsampled(models, truth, item) {
      every notice in maker.notices { not promises.escapes_by_form(truth, item, notice) }
    }
  }

  claim if result is :refused { not dating.days.is_empty() }
  claim every truth: promises.Truth {
    if result is :refused
        and candidates.count_for(models, truth, item)
        and dating.days.has(truth.made) {
      promises.is_past_limit(truth.made, kind, today)
        or any notice in maker.notices { promises.is_unresolved(truth, item, notice) }
    }
  }

  claim if result is :held(look) {
    promises.points_at_wear(look, item)
      and look is not :maker_name | :model_slip(_) | :unlisted_model(_) | :conflicting_model(_)
      and (look is :conflicting_dates) == dating.has_conflict
      and promises.is_fairly_questioned(look, item, maker)
  }

  days = dating.days
  unresolved = maker.notices.filter(notice => recalls.may_be_unresolved(item, models, days, notice))
  young_days = days.filter(day => not kind.is_too_old(day, today))
  if not dating.has_conflict and unresolved.is_empty() and young_days.size == days.size {
    look = next_look.question_serial(maker, item, models, days) else return :accepted
    return :held(look)
  }

  if not days.is_empty() and is_surely_recalled(item, models, young_days, unresolved) {
    return :refused
  }

  if dating.has_conflict { return :held(:conflicting_dates) }
  :held(next_look.choose(maker, item, models, days, young_days, unresolved, today))
}

// Whether the item is under one of these notices, with no kit for it, whatever its labels hide.
fn is_surely_recalled(item: Item, models: [Candidate], days: [Date], notices: [Notice]) -> Bool {
  claim every truth: promises.Truth {
    if result and candidates.count_for(models, truth, item) and days.has(truth.made) {
      any notice in notices { promises.is_unresolved(truth, item, notice) }
    }
  }

  claim result or every notice in notices { next_look.may_escape(item, models, days, notice) }
  claim if days.is_empty() { result }

  unrepaired = notices.filter(notice => not recalls.may_be_repaired(item, notice))
  lots = recalls.possible_lots_of(item, models, days, unrepaired)

  // This step keeps the proof quick.
  prove every notice in notices {
    recalls.may_be_repaired(item, notice) or every lot in notice.lots {
      if recalls.may_be_in(item, models, days, lot) { lots.has(lot) }
    }
  }

  coverage.is_covered(item, models, days, lots)
}

// The item may be from a maker that the book doesn't have, so only its age can settle anything.
fn screen_without_maker(makers: [Maker], kind: Kind, item: Item, today: Date) -> Report {
  claim result.verdict is :refused | :held(:maker_name)
  claim if result.verdict is :refused { promises.is_surely_too_old(item, kind, today) }
  claim every finding in result.findings {
    any maker in makers { promises.is_fair(finding, maker, item) }
  }

  var findings = List<Finding>()
  for maker in makers {
    invariant every finding in findings {
      any listed in makers { promises.is_fair(finding, listed, item) }
    }

    // Dating is the slow part, and most makers have no notice that fits the other labels.
    if not maker.notices.any(notice => notice.lots.any(lot => recalls.labels_may_fit(item, lot))) {
      continue
    }

    days = item.dating(maker, today).days
    for notice in maker.notices {
      var finding = finding_for(maker, notice, item, any_model, days) else continue
      if finding.standing is :applies { finding.standing = :may_apply }
      findings.push(finding)
    }
  }

  age = age_of(kind, [item.made.first, item.made.last], today)
  verdict: Verdict = if age is :over(_) { :refused } else { :held(:maker_name) }
  Report { verdict, models: none, made: [], age, findings }
}

fn age_of(kind: Kind, days: [Date], today: Date) -> Age {
  limit = kind.max_age_years else return :within_limit
  too_old = days.count(day => kind.is_too_old(day, today))
  if too_old == 0 { return :within_limit }
  if too_old == days.size { :over(limit) } else { :may_be_over(limit) }
}

fn finding_for(
  maker: Maker,
  notice: Notice,
  item: Item,
  models: [Candidate],
  days: [Date],
) -> Finding? {
  claim if result is some(found) {
    promises.shows(found, maker, notice) and promises.is_fairly_credited(found, notice, item)
  }

  claim every truth: promises.Truth {
    if promises.fits_labels(truth, item)
        and days.has(truth.made)
        and candidates.include(models, truth)
        and promises.is_unresolved(truth, item, notice) {
      result is some(found) and found.standing is not :resolved(_)
    }
  }

  lots = recalls.possible_lots(item, models, days, notice)
  if lots.is_empty() { return none }

  Finding {
    maker: maker.name,
    id: notice.id,
    hazard: notice.hazard,
    kits: notice.kits,
    standing: standing_of(notice, item, models, days),
    overlaps: lots.map(lot => recalls.overlap(item, models, days, lot)),
  }
}

fn standing_of(notice: Notice, item: Item, models: [Candidate], days: [Date]) -> Standing {
  if recalls.fitted_kit(item, notice) is some(kit) { return :resolved(kit) }
  if is_surely_recalled(item, models, days, [notice]) { :applies } else { :may_apply }
}
