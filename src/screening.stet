// Screens an item against the book. This is the library's main call. It builds the report, around
// the verdict from holds.stet.
import time { Date }
import ./age_limits { Kind, Years }
import ./book { Book, Maker, Name, Notice }
import ./candidates { Candidate, any_model }
import ./code { Code }
import ./coverage
import ./dating
import ./holds
import ./item { Item }
import ./lots { Overlap }
import ./next_look { Look }
import ./period { Period }
import ./promises
import ./recalls

pub type Verdict = accepted | refused | held(next: Look)

pub type Age = within_limit | may_be_over(Years) | over(Years)

pub type Standing = applies | may_apply | resolved(kit: Code)

// A notice that the item is or could be under.
pub data Finding {
  maker: Name,
  id: Text,
  hazard: Text,
  kits: List<Code>,
  standing: Standing,
  overlaps: List<Overlap>,
}

// The models that an item could be. Those that are listed are in the book's order.
pub data PossibleModels { listed: List<Code>, has_unlisted: Bool }

pub data Report {
  verdict: Verdict,
  models: PossibleModels?,  // This is none without a list, or if no model is possible.
  made: List<Period>,  // This is empty if the maker isn't known, or the item's dates fit no day.
  age: Age,
  findings: List<Finding>,
}

pub data UnlistedKind { kind: Name }

pub fn screen(book: Book, item: Item, today: Date) -> Report {
  // An accepted item's maker and kind are in the book, its dates fit some day, some model is
  // possible, and it's safe by all that's said of them.
  claim if succeeds and result.verdict is :accepted {
    item.maker is some(name)
      and (any maker in book.makers { maker.name.key == name.key })
      and (any kind in book.kinds { kind.name.key == item.kind.key })
      and every maker in book.makers {
        every kind in book.kinds {
          if maker.name.key == name.key and kind.name.key == item.kind.key {
            promises.has_possible_model(item, maker, today)
              and promises.is_safe(item, maker, kind, today)
          }
        }
      }
  }

  // A serial of the wrong form may be mistyped, so it's never all that keeps an accepted item out
  // of an unresolved recall, unless its model has a sample of that form.
  claim every maker in book.makers {
    if succeeds and result.verdict is :accepted and promises.is_by(item, maker) {
      promises.never_escapes_by_form(item, maker, today)
    }
  }

  // A model that isn't listed may be mistyped, so it's never all that keeps an accepted item out of
  // an unresolved lot that surely has its serial, or out of any if it's nothing but ?s.
  claim every maker in book.makers {
    if succeeds and result.verdict is :accepted and promises.is_by(item, maker) {
      promises.never_escapes_by_model(item, maker, today)
    }
  }

  // A listed period may be a guess, so it's never all that rules out a recalled model that an
  // accepted item's label could be, unless that label is gone.
  claim every maker in book.makers {
    if succeeds and result.verdict is :accepted and promises.is_by(item, maker) {
      item.model.marks == [:gap] or promises.never_escapes_by_period(item, maker, today)
    }
  }

  // A refused item is surely unsafe. Without a listed maker, only its age can show that.
  claim every kind in book.kinds {
    if succeeds and result.verdict is :refused and kind.name.key == item.kind.key {
      promises.is_surely_too_old(item, kind, today) or any maker in book.makers {
        promises.is_by(item, maker) and promises.is_fairly_refused(item, maker, kind, today)
      }
    }
  }

  // Nobody is sent to a character that was read, to a name that's listed, to dates that agree, to
  // a serial of the right form, or to the list when a model is possible. Nor is a slip suspected in
  // a model that may be a listed one.
  claim if succeeds and result.verdict is :held(look) {
    promises.points_at_wear(look, item)
      and (look is :maker_name) == (every maker in book.makers { not promises.is_by(item, maker) })
      and every maker in book.makers {
        if promises.is_by(item, maker) {
          (look is :conflicting_dates) != promises.is_consistent(item, maker, today)
            and promises.is_serial_fairly_questioned(look, item, maker)
            and promises.is_model_fairly_questioned(look, item, maker, today)
            and promises.is_slip_fairly_suspected(look, item, maker, today)
        }
      }
  }

  // Each finding shows a notice of the maker that it names. It's shown as resolved only by a kit
  // that the notice names, and that's surely fitted to the item.
  claim if succeeds {
    every finding in result.findings {
      any maker in book.makers { promises.is_fair(finding, maker, item) }
    }
  }

  // If the item's maker is in the book, the findings are all that maker's.
  claim every maker in book.makers {
    if succeeds and promises.is_by(item, maker) {
      every finding in result.findings { promises.is_fair(finding, maker, item) }
    }
  }

  // Each unresolved notice of its maker's that the item could be under is shown, as unresolved.
  claim every maker in book.makers {
    if succeeds and promises.is_by(item, maker) {
      promises.warns_of_every_recall(result.findings, item, maker, today)
    }
  }

  // Every item of a listed kind gets a report, so a held one always has something to look for.
  claim never panics
  claim terminates
  claim fails == every kind in book.kinds { kind.name.key != item.kind.key }

  kind = book.kind(item.kind) else fail UnlistedKind { kind: item.kind }
  if item.maker is some(name) and book.maker(name) is some(maker) {
    screen_with_maker(maker, kind, item, today)
  } else {
    screen_without_maker(book.makers, kind, item, today)
  }
}

fn screen_with_maker(maker: Maker, kind: Kind, item: Item, today: Date) -> Report {
  proved require maker.lists_each_model_once()
  claim every finding in result.findings { promises.is_fair(finding, maker, item) }
  claim promises.warns_of_every_recall(result.findings, item, maker, today)

  ruling = holds.rule_on(maker, kind, item, today)
  scope = ruling.scope
  is_by_list = scope.basis is :possible_models and maker.models is not none
  Report {
    verdict: ruling.verdict,
    models: if is_by_list { sum_up(scope.models) } else { none },
    made: if scope.basis is :makers_days { [] } else { period.runs(scope.days) },
    age: age_of(kind, scope.days, today),
    findings: maker.notices.filter_map(
      notice => finding_for(maker, notice, item, scope.models, scope.days)
    ),
  }
}

fn sum_up(models: [Candidate]) -> PossibleModels {
  PossibleModels {
    listed: models.filter_map(model => if model is :listed(listed) { listed.name } else { none }),
    has_unlisted: models.any(model => model is :unlisted(_)),
  }
}

// The item may be from a maker that the book doesn't have, so only its age can settle anything.
fn screen_without_maker(makers: [Maker], kind: Kind, item: Item, today: Date) -> Report {
  claim result.verdict is :refused | :held(:maker_name)
  claim if result.verdict is :refused { promises.is_surely_too_old(item, kind, today) }
  claim every finding in result.findings {
    any maker in makers { promises.is_fair(finding, maker, item) }
  }

  var findings = List<Finding>()
  for maker in makers {
    invariant every finding in findings {
      any listed in makers { promises.is_fair(finding, listed, item) }
    }

    // Dating is the slow part, and most makers have no notice that fits the other labels.
    if not maker.notices.any(notice => notice.lots.any(lot => lot.may_have_labels(item))) {
      continue
    }

    days = dating.of_item(item, maker, today).days
    for notice in maker.notices {
      var finding = finding_for(maker, notice, item, any_model, days) else continue
      if finding.standing is :applies { finding.standing = :may_apply }
      findings.push(finding)
    }
  }

  age = age_of(kind, [item.made.first, item.made.last], today)
  verdict: Verdict = if age is :over(_) { :refused } else { :held(:maker_name) }
  Report { verdict, models: none, made: [], age, findings }
}

fn age_of(kind: Kind, days: [Date], today: Date) -> Age {
  limit = kind.max_age_years else return :within_limit
  too_old = days.count(day => kind.is_too_old(day, today))
  if too_old == 0 { return :within_limit }
  if too_old == days.size { :over(limit) } else { :may_be_over(limit) }
}

fn finding_for(
  maker: Maker,
  notice: Notice,
  item: Item,
  models: [Candidate],
  days: [Date],
) -> Finding? {
  claim if result is some(found) {
    promises.shows(found, maker, notice) and promises.is_fairly_credited(found, notice, item)
  }

  claim every truth: promises.Truth {
    if promises.fits_labels(truth, item)
        and days.has(truth.made)
        and candidates.allow_model_and_day(models, truth)
        and promises.is_unresolved(truth, item, notice) {
      result is some(found) and found.standing is not :resolved(_)
    }
  }

  lots = recalls.possible_lots(item, models, days, notice)
  if lots.is_empty() { return none }

  Finding {
    maker: maker.name,
    id: notice.id,
    hazard: notice.hazard,
    kits: notice.kits,
    standing: standing_of(notice, item, models, days),
    overlaps: lots.map(lot => lot.overlap(item, models, days)),
  }
}

fn standing_of(notice: Notice, item: Item, models: [Candidate], days: [Date]) -> Standing {
  if recalls.fitted_kit(item, notice) is some(kit) { return :resolved(kit) }
  if coverage.is_surely_recalled(item, models, days, [notice]) { :applies } else { :may_apply }
}
