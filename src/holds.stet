// Decides the verdict on an item whose maker is in the book. `rule_on` has every hold, in the order
// in which they apply. Any other item is held for its maker's name, in screening.stet.
part proofs/holds

import time { Date }
import ./age_limits { Kind }
import ./book { Maker, Notice }
import ./candidates { Candidate, any_model }
import ./coverage
import ./dating
import ./doubts { Doubts }
import ./item { Item }
import ./next_look { ExpectedForm, Look, MissedNotice }
import ./promises { Truth }
import ./recalls
import ./screening { Verdict }

pub type Basis =
  // Each possible model, on those of the item's days that are in its period.
  | possible_models
  // Any model, as if there were no list, on the days that the item's dates allow.
  | items_days
  // Any model, on every day of its maker's.
  | makers_days

// The models and days that an item is judged on, and that its report describes.
pub data Scope { basis: Basis, models: List<Candidate>, days: List<Date> }

pub data Ruling { verdict: Verdict, scope: Scope }

// The first hold that applies decides. They're numbered as in README.md, where 1 is for the maker.
// An item that's surely unsafe is refused in place of 2, 3 or 4, and one that gets past those is
// safe if the entry and the book are right.
pub fn rule_on(maker: Maker, kind: Kind, item: Item, today: Date) -> Ruling {
  proved require maker.lists_each_model_once()
  claim if result.verdict is :accepted {
    promises.has_possible_model(item, maker, today)
      and promises.is_safe(item, maker, kind, today)
      and promises.never_escapes_by_form(item, maker, today)
      and promises.never_escapes_by_model(item, maker, today)
      and (item.model.marks == [:gap] or promises.never_escapes_by_period(item, maker, today))
  }

  claim if result.verdict is :refused { promises.is_fairly_refused(item, maker, kind, today) }
  claim if result.verdict is :held(look) {
    promises.points_at_wear(look, item)
      and look is not :maker_name
      and (look is :conflicting_dates) != promises.is_consistent(item, maker, today)
      and promises.is_serial_fairly_questioned(look, item, maker)
      and promises.is_model_fairly_questioned(look, item, maker, today)
      and promises.is_slip_fairly_suspected(look, item, maker, today)
  }

  claim result.scope.has_every_truth(item, maker, today)

  // 2. The item's dates fit no day.
  dates = dating.of_item(item, maker, today)
  if dates.has_conflict {
    any_day = Scope { basis: :makers_days, models: any_model, days: dates.days }
    return refuse_or_hold(maker, kind, item, any_day, :conflicting_dates, today)
  }

  // 3. No model is possible. The entry or the list is wrong, so the list counts for nothing.
  models = candidates.possible(item, maker, dates.days)
  proof models_are_the_possible_ones(models, item, maker, dates.days, today)
  if models.is_empty() {
    no_list = Scope { basis: :items_days, models: any_model, days: dates.days }
    return refuse_or_hold(maker, kind, item, no_list, question_model(maker, item), today)
  }

  // 4. The item may be recalled or too old, and a marking could tell.
  days = candidates.days_of(models, dates.days)
  scope = Scope { basis: :possible_models, models, days }
  proof scope_is_complete(scope, item, maker, dates.days, today)
  if verdict_if_unsafe(maker, kind, item, scope, today) is some(verdict) {
    return Ruling { verdict, scope }
  }

  // 5. Only the form of its serial keeps it out of a recall.
  if question_serial(maker, item, scope) is some(look) {
    return Ruling { verdict: :held(look), scope }
  }

  // 6. Only a listed period keeps it from being a recalled model.
  if hold_for_period(maker, kind, item, scope.models, dates.days, today) is some(ruling) {
    return ruling
  }

  // 7. Only its model keeps it out of a recall, and that may be a slip.
  if question_slip(maker, item, scope) is some(look) {
    return Ruling { verdict: :held(look), scope }
  }

  Ruling { verdict: :accepted, scope }
}

// Holds an item with this question, unless it's unsafe whatever the answer.
fn refuse_or_hold(
  maker: Maker,
  kind: Kind,
  item: Item,
  take scope: Scope,
  take question: Look,
  today: Date,
) -> Ruling {
  claim result.scope == scope and (result.verdict is :refused or result.verdict == :held(question))
  claim if result.verdict is :refused { scope.is_all_unsafe(item, maker, kind, today) }

  unresolved = unresolved_notices(maker, item, scope)
  is_refused = is_surely_unsafe(kind, item, scope, unresolved, today)
  Ruling { verdict: if is_refused { :refused } else { :held(question) }, scope }
}

// Refuses an item that's surely recalled or too old, and holds one that may be.
fn verdict_if_unsafe(maker: Maker, kind: Kind, item: Item, scope: Scope, today: Date) -> Verdict? {
  proved require doubts.fit_days(scope.models, item, scope.days)
  claim every truth: Truth {
    if result is none and promises.fits_labels(truth, item) and scope.has(truth) {
      not promises.is_past_limit(truth.made, kind, today)
        and every notice in maker.notices { not promises.is_unresolved(truth, item, notice) }
    }
  }

  claim result is not some(:accepted)
  claim if result is some(:refused) { scope.is_all_unsafe(item, maker, kind, today) }
  claim if result is some(:held(look)) {
    look is :worn(_) | :full_date and promises.points_at_wear(look, item)
  }

  unresolved = unresolved_notices(maker, item, scope)
  old_days = scope.days.filter(day => kind.is_too_old(day, today))
  if unresolved.is_empty() and old_days.is_empty() { return none }
  if is_surely_unsafe(kind, item, scope, unresolved, today) { return :refused }

  lots = recalls.possible_lots_of(item, scope.models, scope.days, unresolved)
  in_doubt = Doubts { models: scope.models, days: scope.days, old_days, unresolved, lots }
  :held(next_look.choose(maker, item, in_doubt, today))
}

fn unresolved_notices(maker: Maker, item: Item, scope: Scope) -> List<Notice> {
  maker.notices.filter(notice => recalls.may_be_unresolved(item, scope.models, scope.days, notice))
}

// Whether the item is recalled on each day on which it wouldn't be too old.
fn is_surely_unsafe(
  kind: Kind,
  item: Item,
  scope: Scope,
  unresolved: [Notice],
  today: Date,
) -> Bool {
  young_days = scope.days.filter(day => not kind.is_too_old(day, today))
  not scope.days.is_empty()
    and coverage.is_surely_recalled(item, scope.models, young_days, unresolved)
}

// Questions the entry of an item that has no possible model.
fn question_model(maker: Maker, item: Item) -> Look {
  if candidates.named_by(item.model, maker).is_empty() {
    :unlisted_model(maker.name)
  } else {
    :conflicting_model(maker.name)
  }
}

// Questions a serial whose form is all that keeps the item out of an unresolved recall.
fn question_serial(maker: Maker, item: Item, scope: Scope) -> Look? {
  claim every truth: Truth {
    if result is none
        and promises.fits_labels(truth, item)
        and scope.days.has(truth.made)
        and candidates.allow_without_sample(scope.models, truth, item) {
      every notice in maker.notices { not promises.escapes_by_form(truth, item, notice) }
    }
  }

  claim if result is some(look) {
    look is :serial_form(_) and promises.is_serial_fairly_questioned(look, item, maker)
  }

  for notice in maker.notices {
    range = recalls.range_missed_by_form(item, scope.models, scope.days, notice) else continue
    return :serial_form(ExpectedForm { maker: maker.name, notice: notice.id, range })
  }

  none
}

// Judges an item as if there were no list, where a period may hide a recall. It's known to be safe
// as each of these models.
fn hold_for_period(
  maker: Maker,
  kind: Kind,
  item: Item,
  models: [Candidate],
  days: [Date],
  today: Date,
) -> Ruling? {
  proved require candidates.are_possible(models, item, maker, days), not models.is_empty()
  proved require maker.lists_each_model_once(), are_items_days(days, item, maker, today)
  claim if result is none {
    item.model.marks == [:gap] or promises.never_escapes_by_period(item, maker, today)
  }

  claim if result is some(ruling) {
    ruling.scope.has_every_truth(item, maker, today) and match ruling.verdict {
      :accepted => false
      :refused => promises.is_unsafe_as_every_model(item, maker, kind, today)
      :held(look) => look is :worn(_) | :full_date and promises.points_at_wear(look, item)
    }
  }

  if not period_may_hide_recall(maker, item, days) { return none }

  proof candidates.whole_label_is_in_period(models, item, maker, days)
  var scope = Scope { basis: :items_days, models: any_model, days }
  prove every truth: Truth { candidates.allow_model_and_day(scope.models, truth) }
  verdict = try verdict_if_unsafe(maker, kind, item, scope, today)
  if verdict is not :refused { return Ruling { verdict, scope } }

  // Only a `?` that hides a dash makes these models possible, but they still stop a refusal.
  scope.models = models + any_model
  prove every truth: Truth { candidates.allow_model_and_day(scope.models, truth) }
  prove every truth: Truth {
    if promises.is_possible(truth, item, maker, today)
        and promises.is_at_face_value_but_for_model(truth, item)
        and (promises.is_listed(truth.model, maker)
          or item.model.allows_at_face_value(truth.model)) {
      candidates.count_for(scope.models, truth, item)
    }
  } by {
    candidates.nothing_possible_is_left_out(models, item, maker, days, truth)
  }

  Ruling { verdict: try verdict_if_unsafe(maker, kind, item, scope, today), scope }
}

// Periods are often guesses. But a label that's gone points to no model more than another.
fn period_may_hide_recall(maker: Maker, item: Item, days: [Date]) -> Bool {
  claim every model in promises.models_of(maker) {
    every truth: Truth {
      if not result
          and item.model.marks != [:gap]
          and model.may_be_of(item.kind)
          and not model.made.has_any(days)
          and promises.fits_labels(truth, item)
          and days.has(truth.made)
          and truth.model == model.name.symbols {
        every notice in maker.notices { not promises.is_unresolved(truth, item, notice) }
      }
    }
  }

  claim if result {
    any model in promises.models_of(maker) {
      item.model.allows(model.name.symbols) and not model.made.has_any(days)
    }
  }

  if item.model.marks == [:gap] { return false }

  models = candidates.out_of_period(item, maker, days)
  maker.notices.any(notice => recalls.may_be_unresolved(item, models, days, notice))
}

// Questions a model that can't be a listed one, and is all that keeps the item out of a recall.
fn question_slip(maker: Maker, item: Item, scope: Scope) -> Look? {
  if scope.models.any(model => model is :listed(_)) { return none }

  missed = try maker.notices.first_where(
    notice => recalls.may_be_missed_by_model(item, scope.days, notice)
  )
  :model_slip(MissedNotice { maker: maker.name, notice: missed.id })
}
