// Terms and lemmas for the claims in holds.stet.
part of holds

// The real item is one of these models, made on one of these days that's in its period.
pub spec fn Scope.has(self, truth: Truth) -> Bool {
  @days.has(truth.made) and candidates.allow_model_and_day(@models, truth)
}

// That's so for each real item that could be behind the entry. It has to fit the list only if some
// model is possible.
pub spec fn Scope.has_every_truth(self, item: Item, maker: Maker, today: Date) -> Bool {
  every truth: Truth {
    if promises.could_be_true(truth, item, maker, today)
        and (promises.fits_list(truth, item, maker)
          or not promises.has_possible_model(item, maker, today)) {
      @has(truth)
    }
  }
}

// There's some day, and each real item that a refusal has to hold for is too old or recalled.
spec fn Scope.is_all_unsafe(self, item: Item, maker: Maker, kind: Kind, today: Date) -> Bool {
  not @days.is_empty() and every truth: Truth {
    if candidates.count_for(@models, truth, item) and @days.has(truth.made) {
      promises.is_past_limit(truth.made, kind, today)
        or any notice in maker.notices { promises.is_unresolved(truth, item, notice) }
    }
  }
}

// These are all the days that the item's dates allow, and no others.
spec fn are_items_days(days: [Date], item: Item, maker: Maker, today: Date) -> Bool {
  (every truth: Truth {
    if promises.could_be_true(truth, item, maker, today) { days.has(truth.made) }
  })
    and every day in days {
      promises.is_makers_day(day, maker, today)
        and item.made.has(day)
        and promises.code_allows(day, item, maker, today)
    }
}

proof fn models_are_the_possible_ones(
  models: [Candidate],
  item: Item,
  maker: Maker,
  days: [Date],
  today: Date,
) {
  require candidates.are_possible(models, item, maker, days)
  require promises.is_consistent(item, maker, today), are_items_days(days, item, maker, today)
  claim promises.has_possible_model(item, maker, today) == not models.is_empty()
  claim promises.has_possible_listed_model(item, maker, today)
    == any model in models { model is :listed(_) }

  candidates.listed_model_is_found(models, item, maker, days, today)
  if models.first() is some(model)
      and days.first_where(day => model.made().has(day)) is some(made) {
    candidates.one_model_is_enough(model, item, maker, today, made)
  }
}

// Keeping just the days of the possible models loses no real item.
proof fn scope_is_complete(scope: Scope, item: Item, maker: Maker, days: [Date], today: Date) {
  require candidates.are_possible(scope.models, item, maker, days), maker.lists_each_model_once()
  require are_items_days(days, item, maker, today)
  require every day: Date {
    scope.days.has(day) == (days.has(day) and any model in scope.models { model.made().has(day) })
  }

  claim doubts.fit_days(scope.models, item, scope.days)
  claim every truth: Truth {
    if promises.is_possible(truth, item, maker, today) {
      scope.has(truth)
        and (promises.has_sample(truth.model, item, maker)
          or candidates.allow_without_sample(scope.models, truth, item))
        and if promises.is_at_face_value_but_for_model(truth, item)
            and (promises.is_listed(truth.model, maker)
              or item.model.allows_at_face_value(truth.model)) {
                candidates.count_for(scope.models, truth, item)
              }
    }
  } by {
    candidates.nothing_possible_is_left_out(scope.models, item, maker, days, truth)
  }

  candidates.whole_label_is_one_model(scope.models, item, maker, days)
}
