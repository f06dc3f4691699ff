// Terms and lemmas that tie the candidates to src/promises.stet.
part of candidates

// The real item is one of these models, and was made in its period.
pub spec fn allow_model_and_day(models: [Candidate], truth: Truth) -> Bool {
  any model in models { model.includes(truth.model) and model.made().has(truth.made) }
}

// That's so of a model that has no sample of the serial's form.
pub spec fn allow_without_sample(models: [Candidate], truth: Truth, item: Item) -> Bool {
  any model in models {
    model.includes(truth.model)
      and model.made().has(truth.made)
      and not model.vouches_for(item.serial)
  }
}

// The real item is one that a refusal has to hold for, if it's judged as these models.
pub spec fn count_for(models: [Candidate], truth: Truth, item: Item) -> Bool {
  promises.is_at_face_value_but_for_model(truth, item) and any model in models {
    model.counts(item.model, truth.model) and model.made().has(truth.made)
  }
}

// A label that was read in full leaves no choice of period.
pub spec fn agree_if_whole(models: [Candidate], label: Reading) -> Bool {
  label.whole() is none or every a in models {
    every b in models { a.made() == b.made() }
  }
}

spec fn Candidate.is_from_list(self, item: Item, maker: Maker) -> Bool {
  match self {
    :listed(model) => promises.models_of(maker).has(model) and model.may_be_of(item.kind)
    :unlisted(names) => not maker.models_complete
      and (every name in names { promises.is_listed(name.symbols, maker) })
      and every model in promises.models_of(maker) {
        if item.model.allows(model.name.symbols) { names.has(model.name) }
      }
  }
}

// These are all the models that are possible on some of the days, and no others.
pub spec fn are_possible(models: [Candidate], item: Item, maker: Maker, days: [Date]) -> Bool {
  (every model in models {
    model.is_from_list(item, maker) and model.fits(item.model) and model.made().has_any(days)
  })
    and every truth: Truth {
      if item.model.allows(truth.model)
          and days.has(truth.made)
          and promises.fits_list(truth, item, maker) {
        allow_model_and_day(models, truth)
      }
    }
}

pub proof fn whole_label_is_one_model(models: [Candidate], item: Item, maker: Maker, days: [Date]) {
  require are_possible(models, item, maker, days), maker.lists_each_model_once()
  claim agree_if_whole(models, item.model)

  if item.model.whole() is some(known) {
    prove every model in models { (model is :listed(_)) == promises.is_listed(known, maker) }
  }
}

pub proof fn whole_label_is_in_period(models: [Candidate], item: Item, maker: Maker, days: [Date]) {
  require are_possible(models, item, maker, days), maker.lists_each_model_once(), models.size > 0
  claim every model in promises.models_of(maker) {
    if item.model.whole() is not none and item.model.allows(model.name.symbols) {
      model.made.has_any(days)
    }
  }

  if item.model.whole() is some(known) { prove models[0].includes(known) }
}

pub proof fn nothing_possible_is_left_out(
  models: [Candidate],
  item: Item,
  maker: Maker,
  days: [Date],
  truth: Truth,
) {
  require are_possible(models, item, maker, days)
  require item.model.allows(truth.model),
    days.has(truth.made),
    promises.fits_list(truth, item, maker)
  claim allow_model_and_day(models, truth)
  claim promises.has_sample(truth.model, item, maker) or allow_without_sample(models, truth, item)
  claim if promises.is_at_face_value_but_for_model(truth, item)
      and (promises.is_listed(truth.model, maker) or item.model.allows_at_face_value(truth.model)) {
    count_for(models, truth, item)
  }

  prove every model in models {
    if model.includes(truth.model) and model.vouches_for(item.serial) {
      promises.has_sample(truth.model, item, maker)
    }
  }

  prove every model in models {
    if model.includes(truth.model) and promises.is_listed(truth.model, maker) {
      model is :listed(_)
    }
  }
}

pub proof fn listed_model_is_found(
  models: [Candidate],
  item: Item,
  maker: Maker,
  days: [Date],
  today: Date,
) {
  require are_possible(models, item, maker, days)
  require every truth: Truth {
    if promises.could_be_true(truth, item, maker, today) { days.has(truth.made) }
  }

  require every day in days {
    promises.is_makers_day(day, maker, today)
      and item.made.has(day)
      and promises.code_allows(day, item, maker, today)
  }

  claim promises.has_possible_listed_model(item, maker, today)
    == any model in models { model is :listed(_) }

  if models.first_where(model => model is :listed(_)) is some(model)
      and days.first_where(day => model.made().has(day)) is some(made) {
    one_model_is_enough(model, item, maker, today, made)
  }
}

// A real item of this model could be behind the entry.
pub proof fn one_model_is_enough(
  model: Candidate,
  item: Item,
  maker: Maker,
  today: Date,
  made: Date,
) {
  require model.is_from_list(item, maker), model.fits(item.model), model.made().has(made)
  require promises.is_makers_day(made, maker, today), item.made.has(made)
  require promises.code_allows(made, item, maker, today)
  claim any truth: Truth {
    promises.is_possible(truth, item, maker, today) and model.includes(truth.model)
  }

  prove item.date_code.allows(item.date_code.some_filling())
  prove every number: List<Symbol> {
    every date_code: List<Symbol> {
      if item.model.allows(number)
          and model.includes(number)
          and item.date_code.allows(date_code)
          and (promises.is_code_for(date_code, made, maker)
            or promises.fits_no_pattern(item, maker, today)) {
        any truth: Truth {
          promises.is_possible(truth, item, maker, today) and model.includes(truth.model)
        }
      }
    }
  } by {
    real = Truth {
      model: number,
      serial: item.serial.some_filling(),
      date_code,
      kits: item.kits.map(label => label.some_filling()),
      made,
    }

    prove promises.could_be_true(real, item, maker, today)
  }
}
