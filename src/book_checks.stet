// The mistakes that a book is refused for, and the words for each.
part of book

pub type BookError =
  | repeated_kind(first: Name, second: Name)
  | repeated_maker(first: Name, second: Name)
  | unlisted_kind(notice: Text, kind: Name)
  | before_maker(notice: Text, maker: Name)
  | after_today(notice: Text)
  | no_models(maker: Name)
  | repeated_model(model: Code, maker: Name)
  | model_of_unlisted_kind(model: Code, kind: Name)
  | model_before_maker(model: Code, maker: Name)
  | model_outside_lot(notice: Text, model: Code)
  | unlisted_model(notice: Text, model: Code, maker: Name)
  | unlisted_family(notice: Text, family: Text, maker: Name)
  | lot_without_models(notice: Text, maker: Name)

pub BookError is Shown {
  fn text(self) -> Text {
    match self {
      :repeated_kind(first, second) => "the kind {describe_repeat(first, second)}"
      :repeated_maker(first, second) => "the maker {describe_repeat(first, second)}"
      :unlisted_kind(notice, kind) => "notice {notice} names the kind {kind}, which isn't listed"
      :before_maker(notice, maker) => "notice {notice} has a date before {maker}'s first year"
      :after_today(notice) => "notice {notice} has a lot whose period begins after today"
      :no_models(maker) =>
        "{maker} lists no models: list some, or leave out models and models_complete"
      :repeated_model(model, maker) => "{maker}'s model {model} is listed twice"
      :model_of_unlisted_kind(model, kind) =>
        "model {model} is of the kind {kind}, which isn't listed"
      :model_before_maker(model, maker) => "model {model} has a date before {maker}'s first year"
      :model_outside_lot(notice, model) =>
        "notice {notice} names the model {model}, whose kind or period keeps it out of that lot"
      :unlisted_model(notice, model, maker) =>
        "notice {notice} names the model {model}, which isn't in {maker}'s complete list"
      :unlisted_family(notice, family, maker) =>
        "notice {notice} names the family {family}, which has no model in {maker}'s complete list"
      :lot_without_models(notice, maker) =>
        "notice {notice} has a lot that no model in {maker}'s complete list could be in"
    }
  }
}

fn describe_repeat(first: Name, second: Name) -> Text {
  if first == second { "{first} is listed twice" } else { "{first} is listed again as {second}" }
}

// Refuses a lot that's dated in the future, as when a notice's date codes are entered as years.
// A book doesn't know the day, so call this before screening.
pub fn Book.check_dates(self, today: Date) {
  claim succeeds == promises.has_no_future_lot(self, today)

  for maker in @makers {
    for notice in maker.notices {
      if notice.lots.any(lot => lot.made.first > today) { fail BookError.after_today(notice.id) }
    }
  }
}

fn check_repeats(kinds: [Kind], makers: [Maker]) {
  if repeated(kinds.map(kind => kind.name)) is some((first, second)) {
    fail BookError.repeated_kind(first, second)
  }

  if repeated(makers.map(maker => maker.name)) is some((first, second)) {
    fail BookError.repeated_maker(first, second)
  }

  for maker in makers {
    if repeated_model(maker.listed_models()) is some(model) {
      fail BookError.repeated_model(model, maker.name)
    }
  }
}

// Finds two spellings of one name. An item would miss the notices that are under the other.
fn repeated(names: [Name]) -> (Name, Name)? {
  claim if result is none {
    every at in 0..names.size {
      every other in 0..at { names[other].key != names[at].key }
    }
  }

  var seen = Map<List<Char>, Name>()
  for name in names {
    letters = spelling.bare_letters(name.key)
    if seen.get(letters) is some(first) { return (first, name) }
    seen[letters] = name
  }

  none
}

fn repeated_model(models: [ListedModel]) -> Code? {
  claim if result is none { models.all_distinct(model => model.name.symbols) }

  var seen = Set<List<Symbol>>()
  for model in models {
    if not seen.add(model.name.symbols) { return model.name }
  }

  none
}

fn Book.check_models(self, maker: Maker) {
  if (maker.models is not none or maker.models_complete) and maker.listed_models().is_empty() {
    fail BookError.no_models(maker.name)
  }

  for model in maker.listed_models() {
    if model.kind is some(kind) and @kind(kind) is none {
      fail BookError.model_of_unlisted_kind(model.name, kind)
    }

    if maker.began_after(model.made) { fail BookError.model_before_maker(model.name, maker.name) }
  }
}

fn Book.check_notice(self, maker: Maker, notice: Notice) {
  for lot in notice.lots {
    if lot.kind is some(kind) and @kind(kind) is none {
      fail BookError.unlisted_kind(notice.id, kind)
    }

    if maker.began_after(lot.made) { fail BookError.before_maker(notice.id, maker.name) }
    maker.check_models_of(lot, notice.id)
  }
}

// Whether a date that's written in the period is before the maker's first year.
fn Maker.began_after(self, made: Period) -> Bool {
  first_named = if made.first == period.always.first { made.last } else { made.first }
  first_named.year < @since
}

// A lot that the maker's list contradicts would miss the items that it's meant to recall.
fn Maker.check_models_of(self, lot: Lot, notice: Text) {
  for named in lot.listed_models() {
    listed: read ListedModel? = @listed_models().first_where(model => named.has(model.name.symbols))
    match named {
      :single(name) => if listed is some(model) {
        if not lot.could_hold(model) { fail BookError.model_outside_lot(notice, name) }
      } else if @models_complete {
        fail BookError.unlisted_model(notice, name, @name)
      }
      :family(family) => if @models_complete and listed is none {
        fail BookError.unlisted_family(notice, family.written, @name)
      }
    }
  }

  if @models_complete and not @listed_models().any(model => lot.could_hold(model)) {
    fail BookError.lot_without_models(notice, @name)
  }
}
