// The group's book: its age limits, and each maker's date codes, models and recall notices.
part book_checks

import json { Json }
import time { Date }
import unicode
import ./age_limits { Kind }
import ./code { Code, Symbol }
import ./date_code { Pattern }
import ./lot_model { ModelName }
import ./lots { Lot }
import ./period { Period }
import ./promises
import ./spelling

// The name of a maker or of a kind of equipment. Names are the same if their keys are.
pub type Name { written: Text, pub readonly key: Text }

pub Name is Shown {
  fn text(self) -> Text { @written }
}

pub Name is FromText {
  misfit = "can't be blank"

  fn read(text: Str) -> Name? {
    key = unicode.name_key(text)
    if key.is_empty() { none } else { Name { written: text, key } }
  }
}

pub type Lots = List<Lot>
  where it.size > 0, "can't be empty: write [\{}] for all of a maker's items"

// Any one of `kits` resolves the notice.
pub data Notice { id: Text, hazard: Text, lots: Lots, kits: List<Code> = [] }

pub data DateCode { pattern: Pattern, used: Period = period.always }

// One of a maker's models. Without a `kind`, it could be of any.
pub data ListedModel {
  name: ModelName,
  kind: Name? = none,
  made: Period = period.always,
  serials_like: List<Code> = [],  // Real serials, which show the forms that this model's have.
}

pub data Maker {
  name: Name,
  since: time.Year,  // The maker made nothing before this year.
  date_codes: List<DateCode> = [],
  notices: List<Notice> = [],
  models: List<ListedModel>? = none,
  models_complete: Bool = false,  // The maker made no model that isn't listed.
}

pub data Entries { kinds: List<Kind>, makers: List<Maker> }

pub Entries is Json

// Entries that agree with each other.
pub type Book { pub readonly kinds: List<Kind>, pub readonly makers: List<Maker> }
  claim every at in 0..@kinds.size {
    every other in 0..at { @kinds[other].name.key != @kinds[at].name.key }
  }
  claim every at in 0..@makers.size {
    every other in 0..at { @makers[other].name.key != @makers[at].name.key }
  }
  claim every maker in @makers { maker.lists_each_model_once() }

// Refuses the mistakes that would hide an age limit or a recall.
pub fn Book.new(take entries: Entries) -> Book {
  Entries { kinds, makers } = take entries

  // A Book claims to have no repeats, so they're looked for before it's built. The other checks
  // look things up in it.
  check_repeats(kinds, makers)
  book = Book { kinds, makers }
  for maker in book.makers {
    book.check_models(maker)
    for notice in maker.notices { book.check_notice(maker, notice) }
  }

  book
}

// A misspelled field is an error, since skipping it could drop a limit or a notice.
pub fn Book.from_json(source: [u8]) -> Book { Book.new(json.decode_strict<Entries>(source)) }

pub fn Book.kind(self, name: Name) -> read Kind? {
  @kinds.first_where(kind => kind.name.key == name.key)
}

pub fn Book.maker(self, name: Name) -> read Maker? {
  @makers.first_where(maker => maker.name.key == name.key)
}

pub fn Maker.listed_models(self) -> [ListedModel] {
  if @models is some(models) { models } else { [] }
}

pub spec fn Maker.lists_each_model_once(self) -> Bool {
  @listed_models().all_distinct(model => model.name.symbols)
}

pub fn ListedModel.may_be_of(self, kind: Name) -> Bool {
  @kind is not some(own) or own.key == kind.key
}
