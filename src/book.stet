// The group's book: its age limits, and each maker's date codes and recall notices.
import json { Json }
import time { Date }
import unicode
import ./code { Code, Symbol }
import ./date_code { Pattern }
import ./notation
import ./period { Period }
import ./promises
import ./reading { Reading }
import ./serials { SerialRange }

// The name of a maker or of a kind of equipment. Names are the same if their keys are.
pub type Name { written: Text, pub readonly key: Text }

pub Name is Shown {
  fn text(self) -> Text { @written }
}

pub Name is FromText {
  misfit = "can't be blank"

  fn read(text: Str) -> Name? {
    key = unicode.name_key(text)
    if key.is_empty() { none } else { Name { written: text, key } }
  }
}

// The key without any of Unicode's spaces and dashes, or dots.
fn Name.bare_key(self) -> List<Char> {
  @key.chars.filter(letter => {
    not letter.is_space() and letter != '.' and unicode.category(letter) is not :dash_punctuation
  })
}

pub type Years = Int where it >= 0

pub data Kind { name: Name, max_age_years: Years? }

// Read as one number, CR-100/CR-110 would recall neither model.
pub type Model = Code
  where it.is_unbroken(),
    "can't have a slash or a space: list each model by itself, and write a dash for a real slash or space"

// An empty list would recall nothing, where its writer probably meant everything.
pub type Models = List<Model> where it.size > 0, "can't be empty: leave it out for every model"

pub type Ranges = List<SerialRange>
  where it.size > 0, "can't be empty: leave it out for every serial"

pub type Lots = List<Lot>
  where it.size > 0, "can't be empty: write [\{}] for all of a maker's items"

// Some of the items that a notice recalls. An item has to meet every condition that's given.
pub data Lot { kind: Name?, models: Models?, serials: Ranges?, made: Period = period.always }

// Any one of `kits` resolves the notice.
pub data Notice { id: Text, hazard: Text, lots: Lots, kits: List<Code> = [] }

pub data DateCode { pattern: Pattern, used: Period = period.always }

pub data Maker {
  name: Name,
  since: time.Year,  // The maker made nothing before this year.
  date_codes: List<DateCode> = [],
  notices: List<Notice> = [],
}

pub data Entries { kinds: List<Kind>, makers: List<Maker> }

pub Lot is Json
pub Entries is Json

// Entries that agree with each other.
pub type Book { pub readonly kinds: List<Kind>, pub readonly makers: List<Maker> }
  claim every at in 0..@kinds.size {
    every other in 0..at { @kinds[other].name.key != @kinds[at].name.key }
  }
  claim every at in 0..@makers.size {
    every other in 0..at { @makers[other].name.key != @makers[at].name.key }
  }

pub type BookError =
  | repeated_kind(Name)
  | repeated_maker(Name)
  | respelled_maker(first: Name, second: Name)
  | unlisted_kind(notice: Text, kind: Name)
  | before_maker(notice: Text, maker: Name)

pub BookError is Shown {
  fn text(self) -> Text {
    match self {
      :repeated_kind(name) => "the kind {name} is listed twice"
      :repeated_maker(name) => "the maker {name} is listed twice"
      :respelled_maker(first, second) => "the maker {first} is listed again as {second}"
      :unlisted_kind(notice, kind) => "notice {notice} names the kind {kind}, which isn't listed"
      :before_maker(notice, maker) => "notice {notice} has a date before {maker}'s first year"
    }
  }
}

// Refuses the mistakes that would hide an age limit or a recall.
pub fn Book.new(take entries: Entries) -> Book {
  Entries { kinds, makers } = take entries
  if repeated(kinds.map(kind => kind.name)) is some(name) { fail BookError.repeated_kind(name) }
  if repeated(makers.map(maker => maker.name)) is some(name) { fail BookError.repeated_maker(name) }
  check_spellings(makers)

  book = Book { kinds, makers }
  for maker in book.makers {
    for notice in maker.notices { book.check_notice(maker, notice) }
  }

  book
}

// A misspelled field is an error, since skipping it could drop a limit or a notice.
pub fn Book.from_json(source: [u8]) -> Book { Book.new(json.decode_strict<Entries>(source)) }

fn repeated(names: [Name]) -> Name? {
  claim if result is none {
    every at in 0..names.size {
      every other in 0..at { names[other].key != names[at].key }
    }
  }

  var seen = Set<Text>()
  for name in names {
    if not seen.add(name.key) { return name }
  }

  none
}

// An item would miss the notices that are under the other spelling of its maker's name.
fn check_spellings(makers: [Maker]) {
  var seen = Map<List<Char>, Name>()
  for maker in makers {
    key = maker.name.bare_key()
    if seen.get(key) is some(first) { fail BookError.respelled_maker(first, maker.name) }
    seen[key] = maker.name
  }
}

fn Book.check_notice(self, maker: Maker, notice: Notice) {
  for lot in notice.lots {
    if lot.kind is some(kind) and @kind(kind) is none {
      fail BookError.unlisted_kind(notice.id, kind)
    }

    first_named = if lot.made.first == period.always.first { lot.made.last } else { lot.made.first }
    if first_named.year < maker.since { fail BookError.before_maker(notice.id, maker.name) }
  }
}

pub fn Book.kind(self, name: Name) -> read Kind? {
  @kinds.first_where(kind => kind.name.key == name.key)
}

pub fn Book.maker(self, name: Name) -> read Maker? {
  @makers.first_where(maker => maker.name.key == name.key)
}

// An item is within its limit up to and including its anniversary.
pub fn Kind.is_too_old(self, made: Date, today: Date) -> Bool {
  claim result == promises.is_past_limit(made, self, today)

  limit = @max_age_years else return false
  years = today.year - made.year
  years > limit or (years == limit and (today.month, today.day) > (made.month, made.day))
}

pub fn Maker.days_until(self, today: Date) -> List<Date> {
  claim every day: Date {
    result.has(day) == (@since <= day.year and day.day_number() <= today.day_number())
  }

  Date { year: @since, month: 1, day: 1 }.through(today)
}

pub fn Maker.has_pattern_for(self, day: Date) -> Bool {
  @date_codes.any(code => code.used.has(day))
}

// Whether the maker could have printed this date code on that day. Where the book has no pattern
// for a day, any code could have been printed, or an old item might pass for a new one.
pub fn Maker.could_print(self, label: Reading, day: Date) -> Bool {
  claim result == any printed: List<Symbol> {
    label.allows(printed) and promises.is_code_for(printed, day, self)
  }

  prove label.allows(label.some_filling())
  not @has_pattern_for(day) or @pattern_fits(label, day)
}

// Whether a pattern that was used on that day gives a code that the label could be.
pub fn Maker.pattern_fits(self, label: Reading, day: Date) -> Bool {
  claim result == any printed: List<Symbol> {
    label.allows(printed) and promises.follows_a_pattern(printed, day, self)
  }

  @date_codes.any(code => code.used.has(day) and label.could_be(code.pattern.encode(day)))
}

pub fn Lot.listed_models(self) -> [Code] {
  // No entry that a lot is matched by could be a list of several models.
  claim every model in result { notation.is_unbroken(model.written) }

  if @models is some(models) { models } else { [] }
}

pub fn Lot.listed_serials(self) -> [SerialRange] {
  if @serials is some(ranges) { ranges } else { [] }
}

pub fn Lot.may_have_model(self, label: Reading) -> Bool {
  @models is none or @listed_models().any(model => label.could_spell(model.symbols))
}

pub fn Lot.may_have_serial(self, label: Reading) -> Bool {
  @serials is none or @listed_serials().any(range => range.could_have(label))
}

pub fn Lot.may_have_serial_form(self, label: Reading) -> Bool {
  @serials is none or @listed_serials().any(range => range.could_share_form(label))
}

pub fn Lot.has_model(self, symbols: [Symbol]) -> Bool {
  @models is none or @listed_models().any(model => model.symbols == symbols)
}

pub fn Lot.has_serial(self, symbols: [Symbol]) -> Bool {
  @serials is none or @listed_serials().any(range => range.has(symbols))
}
