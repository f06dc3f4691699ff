// What a lot names: one model, or a family of all those that begin alike, as in CR-1*.
import ./code { Code, Symbol, has_stray_punctuation, is_separator, is_unbroken, symbol_of }
import ./notation
import ./promises { Truth }
import ./reading { Reading }

pub type LotModel = single(Code) | family(Family)

pub type Family { pub readonly written: Text, pub readonly start: List<Symbol> }
  claim @start == notation.symbols_in(@written) and @start.size > 0
  claim notation.is_well_punctuated(@written) and notation.ends_in_its_only_star(@written)

// How the book has to write a listed model, and an entry in a lot. Read as one number,
// CR-100/CR-110 would recall neither model. A `where` can't take its message from a constant or be
// shared by two types, so a test in book.tests keeps these two alike.
pub type ModelName = Code
  where is_unbroken(it.written),
    "can't have a slash or a space: list each model by itself, and write a dash for a real slash or space"

pub type ModelOrFamily = LotModel
  where is_unbroken(it.written()),
    "can't have a slash or a space: list each model by itself, and write a dash for a real slash or space"

pub LotModel is Shown {
  fn text(self) -> Text { @written() }
}

pub LotModel is FromText {
  misfit = "must be written in full, in the letters A to Z and digits, with no stray punctuation, "
    + "or end in one * for a family"

  fn read(text: Str) -> LotModel? {
    claim if result is some(model) { model.written() == text }
    claim if result is some(model) { (model is :family(_)) == text.has('*') }

    if text.has('*') { :family(try read_family(text)) } else { :single(try Code.read(text)) }
  }
}

fn read_family(text: Str) -> Family? {
  claim if result is some(family) { family.written == text }

  star = try text.find('*')
  if has_stray_punctuation(text) { return none }

  var start = List<Symbol>()
  for at, byte in text.bytes {
    invariant start == notation.symbols_in(text.bytes[..at])
    invariant every done in 0..at {
      if done < star {
        notation.is_character(text[done]) or notation.is_skipped(text[done])
      }
    }

    invariant every done in star + 1..at { text[done] == ' ' }

    if at > star and byte != ' ' { return none }
    if at < star and not is_separator(byte) { start.push(try symbol_of(byte)) }
  }

  if start.is_empty() { none } else { Family { written: text, start } }
}

pub fn LotModel.written(self) -> Str {
  match self {
    :single(number) => number.written
    :family(family) => family.written
  }
}

// The model's number, or how its family's numbers begin.
pub fn LotModel.symbols(self) -> [Symbol] {
  match self {
    :single(number) => number.symbols
    :family(family) => family.start
  }
}

pub fn LotModel.has(self, number: [Symbol]) -> Bool {
  claim result == promises.is_named(number, self)

  if self is :family(_) { number.starts_with(@symbols()) } else { number == @symbols() }
}

pub fn LotModel.could_have(self, label: Reading) -> Bool {
  claim result
    == any number: List<Symbol> { label.allows(number) and promises.is_named(number, self) }
  claim every truth: Truth {
    if label.allows(truth.model) and promises.is_named(truth.model, self) { result }
  }

  match self {
    :single(number) => label.could_spell(number.symbols)
    :family(family) => label.filling_from(family.start) is not none
  }
}
