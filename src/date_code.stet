// How a maker turns a day into a date code, as in `P?<YY><WW>`. Codes are never decoded. Each day
// is encoded and compared with the label, so worn and ambiguous codes need no special handling.
part proofs/date_code

import time { Date }
import ./code { Symbol, has_stray_punctuation, is_separator, symbol_of }
import ./notation
import ./shape { Shape, Slot, any_symbol, only }

type Unit = year | month | day | week | day_of_year

type Width = Int where 1 <= it <= 4

type Letters = List<Symbol> where it.size > 0

type Field =
  | fixed(Slot)
  // The last `width` digits of the number.
  | digits(unit: Unit, width: Width)
  // `first` is the number that the first letter stands for. The letters repeat in both directions.
  | lettered(unit: Unit, first: time.Year, letters: Letters)

pub type Pattern { pub readonly written: Text, fields: List<Field> }
  claim are_written_as(@fields, notation.fields_in(@written))
  claim notation.is_well_punctuated(@written)

pub Pattern is Shown {
  fn text(self) -> Text { @written }
}

pub Pattern is FromText {
  misfit = "must be a date code pattern with a year in it, such as <YY><WW> or <Y2010:ABCDE>"

  fn read(text: Str) -> Pattern? {
    claim if result is some(pattern) { pattern.written == text }

    if has_stray_punctuation(text) { return none }

    var fields = List<Field>(), rest = text.bytes
    while rest.first() is some(byte) {
      spec texts = notation.fields_in(text)

      invariant fields.size <= texts.size and texts[fields.size..] == notation.fields_in(rest)
      invariant are_written_as(fields, texts[..fields.size])

      rest = rest[1..]
      if byte == '<' {
        (name, after) = rest.cut('>')
        fields.push(try parse_field(try name.utf8()))
        rest = try after
      } else if byte == '?' {
        fields.push(:fixed(any_symbol))
      } else if not is_separator(byte) {
        fields.push(:fixed(only(try symbol_of(byte))))
      }
    }

    // This catches YYWW without its brackets, which would be four fixed letters.
    if not uses_unit(fields, :year) { return none }
    Pattern { written: text, fields }
  }
}

fn parse_field(name: Str) -> Field? {
  claim if result is some(field) { field.is_named(name) }

  match name {
    "Y" | "YY" | "YYYY" => :digits(:year, name.size)
    "MM" => :digits(:month, 2)
    "DD" => :digits(:day, 2)
    "WW" => :digits(:week, 2)
    "DDD" => :digits(:day_of_year, 3)
    else => parse_letters(name)
  }
}

// Reads M:ABCDEFGHJKLM, with a letter for each month, or Y2010:ABCDE, in which A is 2010.
fn parse_letters(name: Str) -> Field? {
  claim if result is some(field) { field.is_named(name) }

  (unit, listed) = name.cut(':')
  letters = try spelled_out(try listed)
  if unit == "M" and letters.size == 12 { return :lettered(:month, 1, letters) }

  first_day = try Date.parse("{try unit.strip_prefix("Y")}-01-01")
  :lettered(:year, first_day.year, letters)
}

// Nothing is skipped here, or A-E would be the two letters A and E.
fn spelled_out(text: Str) -> Letters? {
  claim if result is some(found) { are_spelled(found, text) }

  var letters = List<Symbol>()
  for byte in text.bytes { letters.push(try symbol_of(byte)) }
  Letters.of(letters)
}

fn uses_unit(fields: [Field], wanted: Unit) -> Bool {
  fields.any(field => field is :digits(unit, _) | :lettered(unit, _, _) and unit == wanted)
}

// The days around New Year may be in a week of the other year, but not in a month of it.
fn Pattern.uses_week_year(self) -> Bool {
  uses_unit(@fields, :week)
    and not uses_unit(@fields, :month)
    and not uses_unit(@fields, :day_of_year)
}

fn Pattern.number(self, unit: Unit, day: Date) -> Int {
  claim result == unit.value(notation.year_for(@written, day), day)

  match unit {
    :year => if @uses_week_year() { day.iso_week().0 } else { day.year }
    :month => day.month
    :day => day.day
    :week => day.iso_week().1
    :day_of_year => day.day_of_year()
  }
}

// Returns the codes that could be printed on that day.
pub fn Pattern.encode(self, day: Date) -> Shape {
  claim result == notation.code_on(@written, day)
  claim never panics

  spec year = notation.year_for(@written, day)
  spec texts = notation.fields_in(@written)
  var slots = List<Slot>()
  for done, field in @fields {
    invariant slots == texts[..done].flat_map(text => notation.field_on(text, year, day))

    match field {
      :fixed(slot) => slots.push(slot)
      :digits(unit, width) => add_digits(edit slots, @number(unit, day), width)
      :lettered(unit, first, letters) =>
        slots.push(only(letters[(@number(unit, day) - first).floor_mod(letters.size)]))
    }

    proof field_means_its_text(field, texts[done], year, day)
  }

  slots
}

fn add_digits(edit slots: List<Slot>, number: Int, width: Width) {
  claim slots == old slots + notation.last_digits(number, width).map(digit => only(digit))

  for place in reverse 0..width { slots.push(only((number / 10.pow(place)).floor_mod(10))) }
}
