// Lemmas for the claims in date_code.stet.
part of date_code

spec fn are_written_as(fields: [Field], texts: [List<u8>]) -> Bool {
  fields.size == texts.size and every at, field in fields { field.is_written_as(texts[at]) }
}

spec fn Field.is_written_as(self, text: [u8]) -> Bool {
  if text.size >= 2 {
    return text[0] == '<' and text[text.size - 1] == '>' and @is_named(text[1..text.size - 1])
  }

  self is :fixed(slot)
    and text.size == 1
    and if text[0] == '?' { slot == any_symbol } else { slot.low == slot.high == digit_of(text[0]) }
}

spec fn Field.is_named(self, name: [u8]) -> Bool {
  match self {
    :digits(:year, width) => (name == "Y" or name == "YY" or name == "YYYY") and width == name.size
    :digits(:month, width) => name == "MM" and width == 2
    :digits(:day, width) => name == "DD" and width == 2
    :digits(:week, width) => name == "WW" and width == 2
    :digits(:day_of_year, width) => name == "DDD" and width == 3
    :lettered(:month, first, letters) =>
      name.starts_with("M:") and first == 1 and are_spelled(letters, name[2..])
    :lettered(:year, first, letters) => name.size >= 6
      and name[0] == 'Y'
      and first == notation.year_at(name, 1)
      and are_spelled(letters, name[6..])
    else => false
  }
}

spec fn are_spelled(letters: [Symbol], text: [u8]) -> Bool {
  letters.size == text.size and every at, letter in letters { letter == digit_of(text[at]) }
}

spec fn Unit.value(self, year: Int, day: Date) -> Int {
  match self {
    :year => year
    :month => day.month
    :day => day.day
    :week => notation.week_of(day).1
    :day_of_year => notation.place_in_year(day)
  }
}

spec fn Field.slots(self, year: Int, day: Date) -> List<Slot> {
  match self {
    :fixed(slot) => [slot]
    :digits(unit, width) =>
      notation.last_digits(unit.value(year, day), width).map(digit => only(digit))
    :lettered(unit, first, letters) => [
      only(letters[(unit.value(year, day) - first).floor_mod(letters.size)]),
    ]
  }
}

proof fn field_means_its_text(field: Field, text: [u8], year: Int, day: Date) {
  require field.is_written_as(text)
  claim field.slots(year, day) == notation.field_on(text, year, day)
}
