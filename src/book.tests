import ./helpers { day_of, name_of }

fn book_with(makers: Str) -> Book {
  Book.from_json(`{"kinds": [{"name": "crib"}], "makers": [` + makers + "]}")
}

fn book_with_lot(lot: Str) -> Book {
  book_with(
    `{"name": "Nidovia", "since": 2010, "notices": [{"id": "N1", "hazard": "", "lots": [`
      + lot
      + "]}]}"
  )
}

test "names are found whatever their case" {
  book = book_with(`{"name": "Bébé Nid", "since": 2010}`)
  expect book.maker(name_of(" BÉBÉ NID")) is not none and book.kind(name_of("Crib")) is not none
  expect book.maker(name_of("Nid")) is none
}

test "a name can't be listed twice" {
  expect book_with(
    `{"name": "Nid", "since": 2010}, {"name": "NID", "since": 2011}`
  ) fails BookError.repeated_maker(_, _)
  expect Book.from_json(
    `{"kinds": [{"name": "crib"}, {"name": "Crib"}], "makers": []}`
  ) fails BookError.repeated_kind(_, _)
}

// Whether a book can have both names, which is the same for makers as for kinds.
fn can_list_both(first: Str, second: Str) -> Bool {
  names = [first, "Elm", second].map(name => name_of(name))
  kinds = names.map(name => Kind { name, max_age_years: none })
  makers = names.map(name => Maker { name, since: 2010 })
  as_kinds = is_a_book(Entries { kinds, makers: [] })
  expect as_kinds == is_a_book(Entries { kinds: [], makers })
  as_kinds
}

fn is_a_book(entries: Entries) -> Bool {
  _ = Book.new(entries) catch _ { return false }
  true
}

table Filler  | text: Str {
  nothing     | ""
  space       | " "
  dash        | "-"
  dot         | "."
  several     | ". - "
  hard_space  | "\u{A0}"
  hard_dash   | "\u{2011}"
  en_dash     | "\u{2013}"
  minus       | "\u{2212}"
  apostrophe  | "'"
  curly       | "\u{2019}"
  modifier    | "\u{2BC}"
  trade_mark  | "™"
  heart       | "\u{2764}\u{FE0F}"
  keycap      | "#\u{FE0F}\u{20E3}"
  not_equal   | "=\u{338}"
  soft_hyphen | "\u{AD}"
  zero_width  | "\u{200B}"
}

// How a letter is typed, and what goes after it.
data Typing { is_capital: Bool, is_accent_after: Bool, filler: Filler }

type Spelling = [Typing; 4]

fn spelled(letters: [Str], spelling: Spelling) -> Text {
  var name = ""
  for at, typing in spelling {
    letter = if typing.is_capital { unicode.upper(letters[at]) } else { "{letters[at]}" }
    name += if typing.is_accent_after { unicode.nfd(letter) } else { letter }
    name += typing.filler.text
  }

  name
}

test "two names are listed only if their letters or digits differ" (a: Spelling, b: Spelling) {
  first = spelled(["b", "é", "й", "2"], a)
  for same in ["é", "e", "ê"] {
    expect not can_list_both(first, spelled(["b", same, "й", "2"], b))
  }

  expect can_list_both(first, spelled(["b", "é", "й", "3"], b))
  expect can_list_both(first, spelled(["b", "ü", "й", "2"], b))
  expect can_list_both(first, spelled(["b", "é", "и", "2"], b))
}

test "any letter or digit tells two names apart, and no space, symbol or unseen character does" {
  for number in 0..0x10_0000 {
    character = Char.of(u32(number)) else continue
    is_invisible = unicode.is_default_ignorable(character) or number < 0x20
    is_apostrophe = character is '\u{2BB}' | '\u{2BC}'
    if is_invisible
        or is_apostrophe
        or character.is_space()
        or unicode.is_punctuation_or_symbol(character) {
      expect not can_list_both("Nido", "Ni{character}do")
    } else if unicode.is_letter(character) or unicode.is_digit(character) {
      expect can_list_both("Nido", "Ni{character}do")
    }
  }
}

test "a Western European letter is the same without its accent, and no other letter is" {
  letters = "abcdefghijklmnopqrstuvwxyzæðþœłиかα".char_list().map(letter => "{letter}")
  for accented in "àáâãäåçèéêëìíîïñòóôõöøùúûüýÿ".chars {
    bare = if accented == 'ø' { "o" } else { "{unicode.nfd("{accented}").first_bytes(1)}" }
    for letter in letters {
      expect can_list_both("{accented}", letter) == (letter != bare)
    }
  }

  for (first, second) in [("が", "か"), ("कि", "का"), ("ก่", "ก"), ("コー", "コ"), ("č", "c")] {
    expect can_list_both(first, second)
  }
}

test "a notice that could never match is refused" {
  expect book_with_lot(`{"kind": "cot"}`) fails BookError.unlisted_kind(_, _)
  expect book_with_lot(
    each(`{"made": "2009 to 2012"}`, `{"made": "until 2009"}`)
  ) fails BookError.before_maker(_, _)
  expect book_with_lot(
    each("", `{"models": []}`, `{"serials": []}`, `{"models": ["*"]}`)
  ) fails json.Error { .. }
  expect book_with_lot(each("\{}", `{"made": "2010"}`, `{"made": "until 2010"}`)).makers.size == 1
}

test "a lot from the future is found in any notice of any maker" {
  future = each(0..8)
  lots = List.filled_by(8, at => if at == future { `{"made": "from 2027-01-09"}` } else { "\{}" })
  notices = List.filled_by(4, at => {
    "\{\"id\": \"N{at}\", \"hazard\": \"\", \"lots\": [{lots[2 * at]}, {lots[2 * at + 1]}]}"
  })

  book = book_with(
    `{"name": "Ash", "since": 2010, "notices": [`
      + notices[..2].join(", ")
      + "]}, "
      + `{"name": "Elm", "since": 2010, "notices": [`
      + notices[2..].join(", ")
      + "]}"
  )
  book.check_dates(day_of("2027-01-09"))
  expect book.check_dates(day_of("2027-01-08")) fails BookError.after_today("N{future / 2}")
}

test "dots or a dash can't stand for the rest of a number or a pattern" {
  expect book_with_lot(
    each(
      `{"models": ["CR-1.."]}`,
      `{"models": ["CR-"]}`,
      `{"serials": [{"from": "0045..", "to": "0049.."}]}`,
    )
  ) fails json.Error { .. }
  expect book_with(
    `{"name": "Nid", "since": 2010, "date_codes": [{"pattern": "..<YY>"}]}`
  ) fails json.Error { .. }
}

test "a lot's model is one number, with dashes or dots but nothing else inside it" {
  pieces = ["", " ", "/", "-", ".", ",", "or"]
  joint = "{pieces[each(0..7)]}{pieces[each(0..7)]}{pieces[each(0..7)]}"
  lot = json.try_decode<Lot>("\{\"models\": [\" A1{joint}A2 \"]}")
  if joint.replace("or", "") is "" | "-" | "." { expect lot is not none }
  if " /,".bytes.any(byte => joint.has(byte)) { expect lot is none }
}

fn book_with_list(models: Str, lot: Str = "\{}") -> Book {
  book_with(
    `{"name": "Nid", "since": 2010, "models_complete": true, "models": [`
      + models
      + `], "notices": [{"id": "N1", "hazard": "", "lots": [`
      + lot
      + "]}]}"
  )
}

test "a listed model is named as in a lot, and its samples are read in full" {
  expect book_with_list(
    each(`{"name": "A 1"}`, `{"name": "A*"}`, `{"name": "A", "serials_like": ["12?"]}`, "\{}")
  ) fails json.Error { .. }
  expect book_with_list(
    `{"name": "a.1"}, {"name": "B"}, {"name": "A-1"}`
  ) fails BookError.repeated_model(_, _)
  expect book_with_list(`{"name": "A", "made": "until 2009"}`) fails BookError.model_before_maker(
    _, _,
  )
  expect book_with_list(`{"name": "A", "made": "until 2010", "serials_like": []}`).makers.size == 1
}

test "a repeated model is reported before any maker's other mistakes" {
  expect book_with(
    `{"name": "Ash", "since": 2010, "models": []}, `
      + `{"name": "Elm", "since": 2010, "models": [{"name": "A"}, {"name": "a"}]}`
  ) fails BookError.repeated_model(_, _)
}

fn error_for(models: Str, lot: Str) -> Text {
  _ = book_with_list(models, lot) catch e { return "{e}" }
  panic("it's a book")
}

test "a slash gets the same words in a list of models as in a lot" {
  in_list = error_for(`{"name": "A/1"}`, "\{}").cut_text(`": `).1
  in_lot = error_for(`{"name": "A"}`, `{"models": ["A/1"]}`).cut_text(`": `).1
  expect in_list == in_lot and in_lot is some(words) and words.starts_with("can't have a slash")
}

test "one day that a lot shares with a model is enough" {
  model = `{"name": "A-1", "made": "until 2020-06-30"}`
  named = each(`"models": ["a1"], `, `"kind": "Crib", `)
  expect book_with_list(model, "\{{named}\"made\": \"from 2020-06-30\"}").makers.size == 1
  expect book_with_list(model, "\{{named}\"made\": \"from 2020-07\"}") fails BookError(_)
}

test "a misspelled field is refused" {
  expect book_with(`{"name": "Nid", "since": 2010, "notice": []}`) fails json.Error { .. }
}
