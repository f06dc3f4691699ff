import ./helpers { code_of, reading_of }

fn could_spell(label: Str, text: Str) -> Bool {
  reading_of(label).could_spell(code_of(text).symbols)
}

test "a label that was read in full is only itself" {
  expect could_spell("cr-100", "CR 100")
  expect not could_spell("CR100", each("CR10", "CR1000", "CR101", "0CR100"))
}

test "a ? is one character" {
  expect could_spell("CR1?0", each("CR100", "CR1Z0"))
  expect not could_spell("CR1?0", each("CR1000", "CR101"))
  expect not could_spell(each("?100", "100?"), "100")
}

test "a ? inside a label may hide a dash" { expect could_spell("CR?100", "CR-100") }

test "brackets give the choices for one character" {
  expect could_spell("[38]0[a-c7]", each("30A", "80C", "807"))
  expect not could_spell("[38]0[a-c7]", each("50A", "30D", "380A"))
}

test "a * is a piece of any length" {
  expect could_spell("*12*", each("12", "0012", "1200", "11122"))
  expect not could_spell("*12*", each("21", "102"))
  expect could_spell("1*1", "11") and not could_spell("1*1", "1")
}

test "other ways of writing a missing piece are refused, and not skipped" {
  expect Reading.read(each("12..56", "12--56", "12. .56", "12_456", "1234-", "-3456")) is none
  expect Reading.read("CR - 100") is not none
}

test "a run of numbers isn't taken for one character" {
  expect Reading.read("0046[10-19]") is none
  expect could_spell("[1-37-9][0-3a][01238]", "7A8")
}

test "a run of numbers is refused, or allows every one of them" {
  width = each(1, 2, 3)
  for high in 0..=120 {
    for low in 0..=high {
      label = Reading.read("[{low.zero_pad(width)}-{high.zero_pad(width)}]") else continue
      for number in low..=high {
        expect label.could_spell(code_of(number.zero_pad(width)).symbols)
      }
    }
  }
}

test "a malformed reading is refused" {
  expect Reading.read(each("", " ", "#123", "É", "1[", "1[]", "[9-0]", "[3?]", "[3-]", "3]"))
    is none
}

test "only a label with nothing worn is whole" {
  expect reading_of("K-[1]2").whole() == code_of("K12").symbols
  expect reading_of(each("K?2", "K1?", "K[12]", "K12*")).whole() is none
}

test "a label's fillings include those in which a ? is a dash" {
  expect reading_of("[AB]-[12]").fillings().map(found => code.spell(found))
    == ["A1", "A2", "B1", "B2"]
  worn = reading_of("A?1").fillings()
  expect worn.size == 37 and worn.has(code_of(each("A1", "A01", "AZ1")).symbols)
}

fn filled_from(label: Str, start: Str) -> Text? {
  code.spell(try reading_of(label).filling_from(code_of(start).symbols))
}

test "a label is filled in from a beginning, if it could have that one" {
  expect filled_from("CR-[12]00", each("C", "CR1", "CR100")) == "CR100"
  expect filled_from("CR-[12]00", each("R", "CR3", "CR1000")) is none
  expect filled_from("CR?100", "CR10") is not none and filled_from("CR?100", "CR20") is none
  expect filled_from("C*9", "CR100") == "CR10009" and filled_from("C*9", "D") is none
}

test "any text is read or refused" (text: Text) {
  if Reading.read(text) is some(label) { expect label.columns.size == label.marks.size > 0 }
}

table Piece | text: Str {
  digit     | "0"
  letter    | "z"
  choices   | "[3a-c8]"
  worn      | "?"
  gap       | "*"
}

test "any pieces make a label, with at most one dash, dot or slash between them" {
  (first, second) = (each(Piece.all).text, each(Piece.all).text)
  expect reading_of(first + each("", " ", "-", ".", " / ") + second).marks.size == 2
}

test "any other dash, dot or slash is refused" {
  (piece, stray) = (each(Piece.all).text, each("-", ".", "/"))
  for text in [stray + piece, piece + stray, "{piece}-{stray}1", "1{stray} .{piece}"] {
    expect Reading.read(text) is none
  }
}
