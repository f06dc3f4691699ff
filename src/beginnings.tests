import ./helpers { code_of, reading_of }

fn stand_ins_of(label: Str, names: [Str]) -> Text {
  found = stand_ins(reading_of(label), names.map(name => code_of(name).symbols))
  found.map(number => code.spell(number)).join(" ")
}

test "there's a stand-in for each place where a reading can end or leave the names" {
  expect stand_ins_of("A[0-3][0-3]", []) == "A00"
  expect stand_ins_of("A[0-3][0-3]", ["A0", "A10", "B"]) == "A20 A00 A11 A10"
  expect stand_ins_of("A*", ["A1"]) == "A A00 A1 A100"
}

test "a label that's all of the names has no other stand-in" {
  expect stand_ins_of("A[01]", ["A0", "A1"]) == "A0 A1"
}

table Piece | text: Str {
  zero      | "0"
  one       | "1"
  either    | "[10]"
  worn      | "?"
}

fn traits(number: [Symbol], names: [List<Symbol>]) -> List<(Bool, Bool)> {
  names.map(name => (number.starts_with(name), number == name))
}

test "the stand-ins are like all the readings, and no others" (pieces: [Piece; 3], drawn: [u8; 3]) {
  label = reading_of(pieces.map(piece => piece.text).join(""))
  names = drawn.map(number => code_of((Int(number) % 14 + 2).to_radix(2, 1)[1..]).symbols)
  expect Set.of(stand_ins(label, names).map(number => traits(number, names)))
    == Set.of(label.fillings().map(number => traits(number, names)))
}
