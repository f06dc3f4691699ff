import ./helpers { code_of, reading_of }

fn range_of(from: Str, to: Str) -> SerialRange {
  SerialRange { from: code_of(from), to: code_of(to) }
}

fn span_text(range: SerialRange, label: Str) -> Text {
  span = range.span_of(reading_of(label)) else return "none"
  "{code.spell(span.lowest)} to {code.spell(span.highest)}"
}

test "a range includes both ends, and nothing past them" {
  range = range_of("000100", "000199")
  expect range.could_have(reading_of(each("000100", "000150", "000199")))
  expect not range.could_have(reading_of(each("000099", "000200")))
}

test "a range keeps its leading zeros" {
  range = range_of("000100", "000199")
  expect not range.could_have(reading_of(each("150", "00150", "0000150", "?00150?")))
  expect range.could_have(reading_of("*150"))
}

test "a worn serial narrows a range" {
  range = range_of("A-0150", "A-0420")
  expect span_text(range, "A0[0-9]77") == "A0177 to A0377"
  expect span_text(range, "*20") == "A0220 to A0420"
  expect span_text(range, "*") == "A0150 to A0420"
  expect span_text(range, "A04[3-9]?") == "none"
}

test "a form fixes digits and letters only where both ends agree" {
  range = range_of("A-95", "B-C0")
  expect range.could_share_form(reading_of(each("Z00", "AZ9", "?0?", "*", "C0?0", "[0A]00")))
  expect not range.could_share_form(reading_of(each("900", "A0A", "A0", "A000", "?0", "*A", "0*")))
}

test "serials may be longer than any machine number" {
  range = range_of("0{"9".repeat(39)}", "1{"0".repeat(39)}")
  expect range.could_have(reading_of("1*0")) and not range.could_have(reading_of("1*1"))
}

test "a range that's backward or uneven is refused" {
  expect json.try_decode<SerialRange>(`{"from": "0200", "to": "0100"}`) is none
  expect json.try_decode<SerialRange>(`{"from": "900", "to": "1100"}`) is none
  expect json.try_decode<SerialRange>(`{"from": "0100", "to": "0100"}`) is not none
}

table Digit | text: Str {
  zero      | "0"
  one       | "1"
  nine      | "9"
  a         | "A"
  z         | "Z"
}

table Piece | text: Str {
  zero      | "0"
  nine      | "9"
  z         | "Z"
  some_of   | "[1A]"
  worn      | "?"
  gap       | "*"
}

// Matches a label to a serial by trying every way, straight from the label's text.
fn model_fits(pieces: [Piece], at: Size, serial: Str) -> Bool {
  if at == pieces.size { return serial.is_empty() }

  piece = pieces[at]
  may_be_nothing = piece is :gap or (piece is :worn and 0 < at < pieces.size - 1)
  if may_be_nothing and model_fits(pieces, at + 1, serial) { return true }
  if serial.is_empty() { return false }
  if piece is :gap { return model_fits(pieces, at, serial[1..]) }
  (piece is :worn or piece.text.has(serial[0])) and model_fits(pieces, at + 1, serial[1..])
}

test "agrees with trying every serial" (a: [Digit; 3], b: [Digit; 3], drawn: List<Piece>) {
  if drawn.is_empty() { return }
  pieces = drawn.first_items(5)
  ends = [a.map(digit => digit.text).join(""), b.map(digit => digit.text).join("")].sorted()
  low = Int(ends[0].parse_digits(36) else panic("it's in base 36"))
  high = Int(ends[1].parse_digits(36) else panic("it's in base 36"))

  var fitting = List<Text>()
  for number in low..=high {
    serial = number.to_radix(36, 3).upper_ascii()
    if model_fits(pieces, 0, serial) { fitting.push(serial) }
  }

  range = range_of(ends[0], ends[1])
  label = pieces.map(piece => piece.text).join("")
  expect range.could_have(reading_of(label)) == not fitting.is_empty()
  expect span_text(range, label)
    == if fitting.is_empty() { "none" } else { "{fitting[0]} to {fitting[fitting.size - 1]}" }
}
