import ./helpers { day_of }

// Spells a day's code, with ? where any character may be.
fn encoded(pattern: Str, day: Str) -> Text {
  slots = (Pattern.read(pattern) else panic("not a pattern")).encode(day_of(day))
  slots.map(slot => if slot == any_symbol { "?" } else { code.spell([slot.low]) }).join("")
}

test "numbers are padded with zeros, and a short year keeps its last digits" {
  expect encoded("<YYYY>-<MM>-<DD>", "2009-03-05") == "20090305"
  expect encoded("<MM>/<YY>", "2009-03-05") == "0309"
  expect encoded("<Y><DDD>", "2024-03-01") == "4061"
  expect encoded("<Y><DDD>", "2020-12-31") == "0366"
}

test "a week goes with the year that its Thursday is in" {
  expect encoded("<YY><WW>", "2021-01-03") == "2053"
  expect encoded("<YY><WW>", "2021-01-04") == "2101"
  expect encoded("<YY><WW>", "2024-12-30") == "2501"
}

test "a code may have fixed and free characters" {
  expect encoded("p?-<YY>", "2021-06-01") == "P?21"
}

test "months may be letters" {
  expect encoded("<M:ABCDEFGHJKLM><YY>", "2021-01-31") == "A21"
  expect encoded("<M:ABCDEFGHJKLM><YY>", "2021-09-01") == "J21"
  expect encoded("<M:ABCDEFGHJKLM><YY>", "2021-12-01") == "M21"
}

test "year letters repeat, before their first year too" {
  expect encoded("<Y2010:ABC>", each("2007-06-01", "2010-06-01", "2013-06-01")) == "A"
  expect encoded("<Y2010:ABC>", each("2009-06-01", "2012-06-01")) == "C"
}

test "a malformed pattern, or one without a year, is refused" {
  expect Pattern.read(each("", "YYWW", "<WW>", "<YYY>", "<YY", "<YY>*", "<YY><M:ABC>")) is none
  expect Pattern.read(each("<Y10:ABC>", "<Y2010:>", "<YY>é")) is none
}

test "any text is read or refused" (text: Text, day: Date) {
  if Pattern.read("<YY>{text}") is some(pattern) { expect pattern.encode(day).size >= 2 }
}
