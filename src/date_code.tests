import ./helpers { day_of }

// Spells a day's code, with ? where any character may be.
fn encoded(pattern: Str, day: Str) -> Text {
  slots = (Pattern.read(pattern) else panic("not a pattern")).encode(day_of(day))
  slots.map(slot => if slot == any_symbol { "?" } else { code.spell([slot.low]) }).join("")
}

test "numbers are padded with zeros, and a short year keeps its last digits" {
  expect encoded("<YYYY>-<MM>-<DD>", "2009-03-05") == "20090305"
  expect encoded("<MM>/<YY>", "2009-03-05") == "0309"
  expect encoded("<Y><DDD>", "2024-03-01") == "4061"
  expect encoded("<Y><DDD>", "2020-12-31") == "0366"
}

test "a week goes with the year that its Thursday is in" {
  expect encoded("<YY><WW>", "2021-01-03") == "2053"
  expect encoded("<YY><WW>", "2021-01-04") == "2101"
  expect encoded("<YY><WW>", "2024-12-30") == "2501"
}

test "a code may have fixed and free characters" {
  expect encoded("p?-<YY>", "2021-06-01") == "P?21"
}

test "months may be letters" {
  expect encoded("<M:ABCDEFGHJKLM><YY>", "2021-01-31") == "A21"
  expect encoded("<M:ABCDEFGHJKLM><YY>", "2021-09-01") == "J21"
  expect encoded("<M:ABCDEFGHJKLM><YY>", "2021-12-01") == "M21"
}

test "year letters repeat, before their first year too" {
  expect encoded("<Y2010:ABC>", each("2007-06-01", "2010-06-01", "2013-06-01")) == "A"
  expect encoded("<Y2010:ABC>", each("2009-06-01", "2012-06-01")) == "C"
}

// The claims find a week by its Thursday. This counts Mondays, from the week that has January 4.
test "every field agrees with counting the days of two centuries" {
  fields = "<YYYY><YY><Y><MM><DD><DDD><M:ABCDEFGHJKLM><Y2010:PQRST>"
  var week_year = 1898, week = 52, day_of_year = 1
  for count, day in day_of("1899-01-02").through(day_of("2101-12-31")) {
    day_of_year = if (day.month, day.day) == (1, 1) { 1 } else { day_of_year + 1 }
    if count % 7 == 0 {
      week = if (day.month, day.day) is (12, 29..=31) | (1, 1..=4) { 1 } else { week + 1 }
      if week == 1 { week_year += 1 }
    }

    text = "{day}"
    digits = [text[..4], text[2..4], text[3..4], text[5..7], text[8..]].join("")
    letters = "{Char("ABCDEFGHJKLM"[day.month - 1])}{Char("PQRST"[day.year % 5])}"
    expect encoded(fields, text) == digits + day_of_year.zero_pad(3) + letters
    expect encoded("<WW><YYYY><Y2010:PQRST>", text)
      == "{week.zero_pad(2)}{week_year}{Char("PQRST"[week_year % 5])}"
  }
}

// Only the days around New Year can be in a week of another year.
test "whatever fields a pattern has, its year goes with its month, day of the year or week" {
  (month, day_of_year) = (each("", "<MM>", "<M:ABCDEFGHJKLM>"), each("", "<DDD>"))
  week = each("", "<WW>")
  fields = month + each("", "<DD>") + day_of_year + week
  pattern = each("<YYYY><Y2000:XY>{fields}", "{fields}<YYYY><Y2000:XY>")
  for year in 2000..2028 {
    for day in day_of("{year}-12-25").through(day_of("{year + 1}-01-07")) {
      meant = if month + day_of_year == "" and week != "" { day.iso_week().0 } else { day.year }
      expect encoded(pattern, "{day}").contains("{meant}{Char("XY"[meant % 2])}")
    }
  }
}

test "a malformed pattern, or one without a year, is refused" {
  expect Pattern.read(each("", "YYWW", "<WW>", "<YYY>", "<YY", "<YY>*", "<YY><M:ABC>")) is none
  expect Pattern.read(each("<Y10:ABC>", "<Y2010:>", "<YY>é")) is none
}

test "a run of year letters isn't taken for just its ends" {
  expect Pattern.read(each("<Y2010:A-E>", "<Y2010:A to E>", "<Y2010:A-HJ-N>")) is none
}

test "any text is read or refused" (text: Text, day: Date) {
  if Pattern.read("<YY>{text}") is some(pattern) { expect pattern.encode(day).size >= 2 }
}
