import ./book { Book }
import ./helpers { day_of, reading_of }
import ./period

// Lists when a maker that started in 2005 could have printed a code.
fn dates_for(date_codes: Str, label: Str) -> Text {
  maker = Book.from_json(
    `{"kinds": [], "makers": [{"name": "Nid", "since": 2005, "date_codes": [` + date_codes + "]}]}"
  ).makers[0]
  code = reading_of(label)
  days = days_until(maker, day_of("2027-01-08")).filter(day => could_print(maker, code, day))
  period.runs(days).map(run => "{run}").join(", ")
}

test "a worn date code leaves several dates, and none in the future" {
  expect dates_for(`{"pattern": "<YY><WW>"}`, "2110") == "2021-03-08 to 2021-03-14"
  expect dates_for(`{"pattern": "<MM><YY>"}`, "03?7") == "2007-03, 2017-03"
  expect dates_for(`{"pattern": "<MM><YY>"}`, "*27") == "2027-01-01 to 2027-01-08"
  expect dates_for(`{"pattern": "<MM><YY>"}`, "1321") == ""
}

test "a year of one digit could be in any decade" {
  expect dates_for(`{"pattern": "<Y><MM>"}`, "506") == "2005-06, 2015-06, 2025-06"
}

test "a pattern counts only while it was used" {
  both =
    `{"pattern": "<MM><YY>", "used": "until 2011"}, {"pattern": "<YY><MM>", "used": "from 2012"}`
  expect dates_for(both, "1210") == "2010-12, 2012-10"
  expect dates_for(both, "0812") == ""
}

test "no code rules out the years that have no pattern" {
  expect dates_for(`{"pattern": "<YY><MM>", "used": "from 2020"}`, "2106")
    == "2005 to 2019, 2021-06"
  expect dates_for("", "2106") == "2005-01-01 to 2027-01-08"
}
