import ./helpers { day_of, period_of }

test "a period includes the whole of both ends" {
  period = period_of("2019-11 to 2020-02")
  expect period.has(day_of(each("2019-11-01", "2020-02-29")))
  expect not period.has(day_of(each("2019-10-31", "2020-03-01")))
}

test "a period may be open at either end" {
  expect period_of("from 2019") == Period { first: day_of("2019-01-01"), last: latest }
  expect period_of("until 2019") == Period { first: earliest, last: day_of("2019-12-31") }
}

test "a period prints in the largest unit that fits" {
  text = each("2021", "2019 to 2021", "2021-03", "2019-01 to 2021-03", "2021-03-15")
  expect "{period_of(text)}" == text
}

test "a malformed or backward period is refused" {
  expect Period.read(each("", "21", "2021-13", "2021-02-29", "2022 to 2021", "to 2021")) is none
}

test "a period reads back" (a: Date, b: Date) {
  period = between(a, b) else between(b, a) else panic("one of them comes first")
  expect Period.read("{period}") == period
}

test "days in a row become one period" {
  days = ["2020-12-31", "2021-01-01", "2021-01-03"].map(text => day_of(text))
  expect runs(days) == [period_of("2020-12-31 to 2021-01-01"), period_of("2021-01-03")]
}

test "two periods share the days that both have" {
  early = period_of("2019 to 2021-03-15")
  expect early.shared_with(period_of("from 2021-03-15")) == period_of("2021-03-15")
  expect early.shared_with(period_of("from 2021-03-16")) is none
  expect always.shared_with(early) == early
}

test "a period finds its day among others, in any order" {
  days = ["2020-12-31", "2021-06-01", "2022-01-01"].map(text => day_of(text))
  expect period_of("2021").has_any([days[each(0..3)], days[each(0..3)], days[1]])
  expect not period_of("2021").has_any([days[0], days[2]])
}
