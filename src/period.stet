// Stretches of days, written as 2021, 2021-03, 2021-03-15, "2019 to 2021-03", "from 2019" or
// "until 2021".
import time { Date }
import ./notation

// Includes both ends.
pub data Period { first: Date, last: Date } where first.day_number() <= last.day_number()

const earliest = Date { year: 0, month: 1, day: 1 }
const latest = Date { year: 9999, month: 12, day: 31 }

pub const always = Period { first: earliest, last: latest }

pub fn Period.has(self, day: Date) -> Bool {
  @first.day_number() <= day.day_number() <= @last.day_number()
}

pub fn Period.has_any(self, days: [Date]) -> Bool {
  claim result == any day in days { @has(day) }

  // If the days are in order, a binary search finds one without reading decades of them.
  at = days.partition_point(day => day.day_number() < @first.day_number())
  (days.get(at) is some(found) and @has(found)) or days.any(day => @has(day))
}

// Returns the days that both periods have, unless there are none.
pub fn Period.shared_with(self, other: Period) -> Period? {
  claim every day: Date {
    (result is some(shared) and shared.has(day)) == (@has(day) and other.has(day))
  }

  between(max(@first, other.first), min(@last, other.last))
}

pub Period is FromText {
  misfit = "must be a period, such as 2021, 2021-03, 2019 to 2021-03-15, from 2019 or until 2021"

  fn read(text: Str) -> Period? {
    // A period has just the days that its text does.
    claim if result is some(period) {
      every day: Date { period.has(day) == notation.period_has(text, day) }
    }

    match text.words().list() {
      [unit] => read_unit(unit)
      ["from", unit] => between((try read_unit(unit)).first, latest)
      ["until", unit] => between(earliest, (try read_unit(unit)).last)
      [start, "to", end] => between((try read_unit(start)).first, (try read_unit(end)).last)
      else => none
    }
  }
}

fn between(first: Date, last: Date) -> Period? {
  if first.day_number() <= last.day_number() { Period { first, last } } else { none }
}

// Reads one year, month or day.
fn read_unit(text: Str) -> Period? {
  claim every day: Date {
    if result is some(unit) {
      (day.day_number() < unit.first.day_number()) == (notation.compare(day, text) < 0)
        and (day.day_number() > unit.last.day_number()) == (notation.compare(day, text) > 0)
    }
  }

  if Date.parse(text) is some(day) { return between(day, day) }
  if time.YearMonth.parse(text) is some(month) {
    return between(month.first_day(), month.last_day())
  }

  between(try Date.parse("{text}-01-01"), try Date.parse("{text}-12-31"))
}

pub Period is Shown {
  // Uses the largest unit that both ends fall on.
  fn text(self) -> Text {
    is_months = @first.day == 1 and @last == @last.year_month().last_day()
    is_years = is_months and @first.month == 1 and @last.month == 12
    size = if is_years {
      "YYYY".size
    } else if is_months {
      "YYYY-MM".size
    } else {
      "YYYY-MM-DD".size
    }

    start = "{@first}"
    end = "{@last}"
    if start[..size] == end[..size] { start[..size] } else { "{start[..size]} to {end[..size]}" }
  }
}

// Joins days that follow each other. They have to be in order.
pub fn runs(days: [Date]) -> List<Period> {
  var periods = List<Period>()
  for day in days {
    if edit periods.last() is some(run) and time.days_between(run.last, day) == 1 {
      run.last = day
    } else {
      periods.push(Period { first: day, last: day })
    }
  }

  periods
}
