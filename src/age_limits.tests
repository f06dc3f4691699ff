import ./helpers { day_of, name_of }

fn is_too_old(limit: Years?, made: Str, today: Str) -> Bool {
  Kind { name: name_of("crib"), max_age_years: limit }.is_too_old(day_of(made), day_of(today))
}

test "an item is too old from the day after its anniversary" {
  expect not is_too_old(10, "2017-01-08", "2027-01-08")
  expect is_too_old(10, "2017-01-07", "2027-01-08")
  expect not is_too_old(1, "2024-02-29", "2025-02-28")
  expect is_too_old(1, "2024-02-29", "2025-03-01")
  expect not is_too_old(each(none, Int.max_value()), "0000-01-01", "9999-12-31")
}
