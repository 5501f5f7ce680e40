import ./year { day }

pub fn gulf_wind(first_day: Str = "2026-06-01") -> Details {
  Details { insurer: "Gulf Mutual", name: "Wind", first_day: day(first_day) }
}

test "a program's year ends the day before its anniversary" {
  (first, last) =
    each(("2026-01-01", "2026-12-31"), ("2027-03-01", "2028-02-29"), ("2028-02-29", "2029-02-28"))
  expect gulf_wind(first).last_day() == day(last)
}

test "a program covers its first and last days, and no others around them" {
  expect gulf_wind().covers(day(each("2026-06-01", "2027-05-31")))
  expect not gulf_wind().covers(day(each("2026-05-31", "2027-06-01")))
}
