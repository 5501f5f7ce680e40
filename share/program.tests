import ./year { day }

pub fn gulf_wind(first_day: Str = "2026-06-01") -> Details {
  Details { insurer: "Gulf Mutual", name: "Wind", first_day: day(first_day) }
}

test "a program's year ends the day before its anniversary" {
  (first, last) =
    each(("2026-01-01", "2026-12-31"), ("2027-03-01", "2028-02-29"), ("2028-02-29", "2029-02-28"))
  expect gulf_wind(first).last_day() == day(last)
}

test "a program covers its first and last days, and no others around them" {
  expect gulf_wind().covers(day(each("2026-06-01", "2027-05-31")))
  expect not gulf_wind().covers(day(each("2026-05-31", "2027-06-01")))
}

test "the days left count both the storm's day and the program's last" {
  (first, date, left, days) = each(
    ("2025-01-01", "2025-08-01", 153, 365),
    ("2024-01-01", "2024-01-01", 366, 366),
    ("2024-01-01", "2024-12-31", 1, 366),
    ("2027-03-01", "2028-02-28", 2, 366),
    ("2028-02-29", "2029-02-28", 1, 366),
    ("2028-03-01", "2028-03-02", 364, 365),
    ("2025-01-01", "0202-08-01", 365, 365),
    ("2025-01-01", "9999-12-31", 0, 365),
  )
  expect gulf_wind(first).days_left(day(date)) == left and gulf_wind(first).day_count() == days
}
