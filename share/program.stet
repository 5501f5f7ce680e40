// A program is one insurer's layers for one year.
import time
import ./layers { Tower }
import ./money { Currency }
import ./names { Name }

pub type FirstDay = time.Date where 1900 <= it.year <= 2999, "Enter a date between 1900 and 2999."

pub data Details { insurer: Name, name: Name, first_day: FirstDay, currency: Currency = :usd }

pub data Program { key id: Text, details: Details, layers: Tower = [] }

pub fn Details.title(self) -> Text { "{@insurer} · {@name} {@first_day.year}" }

// Whether a date is in the program's year, which runs up to the anniversary of its first day.
pub fn Details.covers(self, date: time.Date) -> Bool { @first_day <= date <= @last_day() }

pub fn Details.last_day(self) -> time.Date {
  year = @first_day.year + 1

  // A year that starts on February 29 has its anniversary on March 1.
  anniversary = time.Date.of(year, @first_day.month, @first_day.day) else time.Date.of(year, 3, 1)
  anniversary?.plus_days(-1) else panic("a first day is far from the calendar's ends")
}
