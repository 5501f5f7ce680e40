// A program is one insurer's layers for one year.
import time
import ./contract
import ./layers { Tower }
import ./money { Currency }
import ./names { Name }
import ./storms { Storm }
import ./year { Year }

pub type FirstDay = time.Date where 1900 <= it.year <= 2999, "Enter a date between 1900 and 2999."

pub data Details { insurer: Name, name: Name, first_day: FirstDay, currency: Currency = :usd }

// `storms` is in the order that they were entered.
pub data Program { key id: Text, details: Details, layers: Tower = [], storms: List<Storm> = [] }

pub fn Program.run(self) -> Year { year.run(@details, @layers, @storms) }

pub fn Program.has_premium(self) -> Bool {
  @layers.any(layer => layer.reinstatement.premium is not none)
}

// All of its storms, even those that are withdrawn.
pub fn Program.by_date(self) -> List<Storm> {
  claim is_permutation(result, @storms)
  claim every i in 1..result.size { result[i - 1].date <= result[i].date }

  @storms.sorted_by(storm => storm.date)
}

// The program with this storm added, or put in place of the one that has its id.
pub fn Program.with_storm(self, storm: Storm) -> Program {
  var changed = copy self
  if @storms.find_where(other => other.id == storm.id) is some(position) {
    changed.storms[position] = storm
  } else {
    changed.storms.push(storm)
  }

  changed
}

// The reinsurers that have a share of any layer.
pub fn Program.reinsurer_ids(self) -> List<Text> {
  claim every id: Text {
    result.has(id) == @layers.any(layer => contract.has_share(layer, id))
  }

  claim contract.lists_everyone(result, @layers)

  var ids = List<Text>()
  for layer in @layers {
    invariant every id: Text { ids.count(other => other == id) <= 1 }

    for share in layer.shares {
      if not ids.has(share.reinsurer_id) { ids.push(share.reinsurer_id) }
    }
  }

  ids
}

pub fn Details.title(self) -> Text { "{@insurer} · {@name} {@first_day.year}" }

// Whether a date is in the program's year, which runs up to the anniversary of its first day.
pub fn Details.covers(self, date: time.Date) -> Bool {
  claim result
    == ((@first_day.year, @first_day.month, @first_day.day) <= (date.year, date.month, date.day)
      and (date.year, date.month, date.day)
        < (@first_day.year + 1, @first_day.month, @first_day.day))

  @first_day <= date <= @last_day()
}

// Whether storms that were entered under these details would mean the same under `other`.
pub fn Details.has_same_basis(self, other: Details) -> Bool {
  @first_day == other.first_day and @currency == other.currency
}

pub fn Details.last_day(self) -> time.Date {
  next_year = @first_day.year + 1

  // A year that starts on February 29 has its anniversary on March 1.
  anniversary =
    time.Date.of(next_year, @first_day.month, @first_day.day) else time.Date.of(next_year, 3, 1)
  anniversary?.plus_days(-1) else panic("a first day is far from the calendar's ends")
}

pub fn Details.day_count(self) -> Int {
  claim result == contract.days_in_year(@first_day)

  @last_day().day_number() - @first_day.day_number() + 1
}

// How many of the year's days are on or after this date. A preview's date may be outside the year.
pub fn Details.days_left(self, date: time.Date) -> Int {
  claim result == contract.days_left(@first_day, date)

  (@last_day().day_number() - date.day_number() + 1).clamp(0, @day_count())
}
