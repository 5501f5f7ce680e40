// How figures and dates are written.
import locale
import ../../share/money { Currency, Percent }
import ../../share/program { Details }
import ../../share/reinstatement { Rates, Reinstatement }
import ../../src/reinsurers { Reinsurer }
import ../../src/roles { Role }

pub fn money(amount: Int, currency: Currency) -> Text { "{currency.symbol}{amount.with_commas()}" }

pub fn change(amount: Int, currency: Currency) -> Text {
  "{if amount < 0 { "−" } else { "+" }}{money(amount.abs(), currency)}"
}

pub fn more_or_less(amount: Int, currency: Currency) -> Text {
  "{money(amount.abs(), currency)} {if amount < 0 { "less" } else { "more" }}"
}

// Shortens a round amount, as to $12.5m. It never rounds one, so it can be used for a layer's
// terms.
pub fn short_money(amount: Int, currency: Currency) -> Text {
  for (unit, suffix) in [(1_000_000_000, "bn"), (1_000_000, "m")] {
    if amount >= unit and amount % (unit / 100) == 0 {
      number = Percent.units(amount / (unit / 10_000))
      return "{currency.symbol}{without_trailing_zeros("{number}")}{suffix}"
    }
  }

  money(amount, currency)
}

pub fn percent(share: Percent) -> Text { "{without_trailing_zeros("{share}")}%" }

// `number` has a decimal point.
fn without_trailing_zeros(number: Str) -> Text {
  var end = number.size
  while number[end - 1] == '0' { end -= 1 }
  number[..if number[end - 1] == '.' { end - 1 } else { end }]
}

pub fn band(bottom: Int, top: Int, currency: Currency) -> Text {
  "{short_money(bottom, currency)} to {short_money(top, currency)}"
}

pub fn rates(all: Rates) -> Text { all.map(rate => "{rate}%").join(" then ") }

pub fn reinstatement_terms(terms: Reinstatement, currency: Currency) -> Text {
  premium = terms.premium else return "No premium"
  timing = if terms.is_pro_rata { ", pro rata as to time" } else { "" }
  "Premium of {short_money(premium, currency)}, reinstated at {rates(terms.rates)}{timing}"
}

pub fn period(details: Details) -> Text {
  "{locale.date(details.first_day)} to {locale.date(details.last_day())}"
}

pub table role(of: Role) -> Str {
  :participant => "Participant"
  :analyst     => "Analyst"
  :lead        => "Lead analyst"
}

// The list may be a moment behind, if someone has only just added this reinsurer.
pub fn reinsurer_name(reinsurers: [Reinsurer], id: Str) -> Text {
  reinsurers.first_where(reinsurer => reinsurer.id == id)?.name else "…"
}

expect short_money(12_500_000, :usd) == "$12.5m" and short_money(100_000_000, :eur) == "€100m"

expect short_money(1_250_000_000, :usd) == "$1.25bn"
  and short_money(1_255_000_000, :usd) == "$1255m"

expect short_money(12_500_001, :usd) == "$12,500,001" and short_money(0, :usd) == "$0"
expect percent(100) == "100%" and percent(0) == "0%" and percent(12.3450) == "12.345%"
