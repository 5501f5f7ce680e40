// Amounts of money, and percentages of them.

// Losses are estimates in the millions, so an amount is a whole number of dollars, euros or the
// like. The limit keeps an amount times a percentage within an Int.
pub const max_amount = 1_000_000_000_000

pub type Amount = Int where 0 <= it <= max_amount

pub table Currency | code: Str | symbol: Str {
  usd              | "USD"     | "$"
  eur              | "EUR"     | "€"
  gbp              | "GBP"     | "£"
  chf              | "CHF"     | "CHF "
  cad              | "CAD"     | "C$"
  aud              | "AUD"     | "A$"
  nzd              | "NZD"     | "NZ$"
  jpy              | "JPY"     | "¥"
}

// Reinsurers sign for shares such as 12.3456%.
pub type Percent = Decimal(4)

// How many of a Percent's units make 100%.
pub const whole = 1_000_000

// Rounds down, so that the parts of an amount never add up to more than it. It also means that one
// reinsurer's part doesn't depend on anyone else's, as it would if the remainder were dealt out.
pub fn part_of(amount: Amount, percent: Percent) -> Amount {
  require 0 <= percent <= 100
  claim result * whole <= amount * percent.units < (result + 1) * whole

  amount * percent.units / whole
}

expect part_of(1_000, 12.5) == 125
expect part_of(100, 33.3399) == 33
expect part_of(max_amount, 100) == max_amount
