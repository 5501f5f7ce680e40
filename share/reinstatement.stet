// When a storm uses up a layer, the insurer buys that cover back for later storms.
import time
import ./contract
import ./money { Amount }
import ./program { Details }

pub const max_rates = 5

// A percentage of the layer's premium.
pub type Rate = Int where 0 <= it <= 200, "Enter a whole percentage from 0 to 200."

// For the first reinstatement, the second and so on. The last applies to any further ones.
pub type Rates = List<Rate> where 1 <= it.size <= max_rates, "Enter one to five rates."

// A layer's terms for buying cover back. `premium` is the whole layer's price for the year.
pub data Reinstatement { premium: Amount? = none, rates: Rates = [100], is_pro_rata: Bool = false }

// Whether buying back a layer of this width costs no more than that, at any of the rates.
pub fn Reinstatement.fits(self, width: Amount) -> Bool {
  premium = @premium else return true
  @rates.all(rate => premium * rate <= width * 100)
}

// How much of a layer is bought back after one storm, and what the whole layer charges for that.
pub data BuyBack { amount: Amount, charge: Amount }

// The charge for buying back `amount` on `date`, once `earlier` has been bought back in that year.
pub fn Reinstatement.charge(
  self,
  width: Amount,
  earlier: Amount,
  amount: Amount,
  details: Details,
  date: time.Date,
) -> Amount {
  require width > 0 and @fits(width)
  claim result == contract.price(self, width, earlier, earlier + amount, details.first_day, date)

  // Whatever that rule says, buying cover back never costs more than the cover.
  claim result <= amount by {
    contract.price_fits(self, width, earlier, earlier + amount, details.first_day, date)
  }

  premium = @premium else return 0
  (days_left, days) = if @is_pro_rata {
    (details.days_left(date), details.day_count())
  } else {
    (1, 1)
  }

  // The product can have 29 digits, and there's only one division, so that it's rounded only once.
  Int(i128(premium) * at_rates(@rates, width, earlier, amount) * days_left / (100 * width * days))
}

// Adds up each rate times the part of `amount` that goes at that rate.
fn at_rates(rates: Rates, width: Amount, earlier: Amount, amount: Amount) -> Int {
  claim result == contract.rated(rates, rates.size, width, earlier, earlier + amount)

  var total = 0, reached: Int = earlier
  end = earlier + amount
  for i, rate in rates {
    // The earlier rates have priced everything up to `reached`.
    invariant total == contract.rated(rates, i, width, earlier, end)
    invariant i == rates.size or reached == max(earlier, min(i * width, end))

    next = if i == rates.size - 1 { end } else { ((i + 1) * width).clamp(reached, end) }
    total += rate * (next - reached)
    reached = next
  }

  total
}
