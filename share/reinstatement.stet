// When a storm uses up a layer, the insurer buys that cover back for later storms.
import ./money { Amount }

pub const max_rates = 5

// A percentage of the layer's premium.
pub type Rate = Int where 0 <= it <= 200, "Enter a whole percentage from 0 to 200."

// For the first reinstatement, the second and so on. The last applies to any further ones.
pub type Rates = List<Rate> where 1 <= it.size <= max_rates, "Enter one to five rates."

// A layer's terms for buying cover back. `premium` is the whole layer's price for the year.
pub data Reinstatement { premium: Amount? = none, rates: Rates = [100], is_pro_rata: Bool = false }

// Whether buying back a layer of this width costs no more than that, at any of the rates.
pub fn Reinstatement.fits(self, width: Amount) -> Bool {
  premium = @premium else return true
  @rates.all(rate => premium * rate <= width * 100)
}
