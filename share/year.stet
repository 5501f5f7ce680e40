// Runs a year's storms through its layers, to find who bears each one. The server and the page both
// use this, so a preview shows just what saving would do.
import ./layers { Layer, Tower }
import ./money { Amount, part_of }
import ./storms { Storm }

// A layer, and what it pays for each of the year's storms.
pub data Cover { layer: Layer, payments: List<Amount> }

pub fn Cover.used(self) -> Int { @payments.sum() }
pub fn Cover.left(self) -> Int { @layer.annual_limit - @used() }

// What's left of the annual limit once the storm at this position has been paid.
pub fn Cover.left_after(self, position: Size) -> Int {
  @layer.annual_limit - @payments[..position + 1].sum()
}

pub fn Cover.owed_by(self, reinsurer_id: Str, position: Size) -> Amount {
  part_of(@payments[position], @layer.share_of(reinsurer_id))
}

// `storms` is in date order, and the methods below know a storm by its position there.
pub data Year { storms: List<Storm>, covers: List<Cover> }

// `entered` is the storms in the order that they were entered.
pub fn run(tower: Tower, entered: [Storm]) -> Year {
  ordered = storms.in_order(entered)
  losses = ordered.map(storm => storm.loss)
  Year {
    storms: ordered,
    covers: tower.map(layer => Cover { layer, payments: layer.payments(losses) }),
  }
}

pub fn Year.position_of(self, storm_id: Str) -> Size? {
  @storms.find_where(storm => storm.id == storm_id)
}

pub fn Year.owed_by(self, reinsurer_id: Str, position: Size) -> Int {
  @covers.sum(cover => cover.owed_by(reinsurer_id, position))
}

// What all the reinsurers together owe for a storm.
pub fn Year.ceded(self, position: Size) -> Int {
  @covers.sum(cover => cover.layer.ceded(cover.payments[position]))
}

// What stays with the insurer.
pub fn Year.retained(self, position: Size) -> Int { @storms[position].loss - @ceded(position) }

// Adds up a figure over every storm, as in `year.total(position => year.ceded(position))`.
pub fn Year.total(self, figure: fn(Size) -> Int) -> Int {
  var total = 0
  for position in 0..@storms.size { total += figure(position) }
  total
}
