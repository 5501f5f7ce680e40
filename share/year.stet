// Runs a year's storms through its layers, to find who bears each one. The server and the page both
// use this, so a preview shows just what saving would do.
part proofs/year

import time
import ./contract
import ./layers { Layer, Tower }
import ./money { Amount, part_of }
import ./program { Details }
import ./reinstatement { BuyBack }
import ./storms { Storm }

// A layer, and what it pays and buys back for each of the year's storms.
pub data Cover { layer: Layer, payments: List<Amount>, buy_backs: List<BuyBack> }

pub fn Cover.used(self) -> Int { @payments.sum() }
pub fn Cover.left(self) -> Int { @layer.annual_limit - @used() }

pub fn Cover.owed_by(self, reinsurer_id: Str, position: Size) -> Amount {
  claim result == contract.part(@layer, reinsurer_id, @payments[position])

  part_of(@payments[position], @layer.share_of(reinsurer_id))
}

pub fn Cover.premium_due(self, reinsurer_id: Str, position: Size) -> Amount {
  claim result == contract.part(@layer, reinsurer_id, @buy_backs[position].charge)

  charge = @buy_backs[position].charge
  if charge == 0 { return 0 }  // Most are, and this saves looking for the share.
  part_of(charge, @layer.share_of(reinsurer_id))
}

// `storms` is in date order, and the methods below know a storm by its position there.
pub type Year {
  pub readonly first_day: time.Date,
  pub readonly storms: List<Storm>,
  pub readonly covers: List<Cover>,
}
  claim every cover in @covers {
    cover.payments.size == @storms.size
      and cover.payments.sum() == contract.paid_in_all(cover.layer, @storms)
      and every i, storm in @storms {
        cover.payments[i] == contract.paid_for(cover.layer, storm, @storms[..i])
      }
  }
  claim every cover in @covers {
    cover.buy_backs.size == @storms.size and every i, storm in @storms {
      cover.buy_backs[i].amount == contract.bought_for(cover.layer, storm, @storms[..i])
        and cover.buy_backs[i].charge
          == contract.charge(cover.layer, @first_day, storm, @storms[..i])
        and cover.buy_backs[i].charge <= cover.payments[i]
    }
  }

pub spec fn Year.layers(self) -> [Layer] { @covers.map(cover => cover.layer) }

// `entered` is the storms in the order that they were entered.
pub fn run(details: Details, tower: Tower, entered: [Storm]) -> Year {
  claim is_permutation(result.storms, entered.filter(storm => not storm.is_withdrawn))
  claim every i in 1..result.storms.size { result.storms[i - 1].date <= result.storms[i].date }
  claim result.layers() == tower and result.first_day == details.first_day
  claim result.storms == contract.counted(entered)
  claim every cover in result.covers {
    cover.payments.sum() <= cover.layer.annual_limit
      and every payment in cover.payments { payment <= cover.layer.top - cover.layer.bottom }
  }

  ordered = storms.in_order(entered)
  Year {
    first_day: details.first_day,
    storms: ordered,
    covers: tower.map(layer => Cover {
      layer,
      payments: layer.payments(ordered),
      buy_backs: layer.buy_backs(details, ordered),
    }),
  }
}

pub fn Year.position_of(self, storm_id: Str) -> Size? {
  @storms.find_where(storm => storm.id == storm_id)
}

pub fn Year.owed_by(self, reinsurer_id: Str, position: Size) -> Int {
  require position < @storms.size
  claim result == contract.owed(@layers(), reinsurer_id, @storms[position], @storms[..position])

  @covers.sum(cover => cover.owed_by(reinsurer_id, position))
}

// What all the reinsurers together owe for a storm.
pub fn Year.ceded(self, position: Size) -> Int {
  @covers.sum(cover => cover.layer.ceded(cover.payments[position]))
}

// What stays with the insurer.
pub fn Year.retained(self, position: Size) -> Int {
  require position < @storms.size
  claim result == contract.kept(@layers(), @storms[position], @storms[..position])

  @storms[position].loss - @ceded(position)
}

// The reinstatement premium that a reinsurer is due for a storm, under all of the layers.
pub fn Year.premium_due(self, reinsurer_id: Str, position: Size) -> Int {
  require position < @storms.size
  claim result == contract.premium_due(
    @layers(),
    @first_day,
    reinsurer_id,
    @storms[position],
    @storms[..position],
  )

  @covers.sum(cover => cover.premium_due(reinsurer_id, position))
}

// The reinstatement premiums that the insurer pays for a storm.
pub fn Year.premium_paid(self, position: Size) -> Int {
  require position < @storms.size
  claim result
    == contract.premium_paid(@layers(), @first_day, @storms[position], @storms[..position])

  @covers.sum(cover => cover.layer.ceded(cover.buy_backs[position].charge))
}

pub fn Year.net(self, reinsurer_id: Str, position: Size) -> Int {
  require position < @storms.size
  claim result >= 0

  @owed_by(reinsurer_id, position) - @premium_due(reinsurer_id, position)
}

// What a storm costs the insurer.
pub fn Year.cost(self, position: Size) -> Int { @retained(position) + @premium_paid(position) }

// Adds up a figure over every storm, as in `year.total(position => year.ceded(position))`.
pub fn Year.total(self, figure: fn(Size) -> Int) -> Int {
  var total = 0
  for position in 0..@storms.size { total += figure(position) }
  total
}

pub fn Year.total_loss(self) -> Int { @storms.sum(storm => Int(storm.loss)) }
pub fn Year.total_ceded(self) -> Int { @total(position => @ceded(position)) }
pub fn Year.total_retained(self) -> Int { @total(position => @retained(position)) }
