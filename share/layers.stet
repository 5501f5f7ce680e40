// A layer is a band of loss, of which reinsurers take percentages.
import ./contract
import ./money { Amount, Percent, part_of, whole }
import ./names { Name }
import ./program { Details }
import ./reinstatement { BuyBack, Reinstatement }
import ./storms { Storm }

pub type SharePercent = Percent where 0 < it <= 100, "Enter a share above 0 and up to 100."

pub data Share { key reinsurer_id: Text, percent: SharePercent }

// The layer covers the part of each storm's loss that's between `bottom` and `top`.
pub data Layer {
  key id: Text,
  name: Name,
  bottom: Amount,
  top: Amount,
  annual_limit: Amount,
  shares: List<Share>,
  reinstatement: Reinstatement = Reinstatement {},
}
  where bottom < top
    and annual_limit > 0
    and fit_in_a_layer(shares)
    and are_distinct(shares)
    and reinstatement.fits(top - bottom)

pub fn are_distinct(shares: [Share]) -> Bool {
  shares.all(share => shares.count(other => other.reinsurer_id == share.reinsurer_id) == 1)
}

pub fn fit_in_a_layer(shares: [Share]) -> Bool { shares.sum(share => share.percent.units) <= whole }

// A program's layers, from the lowest up. There may be gaps between them, but no overlaps.
pub type Tower = List<Layer> where are_stacked(it)

pub fn are_stacked(layers: [Layer]) -> Bool {
  claim result == every i in 1..layers.size { layers[i - 1].top <= layers[i].bottom }

  for i in 1..layers.size {
    if layers[i - 1].top > layers[i].bottom { return false }
  }

  true
}

pub fn Layer.width(self) -> Amount { @top - @bottom }

// No storm gets more than this from the layer, and the largest gets all of it if it comes first.
pub fn Layer.most_for_one_storm(self) -> Amount {
  claim every storm: Storm, earlier: List<Storm> {
    contract.paid_for(self, storm, earlier) <= result
  }

  claim every storm: Storm {
    if storm.loss >= @top { contract.paid_for(self, storm, []) == result }
  }

  min(@width(), @annual_limit)
}

// How much of a loss falls in this layer. That's what it pays, until its annual limit runs out.
pub fn Layer.loss_within(self, loss: Amount) -> Amount {
  claim result == max(0, min(loss, @top) - @bottom)

  (loss - @bottom).clamp(0, @width())
}

// What the layer pays for each of a year's storms, if they come in this order.
pub fn Layer.payments(self, storms: [Storm]) -> List<Amount> {
  claim result.size == storms.size
  claim every i, storm in storms { result[i] == contract.paid_for(self, storm, storms[..i]) }
  claim result.sum() == contract.paid_in_all(self, storms)

  // These are the two things that must never happen, whatever the rule above says.
  claim every payment in result { payment <= @top - @bottom }
  claim result.sum() <= @annual_limit

  var payments = List<Amount>(), left: Amount = @annual_limit
  for done, storm in storms {
    invariant payments.size == done and left == @annual_limit - payments.sum()
    invariant payments.sum() == contract.paid_in_all(self, storms[..done])

    payment = min(@loss_within(storm.loss), left)
    payments.push(payment)
    left -= payment
  }

  payments
}

// What's bought back after each of a year's storms, if they come in this order.
pub fn Layer.buy_backs(self, details: Details, storms: [Storm]) -> List<BuyBack> {
  claim result.size == storms.size
  claim every i, storm in storms {
    result[i].amount == contract.bought_for(self, storm, storms[..i])
      and result[i].charge == contract.charge(self, details.first_day, storm, storms[..i])
  }

  // Whatever those rules say, it never buys back too much, nor charges more than it pays.
  claim result.sum(it => it.amount) <= max(0, @annual_limit - (@top - @bottom))
  claim every i, storm in storms {
    result[i].charge <= contract.paid_for(self, storm, storms[..i])
  }

  most = max(0, @annual_limit - @width())
  var buy_backs = List<BuyBack>(), earlier: Amount = 0
  for done, payment in @payments(storms) {
    invariant buy_backs.size == done and earlier == buy_backs.sum(it => it.amount)
    invariant earlier == contract.bought_in_all(self, storms[..done])

    amount = min(payment, most - earlier)
    charge = @reinstatement.charge(@width(), earlier, amount, details, storms[done].date)
    buy_backs.push(BuyBack { amount, charge })
    earlier += amount
  }

  buy_backs
}

// How much of the layer reinsurers have taken. The insurer bears the rest.
pub fn Layer.placed(self) -> Percent { Percent.units(@shares.sum(share => share.percent.units)) }

pub fn Layer.share_of(self, reinsurer_id: Str) -> Percent {
  claim result.units == contract.millionths(self, reinsurer_id)
  claim if result == 0 {
    every share in @shares { share.reinsurer_id != reinsurer_id }
  } else {
    any share in @shares {
      share.reinsurer_id == reinsurer_id and share.percent == result
    }
  }

  @shares.first_where(share => share.reinsurer_id == reinsurer_id)?.percent else 0
}

// What all the reinsurers together owe of one of the layer's payments, or are due of a charge.
pub fn Layer.ceded(self, payment: Amount) -> Int {
  claim result == contract.all_parts(self, payment)
  claim 0 <= result <= payment

  @shares.sum(share => part_of(payment, share.percent))
}
