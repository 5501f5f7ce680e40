// What one reinsurer owes under a program. A participant is sent these and its notices, so nothing
// here may depend on another's share, or on a layer that it has no share in.
part definitions/statement, proofs/statement

import time
import ./contract
import ./layers { Layer }
import ./money { Amount, Percent, part_of }
import ./movements { Moved }
import ./names { Name }
import ./program { Details, Program }
import ./reinstatement { Reinstatement }
import ./storms { Storm }

// A storm that reached one of the reinsurer's layers. Its loss is left out on purpose.
pub data Event { name: Name, date: time.Date }

// What the reinsurer owes for one storm under one layer, and the reinstatement premium that it's
// due. `is_capped` says that the annual limit kept the layer from paying all of its part.
pub data StormAmounts { owed: Amount, is_capped: Bool, premium_due: Amount }

// A reinsurer's share of one layer. `could_still_owe` is its share of what's left of the annual
// limit. `dues` has the amounts for each of the statement's events, both those that it owes and
// those that it's due. A field's name is part of the server's reply, so pages rely on that one.
pub data Stake {
  key name: Name,
  bottom: Amount,
  top: Amount,
  annual_limit: Amount,
  reinstatement: Reinstatement,
  percent: Percent,
  dues: List<StormAmounts>,
  could_still_owe: Amount,
}

pub data Statement {
  key program_id: Text,
  details: Details,
  events: List<Event>,
  stakes: List<Stake>,
}

pub fn Stake.owed(self) -> Int { @dues.sum(it => Int(it.owed)) }
pub fn Statement.owed(self) -> Int { @stakes.sum(stake => stake.owed()) }
pub fn Statement.could_still_owe(self) -> Int { @stakes.sum(stake => Int(stake.could_still_owe)) }

pub fn Stake.premium_due(self) -> Int { @dues.sum(it => Int(it.premium_due)) }
pub fn Statement.premium_due(self) -> Int { @stakes.sum(stake => stake.premium_due()) }

pub fn StormAmounts.net(self) -> Int { @owed - @premium_due }
pub fn Stake.net(self) -> Int { @dues.sum(it => it.net()) }
pub fn Statement.net(self) -> Int { @stakes.sum(stake => stake.net()) }

pub fn Statement.has_premium(self) -> Bool {
  @stakes.any(stake => stake.reinstatement.premium is not none)
}

pub fn Statement.new(program: Program, reinsurer_id: Str) -> Statement {
  claim result.program_id == program.id and result.details == program.details
  claim result.is_true_of(program.layers, program.storms, reinsurer_id)

  // Whatever that says, no reinsurer is asked for more than its share of a limit.
  claim every stake in result.stakes {
    (stake.dues.sum(it => it.owed) + stake.could_still_owe) * 1_000_000
      <= stake.annual_limit * stake.percent.units
  }

  // Nor is its net for a storm ever negative.
  claim every stake in result.stakes {
    every amounts in stake.dues { amounts.net() >= 0 }
  }

  own = program.layers.filter(layer => layer.share_of(reinsurer_id) > 0)
  reaching =
    storms.in_order(program.storms).filter(storm => own.any(layer => storm.loss > layer.bottom))
  Statement {
    program_id: program.id,
    details: program.details,
    events: reaching.map(storm => Event { name: storm.name, date: storm.date }),
    stakes: own.map(layer => stake_in(layer, program.details, reinsurer_id, reaching)),
  }
}

fn stake_in(layer: Layer, details: Details, reinsurer_id: Str, reaching: [Storm]) -> Stake {
  claim result.is_true_of(layer, details.first_day, reaching, reinsurer_id)
  claim every amounts in result.dues { amounts.net() >= 0 }
  claim (result.dues.sum(it => it.owed) + result.could_still_owe) * 1_000_000
      <= layer.annual_limit * result.percent.units by {
    storms_make_the_total(result.dues, layer, reaching, reinsurer_id)
    contract.rounding_is_slight(layer, reinsurer_id, reaching)
  }

  (percent, payments) = (layer.share_of(reinsurer_id), layer.payments(reaching))
  buy_backs = layer.buy_backs(details, reaching)
  Stake {
    name: layer.name,
    bottom: layer.bottom,
    top: layer.top,
    annual_limit: layer.annual_limit,
    reinstatement: layer.reinstatement,
    percent,
    dues: List.filled_by(reaching.size, i => StormAmounts {
      owed: part_of(payments[i], percent),
      is_capped: payments[i] < layer.loss_within(reaching[i].loss),
      premium_due: part_of(buy_backs[i].charge, percent),
    }),
    could_still_owe: part_of(layer.annual_limit - payments.sum(), percent),
  }
}

// One of the reinsurer's own movements, as a notice has it: how a change moved what it owes for one
// storm, or the reinstatement premium that it's due.
pub data Shift {
  event: Event,
  before: Int,
  after: Int,
  is_knock_on: Bool,
  premium_before: Int = 0,
  premium_after: Int = 0,
}

pub Shift is Moved {
  fn loss_change(self) -> Int { @after - @before }
  fn premium_change(self) -> Int { @premium_after - @premium_before }
}
