// What one reinsurer owes under a program. This is all that a participant is sent, so nothing here
// may depend on another's share, or on a layer that it has no share in.
import time
import ./money { Amount, Percent, part_of }
import ./names { Name }
import ./program { Details, Program }
import ./year { Cover }

// A storm that reached one of the reinsurer's layers. Its loss is left out on purpose.
pub data Event { name: Name, date: time.Date }

// `is_capped` says that the layer's annual limit kept it from paying all of its part of the storm.
pub data Due { owed: Amount, is_capped: Bool }

// A reinsurer's share of one layer. `dues` has an item for each of the statement's events, and
// `could_still_owe` is its share of what's left of the annual limit.
pub data Stake {
  key name: Name,
  bottom: Amount,
  top: Amount,
  annual_limit: Amount,
  percent: Percent,
  dues: List<Due>,
  could_still_owe: Amount,
}

pub data Statement {
  key program_id: Text,
  details: Details,
  events: List<Event>,
  stakes: List<Stake>,
}

pub fn Stake.owed(self) -> Int { @dues.sum(due => Int(due.owed)) }
pub fn Statement.owed(self) -> Int { @stakes.sum(stake => stake.owed()) }
pub fn Statement.could_still_owe(self) -> Int { @stakes.sum(stake => Int(stake.could_still_owe)) }

pub fn Statement.new(program: Program, reinsurer_id: Str) -> Statement {
  // Each stake is the reinsurer's own percentage of a layer that it takes part in.
  claim every stake in result.stakes {
    stake.percent > 0 and any layer in program.layers {
      stake.name == layer.name and stake.percent == layer.share_of(reinsurer_id)
    }
  }

  year = program.run()
  own = year.covers.filter(cover => cover.layer.share_of(reinsurer_id) > 0)
  var reaching = List<Size>(), events = List<Event>()
  for position, storm in year.storms {
    if not own.any(cover => storm.loss > cover.layer.bottom) { continue }
    reaching.push(position)
    events.push(Event { name: storm.name, date: storm.date })
  }

  stakes = own.map(cover => stake_in(cover, reinsurer_id, reaching.map(position => Due {
    owed: cover.owed_by(reinsurer_id, position),
    is_capped: cover.payments[position] < cover.layer.loss_within(year.storms[position].loss),
  })))

  Statement { program_id: program.id, details: program.details, events, stakes }
}

fn stake_in(cover: Cover, reinsurer_id: Str, dues: [Due]) -> Stake {
  layer = cover.layer
  percent = layer.share_of(reinsurer_id)
  Stake {
    name: layer.name,
    bottom: layer.bottom,
    top: layer.top,
    annual_limit: layer.annual_limit,
    percent,
    dues,
    could_still_owe: part_of(cover.left(), percent),
  }
}

// How a change moved what the reinsurer owes for one storm. It's a knock-on effect if the change
// was made to another storm.
pub data Shift { event: Event, before: Int, after: Int, is_knock_on: Bool }

pub fn Shift.amount(self) -> Int { @after - @before }
