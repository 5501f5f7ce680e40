// What a change does to each party's loss and reinstatement premium, storm by storm.
part definitions/movements, proofs/movements

import time
import ./contract
import ./layers { Layer }
import ./names { Name }
import ./program { Program }
import ./statement { Event, Shift }
import ./storms { Storm }
import ./year { Year }

// Whoever bears part of a loss.
pub type Party = insurer | reinsurer(Text)

// A change can move a party's part of a storm's loss, its reinstatement premium, or both.
pub trait Moved {
  loss_change(self) -> Int
  premium_change(self) -> Int
}

// `before` and `after` are the party's part of the loss. Its reinstatement premium is what it's
// due, or for the insurer, what it pays.
pub data Movement {
  storm_id: Text,
  storm_name: Name,
  date: time.Date,
  party: Party,
  before: Int,
  after: Int,
  premium_before: Int = 0,
  premium_after: Int = 0,
}

pub Movement is Moved {
  fn loss_change(self) -> Int { @after - @before }
  fn premium_change(self) -> Int { @premium_after - @premium_before }
}

// Whether this came of a change to another storm. `changed_id` is the storm that was changed, if
// one was.
pub fn Movement.is_knock_on(self, changed_id: Str?) -> Bool {
  changed_id is some(id) and id != @storm_id
}

pub fn Movement.to_shift(self, changed_id: Str?) -> Shift {
  Shift {
    event: Event { name: @storm_name, date: @date },
    before: @before,
    after: @after,
    is_knock_on: @is_knock_on(changed_id),
    premium_before: @premium_before,
    premium_after: @premium_after,
  }
}

// Every amount that differs between two versions of a program, in the storms' date order. `after`
// has all the storms of `before`, since none is ever deleted.
pub fn between(before: Program, after: Program) -> List<Movement> {
  claim are_between(result, before, after)
  claim if before.layers == after.layers
      and before.storms == after.storms
      and before.details.first_day == after.details.first_day {
    result.is_empty()
  }

  (old_year, new_year) = (before.run(), after.run())
  parties = parties_to(before, after)
  ordered = after.by_date()
  var found = List<Movement>()
  for done, storm in ordered {
    invariant every party: Party {
      found.filter(it => it.party == party).map(it => it.figures())
        == moves(party, before, after, ordered[..done])
    }

    prove every party: Party {
      parties.has(party)
        or (borne(before, party, storm.id) == borne(after, party, storm.id)
          and premium(before, party, storm.id) == premium(after, party, storm.id))
    } by {
      outsiders_bear_nothing(before, party, storm.id)
      outsiders_bear_nothing(after, party, storm.id)
    }

    for at, party in parties {
      invariant every other: Party {
        found.filter(it => it.party == other).map(it => it.figures()) == moves(
          other,
          before,
          after,
          ordered[..if parties[..at].has(other) { done + 1 } else { done }],
        )
      }

      movement = Movement {
        storm_id: storm.id,
        storm_name: storm.name,
        date: storm.date,
        party,
        before: borne_by(party, storm, old_year),
        after: borne_by(party, storm, new_year),
        premium_before: premium_of(party, storm, old_year),
        premium_after: premium_of(party, storm, new_year),
      }

      prove movement.before == borne(before, party, storm.id)
        and movement.after == borne(after, party, storm.id)
      prove movement.premium_before == premium(before, party, storm.id)
        and movement.premium_after == premium(after, party, storm.id)
      if movement.loss_change() != 0 or movement.premium_change() != 0 { found.push(movement) }
    }
  }

  found
}

fn parties_to(before: Program, after: Program) -> List<Party> {
  claim every party: Party {
    result.has(party) == (takes_part(before, party) or takes_part(after, party))
  }

  claim every j in 0..result.size {
    every i in 0..j { result[i] != result[j] }
  }

  var parties = List<Party>()
  for id in Set.of(before.reinsurer_ids() + after.reinsurer_ids()) { parties.push(:reinsurer(id)) }
  parties + [Party.insurer]
}

fn borne_by(party: Party, storm: Storm, year: Year) -> Int {
  claim result == borne_in(year.layers(), year.storms, party, storm.id)

  position = year.position_of(storm.id) else return 0
  match party {
    :insurer => year.retained(position)
    :reinsurer(id) => year.owed_by(id, position)
  }
}

fn premium_of(party: Party, storm: Storm, year: Year) -> Int {
  claim result == premium_in(year.layers(), year.first_day, year.storms, party, storm.id)

  position = year.position_of(storm.id) else return 0
  match party {
    :insurer => year.premium_paid(position)
    :reinsurer(id) => year.premium_due(id, position)
  }
}
