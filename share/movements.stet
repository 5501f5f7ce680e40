// What a change does to the amounts that each party bears, storm by storm.
import time
import ./names { Name }
import ./program { Program }
import ./storms { Storm }
import ./year { Year }

// Whoever bears part of a loss.
pub type Party = insurer | reinsurer(Text)

pub data Movement {
  storm_id: Text,
  storm_name: Name,
  date: time.Date,
  party: Party,
  before: Int,
  after: Int,
}

pub fn Movement.amount(self) -> Int { @after - @before }

// Every amount that differs between two versions of a program, in the storms' date order. `after`
// has all the storms of `before`, since none is ever deleted.
pub fn between(before: Program, after: Program) -> List<Movement> {
  (old_year, new_year) = (before.run(), after.run())
  parties = parties_to(before, after)
  var found = List<Movement>()
  for storm in after.storms.sorted_by(it => it.date) {
    for party in parties {
      movement = Movement {
        storm_id: storm.id,
        storm_name: storm.name,
        date: storm.date,
        party,
        before: borne_by(party, storm, old_year),
        after: borne_by(party, storm, new_year),
      }

      if movement.amount() != 0 { found.push(movement) }
    }
  }

  found
}

fn parties_to(before: Program, after: Program) -> List<Party> {
  var parties = List<Party>()
  for id in Set.of(before.reinsurer_ids() + after.reinsurer_ids()) { parties.push(:reinsurer(id)) }
  parties + [Party.insurer]
}

fn borne_by(party: Party, storm: Storm, year: Year) -> Int {
  position = year.position_of(storm.id) else return 0
  match party {
    :insurer => year.retained(position)
    :reinsurer(id) => year.owed_by(id, position)
  }
}
