// Which movements there are between two versions of a program, going by the contract. None of this
// runs. It repeats the code in movements.stet on purpose, so that one slip can't change both.
part of movements

// What a party bears of a storm. That's nothing if the storm is withdrawn, or isn't there yet.
pub spec fn borne(program: Program, party: Party, storm_id: Str) -> Int {
  borne_in(program.layers, contract.counted(program.storms), party, storm_id)
}

spec fn borne_in(layers: [Layer], ordered: [Storm], party: Party, storm_id: Str) -> Int {
  opaque
  position = ordered.find_where(storm => storm.id == storm_id) else return 0
  match party {
    :insurer => contract.kept(layers, ordered[position], ordered[..position])
    :reinsurer(id) => contract.owed(layers, id, ordered[position], ordered[..position])
  }
}

// The reinstatement premium that a party is due for a storm, or for the insurer, that it pays.
pub spec fn premium(program: Program, party: Party, storm_id: Str) -> Int {
  premium_in(
    program.layers,
    program.details.first_day,
    contract.counted(program.storms),
    party,
    storm_id,
  )
}

spec fn premium_in(
  layers: [Layer],
  first_day: time.Date,
  ordered: [Storm],
  party: Party,
  storm_id: Str,
) -> Int {
  opaque
  position = ordered.find_where(storm => storm.id == storm_id) else return 0
  (storm, earlier) = (ordered[position], ordered[..position])
  match party {
    :insurer => contract.premium_paid(layers, first_day, storm, earlier)
    :reinsurer(id) => contract.premium_due(layers, first_day, id, storm, earlier)
  }
}

// For each party, these list each storm for which its loss or its reinstatement premium differs,
// once and in date order, with both as they were before and as they are after.
pub spec fn are_between(found: [Movement], before: Program, after: Program) -> Bool {
  every party: Party {
    found.filter(it => it.party == party).map(it => it.figures())
      == moves(party, before, after, after.by_date())
  }
}

pub spec data Move {
  storm_id: Text,
  storm_name: Text,
  date: time.Date,
  before: Int,
  after: Int,
  premium_before: Int,
  premium_after: Int,
}

pub spec fn Movement.figures(self) -> Move {
  Move {
    storm_id: @storm_id,
    storm_name: @storm_name,
    date: @date,
    before: @before,
    after: @after,
    premium_before: @premium_before,
    premium_after: @premium_after,
  }
}

pub spec fn moves(party: Party, before: Program, after: Program, storms: [Storm]) -> [Move] {
  storms
    .filter(
      storm => borne(before, party, storm.id) != borne(after, party, storm.id)
        or premium(before, party, storm.id) != premium(after, party, storm.id)
    )
    .map(storm => Move {
      storm_id: storm.id,
      storm_name: storm.name,
      date: storm.date,
      before: borne(before, party, storm.id),
      after: borne(after, party, storm.id),
      premium_before: premium(before, party, storm.id),
      premium_after: premium(after, party, storm.id),
    })
}
