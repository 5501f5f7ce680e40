// Why it's enough to compare the amounts of the parties that take part.
part of movements

spec fn takes_part(program: Program, party: Party) -> Bool {
  if party is :reinsurer(id) {
    program.layers.any(layer => contract.has_share(layer, id))
  } else {
    true
  }
}

proof fn outsiders_bear_nothing(program: Program, party: Party, storm_id: Str) {
  claim takes_part(program, party) or borne(program, party, storm_id) == 0
  claim takes_part(program, party) or premium(program, party, storm_id) == 0
}
