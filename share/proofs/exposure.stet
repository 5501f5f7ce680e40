// A statement shows no more than the reinsurer's exposure.
part of exposure

// Two programs for the same year may differ in any other way, and the reinsurer's statement is
// still the same.
pub proof fn decides_the_statement(
  first: Statement,
  second: Statement,
  program: Program,
  other: Program,
  id: Str,
) {
  require first.is_true_of(program.layers, program.storms, id)
  require second.is_true_of(other.layers, other.storms, id)
  require of(program, id) == of(other, id) and first.details.first_day == second.details.first_day
  claim first.events == second.events and first.stakes == second.stakes

  spec (own, other_own) =
    (contract.own_layers(program.layers, id), contract.own_layers(other.layers, id))
  spec reaching = contract.counted(program.storms).filter(storm => contract.reaches(storm, own))
  spec other_reaching =
    contract.counted(other.storms).filter(storm => contract.reaches(storm, other_own))
  prove own.size == other_own.size and reaching.size == other_reaching.size
  prove every i in 0..reaching.size {
    first.events[i] == second.events[i] and reaching[i].date == other_reaching[i].date
  } by {
    prove of(program, id).hits[i] == of(other, id).hits[i]
  }

  prove every k in 0..own.size { first.stakes[k] == second.stakes[k] } by {
    prove every i in 0..reaching.size {
      contract.within(own[k], reaching[i].loss)
        == contract.within(other_own[k], other_reaching[i].loss)
    } by {
      prove of(program, id).hits[i].parts[k] == of(other, id).hits[i].parts[k]
    }

    decides_the_stake(
      first.stakes[k],
      second.stakes[k],
      own[k],
      other_own[k],
      reaching,
      other_reaching,
      first.details.first_day,
      id,
    )
  }
}

proof fn decides_the_stake(
  first: Stake,
  second: Stake,
  layer: Layer,
  other: Layer,
  storms: [Storm],
  others: [Storm],
  first_day: time.Date,
  id: Str,
) {
  require first.is_true_of(layer, first_day, storms, id)
    and second.is_true_of(other, first_day, others, id)
  require line(layer, id) == line(other, id) and have_same_parts(layer, other, storms, others)
  require every i in 0..storms.size { storms[i].date == others[i].date }
  claim first == second

  // A storm's amounts depend on the earlier ones only through the sum of their parts.
  prove every i in 0..storms.size { first.dues[i] == second.dues[i] } by {
    same_parts_add_up_alike(layer, other, storms[..i], others[..i])
  }
}

spec fn have_same_parts(layer: Layer, other: Layer, storms: [Storm], others: [Storm]) -> Bool {
  storms.size == others.size and every i in 0..storms.size {
    contract.within(layer, storms[i].loss) == contract.within(other, others[i].loss)
  }
}

proof fn same_parts_add_up_alike(layer: Layer, other: Layer, storms: [Storm], others: [Storm]) {
  require have_same_parts(layer, other, storms, others)
  claim storms.sum(it => contract.within(layer, it.loss))
    == others.sum(it => contract.within(other, it.loss))

  if storms.size > 0 {
    same_parts_add_up_alike(layer, other, storms[..storms.size - 1], others[..storms.size - 1])
  }
}
