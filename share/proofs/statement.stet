// What follows from a statement's being true of its program.
part of statement

// A statement leaves out other layers and the storms that didn't reach its own, yet for every storm
// of the year it gives just what the reinsurer owes.
pub proof fn agrees_with_the_year(
  statement: Statement,
  layers: [Layer],
  entered: [Storm],
  id: Str,
  position: Size,
) {
  spec (own, ordered) = (contract.own_layers(layers, id), contract.counted(entered))

  require statement.is_true_of(layers, entered, id) and position < ordered.size

  spec (storm, earlier) = (ordered[position], ordered[..position])
  spec row = earlier.count(it => contract.reaches(it, own))
  claim contract.owed(layers, id, storm, earlier)
    == if contract.reaches(storm, own) {
      statement.stakes.sum(stake => stake.dues[row].owed)
    } else {
      0
    }

  spec first_day = statement.details.first_day
  claim contract.premium_due(layers, first_day, id, storm, earlier)
    == if contract.reaches(storm, own) {
      statement.stakes.sum(stake => stake.dues[row].premium_due)
    } else {
      0
    }

  spec reaching = ordered.filter(it => contract.reaches(it, own))
  only_own_layers_count(layers, first_day, id, storm, earlier)
  prove every layer in own {
    contract.paid_in_all(layer, earlier.filter(it => contract.reaches(it, own)))
      == contract.paid_in_all(layer, earlier)
  } by {
    only_reaching_storms_count(layer, own, earlier, id)
  }

  if contract.reaches(storm, own) {
    keeps_its_place(ordered, own, position)
    stakes_add_up(statement.stakes, own, first_day, reaching, id, row)
    sum_same(
      own,
      layer => contract.part(layer, id, contract.paid_for(layer, storm, earlier)),
      layer => contract.part(layer, id, contract.paid_for(layer, reaching[row], reaching[..row])),
    )
    sum_same(
      own,
      layer => contract.part(layer, id, contract.charge(layer, first_day, storm, earlier)),
      layer => contract.part(
        layer,
        id,
        contract.charge(layer, first_day, reaching[row], reaching[..row]),
      ),
    )
  } else {
    sum_bounds(
      own,
      layer => contract.part(layer, id, contract.paid_for(layer, storm, earlier)),
      0,
      0,
    )
    sum_bounds(
      own,
      layer => contract.part(layer, id, contract.charge(layer, first_day, storm, earlier)),
      0,
      0,
    )
  }
}

proof fn only_own_layers_count(
  layers: [Layer],
  first_day: time.Date,
  id: Str,
  storm: Storm,
  earlier: [Storm],
) {
  claim contract.owed(contract.own_layers(layers, id), id, storm, earlier)
    == contract.owed(layers, id, storm, earlier)
  claim contract.premium_due(contract.own_layers(layers, id), first_day, id, storm, earlier)
    == contract.premium_due(layers, first_day, id, storm, earlier)

  if layers.size > 0 {
    only_own_layers_count(layers[..layers.size - 1], first_day, id, storm, earlier)
  }
}

proof fn only_reaching_storms_count(layer: Layer, own: [Layer], ordered: [Storm], id: Str) {
  require own.has(layer)

  spec reaching = ordered.filter(storm => contract.reaches(storm, own))
  claim reaching.sum(storm => contract.within(layer, storm.loss))
    == ordered.sum(storm => contract.within(layer, storm.loss))

  if ordered.size > 0 {
    only_reaching_storms_count(layer, own, ordered[..ordered.size - 1], id)
  }
}

proof fn keeps_its_place(ordered: [Storm], own: [Layer], position: Size) {
  require position < ordered.size and contract.reaches(ordered[position], own)

  spec reaching = ordered.filter(storm => contract.reaches(storm, own))
  spec row = ordered[..position].count(storm => contract.reaches(storm, own))
  claim row < reaching.size and reaching[row] == ordered[position]
  claim reaching[..row] == ordered[..position].filter(storm => contract.reaches(storm, own))
}

proof fn stakes_add_up(
  stakes: [Stake],
  own: [Layer],
  first_day: time.Date,
  reaching: [Storm],
  id: Str,
  row: Int,
) {
  require 0 <= row < reaching.size and stakes.size == own.size
  require every i, stake in stakes { stake.is_true_of(own[i], first_day, reaching, id) }
  claim stakes.sum(stake => stake.dues[row].owed)
    == contract.owed(own, id, reaching[row], reaching[..row])
  claim stakes.sum(stake => stake.dues[row].premium_due)
    == contract.premium_due(own, first_day, id, reaching[row], reaching[..row])

  if own.size > 0 {
    stakes_add_up(stakes[..own.size - 1], own[..own.size - 1], first_day, reaching, id, row)
  }
}

proof fn storms_make_the_total(by_storm: [StormAmounts], layer: Layer, reaching: [Storm], id: Str) {
  require by_storm.size == reaching.size
  require every i, amounts in by_storm {
    amounts.owed == contract.part(layer, id, contract.paid_for(layer, reaching[i], reaching[..i]))
  }

  claim by_storm.sum(it => it.owed) == contract.owed_in_all(layer, id, reaching)

  if by_storm.size > 0 {
    storms_make_the_total(by_storm[..by_storm.size - 1], layer, reaching[..by_storm.size - 1], id)
  }
}
