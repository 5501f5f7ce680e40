// What makes a statement true of its program, going by the contract. None of this runs. It repeats
// the code in statement.stet on purpose, so that one slip can't change both.
part of statement

// It has each of the reinsurer's layers and each storm that reached one, in order, and no others.
pub spec fn Statement.is_true_of(
  self,
  layers: [Layer],
  entered: [Storm],
  reinsurer_id: Str,
) -> Bool {
  own = contract.own_layers(layers, reinsurer_id)
  reaching = contract.counted(entered).filter(storm => contract.reaches(storm, own))
  @events == reaching.map(storm => Event { name: storm.name, date: storm.date })
    and @stakes.size == own.size
    and every i, stake in @stakes {
      stake.is_true_of(own[i], @details.first_day, reaching, reinsurer_id)
    }
}

pub spec fn Stake.is_true_of(
  self,
  layer: Layer,
  first_day: time.Date,
  reaching: [Storm],
  reinsurer_id: Str,
) -> Bool {
  left = layer.annual_limit - contract.paid_in_all(layer, reaching)
  (@name, @bottom, @top, @annual_limit) == (layer.name, layer.bottom, layer.top, layer.annual_limit)
    and @reinstatement == layer.reinstatement
    and @percent.units == contract.millionths(layer, reinsurer_id)
    and @could_still_owe == contract.part(layer, reinsurer_id, left)
    and @dues.size == reaching.size
    and every i, amounts in @dues {
      paid = contract.paid_for(layer, reaching[i], reaching[..i])
      charge = contract.charge(layer, first_day, reaching[i], reaching[..i])
      amounts.owed == contract.part(layer, reinsurer_id, paid)
        and amounts.is_capped == (paid < contract.within(layer, reaching[i].loss))
        and amounts.premium_due == contract.part(layer, reinsurer_id, charge)
    }
}
