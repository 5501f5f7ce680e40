// What follows from the contract's definitions.
part of contract

// The order of the storms, such as two on one day, can't change what a layer pays for the year.
pub proof fn order_leaves_the_total_alone(layer: Layer, storms: [Storm], reordered: [Storm]) {
  require is_permutation(storms, reordered)
  claim paid_in_all(layer, storms) == paid_in_all(layer, reordered)
}

// A reinsurer never owes more than its percentage of what a layer pays for the year, and rounding
// lets it off less than one unit for each storm.
pub proof fn rounding_is_slight(layer: Layer, reinsurer_id: Str, storms: [Storm]) {
  spec exact = paid_in_all(layer, storms) * millionths(layer, reinsurer_id)
  claim 0 <= exact - owed_in_all(layer, reinsurer_id, storms) * 1_000_000 <= storms.size * 999_999

  if storms.last() is some(last) {
    spec earlier = storms[..storms.size - 1]
    rounding_is_slight(layer, reinsurer_id, earlier)
    prove paid_in_all(layer, storms) == paid_in_all(layer, earlier) + paid_for(layer, last, earlier)
  }
}

// Nothing is lost: the reinsurers' own amounts and the insurer's part add up to a storm's loss.
pub proof fn every_loss_is_borne(
  layers: [Layer],
  reinsurer_ids: [Text],
  storm: Storm,
  earlier: [Storm],
) {
  require lists_everyone(reinsurer_ids, layers)
  claim reinsurer_ids.sum(id => owed(layers, id, storm, earlier)) + kept(layers, storm, earlier)
    == storm.loss

  prove every layer in layers {
    all_parts(layer, paid_for(layer, storm, earlier))
      == reinsurer_ids.sum(id => part(layer, id, paid_for(layer, storm, earlier)))
  } by {
    parts_add_up(layer, reinsurer_ids, paid_for(layer, storm, earlier))
  }

  sum_by_rows_or_columns(
    reinsurer_ids,
    layers,
    (id, layer) => part(layer, id, paid_for(layer, storm, earlier)),
    id => owed(layers, id, storm, earlier),
    layer => all_parts(layer, paid_for(layer, storm, earlier)),
  )
}

proof fn parts_add_up(layer: Layer, reinsurer_ids: [Text], amount: Int) {
  require every share in layer.shares { reinsurer_ids.count(id => id == share.reinsurer_id) == 1 }
  claim reinsurer_ids.sum(id => part(layer, id, amount)) == all_parts(layer, amount)

  prove every id in reinsurer_ids {
    part(layer, id, amount) == layer.shares.sum(share => part_by(share, id, amount))
  } by {
    only_one_share_counts(layer.shares, id, amount)
  }

  prove every share in layer.shares {
    amount * share.percent.units / 1_000_000 == reinsurer_ids.sum(id => part_by(share, id, amount))
  } by {
    only_one_id_counts(share, reinsurer_ids, amount)
  }

  sum_by_rows_or_columns(
    reinsurer_ids,
    layer.shares,
    (id, share) => part_by(share, id, amount),
    id => part(layer, id, amount),
    share => amount * share.percent.units / 1_000_000,
  )
}

spec fn part_by(share: Share, reinsurer_id: Str, amount: Int) -> Int {
  if share.reinsurer_id == reinsurer_id { amount * share.percent.units / 1_000_000 } else { 0 }
}

proof fn only_one_share_counts(shares: [Share], id: Str, amount: Int) {
  require shares.count(share => share.reinsurer_id == id) <= 1
  claim shares.sum(share => part_by(share, id, amount))
    == if shares.first_where(share => share.reinsurer_id == id) is some(own) {
      part_by(own, id, amount)
    } else {
      0
    }

  if shares.size > 0 { only_one_share_counts(shares[..shares.size - 1], id, amount) }
}

proof fn only_one_id_counts(share: Share, reinsurer_ids: [Text], amount: Int) {
  claim reinsurer_ids.sum(id => part_by(share, id, amount))
    == reinsurer_ids.count(id => id == share.reinsurer_id)
      * (amount * share.percent.units / 1_000_000)

  if reinsurer_ids.size > 0 {
    only_one_id_counts(share, reinsurer_ids[..reinsurer_ids.size - 1], amount)
  }
}

// ## Buying cover back

// If a layer's premium fits its width at every rate, no amount costs more than itself to buy back.
pub proof fn price_fits(
  terms: Reinstatement,
  width: Int,
  start: Int,
  end: Int,
  first_day: time.Date,
  date: time.Date,
) {
  spec premium = terms.premium else 0

  require width > 0 and 0 <= start <= end
  require every rate in terms.rates { premium * rate <= width * 100 }

  claim price(terms, width, start, end, first_day, date) <= end - start

  rates_fit(premium, terms.rates, terms.rates.size, width, start, end)
}

proof fn rates_fit(premium: Int, rates: Rates, count: Int, width: Int, start: Int, end: Int) {
  require width > 0 and 0 <= start <= end and 0 <= count <= rates.size
  require every rate in rates { premium * rate <= width * 100 }

  spec reach = if count == rates.size { end } else { count * width }
  claim premium * rated(rates, count, width, start, end)
    <= 100 * width * (min(end, reach) - min(start, reach))

  if count > 0 {
    spec last = count - 1
    rates_fit(premium, rates, last, width, start, end)
    mul_monotonic(
      premium * rates[last],
      100 * width,
      at_rate(rates, last, width, end) - at_rate(rates, last, width, start),
    )
  }
}

// Layers that differ only in their premiums, rates or choices about time divide a loss alike.
pub proof fn premiums_leave_the_loss_alone(
  layers: [Layer],
  repriced: [Layer],
  reinsurer_id: Str,
  storm: Storm,
  earlier: [Storm],
) {
  require layers.size == repriced.size and every i, layer in layers {
    (layer.bottom, layer.top, layer.annual_limit)
        == (repriced[i].bottom, repriced[i].top, repriced[i].annual_limit)
      and layer.shares == repriced[i].shares
  }

  claim owed(layers, reinsurer_id, storm, earlier) == owed(repriced, reinsurer_id, storm, earlier)
  claim kept(layers, storm, earlier) == kept(repriced, storm, earlier)

  if layers.size > 0 {
    premiums_leave_the_loss_alone(
      layers[..layers.size - 1],
      repriced[..layers.size - 1],
      reinsurer_id,
      storm,
      earlier,
    )
  }
}
