// What each party bears, written plainly for claims to compare the code with. None of this runs,
// and it calls none of the code that it judges, so that one slip can't change both.
part proofs/contract

import time
import ./layers { Layer, Share }
import ./reinstatement { Rates, Reinstatement }
import ./storms { Storm }

// The storms that count, in date order. Those of one day stay in the order that they were entered.
pub spec fn counted(entered: [Storm]) -> [Storm] {
  entered.filter(storm => not storm.is_withdrawn).sorted_by(storm => storm.date)
}

// The part of a loss that's between a layer's bottom and its top.
pub spec fn within(layer: Layer, loss: Int) -> Int { max(0, min(loss, layer.top) - layer.bottom) }

// What a layer pays for these storms together.
pub spec fn paid_in_all(layer: Layer, storms: [Storm]) -> Int {
  min(layer.annual_limit, storms.sum(storm => within(layer, storm.loss)))
}

// What it pays for one storm, which is its part of the loss, or else what the earlier ones left.
pub spec fn paid_for(layer: Layer, storm: Storm, earlier: [Storm]) -> Int {
  min(within(layer, storm.loss), layer.annual_limit - paid_in_all(layer, earlier))
}

pub spec fn has_share(layer: Layer, reinsurer_id: Str) -> Bool {
  layer.shares.any(share => share.reinsurer_id == reinsurer_id)
}

pub spec fn own_layers(layers: [Layer], reinsurer_id: Str) -> [Layer] {
  layers.filter(layer => has_share(layer, reinsurer_id))
}

pub spec fn reaches(storm: Storm, layers: [Layer]) -> Bool {
  layers.any(layer => within(layer, storm.loss) > 0)
}

// A reinsurer's share of a layer, in millionths.
pub spec fn millionths(layer: Layer, reinsurer_id: Str) -> Int {
  layer.shares.first_where(share => share.reinsurer_id == reinsurer_id)?.percent.units else 0
}

// A reinsurer's part of an amount that a layer pays, rounded down.
pub spec fn part(layer: Layer, reinsurer_id: Str, amount: Int) -> Int {
  amount * millionths(layer, reinsurer_id) / 1_000_000
}

// The parts of all of the layer's shares together.
pub spec fn all_parts(layer: Layer, amount: Int) -> Int {
  layer.shares.sum(share => amount * share.percent.units / 1_000_000)
}

// What a reinsurer owes for a storm, under all of the layers.
pub spec fn owed(layers: [Layer], reinsurer_id: Str, storm: Storm, earlier: [Storm]) -> Int {
  layers.sum(layer => part(layer, reinsurer_id, paid_for(layer, storm, earlier)))
}

// What a reinsurer owes under one layer for all of these storms, if they come in this order.
pub spec fn owed_in_all(layer: Layer, reinsurer_id: Str, storms: [Storm]) -> Int {
  last = storms.last() else return 0
  earlier = storms[..storms.size - 1]
  owed_in_all(layer, reinsurer_id, earlier)
    + part(layer, reinsurer_id, paid_for(layer, last, earlier))
}

// What stays with the insurer, which is whatever no share pays.
pub spec fn kept(layers: [Layer], storm: Storm, earlier: [Storm]) -> Int {
  storm.loss - layers.sum(layer => all_parts(layer, paid_for(layer, storm, earlier)))
}

// Whether a list names everyone who has a share of these layers, and each of them only once.
pub spec fn lists_everyone(reinsurer_ids: [Text], layers: [Layer]) -> Bool {
  every layer in layers {
    every share in layer.shares { reinsurer_ids.count(id => id == share.reinsurer_id) == 1 }
  }
}

// ## Buying cover back

pub spec fn most_bought(layer: Layer) -> Int {
  max(0, layer.annual_limit - (layer.top - layer.bottom))
}

// What's bought back after these storms together.
pub spec fn bought_in_all(layer: Layer, storms: [Storm]) -> Int {
  min(paid_in_all(layer, storms), most_bought(layer))
}

// What's bought back after one storm, which is what the layer pays, or else what's left to buy.
pub spec fn bought_for(layer: Layer, storm: Storm, earlier: [Storm]) -> Int {
  min(paid_for(layer, storm, earlier), most_bought(layer) - bought_in_all(layer, earlier))
}

// A program's year has 366 days if it takes in a February 29.
pub spec fn days_in_year(first_day: time.Date) -> Int {
  year = if first_day.month <= 2 { first_day.year } else { first_day.year + 1 }
  if year % 4 == 0 and (year % 100 != 0 or year % 400 == 0) { 366 } else { 365 }
}

// The year's days, less those that come before this date.
pub spec fn days_left(first_day: time.Date, date: time.Date) -> Int {
  max(0, days_in_year(first_day) - max(0, date.day_number() - first_day.day_number()))
}

// How much of the year's first `bought` goes at the rate that has this position.
pub spec fn at_rate(rates: Rates, position: Int, width: Int, bought: Int) -> Int {
  beyond = max(0, bought - position * width)
  if position == rates.size - 1 { beyond } else { min(beyond, width) }
}

// Rate × amount bought back, summed over the first `count` rates, as the year's total goes from
// `start` to `end`.
pub spec fn rated(rates: Rates, count: Int, width: Int, start: Int, end: Int) -> Int {
  require count <= rates.size
  claim if start == end { result == 0 }

  if count <= 0 { return 0 }
  last = count - 1
  rated(rates, last, width, start, end)
    + rates[last] * (at_rate(rates, last, width, end) - at_rate(rates, last, width, start))
}

// Premium × rate × amount ÷ width, perhaps for just the days that are left, rounded down once.
pub spec fn price(
  terms: Reinstatement,
  width: Int,
  start: Int,
  end: Int,
  first_day: time.Date,
  date: time.Date,
) -> Int {
  opaque

  require width > 0
  claim if start == end { result == 0 }

  full = (terms.premium else 0) * rated(terms.rates, terms.rates.size, width, start, end)
  if terms.is_pro_rata {
    full * days_left(first_day, date) / (100 * width * days_in_year(first_day))
  } else {
    full / (100 * width)
  }
}

// What the whole layer charges for one storm, in a year that starts on `first_day`.
pub spec fn charge(layer: Layer, first_day: time.Date, storm: Storm, earlier: [Storm]) -> Int {
  start = bought_in_all(layer, earlier)
  end = start + bought_for(layer, storm, earlier)
  price(layer.reinstatement, layer.top - layer.bottom, start, end, first_day, storm.date)
}

// The reinstatement premium that a reinsurer is due for a storm, under all of the layers.
pub spec fn premium_due(
  layers: [Layer],
  first_day: time.Date,
  reinsurer_id: Str,
  storm: Storm,
  earlier: [Storm],
) -> Int {
  layers.sum(layer => part(layer, reinsurer_id, charge(layer, first_day, storm, earlier)))
}

// What the insurer pays, which leaves out the part of each charge that no reinsurer took.
pub spec fn premium_paid(
  layers: [Layer],
  first_day: time.Date,
  storm: Storm,
  earlier: [Storm],
) -> Int {
  layers.sum(layer => all_parts(layer, charge(layer, first_day, storm, earlier)))
}
