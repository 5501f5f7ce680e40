import ./layers { Layer, Share }
import ./money { max_amount }
import ./program { gulf_wind }
import ./storms { Storm }
import ./year { LayerPlan, Small, run, storm, storms_from, tower_from }

const million = 1_000_000

fn first(limit: Int = 40, rates: Rates = [100], is_pro_rata: Bool = false) -> Layer {
  Layer {
    id: "1",
    name: "First",
    bottom: 10 * million,
    top: 30 * million,
    annual_limit: limit * million,
    shares: [
      Share { reinsurer_id: "alder", percent: 25 },
      Share { reinsurer_id: "boreal", percent: 50 },
    ],
    reinstatement: Reinstatement { premium: 4 * million, rates, is_pro_rata },
  }
}

fn in_2025() -> Details { gulf_wind("2025-01-01") }

fn ada_and_bea() -> List<Storm> {
  [storm("Ada", "2025-08-01", 25 * million), storm("Bea", "2025-09-01", 40 * million)]
}

test "what a layer pays is bought back in date order, up to its annual limit less its width" {
  year = run(in_2025(), [first()], each(ada_and_bea(), ada_and_bea().reversed()))
  expect year.covers[0].buy_backs == [
    BuyBack { amount: 15 * million, charge: 3_000_000 },
    BuyBack { amount: 5 * million, charge: 1_000_000 },
  ]
  expect [year.premium_due("alder", 0), year.premium_due("alder", 1)] == [750_000, 250_000]
  expect year.total(position => year.premium_due("boreal", position)) == 2_000_000
  expect year.total(position => year.premium_paid(position)) == 3_000_000
}

test "nothing is bought back if the annual limit is no larger than the width" {
  buy_backs = first(limit: each(5, 20)).buy_backs(in_2025(), ada_and_bea())
  expect buy_backs == List.filled(2, BuyBack { amount: 0, charge: 0 })
}

test "each width's worth goes at the next rate, and the last rate goes on" {
  (rates, charges) = each(
    ([100, 50], [3_000_000, 2_500_000, 1_500_000, 0]),
    ([0, 100], [0, 3_000_000, 3_000_000, 0]),
  )
  later = [storm("Cy", "2025-10-01", 30 * million), storm("Dee", "2025-11-01", 30 * million)]
  year = run(in_2025(), [first(limit: 70, rates: [rates[0], rates[1]])], ada_and_bea() + later)
  cover = year.covers[0]
  expect cover.payments == [15_000_000, 20_000_000, 20_000_000, 15_000_000]
  expect cover.buy_backs.map(it => it.amount) == [15_000_000, 20_000_000, 15_000_000, 0]
  expect cover.buy_backs.map(it => Int(it.charge)) == charges
}

test "pro rata as to time, a charge is for the days that are left" {
  year = run(in_2025(), [first(is_pro_rata: true)], ada_and_bea())
  expect year.covers[0].buy_backs.map(it => it.charge) == [1_257_534, 334_246]
  expect [year.premium_due("alder", 0), year.premium_due("alder", 1)] == [314_383, 83_561]
}

test "a leap year's first day is charged in full, and its last for one day of 366" {
  (date, charge) = each(("2024-01-01", 3_000_000), ("2024-12-31", 8_196))
  ada = storm("Ada", date, 25 * million)
  expect first(is_pro_rata: true).buy_backs(gulf_wind("2024-01-01"), [ada])[0].charge == charge
}

test "a very large charge is exact" {
  layer = Layer {
    ..first(),
    bottom: 0,
    top: 499_999_999_999,
    annual_limit: max_amount,
    shares: [Share { reinsurer_id: "alder", percent: 33.3333 }],
    reinstatement: Reinstatement { premium: 333_333_333_332, rates: [150], is_pro_rata: true },
  }

  year = run(in_2025(), [layer], [storm("Ada", "2025-08-01", 456_789_012_345)])
  expect year.covers[0].buy_backs[0].charge == 191_475_942_160
  expect year.owed_by("alder", 0) == 152_262_851_851
  expect year.premium_due("alder", 0) == 63_825_250_228
}

// ## Against a slow model

// Buys the cover back a dollar at a time, and counts the days on a calendar.
fn buy_backs_by_hand(layer: Layer, details: Details, ordered: [Storm]) -> List<BuyBack> {
  (terms, width) = (layer.reinstatement, layer.top - layer.bottom)
  calendar = details.first_day.through(details.last_day())
  var found = List<BuyBack>(), bought = 0
  for storm in ordered {
    var amount = 0, rates = 0
    for dollar in 1..=storm.loss {
      if layer.bottom < dollar <= layer.top and bought + width < layer.annual_limit {
        rates += terms.rates[min(bought / width, terms.rates.size - 1)]
        amount += 1
        bought += 1
      }
    }

    days = calendar.count(it => not terms.is_pro_rata or it >= storm.date)
    charge = (terms.premium else 0) * rates * days / (100 * width * calendar.size)
    found.push(BuyBack { amount, charge })
  }

  found
}

test "matches a slow model, and no net is negative" (
  plan: LayerPlan,
  stretch: Small,
  losses: List<(Small, Small)>,
) {
  // A plan's own annual limit would seldom reach the later rates.
  planned = tower_from([plan])[0]
  layer = Layer { ..planned, annual_limit: planned.annual_limit + stretch * planned.width() / 5 }
  year = run(gulf_wind(), [layer], storms_from(losses))
  expect year.covers[0].buy_backs == buy_backs_by_hand(layer, gulf_wind(), year.storms)
  for position in 0..year.storms.size {
    ids = ["alder", "boreal"]
    expect ids.all(id => year.premium_due(id, position) <= year.owed_by(id, position))
    expect ids.sum(id => year.premium_due(id, position)) == year.premium_paid(position)
  }
}
