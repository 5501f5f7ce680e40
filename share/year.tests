import time
import ./layers { Share }
import ./money { Percent }
import ./program { Program, gulf_wind }
import ./reinstatement { Rates, Reinstatement }

pub fn day(text: Str) -> time.Date { time.Date.parse(text) else panic("not a date") }

pub fn storm(name: Str, date: Str, loss: Amount) -> Storm {
  Storm { id: name, name, date: day(date), loss }
}

// The lower layer is 90% placed, and there's a gap between the two.
pub fn two_layers() -> Tower {
  lower_shares = [
    Share { reinsurer_id: "alder", percent: 60 },
    Share { reinsurer_id: "boreal", percent: 30 },
  ]
  upper_shares = [Share { reinsurer_id: "boreal", percent: 100 }]
  [
    Layer {
      id: "1",
      name: "Lower",
      bottom: 100,
      top: 300,
      annual_limit: 300,
      shares: lower_shares,
    },
    Layer {
      id: "2",
      name: "Upper",
      bottom: 400,
      top: 900,
      annual_limit: 500,
      shares: upper_shares,
    },
  ]
}

test "storms use up a layer in date order, and not in the order that they were entered" {
  year = run(gulf_wind(), two_layers(), [
    storm("Cy", "2026-10-01", 1_000), storm("Ada", "2026-08-01", 250),
    storm("Bo", "2026-09-01", 450),
  ])
  expect year.storms.map(it => it.name) == ["Ada", "Bo", "Cy"]
  expect year.covers[0].payments == [150, 150, 0] and year.covers[1].payments == [0, 50, 450]
  expect year.owed_by("alder", 1) == 90 and year.owed_by("boreal", 1) == 45 + 50
  expect year.owed_by("stranger", 1) == 0
  expect [year.retained(0), year.retained(1), year.retained(2)] == [115, 265, 550]
  expect year.covers[1].left() == 0
}

test "a loss at either edge of a layer" {
  (loss, paid) = each((0, 0), (100, 0), (101, 1), (300, 200), (301, 200), (money.max_amount, 200))
  expect run(gulf_wind(), two_layers(), [storm("Ada", "2026-08-01", loss)]).covers[0].payments
    == [paid]
}

test "of two storms on one day, the one that was entered first is paid first" {
  year = run(gulf_wind(), two_layers(), [
    storm("Zed", "2026-08-01", 300), storm("Ada", "2026-08-01", 300),
  ])
  expect year.storms[0].name == "Zed" and year.covers[0].payments == [200, 100]
}

test "the order of one day's storms can move a reinsurer's total by rounding, but not the layer's" {
  half = Layer {
    id: "1",
    name: "Half placed",
    bottom: 10_000_000,
    top: 20_000_000,
    annual_limit: 10_000_000,
    shares: [Share { reinsurer_id: "alder", percent: 50 }],
  }

  (first, second, owed) =
    each((17_000_001, 16_000_000, 4_999_999), (16_000_000, 17_000_001, 5_000_000))
  year =
    run(gulf_wind(), [half], [storm("Ada", "2026-08-01", first), storm("Bo", "2026-08-01", second)])
  expect year.total(position => year.owed_by("alder", position)) == owed
  expect year.covers[0].used() == 10_000_000
}

test "a withdrawn storm uses up nothing" {
  withdrawn = Storm { ..storm("Ada", "2026-08-01", 300), is_withdrawn: true }
  expect run(gulf_wind(), two_layers(), [
    withdrawn,
    storm("Bo", "2026-09-01", 300),
  ]).covers[0].payments == [200]
}

test "with no layers the insurer keeps everything, and with no storms nothing is used" {
  expect run(gulf_wind(), [], [storm("Ada", "2026-08-01", 250)]).retained(0) == 250
  expect run(gulf_wind(), two_layers(), []).covers.map(cover => cover.left()) == [300, 500]
}

test "what's lost to rounding stays with the insurer" {
  year = run(gulf_wind(), two_layers(), [storm("Ada", "2026-08-01", 103)])
  expect year.owed_by("alder", 0) == 1 and year.owed_by("boreal", 0) == 0
  expect year.retained(0) == 102
}

// ## Against a slow model

pub type Small = Int where 0 <= it <= 40

pub data LayerPlan {
  gap: Small,
  width: Small,
  limit: Small,
  alder: Small,
  boreal: Small,
  premium: Small?,
  rates: Rates,
  is_pro_rata: Bool,
}

pub fn tower_from(plans: [LayerPlan]) -> Tower {
  var tower = List<Layer>()
  for i, plan in plans.first_items(4) {
    bottom = (tower.last()?.top else 0) + plan.gap / 4
    var shares = List<Share>()
    for (reinsurer_id, size) in [("alder", plan.alder), ("boreal", plan.boreal)] {
      if size > 0 {
        shares.push(Share { reinsurer_id, percent: Percent.units(size * 12_500) })
      }
    }

    top = bottom + plan.width + 1
    dearest = (top - bottom) * 100 / max(1, plan.rates.max() else 0)
    reinstatement = Reinstatement {
      premium: plan.premium.map(it => min(it, dearest)),
      rates: plan.rates,
      is_pro_rata: plan.is_pro_rata,
    }

    tower.push(Layer {
      id: "{i}",
      name: "Layer {i}",
      bottom,
      top,
      annual_limit: plan.limit + 1,
      shares,
      reinstatement,
    })
  }

  tower
}

pub fn storms_from(plans: [(Small, Small)]) -> List<Storm> {
  var entered = List<Storm>()
  for i, (days, loss) in plans {
    entered.push(storm("{i}", "2026-08-0{days % 9 + 1}", loss * 3))
  }

  entered
}

pub fn program_from(layers: [LayerPlan], losses: [(Small, Small)]) -> Program {
  Program {
    id: "gulf",
    details: gulf_wind(),
    layers: tower_from(layers),
    storms: storms_from(losses),
  }
}

// Goes through the calendar a day at a time, and through each loss a dollar at a time.
fn payments_by_hand(layer: Layer, entered: [Storm]) -> List<Int> {
  var payments = List<Int>(), used = 0
  for day_of_month in 1..=9 {
    for storm in entered {
      if storm.date.day != day_of_month { continue }
      used_before = used
      for dollar in 1..=storm.loss {
        if layer.bottom < dollar <= layer.top and used < layer.annual_limit { used += 1 }
      }

      payments.push(used - used_before)
    }
  }

  payments
}

test "matches a slow model, and every dollar is borne once" (
  layers: List<LayerPlan>,
  losses: List<(Small, Small)>,
) {
  entered = storms_from(losses)
  year = run(gulf_wind(), tower_from(layers), entered)
  for cover in year.covers {
    expect cover.payments == payments_by_hand(cover.layer, entered)
  }

  for position, storm in year.storms {
    owed = year.owed_by("alder", position) + year.owed_by("boreal", position)
    expect year.retained(position) >= 0 and owed + year.retained(position) == storm.loss
  }
}
