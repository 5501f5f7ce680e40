// Runs generated changes through the real server, and compares what each reinsurer is sent with a
// model that's written from the rules. The proofs compare the code with share/contract.stet, so
// this is what would notice a mistake that those two shared.
import calls { Edit }
import server/scenarios
import ../share/estimate { Estimate, Revision }
import ../share/layer_news { LayerTerms, OwnLayer }
import ../share/money { Percent }
import ../share/reinstatement { Rates, Reinstatement }
import ../share/statement { StormAmounts }
import ../share/typed_amount { TypedAmount }
import ../share/year { day }
import ./estimates
import ./main { play, restart }
import ./samples { Sample, millions, sample_program }

// With so few days, storms often share one. The losses aren't round, so that rounding shows.
type Day = Int where 1 <= it <= 3
type Loss = small | in_lower | above_lower | in_upper | huge

table Loss.amount(self) -> Int {
  :small       => 9_999_999
  :in_lower    => 17_000_001
  :above_lower => 33_333_333
  :in_upper    => 71_234_567
  :huge        => 500_000_000
}

// Lower is 20m wide, so this premium suits any rate.
const lower_premium = 9_876_543

data Price { has_premium: Bool, rates: Rates, is_pro_rata: Bool }

type Step =
  | enter(Day, Loss)
  | revise(u8, Day, Loss)
  | withdraw_or_restore(u8)
  | limit_lower(Day)
  | swap_lower_shares
  | price_lower(Price)
  | restart

type Steps = List<Step> where it.size <= 12

data ModelStorm { name: Text, day: Int, loss: Int, counts: Bool = true }

// The layers are sample_program's, and a reinsurer is 0 for Alder or 1 for Boreal.
data Model {
  entered: List<ModelStorm> = [],
  lower_limit: Int = 30_000_000,
  lower_percents: List<Int> = [60, 30],
  lower_price: Price = Price { has_premium: false, rates: [100], is_pro_rata: false },
}

// By the storm's name, leaving out those for which it owes nothing.
fn Model.owed(self, reinsurer: Int) -> Map<Text, Int> {
  var owed = Map<Text, Int>()
  for (bottom, top, limit, percent) in [
    (10_000_000, 30_000_000, @lower_limit, @lower_percents[reinsurer]),
    (40_000_000, 90_000_000, 50_000_000, 100 * reinsurer),
  ] {
    var left = limit
    for today in 1..=3 {
      for storm in @entered {
        if not storm.counts or storm.day != today or storm.loss <= bottom { continue }
        paid = min(left, min(storm.loss, top) - bottom)
        left -= paid
        if paid * percent >= 100 { owed.get_or_insert(storm.name, 0) += paid * percent / 100 }
      }
    }
  }

  owed
}

// Its reinstatement premiums, in the same way. Only Lower can have a premium.
fn Model.due(self, reinsurer: Int) -> Map<Text, Int> {
  (price, width) = (@lower_price, 20_000_000)
  var due = Map<Text, Int>(), bought = 0
  if not price.has_premium { return due }
  for today in 1..=3 {
    // The program ends on May 31, which is the 304th day from August 1.
    days = if price.is_pro_rata { 305 - today } else { 365 }
    for storm in @entered {
      if not storm.counts or storm.day != today { continue }
      var wanted = min(min(storm.loss - 10_000_000, width), @lower_limit - width - bought)
      var rated = 0
      while wanted > 0 {
        piece = min(wanted, width - bought % width)
        rated += piece * price.rates[min(bought / width, price.rates.size - 1)]
        bought += piece
        wanted -= piece
      }

      charge = Int(i128(lower_premium) * rated * days / (100 * width * 365))
      part = charge * @lower_percents[reinsurer] / 100
      if part > 0 { due[storm.name] = part }
    }
  }

  due
}

// Lower as a reinsurer may know it.
fn Model.lower(self, reinsurer: Int) -> OwnLayer {
  reinstatement = Reinstatement {
    premium: if @lower_price.has_premium { lower_premium } else { none },
    rates: @lower_price.rates,
    is_pro_rata: @lower_price.is_pro_rata,
  }

  OwnLayer {
    terms: LayerTerms {
      name: "Lower",
      bottom: 10_000_000,
      top: 30_000_000,
      annual_limit: @lower_limit,
      reinstatement,
    },
    percent: Percent.units(@lower_percents[reinsurer] * 10_000),
  }
}

fn estimate_of(storm: ModelStorm) -> Estimate {
  Estimate {
    name: storm.name,
    date: day("2026-08-0{storm.day}"),
    loss: TypedAmount { amount: storm.loss },
  }
}

fn take_step(sample: Sample, edit model: Model, step: Step) {
  match step {
    :enter(today, loss) => {
      storm = ModelStorm { name: "Storm {model.entered.size}", day: today, loss: loss.amount() }
      _ = sample.lead.send(Server.estimates.enter(sample.id, estimate_of(storm)))
      model.entered.push(storm)
    }
    :revise(which, today, loss) => {
      edit storm = model.entered[which % model.entered.size]
      revised = ModelStorm { ..storm, day: today, loss: loss.amount() }
      seen = sample.storm(storm.name)
      change = Edit.of(Revision(seen), Revision {
        based_on: seen.revision,
        estimate: estimate_of(revised),
      })

      reply = sample.lead.post_call(Server.estimates.revise(sample.id, seen.id, change))
      expect (reply.status() == 200) == (storm.counts and revised != storm)
      if storm.counts { storm = revised }
    }
    :withdraw_or_restore(which) => {
      edit storm = model.entered[which % model.entered.size]
      sample.set_withdrawn(storm.name, storm.counts)
      storm.counts = not storm.counts
    }
    :limit_lower(size) => {
      sample.change_layer(0, layer => { layer.annual_limit = millions(size * 15) })
      model.lower_limit = size * 15_000_000
    }
    :swap_lower_shares => {
      sample.change_layer(0, layer => {
        (first, second) = (layer.shares[0].percent, layer.shares[1].percent)
        layer.shares[0].percent = second
        layer.shares[1].percent = first
      })

      model.lower_percents.reverse()
    }
    :price_lower(price) => {
      sample.change_layer(0, layer => {
        layer.premium = if price.has_premium { TypedAmount { amount: lower_premium } } else { none }
        layer.rates = price.rates
        layer.is_pro_rata = price.is_pro_rata
      })

      model.lower_price = price
    }
    :restart => restart()
  }
}

fn on_statement(
  sample: Sample,
  reinsurer_id: Str,
  figure: fn(StormAmounts) -> Int,
) -> Map<Text, Int> {
  own = sample.statement(reinsurer_id)
  var amounts = Map<Text, Int>()
  for i, event in own.events {
    amount = own.stakes.sum(stake => figure(stake.dues[i]))
    if amount > 0 { amounts[event.name] = amount }
  }

  amounts
}

test "statements and notices agree with a plain model, after any run of changes" (
  price: Price,
  steps: Steps,
) with scenarios {
  set_time_limit(3m)
  play(() => {
    sample = sample_program()
    var model = Model {}, notice_counts = [0, 0]
    for step in [Step.enter(2, :in_upper), :enter(2, :in_lower), :price_lower(price)] + steps {
      before = copy model
      take_step(sample, edit model, step)
      for reinsurer, id in [sample.alder(), sample.boreal()] {
        (was, now) = (before.owed(reinsurer), model.owed(reinsurer))
        (was_due, now_due) = (before.due(reinsurer), model.due(reinsurer))
        expect on_statement(sample, id, it => it.owed) == now
        expect on_statement(sample, id, it => it.premium_due) == now_due

        shifts = model.entered
          .map(
            it => (
              it.name,
              (was.get(it.name) else 0, was_due.get(it.name) else 0),
              (now.get(it.name) else 0, now_due.get(it.name) else 0),
            )
          )
          .filter(((_, old_amounts, new_amounts)) => old_amounts != new_amounts)
        if not shifts.is_empty() { notice_counts[reinsurer] += 1 }
        told = sample.notices(id)
        expect told.size == notice_counts[reinsurer]
        if shifts.is_empty() { continue }
        (old_lower, new_lower) = (before.lower(reinsurer), model.lower(reinsurer))
        if old_lower == new_lower {
          expect told[0].layer is none
        } else {
          expect told[0].headline == "Lower was changed"
          expect told[0].layer == some(:changed(old_lower, new_lower))
        }

        expect told[0].shifts
            .map(
              it => (
                Text(it.event.name),
                (it.before, it.premium_before),
                (it.after, it.premium_after),
              )
            )
            .sorted()
          == shifts.sorted()
      }
    }
  })
}
