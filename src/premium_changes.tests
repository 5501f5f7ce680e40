// How changes move reinstatement premiums, and who is told.
import calls { Edit, Seen }
import test_tabs { css }
import server/scenarios
import ../share/layer_form { LayerForm }
import ../share/storms { Storm }
import ../share/year { day }
import ./main { play }
import ./people { invited }
import ./samples { Sample, millions, priced_year }
import ./screens { open_history, open_statement, open_storm, table_in, wording_at }

// Alder's, Boreal's and Castellan's. They start at 2, 2 and 1.
fn notice_counts(sample: Sample) -> List<Int> {
  [sample.alder(), sample.boreal(), sample.castellan()].map(id => Int(sample.notices(id).size))
}

fn last_told_alder(sample: Sample) -> List<Text> {
  sample.notices(sample.alder())[0].shifts.map(it => {
    "{it.event.name}: owes {it.before} to {it.after}, due {it.premium_before} to {it.premium_after}"
  })
}

test "revising an early storm moves a later one's premium, though not its loss" with scenarios {
  play(() => {
    sample = priced_year()
    sample.revise("Ada", 20)
    expect last_told_alder(sample) == [
      "Ada: owes 3750000 to 2500000, due 750000 to 500000",
      "Bea: owes 5000000 to 5000000, due 250000 to 500000",
    ]
    expect notice_counts(sample) == [3, 3, 1] and sample.history().size == 3
    expect sample.history(storm_id: sample.storm("Bea").id)[0] == sample.history()[0]

    sample.set_withdrawn("Ada", true)
    expect last_told_alder(sample) == [
      "Ada: owes 2500000 to 0, due 500000 to 0",
      "Bea: owes 5000000 to 5000000, due 500000 to 1000000",
    ]
  })
}

test "a new premium is one entry, moves no loss, and tells just those whose premiums move"
    with scenarios {
  play(() => {
    sample = priced_year()
    sample.change_layer(0, layer => { layer.premium = millions(5) })
    expect notice_counts(sample) == [3, 3, 1] and sample.history().size == 3
    expect sample.history()[0].movements.all(it => it.amount() == 0)
    expect last_told_alder(sample) == [
      "Ada: owes 3750000 to 3750000, due 750000 to 937500",
      "Bea: owes 5000000 to 5000000, due 250000 to 312500",
    ]

    sample.change_layer(1, layer => { layer.premium = millions(3) })
    expect notice_counts(sample) == [3, 3, 1] and sample.history().size == 4
  })
}

test "pro rata as to time, a new date alone is enough for a notice" with scenarios {
  play(() => {
    sample = priced_year()
    sample.change_layer(0, layer => { layer.is_pro_rata = true })
    sample.revise_to(Storm { ..sample.storm("Ada"), date: day("2025-08-02") })
    expect last_told_alder(sample) == ["Ada: owes 3750000 to 3750000, due 314383 to 312328"]
    expect notice_counts(sample) == [4, 4, 1]
  })
}

test "a reinsurer is told even if its net didn't move" with scenarios {
  play(() => {
    sample = priced_year()
    sample.change_layer(0, layer => {
      layer.premium = millions(20)
      layer.annual_limit = millions(100)
    })

    sample.revise("Ada", 20)
    expect last_told_alder(sample) == ["Ada: owes 3750000 to 2500000, due 3750000 to 2500000"]
  })
}

// ## On the screen

test "the preview and the history show the premiums that move, apart from the loss"
    with scenarios, test_tabs {
  play(() => {
    sample = priced_year()
    tab = open_storm(sample, "Ada", reader: invited("ann", :analyst).0)
    tab.type("Loss to the insurer", "20m")
    loss: List<Text> = [
      "Borne by | Ada",
      "Alder Re | −$1,250,000",
      "Boreal | −$2,500,000",
      "The insurer | −$1,250,000",
      "Change in loss | −$5,000,000",
    ]
    premiums: List<Text> = [
      "Storm | Before | After | Change",
      "Ada · Due to Alder Re Owes $3,750,000 → $2,500,000 | $750,000 | $500,000 | −$250,000",
      "Ada · Due to Boreal Owes $7,500,000 → $5,000,000 | $1,500,000 | $1,000,000 | −$500,000",
      "Ada · Paid by the insurer Keeps $13,750,000 → $12,500,000 | $2,250,000 | $1,500,000 | −$750,000",
      "Bea · Due to Alder Re Knock-on effect · Owes $5,000,000, as before | $250,000 | $500,000 | +$250,000",
      "Bea · Due to Boreal Knock-on effect · Owes $10,000,000, as before | $500,000 | $1,000,000 | +$500,000",
      "Bea · Paid by the insurer Knock-on effect · Keeps $21,000,000, as before | $750,000 | $1,500,000 | +$750,000",
    ]

    expect table_in(tab, "If you save this") == loss
    expect table_in(tab, "If you save this: reinstatement premiums") == premiums
    tab.click("Save revision")
    tab.visit("/programs/{sample.id}/storms/{sample.storm("Bea").id}")
    expect table_in(tab, "Ada was revised") == loss
    expect table_in(tab, "Ada was revised: reinstatement premiums") == premiums
    expect tab.texts(css("summary"))[0]
      == "Reinsurers owe $3,750,000 less. Reinstatement premiums come to the same in all. Those for Bea change as a result."
  })
}

test "a notice shows the premiums that moved, apart from the loss" with scenarios, test_tabs {
  play(() => {
    sample = priced_year()
    sample.revise("Ada", 20)
    tab = open_statement(sample, sample.alder())
    expect tab.texts(css("summary"))[..2] == [
      "You owe $1,250,000 less. You're due the same in reinstatement premiums. What you're due for Bea has changed as a result.",
      "You owe $5,000,000 more. You're due $250,000 more in reinstatement premiums.",
    ]
    expect table_in(tab, "Ada was revised")[1..]
      == ["Ada Aug 1, 2025 | $3,750,000 | $2,500,000 | −$1,250,000"]
    expect table_in(tab, "Ada was revised: reinstatement premiums")[1..] == [
      "Ada Aug 1, 2025 | $750,000 | $500,000 | −$250,000",
      "Bea Sep 1, 2025 · Knock-on effect · You owe $5,000,000, as before | $250,000 | $500,000 | +$250,000",
      "These storms | $1,000,000 | $1,000,000 | –",
    ]
  })
}

test "the history gives a layer's old and new terms, even once it has no premium"
    with scenarios, test_tabs {
  play(() => {
    sample = priced_year()
    sample.remove_layer(1)
    sample.change_layer(0, layer => { layer.premium = millions(5) })
    sample.change_layer(0, layer => {
      layer.premium = none
      layer.rates = [100, 50]
      layer.is_pro_rata = true
    })

    tab = open_history(sample)
    expect tab.texts(css(".facts li"))[..9] == [
      "Premium: $5m → None", "Rates: 100% → 100% then 50%", "Pro rata as to time: No → Yes",
      "Premium: $4m → $5m",
      "Band: $30m to $80m", "Most in a year: $50m", "Premium: $2m", "Rates: 100%",
      "Pro rata as to time: No",
    ]
    expect tab.texts(css("summary"))[0]
      == "Nobody's part of a loss changes. Reinsurers are due $3,750,000 less in reinstatement premiums."
    expect tab.count(css(".timeline > :first-child table")) == 1

    tab.visit("/programs/{sample.id}/statements/{sample.alder()}")
    expect tab.texts(css("summary"))[0]
      == "You owe the same in all. You're due $1,250,000 less in reinstatement premiums."
    expect tab.count(css(".timeline > :first-child table")) == 1
  })
}

test "when a premium goes or comes, the history leaves out the terms that stayed the same"
    with scenarios, test_tabs {
  play(() => {
    sample = priced_year()
    sample.change_layer(0, layer => { layer.premium = none })
    sample.change_layer(0, layer => {
      layer.premium = millions(4)
      layer.rates = [50]
    })

    tab = open_history(sample)
    expect wording_at(tab, 1) == ["First was changed", "Premium: $4m → None"]
    expect wording_at(tab, 0) == ["First was changed", "Premium: None → $4m", "Rates: 100% → 50%"]
  })
}

test "a date outside the year is previewed, and then refused" with scenarios, test_tabs {
  (date, figures) = each(("1202-08-01", "$750,000 | +$435,617"), ("2026-08-01", "– | −$314,383"))
  play(() => {
    sample = priced_year()
    sample.change_layer(0, layer => {
      layer.is_pro_rata = true
      layer.annual_limit = millions(70)
    })

    tab = open_storm(sample, "Ada")
    tab.type("Date", date)
    expect table_in(tab, "If you save this: reinstatement premiums")[1].ends_with(figures)
    tab.click("Save revision")
    expect tab.has_text(css("form"), "That date is outside the program's year")
  })
}
