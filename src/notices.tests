// Which changes a reinsurer is told of, and the amounts in each notice. layer_changes.tests has
// what one says of a layer.
import test_tabs { css }
import server/scenarios { wait }
import ../share/storms { Storm }
import ../share/year { day }
import ./main { play, restart }
import ./samples { Sample, millions, priced_year, sample_year }
import ./screens { open_history, open_statement, table_in, wording_at }

test "after each kind of change, a reinsurer's notices add up to what it owes" with scenarios {
  play(() => {
    sample = sample_year()
    for step in 0..5 {
      match step {
        0 => sample.revise("Ada", 12)
        1 => sample.set_withdrawn("Bo", true)
        2 => sample.change_layer(0, layer => { layer.annual_limit = millions(7) })
        3 => sample.enter("Di", "2026-07-01", 61)
        else => sample.set_withdrawn("Bo", false)
      }

      for id in [sample.alder(), sample.boreal()] {
        told = sample.notices(id)
        expect told.sum(update => update.shifts.sum(it => it.loss_change()))
          == sample.statement(id).owed()
      }
    }
  })
}

// ## Reinstatement premiums

fn last_told_alder(sample: Sample) -> List<Text> {
  sample.notices(sample.alder())[0].shifts.map(it => {
    "{it.event.name}: owes {it.before} to {it.after}, due {it.premium_before} to {it.premium_after}"
  })
}

test "revising an early storm moves a later one's premium, though not its loss" with scenarios {
  play(() => {
    sample = priced_year()
    sample.revise("Ada", 20)
    expect last_told_alder(sample) == [
      "Ada: owes 3750000 to 2500000, due 750000 to 500000",
      "Bea: owes 5000000 to 5000000, due 250000 to 500000",
    ]
    expect sample.notice_counts() == [3, 3, 1] and sample.history().size == 3
    expect sample.history(storm_id: sample.storm("Bea").id)[0] == sample.history()[0]

    sample.set_withdrawn("Ada", true)
    expect last_told_alder(sample) == [
      "Ada: owes 2500000 to 0, due 500000 to 0",
      "Bea: owes 5000000 to 5000000, due 500000 to 1000000",
    ]
  })
}

test "a new premium is one entry, moves no loss, and tells just those whose premiums move"
    with scenarios {
  play(() => {
    sample = priced_year()
    sample.change_layer(0, layer => { layer.premium = millions(5) })
    expect sample.notice_counts() == [3, 3, 1] and sample.history().size == 3
    expect sample.history()[0].movements.all(it => it.loss_change() == 0)
    expect last_told_alder(sample) == [
      "Ada: owes 3750000 to 3750000, due 750000 to 937500",
      "Bea: owes 5000000 to 5000000, due 250000 to 312500",
    ]

    sample.change_layer(1, layer => { layer.premium = millions(3) })
    expect sample.notice_counts() == [3, 3, 1] and sample.history().size == 4
  })
}

test "pro rata as to time, a new date alone is enough for a notice" with scenarios {
  play(() => {
    sample = priced_year()
    sample.change_layer(0, layer => { layer.is_pro_rata = true })
    sample.revise_to(Storm { ..sample.storm("Ada"), date: day("2025-08-02") })
    expect last_told_alder(sample) == ["Ada: owes 3750000 to 3750000, due 314383 to 312328"]
    expect sample.notice_counts() == [4, 4, 1]
  })
}

test "a new date sends a notice only once it puts the storms in another order"
    with scenarios, test_tabs {
  play(() => {
    sample = priced_year()
    sample.revise_to(Storm { ..sample.storm("Ada"), date: day("2025-09-01") })
    expect sample.notice_counts() == [2, 2, 1]
    sample.revise_to(Storm { ..sample.storm("Ada"), date: day("2025-09-02") })
    expect sample.notice_counts() == [3, 3, 1]
    expect table_in(open_statement(sample, sample.alder()), "Owed")[..3] == [
      "Storm | First | Owed | Reinstatement premium | Net",
      "Bea Sep 1, 2025 | $5,000,000 | $5,000,000 | $1,000,000 | $4,000,000",
      "Ada Sep 2, 2025 | $3,750,000 | $3,750,000 | – | $3,750,000",
    ]
  })
}

test "a reinsurer is told even if its net didn't move" with scenarios {
  play(() => {
    sample = priced_year()
    sample.change_layer(0, layer => {
      layer.premium = millions(20)
      layer.annual_limit = millions(100)
    })

    sample.revise("Ada", 20)
    expect last_told_alder(sample) == ["Ada: owes 3750000 to 2500000, due 3750000 to 2500000"]
  })
}

// ## On the screen

test "a participant watches a revision of an early storm change its share of later ones"
    with scenarios, test_tabs {
  play(() => {
    sample = sample_year()
    tab = open_statement(sample, sample.alder())
    restart()
    sample.revise("Ada", 15)
    wait(1m)
    expect tab.texts(css("summary")) == [
      "Your total doesn't change. Your share of Bo and Cy has changed as a result.",
      "Your total doesn't change. Your share of Cy has changed as a result.",
      "You owe $6,000,000 more. Your share of Cy has changed as a result.",
      "You owe $12,000,000 more.",
    ]

    expect table_in(tab, "Ada was revised") == [
      "Storm | Before | After | Change",
      "Ada Aug 1, 2026 | $9,000,000 | $3,000,000 | −$6,000,000",
      "Bo Sep 1, 2026 · More cover was left for it | $9,000,000 | $12,000,000 | +$3,000,000",
      "Cy Oct 1, 2026 · More cover was left for it | – | $3,000,000 | +$3,000,000",
      "These storms | $18,000,000 | $18,000,000 | –",
    ]
  })
}

test "a notice shows the premiums that moved, apart from the loss" with scenarios, test_tabs {
  play(() => {
    sample = priced_year()
    sample.revise("Ada", 20)
    tab = open_statement(sample, sample.alder())
    expect tab.texts(css("summary"))[..2] == [
      "You owe $1,250,000 less. You're due the same in reinstatement premiums. What you're due for Bea has changed as a result.",
      "You owe $5,000,000 more. You're due $250,000 more in reinstatement premiums.",
    ]
    expect table_in(tab, "Ada was revised")[1..]
      == ["Ada Aug 1, 2025 | $3,750,000 | $2,500,000 | −$1,250,000"]
    expect table_in(tab, "Ada was revised: reinstatement premiums")[1..] == [
      "Ada Aug 1, 2025 | $750,000 | $500,000 | −$250,000",
      "Bea Sep 1, 2025 · Knock-on effect · You owe $5,000,000, as before | $250,000 | $500,000 | +$250,000",
      "These storms | $1,000,000 | $1,000,000 | –",
    ]
  })
}

test "one revision can move a second storm's premium and a third's loss, and each is named"
    with scenarios, test_tabs {
  play(() => {
    sample = priced_year()
    sample.enter("Cy", "2025-10-01", 30)
    sample.revise("Ada", 30)
    tab = open_statement(sample, sample.alder())
    expect table_in(tab, "Ada was revised")[1..] == [
      "Ada Aug 1, 2025 | $3,750,000 | $5,000,000 | +$1,250,000",
      "Cy Oct 1, 2025 · Less cover was left for it | $1,250,000 | – | −$1,250,000",
      "These storms | $5,000,000 | $5,000,000 | –",
    ]
    expect table_in(tab, "Ada was revised: reinstatement premiums")[1..] == [
      "Ada Aug 1, 2025 | $750,000 | $1,000,000 | +$250,000",
      "Bea Sep 1, 2025 · Knock-on effect · You owe $5,000,000, as before | $250,000 | – | −$250,000",
      "These storms | $1,000,000 | $1,000,000 | –",
    ]
    expect tab.texts(css("summary"))[0]
      == "You owe the same in all. Your share of Cy has changed as a result. You're due the same in reinstatement premiums. What you're due for Bea has changed as a result."
    expect open_history(sample).texts(css("summary"))[0]
      == "The reinsurers' total doesn't change. Who bears Cy changes as a result. Reinstatement premiums come to the same in all. Those for Bea change as a result."
  })
}

test "a notice about a storm has no lines" with scenarios, test_tabs {
  play(() => {
    sample = priced_year()
    sample.revise("Ada", 20)
    tab = open_statement(sample, sample.alder())
    expect wording_at(tab, 0) == ["Ada was revised"] and tab.count(css(".facts")) == 0
  })
}

test "a participant's earlier changes are shown twenty at a time" with scenarios, test_tabs {
  play(() => {
    sample = sample_year()
    for loss in 11..=28 { sample.revise("Ada", loss) }
    tab = open_statement(sample, sample.alder())
    expect tab.count(css(".timeline h3")) == 20
    tab.click("Show earlier changes")
    expect tab.count(css(".timeline h3")) == 21 and not tab.is_visible("Show earlier changes")
  })
}
