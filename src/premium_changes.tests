// How changes move reinstatement premiums, and who is told.
import calls { Edit }
import server/scenarios
import ../share/layer_form { LayerForm }
import ../share/storms { Storm }
import ../share/year { day }
import ./history { Entry }
import ./layer_terms
import ./main { play }
import ./people { invited }
import ./samples { Sample, millions, priced_year }
import ./statements { Update }

fn entries(sample: Sample, storm_id: Text? = none) -> List<Entry> {
  sample.lead.send(Server.history.latest(sample.id, storm_id, 99)).newest
}

fn notices(sample: Sample, reinsurer_id: Str) -> List<Update> {
  sample.lead.send(Server.statements.updates(reinsurer_id, sample.id, 99))
}

// Alder's, Boreal's and Castellan's. They start at 2, 2 and 1.
fn notice_counts(sample: Sample) -> List<Int> {
  [sample.alder, sample.boreal, sample.castellan].map(id => Int(notices(sample, id).size))
}

fn last_told_alder(sample: Sample) -> List<Text> {
  notices(sample, sample.alder)[0].shifts.map(it => {
    "{it.event.name}: owes {it.before} to {it.after}, due {it.premium_before} to {it.premium_after}"
  })
}

test "revising an early storm moves a later one's premium, though not its loss" with scenarios {
  play(() => {
    sample = priced_year()
    sample.revise("Ada", 20)
    expect last_told_alder(sample) == [
      "Ada: owes 3750000 to 2500000, due 750000 to 500000",
      "Bea: owes 5000000 to 5000000, due 250000 to 500000",
    ]
    expect notice_counts(sample) == [3, 3, 1] and entries(sample).size == 3
    expect entries(sample, storm_id: sample.storm("Bea").id)[0] == entries(sample)[0]

    sample.set_withdrawn("Ada", true)
    expect last_told_alder(sample) == [
      "Ada: owes 2500000 to 0, due 500000 to 0",
      "Bea: owes 5000000 to 5000000, due 500000 to 1000000",
    ]
  })
}

test "a new premium is one entry, moves no loss, and tells just those whose premiums move"
    with scenarios {
  play(() => {
    sample = priced_year()
    sample.change_layer(0, layer => { layer.premium = millions(5) })
    expect notice_counts(sample) == [3, 3, 1] and entries(sample).size == 3
    expect entries(sample)[0].movements.all(it => it.amount() == 0)
    expect last_told_alder(sample) == [
      "Ada: owes 3750000 to 3750000, due 750000 to 937500",
      "Bea: owes 5000000 to 5000000, due 250000 to 312500",
    ]

    sample.change_layer(1, layer => { layer.premium = millions(3) })
    expect notice_counts(sample) == [3, 3, 1] and entries(sample).size == 4
  })
}

test "an analyst can't change a premium" with scenarios {
  play(() => {
    (sample, (ann, _)) = (priced_year(), invited("ann", :analyst))
    saved = sample.program()
    for layer in saved.layers {
      change = Edit.of(LayerForm(layer), LayerForm { ..LayerForm(layer), premium: millions(5) })
      expect ann.send(Server.layer_terms.update(sample.id, layer.id, change)) fails e
        and e.kind is :forbidden
    }

    expect sample.program() == saved
  })
}

test "pro rata as to time, a new date alone is enough for a notice" with scenarios {
  play(() => {
    sample = priced_year()
    sample.change_layer(0, layer => { layer.is_pro_rata = true })
    sample.revise_to(Storm { ..sample.storm("Ada"), date: day("2025-08-02") })
    expect last_told_alder(sample) == ["Ada: owes 3750000 to 3750000, due 314383 to 312328"]
    expect notice_counts(sample) == [4, 4, 1]
  })
}

test "a reinsurer is told even if its net didn't move" with scenarios {
  play(() => {
    sample = priced_year()
    sample.change_layer(0, layer => {
      layer.premium = millions(20)
      layer.annual_limit = millions(100)
    })

    sample.revise("Ada", 20)
    expect last_told_alder(sample) == ["Ada: owes 3750000 to 2500000, due 3750000 to 2500000"]
  })
}
