// What the history and the notices say when a layer is added, changed or removed. The page's
// change_wording.tests tries the lines on generated pairs of layers.
import calls { Edit }
import test_tabs { css }
import server/scenarios
import ../share/layers { Share }
import ./main { play, restart }
import ./people { invited }
import ./reinsurers
import ./samples { millions, priced_year, sample_year, typed_layer }
import ./screens { open_history, open_statement, table_in, wording_at }

// ## In the history

test "the history says how a layer's terms changed" with scenarios, test_tabs {
  play(() => {
    sample = sample_year()
    sample.change_layer(0, layer => {
      layer.annual_limit = millions(20)
      _ = layer.shares.pop()
    })

    sample.remove_layer(1)
    tab = open_history(sample)
    expect tab.texts(css("h3"))[..2] == ["Upper was removed", "Lower was changed"]
    expect tab.texts(css(".facts li"))[..5] == [
      "Band: $40m to $90m", "Most in a year: $50m", "Boreal Re: 100%",
      "Most in a year: $30m → $20m", "Boreal Re: 30% → 0%",
    ]

    expect tab.texts(css("summary"))[..2]
      == ["Reinsurers owe $50,000,000 less.", "Reinsurers owe $15,000,000 less."]
  })
}

test "a layer that nobody has a share in is in the history, and sends no notice"
    with scenarios, test_tabs {
  play(() => {
    sample = priced_year()
    sample.add_layer(typed_layer("Low", 5, 10, 10))
    tab = open_history(sample)
    expect wording_at(tab, 0) == ["Low was added", "Band: $5m to $10m", "Most in a year: $10m"]
    expect tab.has_text(css(".timeline > :first-child"), "This moved no money.")
    expect sample.notice_counts() == [2, 2, 1]
  })
}

test "the history gives a layer's old and new terms, even once it has no premium"
    with scenarios, test_tabs {
  play(() => {
    sample = priced_year()
    sample.remove_layer(1)
    sample.change_layer(0, layer => { layer.premium = millions(5) })
    sample.change_layer(0, layer => {
      layer.premium = none
      layer.rates = [100, 50]
      layer.is_pro_rata = true
    })

    tab = open_history(sample)
    expect tab.texts(css(".facts li"))[..9] == [
      "Premium: $5m → None", "Rates: 100% → 100% then 50%", "Pro rata as to time: No → Yes",
      "Premium: $4m → $5m",
      "Band: $30m to $80m", "Most in a year: $50m", "Premium: $2m", "Rates: 100%",
      "Pro rata as to time: No",
    ]
    expect tab.texts(css("summary"))[0]
      == "Nobody's part of a loss changes. Reinsurers are due $3,750,000 less in reinstatement premiums."
    expect tab.count(css(".timeline > :first-child table")) == 1

    tab.visit("/programs/{sample.id}/statements/{sample.alder()}")
    expect tab.texts(css("summary"))[0]
      == "You owe the same in all. You're due $1,250,000 less in reinstatement premiums."
    expect tab.count(css(".timeline > :first-child table")) == 1
  })
}

test "when a premium goes or comes, the history leaves out the terms that stayed the same"
    with scenarios, test_tabs {
  play(() => {
    sample = priced_year()
    sample.change_layer(0, layer => { layer.premium = none })
    sample.change_layer(0, layer => {
      layer.premium = millions(4)
      layer.rates = [50]
    })

    tab = open_history(sample)
    expect wording_at(tab, 1) == ["First was changed", "Premium: $4m → None"]
    expect wording_at(tab, 0) == ["First was changed", "Premium: None → $4m", "Rates: 100% → 50%"]
  })
}

// ## In a notice

test "each reinsurer on a layer reads its new premium, and an analyst reads the same"
    with scenarios, test_tabs {
  play(() => {
    sample = priced_year()
    sample.change_layer(0, layer => { layer.premium = millions(5) })
    alder = open_statement(sample, sample.alder())
    for tab in [alder, open_statement(sample, sample.boreal(), person: "bo")] {
      expect tab.texts(css(".timeline h3"))
        == ["First was changed", "Bea was entered", "Ada was entered"]
      expect tab.texts(css(".facts li")) == ["Premium: $4m → $5m"]
    }

    expect table_in(alder, "First was changed: reinstatement premiums")[1..3] == [
      "Ada Aug 1, 2025 · You owe $3,750,000, as before | $750,000 | $937,500 | +$187,500",
      "Bea Sep 1, 2025 · You owe $5,000,000, as before | $250,000 | $312,500 | +$62,500",
    ]

    office = invited("ann", :analyst).0.open_tab(alder.address())
    expect office.texts(css(".timeline")) == alder.texts(css(".timeline"))
  })
}

test "one save that changes several terms is one notice, with a line for each"
    with scenarios, test_tabs {
  play(() => {
    sample = priced_year()
    sample.change_layer(0, layer => {
      layer.bottom = millions(15)
      layer.annual_limit = millions(20)
      layer.rates = [50]
    })

    tab = open_statement(sample, sample.alder())
    expect tab.count(css(".timeline h3")) == 3
    expect wording_at(tab, 0) == [
      "First was changed",
      "Band: $10m to $30m → $15m to $30m",
      "Most in a year: $40m → $20m",
      "Rates: 100% → 50%",
    ]
    expect table_in(tab, "First was changed")[1..3] == [
      "Ada Aug 1, 2025 | $3,750,000 | $2,500,000 | −$1,250,000",
      "Bea Sep 1, 2025 | $5,000,000 | $2,500,000 | −$2,500,000",
    ]
    expect table_in(tab, "First was changed: reinstatement premiums")[1..3] == [
      "Ada Aug 1, 2025 | $750,000 | $166,666 | −$583,334",
      "Bea Sep 1, 2025 | $250,000 | – | −$250,000",
    ]
  })
}

test "a renamed layer's notice is headed by its new name" with scenarios, test_tabs {
  play(() => {
    sample = priced_year()
    sample.change_layer(1, layer => {
      layer.name = "Upper"
      layer.shares[0].percent = 50
    })

    tab = open_statement(sample, sample.castellan())
    expect wording_at(tab, 0)
      == ["Upper was changed", "Name: Second → Upper", "Castellan: 40% → 50%"]
    expect table_in(tab, "Upper was changed")[1..]
      == ["Bea Sep 1, 2025 | $4,000,000 | $5,000,000 | +$1,000,000"]
  })
}

test "a layer that's added or removed has its terms listed" with scenarios, test_tabs {
  play(() => {
    sample = priced_year()
    low = typed_layer("Low", 5, 10, 10, sample.shares([20]))
    sample.add_layer(low)
    tab = open_statement(sample, sample.alder())
    added = wording_at(tab, 0)
    expect added == ["Low was added", "Band: $5m to $10m", "Most in a year: $10m", "Alder Re: 20%"]
    expect table_in(tab, "Low was added")[1..3] == [
      "Ada Aug 1, 2025 | $3,750,000 | $4,750,000 | +$1,000,000",
      "Bea Sep 1, 2025 | $5,000,000 | $6,000,000 | +$1,000,000",
    ]

    sample.remove_layer(0)
    tab.reload()
    expect wording_at(tab, 0)
      == ["Low was removed", "Band: $5m to $10m", "Most in a year: $10m", "Alder Re: 20%"]
    expect wording_at(tab, 1) == added
  })
}

test "a reinsurer whose only layer is removed has an empty statement, and a notice that says why"
    with scenarios, test_tabs {
  play(() => {
    sample = priced_year()
    sample.remove_layer(1)
    tab = open_statement(sample, sample.castellan())
    expect tab.is_visible("Castellan no longer has a share in this program.")
    expect tab.texts(css(".stats > *"))
      == ["Owed so far $0", "Could still be added $0", "Storms in your layers 0"]
    expect wording_at(tab, 0) == [
      "Second was removed", "Band: $30m to $80m", "Most in a year: $50m", "Premium: $2m",
      "Rates: 100%", "Pro rata as to time: No", "Castellan: 40%",
    ]
    expect tab.texts(css("summary"))[0] == "You owe $4,000,000 less."
  })
}

test "a notice reads the same after its layer is renamed and changed, and after a restart"
    with scenarios, test_tabs {
  play(() => {
    sample = priced_year()
    sample.change_layer(0, layer => { layer.is_pro_rata = true })
    tab = open_statement(sample, sample.alder())
    expect table_in(tab, "First was changed: reinstatement premiums")[1..3] == [
      "Ada Aug 1, 2025 · You owe $3,750,000, as before | $750,000 | $314,383 | −$435,617",
      "Bea Sep 1, 2025 · You owe $5,000,000, as before | $250,000 | $83,561 | −$166,439",
    ]

    sample.change_layer(0, layer => { layer.name = "Working" })
    sample.change_layer(0, layer => { layer.is_pro_rata = false })
    for restarts in [false, true] {
      if restarts { restart() }
      tab.reload()
      expect wording_at(tab, 0) == ["Working was changed", "Pro rata as to time: Yes → No"]
      expect wording_at(tab, 1) == ["First was changed", "Pro rata as to time: No → Yes"]
      expect tab.is_visible("Pro rata as to time: No → Yes") and not tab.is_visible("−$435,617")
    }
  })
}

test "when a premium goes or comes, the terms that stayed the same are left out"
    with scenarios, test_tabs {
  play(() => {
    sample = priced_year()
    sample.change_layer(0, layer => { layer.premium = none })
    sample.change_layer(0, layer => { layer.premium = millions(5) })
    tab = open_statement(sample, sample.alder())
    expect tab.texts(css(".facts li")) == ["Premium: None → $5m", "Premium: $4m → None"]
  })
}

test "a premium of 0 is still a premium, in the notice and on the statement"
    with scenarios, test_tabs {
  play(() => {
    sample = priced_year()
    sample.change_layer(0, layer => { layer.premium = millions(0) })
    tab = open_statement(sample, sample.alder())
    expect wording_at(tab, 0) == ["First was changed", "Premium: $4m → $0"]
    expect tab.is_visible("Premium of $0, reinstated at 100%")
    expect tab.texts(css(".stats :is(dt, dd)"))[2..6]
      == ["Reinstatement premium", "$0", "Net", "$8,750,000"]
  })
}

test "a notice lists only the reinsurer's own share, and the history everyone's"
    with scenarios, test_tabs {
  play(() => {
    sample = priced_year()
    sample.change_layer(0, layer => {
      layer.shares[0].percent = 30
      layer.shares[1].percent = 43.21
    })

    sample.remove_layer(0)
    tab = open_statement(sample, sample.alder())
    expect wording_at(tab, 0) == [
      "First was removed", "Band: $10m to $30m", "Most in a year: $40m", "Premium: $4m",
      "Rates: 100%", "Pro rata as to time: No", "Alder Re: 30%",
    ]
    expect wording_at(tab, 1) == ["First was changed", "Alder Re: 25% → 30%"]
    for secret in [sample.boreal(), "Boreal", "43.21", "Second"] {
      expect not tab.received_text().contains(secret)
    }

    office = open_history(sample)
    expect wording_at(office, 0) == wording_at(tab, 0) + ["Boreal: 43.21%"]
    expect wording_at(office, 1) == wording_at(tab, 1) + ["Boreal: 50% → 43.21%"]
  })
}

test "a reinsurer that joins or leaves a layer reads its share, and nothing else of that save"
    with scenarios, test_tabs {
  play(() => {
    sample = priced_year()
    sample.change_layer(0, layer => {
      layer.name = "Working"
      layer.premium = millions(5)
      layer.shares[0] = Share { reinsurer_id: sample.castellan(), percent: 12.5 }
    })

    expect wording_at(open_statement(sample, sample.alder()), 0)
      == ["First was changed", "Alder Re: 25% → 0%"]
    expect wording_at(open_statement(sample, sample.castellan(), person: "cam"), 0)
      == ["Working was changed", "Castellan: 0% → 12.5%"]
  })
}

test "a share's line has the reinsurer's name as it is now, even if that repeats another line"
    with scenarios, test_tabs {
  play(() => {
    sample = priced_year()
    sample.change_layer(0, layer => { layer.shares = sample.shares([100]) })

    sample.remove_layer(0)
    _ = sample.lead.send(Server.reinsurers.rename(sample.alder(), Edit.of("Alder Re", "Rates")))
    expect wording_at(open_statement(sample, sample.alder()), 0)[4..]
      == ["Rates: 100%", "Pro rata as to time: No", "Rates: 100%"]
  })
}

test "a notice with the longest name and long amounts fits on a phone" with scenarios, test_tabs {
  set_time_limit(2m)
  play(() => {
    sample = priced_year()
    sample.change_layer(0, layer => {
      layer.annual_limit = millions(30)
      layer.rates = [50]
    })

    sample.change_layer(0, layer => {
      layer.name = "W".repeat(80)
      layer.top.amount = 29_999_999
      layer.annual_limit.amount = 999_999_999_999
      layer.rates = [200, 150, 100, 50, 25]
      layer.shares[0].percent = 33.3333
    })

    tab = open_statement(sample, sample.alder())
    tab.resize(390, 800)
    expect wording_at(tab, 0).size == 6
    expect not tab.overflows_horizontally(css("main, .timeline hgroup, .facts"))
  })
}
