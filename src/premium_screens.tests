// Scenes of the screens that show reinstatement premiums, and what's owed net of them.
import test_tabs { BrowserTab, css }
import server/scenarios
import ../share/layer_form { LayerForm }
import ../share/layers { Share }
import ../share/program { Details }
import ../share/typed_amount { TypedAmount }
import ./layer_terms
import ./main { play }
import ./people { invited }
import ./programs
import ./samples { Sample, harbor_wind, millions, priced_year }
import ./screens { download, open_layers, open_statement, open_storm, shows_premiums, table_in }

test "a participant reads its terms, its reinstatement premiums and its net"
    with scenarios, test_tabs {
  play(() => {
    sample = priced_year()
    tab = open_statement(sample, sample.alder())
    expect tab.texts(css(".stats :is(dt, dd)"))[..6]
      == ["Owed so far", "$8,750,000", "Reinstatement premium", "$1,000,000", "Net", "$7,750,000"]
    expect tab.is_visible("Premium of $4m, reinstated at 100%")
    expect table_in(tab, "Owed") == [
      "Storm | First | Owed | Reinstatement premium | Net",
      "Ada Aug 1, 2025 | $3,750,000 | $3,750,000 | $750,000 | $3,000,000",
      "Bea Sep 1, 2025 | $5,000,000 | $5,000,000 | $250,000 | $4,750,000",
      "Total | $8,750,000 | $8,750,000 | $1,000,000 | $7,750,000",
    ]

    expect download(tab)[1..] == [
      "Alder Re,Ada,2025-08-01,First,25.0000,3750000,USD,750000,3000000",
      "Alder Re,Bea,2025-09-01,First,25.0000,5000000,USD,250000,4750000",
    ]
  })
}

// Second now buys back Bea's 10m, for 2m × 10 ÷ 50.
test "a statement gives each layer's figures, and adds them up for each storm"
    with scenarios, test_tabs {
  play(() => {
    sample = priced_year()
    sample.change_layer(1, layer => {
      layer.annual_limit = millions(100)
      layer.shares.push(Share { reinsurer_id: sample.alder(), percent: 10 })
    })

    tab = open_statement(sample, sample.alder())
    expect tab.texts(css(".stakes dd")) == [
      "$8,750,000", "$1,000,000", "$7,750,000", "$1,250,000",
      "$1,000,000", "$40,000", "$960,000", "$9,000,000",
    ]
    expect table_in(tab, "Owed")[2]
      == "Bea Sep 1, 2025 | $5,000,000 | $1,000,000 | $6,000,000 | $290,000 | $5,710,000"
    expect tab.texts(css(".stats dd"))[..3] == ["$9,750,000", "$1,040,000", "$8,710,000"]
  })
}

test "a participant's first screen gives each program's net, and a copy charges nothing"
    with scenarios, test_tabs {
  play(() => {
    sample = priced_year()
    renewal = sample.copy_to(harbor_wind("2026-01-01", currency: :usd))
    renewal.enter("Cy", "2026-08-01", 25)
    tab = invited("pat", works_for: sample.alder()).0.open_tab("/")
    expect tab.texts(css(".cards dt"))[..3] == ["Owed", "Net", "Could still be added"]
    expect tab.texts(css(".cards dd"))
      == ["$3,750,000", "$3,750,000", "$6,250,000", "$8,750,000", "$7,750,000", "$1,250,000"]
  })
}

test "a layer that buys nothing back leaves the net at what's owed" with scenarios, test_tabs {
  play(() => {
    sample = priced_year()
    tab = open_statement(sample, sample.castellan())
    expect tab.texts(css(".stats dd"))[..3] == ["$4,000,000", "$0", "$4,000,000"]
    expect not tab.received_text().contains("\"First\"")
  })
}

test "a participant whose own layers have no premium is shown no nets" with scenarios, test_tabs {
  play(() => {
    sample = priced_year()
    sample.change_layer(1, layer => { layer.premium = none })
    tab = open_statement(sample, sample.castellan())
    expect not shows_premiums(tab)
    tab.visit("/")
    expect not shows_premiums(tab)
  })
}

test "an analyst sees the insurer's cost, and each reinsurer's premium and net"
    with scenarios, test_tabs {
  play(() => {
    sample = priced_year()
    tab = invited("ann", :analyst).0.open_tab("/programs/{sample.id}")
    expect tab.texts(css(".stats dd"))[2..5] == ["$34,750,000", "$3,000,000", "$37,750,000"]
    expect table_in(tab, "Storms").map(row => row.split_text(" | ").list()[5..].join(" | ")) == [
      "Insurer keeps | Reinstatement premiums | Insurer's cost",
      "$13,750,000 | $2,250,000 | $16,000,000",
      "$21,000,000 | $750,000 | $21,750,000",
      "$34,750,000 | $3,000,000 | $37,750,000",
    ]

    tab.click("Participants")
    expect table_in(tab, "Reinstatement premiums") == [
      "Reinsurer | For the year | Ada | Bea",
      "Alder Re In 1 layer | $1,000,000 | $750,000 | $250,000",
      "Boreal In 1 layer | $2,000,000 | $1,500,000 | $500,000",
      "Castellan In 1 layer | – | – | –",
      "Total | $3,000,000 | $2,250,000 | $750,000",
    ]
    expect table_in(tab, "Net")[1..] == [
      "Alder Re In 1 layer | $7,750,000 | $3,000,000 | $4,750,000",
      "Boreal In 1 layer | $15,500,000 | $6,000,000 | $9,500,000",
      "Castellan In 1 layer | $4,000,000 | – | $4,000,000",
      "Total | $27,250,000 | $9,000,000 | $18,250,000",
    ]
  })
}

test "a storm's screen shows what's bought back, and who is due the charge"
    with scenarios, test_tabs {
  play(() => {
    sample = priced_year()
    tab = open_storm(sample, "Bea")
    expect table_in(tab, "Charges") == [
      "Layer | Bought back | Charge for the whole layer | Due to reinsurers",
      "First | $5,000,000 | $1,000,000 | $750,000",
      "Second | – | – | –",
      "Total | $5,000,000 | $1,000,000 | $750,000",
    ]
    expect table_in(tab, "Net") == [
      "Reinsurer | Owes | Reinstatement premium | Net",
      "Alder Re | $5,000,000 | $250,000 | $4,750,000",
      "Boreal | $10,000,000 | $500,000 | $9,500,000",
      "Castellan | $4,000,000 | – | $4,000,000",
      "Total | $19,000,000 | $750,000 | $18,250,000",
    ]
    expect tab.texts(css(".figures dd")) == ["$21,000,000", "$750,000", "$21,750,000"]
  })
}

test "the page and the server both get a very large charge exactly" with scenarios, test_tabs {
  play(() => {
    sample = priced_year()
    details = Details { ..harbor_wind(), name: "Quake", currency: :usd }
    id = sample.lead.send(Server.programs.create(details, none))
    sample.lead.send(Server.layer_terms.add(id, LayerForm {
      name: "Only",
      bottom: millions(0),
      top: TypedAmount { amount: 499_999_999_999 },
      annual_limit: millions(1_000_000),
      shares: [Share { reinsurer_id: sample.alder(), percent: 33.3333 }],
      premium: TypedAmount { amount: 333_333_333_332 },
      rates: [150],
      is_pro_rata: true,
    }))

    tab = sample.lead.open_tab("/programs/{id}/new-storm")
    tab.type("Name", "Ada")
    tab.type("Date", "2025-08-01")
    tab.type("Loss to the insurer", "456,789,012,345")
    tab.click("Save storm")
    tab.click("Ada")
    expect table_in(tab, "Charges")[1..]
      == ["Only | $456,789,012,345 | $191,475,942,160 | $63,825,250,228"]
    tab.visit("/programs/{id}/statements/{sample.alder()}")
    expect tab.texts(css(".stats dd"))[..3]
      == ["$152,262,851,851", "$63,825,250,228", "$88,437,601,623"]
  })
}
