// The screens that show a reinsurer what it owes. notices.tests has how that has changed.
import test_tabs { css }
import server/scenarios
import ../share/layers { Layer, Share }
import ./main { play }
import ./people { invited }
import ./samples { harbor_wind, millions, priced_year, sample_program, sample_year }
import ./screens { download, open_statement, shows_premiums, table_in }

test "a participant reads what it owes for each storm and layer" with scenarios, test_tabs {
  play(() => {
    sample = sample_year()
    sample.revise("Cy", 60)
    sample.enter("Small", "2026-07-01", 10)
    tab = invited("pat", works_for: sample.boreal()).0.open_tab("/")
    expect tab.texts(css("h1")) == ["Boreal Re"]
      and tab.texts(css("header nav a")) == ["Statements"]
    expect tab.texts(css(".cards dd")) == ["$34,000,000", "$25,000,000"]
    expect tab.attribute(css(".limit-meter"), "aria-label") == "Your cover is 57% used"

    tab.click("Gulf Mutual · Wind 2026")
    expect tab.texts(css(".stats dd")) == ["$34,000,000", "$25,000,000", "3"]
    expect tab.texts(css(".stakes hgroup > *")) == [
      "30% of Lower",
      "$10m to $30m, up to $30m a year",
      "100% of Upper",
      "$40m to $90m, up to $50m a year",
    ]
    expect tab.attribute(css(".stakes > :last-child .limit-meter"), "aria-label")
      == "Upper's annual limit is 50% used"
    expect tab.texts(css(".stakes dd")) == ["$9,000,000", "$0", "$25,000,000", "$25,000,000"]
    expect table_in(tab, "Owed") == [
      "Storm | Lower | Upper | Owed",
      "Ada Aug 1, 2026 | $4,500,000 | – | $4,500,000",
      "Bo Sep 1, 2026 · Annual limit reached in Lower | $4,500,000 | $5,000,000 | $9,500,000",
      "Cy Oct 1, 2026 · Annual limit reached in Lower | – | $20,000,000 | $20,000,000",
      "Total | $9,000,000 | $25,000,000 | $34,000,000",
    ]

    expect not tab.received_text().contains("Alder") and not tab.received_text().contains("Small")
  })
}

test "a participant with nothing to see is told why" with scenarios, test_tabs {
  play(() => {
    sample = sample_program()
    expect invited("sam").0.open_tab("/").has_text(css("main"), "which reinsurer you work for")
    tab = open_statement(sample, sample.alder())
    expect tab.is_visible("No storm has reached your layers.")
      and tab.is_visible("Nothing has been owed yet.")
    expect tab.texts(css(".stats dd")) == ["$0", "$18,000,000", "0"]
    tab.visit("/programs/{sample.id}/statements/{sample.boreal()}")
    expect tab.is_visible("There's no such statement.")
    tab.visit("/programs/{sample.id}")
    expect tab.is_visible("That's only for analysts. You can see your own statements.")
  })
}

test "a reinsurer that's been taken off a program isn't told that its cover is used up"
    with scenarios, test_tabs {
  play(() => {
    sample = sample_year()
    sample.change_layer(0, layer => { _ = layer.shares.remove(0) })
    tab = invited("pat", works_for: sample.alder()).0.open_tab("/")
    expect tab.texts(css(".cards dd")) == ["$0", "$0"]
    expect tab.attribute(css(".limit-meter"), "aria-label") == "Your cover is 0% used"
    expect tab.count(css(".limit-meter.spent")) == 0
  })
}

test "a participant downloads its own amounts, and an analyst everyone's"
    with scenarios, test_tabs {
  play(() => {
    sample = sample_year()
    own_rows: List<Text> = [
      "\u{feff}Reinsurer,Storm,Date,Layer,Share (%),Owed,Currency,Reinstatement premium,Net",
      "Alder Re,Ada,2026-08-01,Lower,60.0000,9000000,USD,0,9000000",
      "Alder Re,Bo,2026-09-01,Lower,60.0000,9000000,USD,0,9000000",
    ]

    tab = open_statement(sample, sample.alder())
    expect download(tab) == own_rows

    office = sample.lead.open_tab("/programs/{sample.id}?tab=participants")
    expect download(office)
      == own_rows + [
        "Boreal Re,Ada,2026-08-01,Lower,30.0000,4500000,USD,0,4500000",
        "Boreal Re,Bo,2026-09-01,Lower,30.0000,4500000,USD,0,4500000",
        "Boreal Re,Bo,2026-09-01,Upper,100.0000,5000000,USD,0,5000000",
        "Boreal Re,Cy,2026-10-01,Upper,100.0000,45000000,USD,0,45000000",
      ]
  })
}

// ## With premiums

test "a participant reads its terms, its reinstatement premiums and its net"
    with scenarios, test_tabs {
  play(() => {
    sample = priced_year()
    tab = open_statement(sample, sample.alder())
    expect tab.texts(css(".stats :is(dt, dd)"))[..6]
      == ["Owed so far", "$8,750,000", "Reinstatement premium", "$1,000,000", "Net", "$7,750,000"]
    expect tab.is_visible("Premium of $4m, reinstated at 100%")
    expect table_in(tab, "Owed") == [
      "Storm | First | Owed | Reinstatement premium | Net",
      "Ada Aug 1, 2025 | $3,750,000 | $3,750,000 | $750,000 | $3,000,000",
      "Bea Sep 1, 2025 | $5,000,000 | $5,000,000 | $250,000 | $4,750,000",
      "Total | $8,750,000 | $8,750,000 | $1,000,000 | $7,750,000",
    ]

    expect download(tab)[1..] == [
      "Alder Re,Ada,2025-08-01,First,25.0000,3750000,USD,750000,3000000",
      "Alder Re,Bea,2025-09-01,First,25.0000,5000000,USD,250000,4750000",
    ]
  })
}

// Second now buys back Bea's 10m, for 2m × 10 ÷ 50.
test "a statement gives each layer's figures, and adds them up for each storm"
    with scenarios, test_tabs {
  play(() => {
    sample = priced_year()
    sample.change_layer(1, layer => {
      layer.annual_limit = millions(100)
      layer.shares.push(Share { reinsurer_id: sample.alder(), percent: 10 })
    })

    tab = open_statement(sample, sample.alder())
    expect tab.texts(css(".stakes dd")) == [
      "$8,750,000", "$1,000,000", "$7,750,000", "$1,250,000",
      "$1,000,000", "$40,000", "$960,000", "$9,000,000",
    ]
    expect table_in(tab, "Owed")[2]
      == "Bea Sep 1, 2025 | $5,000,000 | $1,000,000 | $6,000,000 | $290,000 | $5,710,000"
    expect tab.texts(css(".stats dd"))[..3] == ["$9,750,000", "$1,040,000", "$8,710,000"]
  })
}

test "a participant's first screen gives each program's net, and a copy charges nothing"
    with scenarios, test_tabs {
  play(() => {
    sample = priced_year()
    renewal = sample.copy_to(harbor_wind("2026-01-01", currency: :usd))
    renewal.enter("Cy", "2026-08-01", 25)
    tab = invited("pat", works_for: sample.alder()).0.open_tab("/")
    expect tab.texts(css(".cards dt"))[..3] == ["Owed", "Net", "Could still be added"]
    expect tab.texts(css(".cards dd"))
      == ["$3,750,000", "$3,750,000", "$6,250,000", "$8,750,000", "$7,750,000", "$1,250,000"]
  })
}

test "a layer that buys nothing back leaves the net at what's owed" with scenarios, test_tabs {
  play(() => {
    sample = priced_year()
    tab = open_statement(sample, sample.castellan())
    expect tab.texts(css(".stats dd"))[..3] == ["$4,000,000", "$0", "$4,000,000"]
    expect not tab.received_text().contains("\"First\"")
  })
}

test "a participant whose own layers have no premium is shown no nets" with scenarios, test_tabs {
  play(() => {
    sample = priced_year()
    sample.change_layer(1, layer => { layer.premium = none })
    tab = open_statement(sample, sample.castellan())
    expect not shows_premiums(tab)
    tab.visit("/")
    expect not shows_premiums(tab)
  })
}
