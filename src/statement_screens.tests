// Scenes of the screens that show what each reinsurer owes.
import test_tabs { css }
import server/scenarios { kill, start, wait }
import ../share/layers { Layer, Share }
import ../share/reinstatement { Reinstatement }
import ../share/storms { Storm }
import ./main { play, restart }
import ./people { invited }
import ./reinsurers
import ./samples { sample_program, sample_year }
import ./screens { download, open_statement, table_in }

test "a participant reads what it owes for each storm and layer" with scenarios, test_tabs {
  play(() => {
    sample = sample_year()
    sample.revise("Cy", 60)
    sample.enter("Small", "2026-07-01", 10)
    tab = invited("pat", works_for: sample.boreal()).0.open_tab("/")
    expect tab.texts(css("h1")) == ["Boreal Re"]
      and tab.texts(css("header nav a")) == ["Statements"]
    expect tab.texts(css(".cards dd")) == ["$34,000,000", "$25,000,000"]
    expect tab.attribute(css(".limit-meter"), "aria-label") == "Your cover is 57% used"

    tab.click("Gulf Mutual · Wind 2026")
    expect tab.texts(css(".stats dd")) == ["$34,000,000", "$25,000,000", "3"]
    expect tab.texts(css(".stakes hgroup > *")) == [
      "30% of Lower",
      "$10m to $30m, up to $30m a year",
      "100% of Upper",
      "$40m to $90m, up to $50m a year",
    ]
    expect tab.attribute(css(".stakes > :last-child .limit-meter"), "aria-label")
      == "Upper's annual limit is 50% used"
    expect tab.texts(css(".stakes dd")) == ["$9,000,000", "$0", "$25,000,000", "$25,000,000"]
    expect table_in(tab, "Owed") == [
      "Storm | Lower | Upper | Owed",
      "Ada Aug 1, 2026 | $4,500,000 | – | $4,500,000",
      "Bo Sep 1, 2026 · Annual limit reached in Lower | $4,500,000 | $5,000,000 | $9,500,000",
      "Cy Oct 1, 2026 · Annual limit reached in Lower | – | $20,000,000 | $20,000,000",
      "Total | $9,000,000 | $25,000,000 | $34,000,000",
    ]

    expect not tab.received_text().contains("Alder") and not tab.received_text().contains("Small")
  })
}

test "a participant with nothing to see is told why" with scenarios, test_tabs {
  play(() => {
    sample = sample_program()
    expect invited("sam").0.open_tab("/").has_text(css("main"), "which reinsurer you work for")
    tab = open_statement(sample, sample.alder())
    expect tab.is_visible("No storm has reached your layers.")
      and tab.is_visible("Nothing has been owed yet.")
    expect tab.texts(css(".stats dd")) == ["$0", "$18,000,000", "0"]
    tab.visit("/programs/{sample.id}/statements/{sample.boreal()}")
    expect tab.is_visible("There's no such statement.")
    tab.visit("/programs/{sample.id}")
    expect tab.is_visible("That's only for analysts. You can see your own statements.")
  })
}

test "a reinsurer that's been taken off a program isn't told that its cover is used up"
    with scenarios, test_tabs {
  play(() => {
    sample = sample_year()
    sample.change_layer(0, layer => { _ = layer.shares.remove(0) })
    tab = invited("pat", works_for: sample.alder()).0.open_tab("/")
    expect tab.texts(css(".cards dd")) == ["$0", "$0"]
    expect tab.attribute(css(".limit-meter"), "aria-label") == "Your cover is 0% used"
    expect tab.count(css(".limit-meter.spent")) == 0
  })
}

test "an analyst sees what every participant owes, and opens its statement"
    with scenarios, test_tabs {
  play(() => {
    sample = sample_year()
    _ = sample.lead.send(Server.reinsurers.add("Bystander Re"))
    tab = invited("ann", :analyst).0.open_tab("/programs/{sample.id}")
    tab.click("Participants")
    expect table_in(tab, "Participants") == [
      "Reinsurer | For the year | Ada | Bo | Cy",
      "Alder Re In 1 layer | $18,000,000 | $9,000,000 | $9,000,000 | –",
      "Boreal Re In 2 layers | $59,000,000 | $4,500,000 | $9,500,000 | $45,000,000",
      "Total | $77,000,000 | $13,500,000 | $18,500,000 | $45,000,000",
    ]

    tab.click("Alder Re")
    expect tab.texts(css(".stats dd")) == ["$18,000,000", "$0", "3"]
  })
}

test "a participant downloads its own amounts, and an analyst everyone's"
    with scenarios, test_tabs {
  play(() => {
    sample = sample_year()
    own_rows: List<Text> = [
      "\u{feff}Reinsurer,Storm,Date,Layer,Share (%),Owed,Currency,Reinstatement premium,Net",
      "Alder Re,Ada,2026-08-01,Lower,60.0000,9000000,USD,0,9000000",
      "Alder Re,Bo,2026-09-01,Lower,60.0000,9000000,USD,0,9000000",
    ]

    tab = open_statement(sample, sample.alder())
    expect download(tab) == own_rows

    office = sample.lead.open_tab("/programs/{sample.id}?tab=participants")
    expect download(office)
      == own_rows + [
        "Boreal Re,Ada,2026-08-01,Lower,30.0000,4500000,USD,0,4500000",
        "Boreal Re,Bo,2026-09-01,Lower,30.0000,4500000,USD,0,4500000",
        "Boreal Re,Bo,2026-09-01,Upper,100.0000,5000000,USD,0,5000000",
        "Boreal Re,Cy,2026-10-01,Upper,100.0000,45000000,USD,0,45000000",
      ]
  })
}
