// A program's year as the analysts see it: its totals, its storms, its chart and its participants.
import test_tabs { BrowserTab, css }
import server/scenarios
import ./main { play }
import ./people { invited }
import ./reinsurers
import ./samples { millions, priced_year, sample_program, sample_year }
import ./screens { table_in }
import ./season { busy_season }

test "a withdrawn storm is left out of the count, and of the limits that are used"
    with scenarios, test_tabs {
  play(() => {
    sample = sample_year()
    sample.set_withdrawn("Cy", true)
    tab = sample.lead.open_tab("/")
    expect tab.texts(css(".cards dt"))[0] == "Loss from 2 storms"
    expect tab.attribute(css(".meters > :last-child .limit-meter"), "aria-label")
      == "Upper's annual limit is 10% used"
    expect tab.attribute(css(".meters > :last-child .limit-meter > div"), "style")?.contains("10%")
      == true
    tab.click("Gulf Mutual · Wind 2026")
    expect tab.texts(css(".stats dt"))[0] == "Loss from 2 storms"
    expect tab.texts(css(".stats dd"))
      == ["$70,000,000", "$32,000,000", "$38,000,000", "$45,000,000"]
  })
}

test "storms are shown in date order, with who bears each" with scenarios, test_tabs {
  play(() => {
    sample = sample_year()
    tab = sample.lead.open_tab("/programs/{sample.id}")
    expect tab.texts(css(".stats dd")) == ["$170,000,000", "$77,000,000", "$93,000,000", "$0"]
    expect table_in(tab, "Storms") == [
      "Storm | Loss | Lower | Upper | Reinsurers owe | Insurer keeps",
      "Ada Aug 1, 2026 | $25,000,000 | $13,500,000 | – | $13,500,000 | $11,500,000",
      "Bo Sep 1, 2026 | $45,000,000 | $13,500,000 | $5,000,000 | $18,500,000 | $26,500,000",
      "Cy Oct 1, 2026 | $100,000,000 | – | $45,000,000 | $45,000,000 | $55,000,000",
      "Total | $170,000,000 | $27,000,000 | $50,000,000 | $77,000,000 | $93,000,000",
    ]

    tab.click("Programs")
    expect tab.texts(css(".cards dd")) == ["$170,000,000", "$77,000,000", "$93,000,000"]
  })
}

test "an analyst sees what every participant owes, and opens its statement"
    with scenarios, test_tabs {
  play(() => {
    sample = sample_year()
    _ = sample.lead.send(Server.reinsurers.add("Bystander Re"))
    tab = invited("ann", :analyst).0.open_tab("/programs/{sample.id}")
    tab.click("Participants")
    expect table_in(tab, "Participants") == [
      "Reinsurer | For the year | Ada | Bo | Cy",
      "Alder Re In 1 layer | $18,000,000 | $9,000,000 | $9,000,000 | –",
      "Boreal Re In 2 layers | $59,000,000 | $4,500,000 | $9,500,000 | $45,000,000",
      "Total | $77,000,000 | $13,500,000 | $18,500,000 | $45,000,000",
    ]

    tab.click("Alder Re")
    expect tab.texts(css(".stats dd")) == ["$18,000,000", "$0", "3"]
  })
}

test "an analyst sees the insurer's cost, and each reinsurer's premium and net"
    with scenarios, test_tabs {
  play(() => {
    sample = priced_year()
    tab = invited("ann", :analyst).0.open_tab("/programs/{sample.id}")
    expect tab.texts(css(".stats dd"))[2..5] == ["$34,750,000", "$3,000,000", "$37,750,000"]
    expect table_in(tab, "Storms").map(row => row.split_text(" | ").list()[5..].join(" | ")) == [
      "Insurer keeps | Reinstatement premiums | Insurer's cost",
      "$13,750,000 | $2,250,000 | $16,000,000",
      "$21,000,000 | $750,000 | $21,750,000",
      "$34,750,000 | $3,000,000 | $37,750,000",
    ]

    tab.click("Participants")
    expect table_in(tab, "Reinstatement premiums") == [
      "Reinsurer | For the year | Ada | Bea",
      "Alder Re In 1 layer | $1,000,000 | $750,000 | $250,000",
      "Boreal In 1 layer | $2,000,000 | $1,500,000 | $500,000",
      "Castellan In 1 layer | – | – | –",
      "Total | $3,000,000 | $2,250,000 | $750,000",
    ]
    expect table_in(tab, "Net")[1..] == [
      "Alder Re In 1 layer | $7,750,000 | $3,000,000 | $4,750,000",
      "Boreal In 1 layer | $15,500,000 | $6,000,000 | $9,500,000",
      "Castellan In 1 layer | $4,000,000 | – | $4,000,000",
      "Total | $27,250,000 | $9,000,000 | $18,250,000",
    ]
  })
}

test "the page works out the largest amounts exactly" with scenarios, test_tabs {
  play(() => {
    sample = sample_program()
    sample.change_layer(1, layer => {
      (layer.top, layer.annual_limit) = (millions(1_000_000), millions(1_000_000))
      layer.bottom.amount = 40_000_001
      layer.shares[0].percent = 99.9999
    })

    // Lower's reinsurers owe 18,000,000, and 99.9999% of 999,959,999,999 is 999,959,000,039.000001.
    sample.enter("Ada", "2026-08-01", 1_000_000)
    expect sample.lead.open_tab("/programs/{sample.id}").texts(css(".stats dd"))[1]
      == "$999,977,000,039"
  })
}

test "the chart draws each storm's part of each band, and what's left of each limit"
    with scenarios, test_tabs {
  play(() => {
    sample = sample_year()
    sample.change_layer(1, layer => { layer.annual_limit = millions(80) })
    tab = sample.lead.open_tab("/programs/{sample.id}")
    expect tab.texts(css(".axis .name")) == ["Ada Aug 1", "Bo Sep 1", "Cy Oct 1"]
    expect tab.texts(css(".tick")) == ["$100m", "$90m", "$40m", "$30m", "$10m", "$0"]
    expect tab.texts(css(".limit small")) == ["$25m of $80m left", "All $30m used up"]
    expect tab.count(css(`[aria-label="Upper's annual limit is 68% used"]`)) == 1

    // Each row is a band, counted from the top, and a storm. Lower is the fourth band.
    for (band, storm, slices) in [
      (1, 3, "kept 100%"),
      (2, 1, ""),
      (2, 2, "ceded 10%"),
      (3, 2, "kept 100%"),
      (4, 1, "ceded 67.5%, kept 7.5%"),
      (4, 2, "ceded 67.5%, kept 7.5%, capped 25%"),
      (4, 3, "capped 100%"),
    ] {
      expect slices_in(tab, ".band:nth-child({band}) > :nth-child({storm + 1})") == slices
    }
  })
}

fn slices_in(tab: BrowserTab, column: Str) -> Text {
  slices = List.filled_by(tab.count(css("{column} > *")), i => {
    slice = css("{column} > :nth-child({i + 1})")
    (classes, style) =
      (tab.attribute(slice, "class") else "", tab.attribute(slice, "style") else "")
    "{classes.words().list()[1]} {style.replace("height:", "").replace(";", "").trim()}"
  })

  slices.join(", ")
}

test "a busy season fits on a phone" with scenarios, test_tabs {
  set_time_limit(2m)
  play(() => {
    season = busy_season()
    tab = season.lead.open_tab("/")
    tab.resize(390, 800)
    storm_id = season.storm("Hurricane Marco").id
    for screen in [
      "",
      "?tab=participants",
      "?tab=layers",
      "?tab=history",
      "/storms/{storm_id}",
      "/statements/{season.boreal()}",
    ] {
      tab.visit("/programs/{season.id}{screen}")
      expect tab.has_text(css("main"), "Gulf Coast Mutual")
        and not tab.overflows_horizontally(css("main"))
    }
  })
}
