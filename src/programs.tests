import test_tabs { BrowserTab, css }
import server/scenarios { wait }
import ../share/program { gulf_wind }
import ./account { signed_in }
import ./home
import ./main { play }
import ./people { invited }
import ./samples { millions, sample_program, sample_year, typed_layer }
import ./screens { table_in }
import ./season { busy_season }

test "a lead sets up a program, corrects it and deletes it" with scenarios, test_tabs {
  play(() => {
    tab = signed_in("lead").open_tab("/")
    expect tab.has_text(css("main"), "There are no programs yet.")
    tab.click("New program")
    tab.type("Insurer", "Gulf Mutual")
    tab.type("Program name", "Wnd")
    tab.type("First day of cover", "2026-06-01")
    tab.type("Currency", "eur")
    tab.click("Create program")
    expect tab.is_visible("Jun 1, 2026 to May 31, 2027 · EUR")

    tab.click("Program settings")
    tab.click("Edit program")
    tab.type("Program name", "Wind")
    tab.click("Save")
    expect tab.texts(css("h1")) == ["Gulf Mutual · Wind 2026"]

    tab.click("Program settings")
    tab.click("Delete program")
    tab.click("Delete")
    expect tab.address() == "/" and tab.has_text(css("main"), "There are no programs yet.")
  })
}

test "the latest year is listed first, and a program can't be set up twice"
    with scenarios, test_tabs {
  play(() => {
    lead = signed_in("lead")
    for first_day in ["2025-06-01", "2027-06-01", "2026-06-01"] {
      _ = lead.send(Server.programs.create(gulf_wind(first_day), none))
    }

    expect lead.send(Server.programs.create(gulf_wind("2026-01-01"), none)) fails e
      and e.message.contains("already has a program")
    expect lead.open_tab("/").texts(css(".cards h2"))
      == ["Gulf Mutual · Wind 2027", "Gulf Mutual · Wind 2026", "Gulf Mutual · Wind 2025"]
  })
}

test "one year's programs are listed in order of title" with scenarios {
  play(() => {
    lead = signed_in("lead")
    for insurer in ["Pool 10", "Zephyr", "pool 2"] {
      _ = lead.send(Server.programs.create(Details { ..gulf_wind(), insurer }, none))
    }

    expect lead.send(Server.home.get()) is :analyst(listed)
      and listed.map(it => it.details.insurer) == ["pool 2", "Pool 10", "Zephyr"]
  })
}

test "an analyst reads a program but can't change it" with scenarios, test_tabs {
  play(() => {
    id = signed_in("lead").send(Server.programs.create(gulf_wind(), none))
    (ann, _) = invited("ann", :analyst)
    tab = ann.open_tab("/")
    expect not tab.is_visible("New program")
    tab.click("Gulf Mutual · Wind 2026")
    expect not tab.is_visible("Program settings")

    next_year = gulf_wind("2027-06-01")
    expect ann.send(Server.programs.create(next_year, none)) fails e and e.kind is :forbidden
    expect ann.send(Server.programs.update(id, Edit.of(gulf_wind(), next_year))) fails e
      and e.kind is :forbidden
    expect ann.send(Server.programs.delete(Seen.of(ann.send(Server.programs.get(id))))) fails e
      and e.kind is :forbidden
  })
}

test "a program isn't deleted if it has gained a layer since it was seen" with scenarios {
  play(() => {
    sample = sample_program()
    seen = sample.program()
    sample.add_layer(typed_layer("Top", 90, 99, 9))
    expect sample.lead.send(Server.programs.delete(Seen.of(seen))) fails e
      and e.code == "changed_elsewhere"
  })
}

// ## The year at a glance

test "a withdrawn storm is left out of the count, and of the limits that are used"
    with scenarios, test_tabs {
  play(() => {
    sample = sample_year()
    sample.set_withdrawn("Cy", true)
    tab = sample.lead.open_tab("/")
    expect tab.texts(css(".cards dt"))[0] == "Loss from 2 storms"
    expect tab.attribute(css(".meters > :last-child .limit-meter"), "aria-label")
      == "Upper's annual limit is 10% used"
    expect tab.attribute(css(".meters > :last-child .limit-meter > div"), "style")?.contains("10%")
      == true
    tab.click("Gulf Mutual · Wind 2026")
    expect tab.texts(css(".stats dt"))[0] == "Loss from 2 storms"
    expect tab.texts(css(".stats dd"))
      == ["$70,000,000", "$32,000,000", "$38,000,000", "$45,000,000"]
  })
}

test "storms are shown in date order, with who bears each" with scenarios, test_tabs {
  play(() => {
    sample = sample_year()
    tab = sample.lead.open_tab("/programs/{sample.id}")
    expect tab.texts(css(".stats dd")) == ["$170,000,000", "$77,000,000", "$93,000,000", "$0"]
    expect table_in(tab, "Storms") == [
      "Storm | Loss | Lower | Upper | Reinsurers owe | Insurer keeps",
      "Ada Aug 1, 2026 | $25,000,000 | $13,500,000 | – | $13,500,000 | $11,500,000",
      "Bo Sep 1, 2026 | $45,000,000 | $13,500,000 | $5,000,000 | $18,500,000 | $26,500,000",
      "Cy Oct 1, 2026 | $100,000,000 | – | $45,000,000 | $45,000,000 | $55,000,000",
      "Total | $170,000,000 | $27,000,000 | $50,000,000 | $77,000,000 | $93,000,000",
    ]

    tab.click("Programs")
    expect tab.texts(css(".cards dd")) == ["$170,000,000", "$77,000,000", "$93,000,000"]
  })
}

test "an analyst enters a storm, and a colleague's screen follows" with scenarios, test_tabs {
  play(() => {
    sample = sample_program()
    watching = sample.lead.open_tab("/programs/{sample.id}")
    expect watching.is_visible("No storms have been entered yet.")

    tab = invited("ann", :analyst).0.open_tab("/programs/{sample.id}")
    tab.click("Enter a storm")
    tab.type("Name", "Ada")
    tab.type("Date", "2026-05-01")
    tab.type("Loss to the insurer", "25m")
    expect tab.is_visible("$25,000,000")
    tab.click("Save storm")
    expect tab.is_visible("That date is outside the program's year, 2026-06-01 to 2027-05-31.")
    tab.type("Date", "2026-08-01")
    tab.set_network(:lost_reply(1))
    tab.click("Save storm")
    wait(45s)
    expect tab.address() == "/programs/{sample.id}"
    expect watching.texts(css(".stats dd"))
      == ["$25,000,000", "$13,500,000", "$11,500,000", "$65,000,000"]
  })
}

test "the page works out the largest amounts exactly" with scenarios, test_tabs {
  play(() => {
    sample = sample_program()
    sample.change_layer(1, layer => {
      (layer.top, layer.annual_limit) = (millions(1_000_000), millions(1_000_000))
      layer.bottom.amount = 40_000_001
      layer.shares[0].percent = 99.9999
    })

    // Lower's reinsurers owe 18,000,000, and 99.9999% of 999,959,999,999 is 999,959,000,039.000001.
    sample.enter("Ada", "2026-08-01", 1_000_000)
    expect sample.lead.open_tab("/programs/{sample.id}").texts(css(".stats dd"))[1]
      == "$999,977,000,039"
  })
}

test "the chart draws each storm's part of each band, and what's left of each limit"
    with scenarios, test_tabs {
  play(() => {
    sample = sample_year()
    sample.change_layer(1, layer => { layer.annual_limit = millions(80) })
    tab = sample.lead.open_tab("/programs/{sample.id}")
    expect tab.texts(css(".axis .name")) == ["Ada Aug 1", "Bo Sep 1", "Cy Oct 1"]
    expect tab.texts(css(".tick")) == ["$100m", "$90m", "$40m", "$30m", "$10m", "$0"]
    expect tab.texts(css(".limit small")) == ["$25m of $80m left", "All $30m used up"]
    expect tab.count(css(`[aria-label="Upper's annual limit is 68% used"]`)) == 1

    // Each row is a band, counted from the top, and a storm. Lower is the fourth band.
    for (band, storm, slices) in [
      (1, 3, "kept 100%"),
      (2, 1, ""),
      (2, 2, "ceded 10%"),
      (3, 2, "kept 100%"),
      (4, 1, "ceded 67.5%, kept 7.5%"),
      (4, 2, "ceded 67.5%, kept 7.5%, capped 25%"),
      (4, 3, "capped 100%"),
    ] {
      expect slices_in(tab, ".band:nth-child({band}) > :nth-child({storm + 1})") == slices
    }
  })
}

fn slices_in(tab: BrowserTab, column: Str) -> Text {
  slices = List.filled_by(tab.count(css("{column} > *")), i => {
    slice = css("{column} > :nth-child({i + 1})")
    (classes, style) =
      (tab.attribute(slice, "class") else "", tab.attribute(slice, "style") else "")
    "{classes.words().list()[1]} {style.replace("height:", "").replace(";", "").trim()}"
  })

  slices.join(", ")
}

test "a busy season fits on a phone" with scenarios, test_tabs {
  set_time_limit(2m)
  play(() => {
    season = busy_season()
    tab = season.lead.open_tab("/")
    tab.resize(390, 800)
    storm_id = season.storm("Hurricane Marco").id
    for screen in [
      "",
      "?tab=participants",
      "?tab=layers",
      "?tab=history",
      "/storms/{storm_id}",
      "/statements/{season.boreal()}",
    ] {
      tab.visit("/programs/{season.id}{screen}")
      expect tab.has_text(css("main"), "Gulf Coast Mutual")
        and not tab.overflows_horizontally(css("main"))
    }
  })
}
