// Whether a table's amounts can be read. They're always in the page's text, so these tests look at
// where things are drawn.
import calls { Edit }
import test_tabs { BrowserTab, css }
import server/scenarios
import ../share/layer_form { LayerForm }
import ../share/program { Details }
import ../share/storms { Storm }
import ./main { play }
import ./people { invited }
import ./reinsurers
import ./samples { Sample, harbor_wind, millions, priced_year, set_up, typed_layer }
import ./screens { open_statement, open_storm, table_in }

// The first column stays put while the others scroll under it, so each of those has to fit in the
// room that it leaves. On a card, nothing scrolls.
fn expect_readable(tab: BrowserTab) {
  window = tab.bounding_box(css("html"))
  titles = tab.bounding_boxes(css(".figure-table td:first-child"))
  amounts = tab.bounding_boxes(css(".figure-table td:not(:first-child)"))
  for frame in tab.bounding_boxes(css(".figure-table")) {
    expect frame.x >= 0.0 and frame.x + frame.width <= window.width
    for amount in amounts.filter(it => frame.y <= it.y < frame.y + frame.height) {
      if titles.first_where(it => it.y == amount.y) is some(title) {
        expect title.width + amount.width <= frame.width + 1.0
      } else {
        expect frame.x <= amount.x and amount.x + amount.width <= frame.x + frame.width + 1.0
      }
    }
  }

  expect not tab.overflows_horizontally(css(".figure-table :is(td, th, small)"))

  // An amount that's broken over two lines reads as two amounts.
  expect tab.bounding_boxes(css(".figure-table .amount")).all(it => it.height < 24.0)
}

// Alder has 25% of five layers with long names, and Cy finds them all used up.
fn spent_year() -> Sample {
  sample = set_up(harbor_wind(currency: :usd), ["Alder Re"])
  for i, ordinal in ["First", "Second", "Third", "Fourth", "Fifth"] {
    (name, bottom) = ("{ordinal} catastrophe excess of loss", 10 + 20 * i)
    sample.add_layer(typed_layer(name, bottom, bottom + 20, 40, sample.shares([25])))
  }

  for (name, date) in [("Ada", "2025-08-01"), ("Bea", "2025-09-01"), ("Cy", "2025-10-01")] {
    sample.enter(name, date, 150)
  }

  sample
}

test "a statement's amounts can be read beside a note that names five layers"
    with scenarios, test_tabs {
  set_time_limit(2m)
  play(() => {
    sample = spent_year()
    tab = open_statement(sample, sample.alder())
    for width in [360, 820, 1024, 1280, 1920] {
      tab.resize(width, 800)
      expect_readable(tab)
      expect tab.texts(css("[aria-label=Owed] td:last-child"))
        == ["$25,000,000", "$25,000,000", "–", "$50,000,000"]
      expect tab.texts(css("[aria-label=Owed] small"))[2]
        == "Oct 1, 2025 · Annual limit reached in First catastrophe excess of loss, Second catastrophe excess of loss, Third catastrophe excess of loss, Fourth catastrophe excess of loss, and Fifth catastrophe excess of loss"
      if width >= 1024 { expect not tab.overflows_horizontally(css(".figure-table")) }
    }
  })
}

test "the preview's premiums can be read beside a long reinsurer's name" with scenarios, test_tabs {
  set_time_limit(2m)
  play(() => {
    sample = priced_year()
    name = "Lloyd's Syndicate 2003 (AXA XL Underwriting Agencies Limited)"
    _ = sample.lead.send(Server.reinsurers.rename(sample.boreal(), Edit.of("Boreal", name)))
    sample.revise_to(Storm { ..sample.storm("Bea"), name: "Hurricane Milton" })
    tab = open_storm(sample, "Ada", reader: invited("ann", :analyst).0)
    tab.resize(1024, 800)
    tab.type("Loss to the insurer", "20m")
    expect_readable(tab)
    expect not tab.overflows_horizontally(css(".preview .figure-table"))
    rows = table_in(tab, "If you save this: reinstatement premiums")
    expect rows.filter(row => row.contains(name)) == [
      "Ada · Due to {name} Owes $7,500,000 → $5,000,000 | $1,500,000 | $1,000,000 | −$500,000",
      "Hurricane Milton · Due to {name} Knock-on effect · Owes $10,000,000, as before | $500,000 | $1,000,000 | +$500,000",
    ]
  })
}

// Everything is named `stem` and a digit, and the amounts have as many digits as are allowed.
fn crowded_year(stem: Str) -> Sample {
  details = Details { ..harbor_wind(currency: :chf), insurer: "{stem}0", name: "{stem}1" }
  sample = set_up(details, ["{stem}0", "{stem}1"])
  shares = sample.shares([49.9999, 49.9999])
  for i in 0..4 {
    layer = typed_layer("{stem}{i}", 250_000 * i, 250_000 * (i + 1), 600_000, shares)
    sample.add_layer(LayerForm { ..layer, premium: millions(240_000) })
  }

  for i in 0..4 { sample.enter("{stem}{i}", "2025-08-0{i + 1}", 1_000_000) }
  sample.revise("{stem}0", 1)
  sample
}

test "every table can be read in any window, whatever the names and amounts"
    with scenarios, test_tabs {
  set_time_limit(5m)
  stem = each("A", "W".repeat(79), "Wide wo".repeat(11), "風".repeat(79), "שכבה ".repeat(15))
  play(() => {
    sample = crowded_year(stem)
    tab = sample.lead.open_tab("/")
    for screen in [
      "",
      "?tab=participants",
      "?tab=history",
      "/statements/{sample.alder()}",
      "/storms/{sample.storm("{stem}0").id}",
    ] {
      tab.visit("/programs/{sample.id}{screen}")
      if screen.starts_with("/storms") { tab.type("Loss to the insurer", "1000bn") }

      // Rows are cards up to 768, and the preview is beside its form from 960.
      for width in [360, 480, 641, 768, 769, 960, 1280, 1920] {
        tab.resize(width, 800)
        expect_readable(tab)
      }
    }
  })
}
