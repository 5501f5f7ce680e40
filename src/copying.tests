// Starting a program with the layers of another.
import calls { Edit }
import test_tabs { BrowserTab, css }
import server/scenarios
import ../share/program { Details, Program }
import ./home
import ./main { play }
import ./programs
import ./samples { Sample, harbor_program, harbor_wind }

// Fills in the form for a new program, to start with the sample's layers.
fn begin_copy(sample: Sample, insurer: Str) -> BrowserTab {
  tab = sample.lead.open_tab("/")
  tab.click("New program")
  tab.type("Insurer", insurer)
  tab.type("Program name", "Wind")
  tab.type("First day of cover", "2026-01-01")
  tab.type("Start with the layers of", sample.id)
  tab
}

// The latest year comes first.
fn all_programs(sample: Sample) -> List<Program> {
  :analyst(all) = sample.lead.send(Server.home.get()) else panic("a lead is an analyst")
  all
}

test "a yen program is renewed in yen, and in no other currency" with scenarios, test_tabs {
  play(() => {
    sample = harbor_program()
    tab = begin_copy(sample, "Harbor Mutual")
    expect tab.value("Currency") == "jpy"
    tab.type("Currency", "usd")
    tab.click("Create program")
    expect tab.is_visible("Layers can only be copied into the same currency.")
    expect all_programs(sample).size == 1

    tab.type("Currency", "jpy")
    tab.click("Create program")
    tab.visit("/programs/{all_programs(sample)[0].id}/statements/{sample.alder}")
    expect tab.texts(css("h1")) == ["Harbor Mutual · Wind 2026"]
    expect tab.texts(css(".stats dd")) == ["¥0", "¥10,000,000,000", "0"]
  })
}

test "a copy's currency can still be corrected, until its first storm" with scenarios {
  play(() => {
    (sample, yen) = (harbor_program(), harbor_wind("2026-01-01"))
    renewal = Sample { ..sample, id: sample.lead.send(Server.programs.create(yen, sample.id)) }
    euros = Details { ..yen, currency: :eur }
    expect sample.lead.send(Server.programs.update(renewal.id, Edit.of(yen, euros))) == euros
    renewal.enter("Ada", "2026-08-01", 20_000)
    expect sample.lead.send(Server.programs.update(renewal.id, Edit.of(euros, yen))) fails e
      and e.message.contains("can't change once it has storms")
  })
}
