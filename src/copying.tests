// Starting a program with the layers of another.
import test_tabs { BrowserTab, css }
import server/scenarios
import ../share/program { Program }
import ./home
import ./main { play }
import ./samples { Sample, harbor_program }

// Fills in the form for a new program, to start with the sample's layers.
fn begin_copy(sample: Sample, insurer: Str) -> BrowserTab {
  tab = sample.lead.open_tab("/")
  tab.click("New program")
  tab.type("Insurer", insurer)
  tab.type("Program name", "Wind")
  tab.type("First day of cover", "2026-01-01")
  tab.type("Start with the layers of", sample.id)
  tab
}

// The latest year comes first.
fn all_programs(sample: Sample) -> List<Program> {
  :analyst(all) = sample.lead.send(Server.home.get()) else panic("a lead is an analyst")
  all
}

test "a yen program is renewed in yen, and in no other currency" with scenarios, test_tabs {
  play(() => {
    sample = harbor_program()
    tab = begin_copy(sample, "Harbor Mutual")
    expect tab.value("Currency") == "jpy"
    tab.type("Currency", "usd")
    tab.click("Create program")
    expect tab.is_visible("Layers can only be copied into the same currency.")
    expect all_programs(sample).size == 1

    tab.type("Currency", "jpy")
    tab.click("Create program")
    tab.visit("/programs/{all_programs(sample)[0].id}/statements/{sample.alder}")
    expect tab.texts(css("h1")) == ["Harbor Mutual · Wind 2026"]
    expect tab.texts(css(".stats dd")) == ["¥0", "¥10,000,000,000", "0"]
  })
}
