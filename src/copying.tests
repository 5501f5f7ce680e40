// Starting a program with the layers of another.
import calls { Edit }
import test_tabs { BrowserTab, css }
import server/scenarios
import ../share/layers { Layer }
import ../share/program { Details, Program, gulf_wind }
import ../share/reinstatement { Reinstatement }
import ./home
import ./main { play }
import ./people { invited }
import ./programs
import ./samples { Sample, harbor_program, harbor_wind, millions, priced_year, sample_program }
import ./statements

// Fills in the form for a new program, to start with the sample's layers.
fn begin_copy(sample: Sample, insurer: Str) -> BrowserTab {
  tab = sample.lead.open_tab("/")
  tab.click("New program")
  tab.type("Insurer", insurer)
  tab.type("Program name", "Wind")
  tab.type("First day of cover", "2026-01-01")
  tab.type("Start with the layers of", sample.id)
  tab
}

// The latest year comes first.
fn all_programs(sample: Sample) -> List<Program> {
  :analyst(all) = sample.lead.send(Server.home.get()) else panic("a lead is an analyst")
  all
}

test "a renewal starts with last year's layers, and changing it leaves those alone" with scenarios {
  play(() => {
    sample = sample_program()
    renewal = sample.copy_to(gulf_wind("2027-06-01"))
    expect renewal.program().layers == sample.program().layers
    renewal.change_layer(0, layer => { layer.bottom = millions(15) })
    expect sample.program().layers[0].bottom == 10_000_000
  })
}

test "a yen program is renewed in yen, and in no other currency" with scenarios, test_tabs {
  play(() => {
    sample = harbor_program()
    tab = begin_copy(sample, "Harbor Mutual")
    expect tab.value("Currency") == "jpy"
    tab.type("Currency", "usd")
    tab.click("Create program")
    expect tab.is_visible("Layers can only be copied into the same currency.")
    expect all_programs(sample).size == 1

    tab.type("Currency", "jpy")
    tab.click("Create program")
    tab.visit("/programs/{all_programs(sample)[0].id}/statements/{sample.alder()}")
    expect tab.texts(css("h1")) == ["Harbor Mutual · Wind 2026"]
    expect tab.texts(css(".stats dd")) == ["¥0", "¥10,000,000,000", "0"]
  })
}

test "a copy's currency can still be corrected, until its first storm" with scenarios {
  play(() => {
    (sample, yen) = (harbor_program(), harbor_wind("2026-01-01"))
    renewal = sample.copy_to(yen)
    euros = Details { ..yen, currency: :eur }
    expect sample.lead.send(Server.programs.update(renewal.id, Edit.of(yen, euros))) == euros
    renewal.enter("Ada", "2026-08-01", 20_000)
    expect sample.lead.send(Server.programs.update(renewal.id, Edit.of(euros, yen))) fails e
      and e.message.contains("can't change once it has storms")
  })
}

const no_shares = "Shares won't be copied, because that's another insurer's program."

test "another insurer's copy has no shares, so the old reinsurers aren't shown it"
    with scenarios, test_tabs {
  play(() => {
    sample = harbor_program()
    (pat, _) = invited("pat", works_for: sample.alder())
    tab = begin_copy(sample, "Summit")
    was_warned = tab.is_visible(no_shares)
    tab.click("Create program")
    expect pat.open_tab("/").texts(css("main h2")) == ["Harbor Mutual · Wind 2025"]

    summit = all_programs(sample)[0]
    expect was_warned and summit.details.insurer == "Summit"
    expect summit.layers == [Layer { ..sample.program().layers[0], shares: [] }]
    expect pat.send(Server.statements.get(sample.alder(), summit.id)) fails e
      and e.kind is :not_found
  })
}

test "the same insurer's copy keeps its shares, however its name is typed"
    with scenarios, test_tabs {
  play(() => {
    sample = harbor_program()
    tab = begin_copy(sample, "harbor  MUTUAL")
    expect not tab.is_visible(no_shares)
    tab.click("Create program")
    expect all_programs(sample).map(it => it.layers[0].share_of(sample.alder())) == [25, 25]
  })
}

test "the form's warning follows the insurer and the program that's chosen"
    with scenarios, test_tabs {
  play(() => {
    tab = begin_copy(harbor_program(), "Harbor Mutual")
    tab.type("Insurer", "Summit")
    expect tab.is_visible(no_shares)
    tab.type("Start with the layers of", "")
    expect not tab.is_visible(no_shares)
    tab.click("Create program")
    expect tab.texts(css("h1")) == ["Summit · Wind 2026"] and not tab.is_visible("First")
  })
}

test "a copy keeps the rates and the choice about time, but not the premium"
    with scenarios, test_tabs {
  insurer = each("Harbor Mutual", "Summit")
  play(() => {
    sample = priced_year()
    sample.change_layer(0, layer => {
      layer.rates = [100, 50]
      layer.is_pro_rata = true
    })

    tab = begin_copy(sample, insurer)
    expect tab.is_visible("Premiums won't be copied, because they're agreed afresh each year.")
    tab.click("Create program")
    renewal = Sample { ..sample, id: all_programs(sample)[0].id }
    expect renewal.program().layers.map(it => it.reinstatement)
      == [Reinstatement { premium: none, rates: [100, 50], is_pro_rata: true }, Reinstatement {}]
    expect sample.program().layers[0].reinstatement.premium == 4_000_000
  })
}
