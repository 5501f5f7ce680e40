// Starts the server on the stores in earlier_data/, which earlier releases saved.
import calls { Edit }
import test_tabs { css }
import server/scenarios { kill, start, write_file }
import ../share/reinstatement { Reinstatement }
import ./account { signed_in }
import ./blank_names { unseen }
import ./home
import ./main { play }
import ./people { listed }
import ./reinsurers
import ./samples { Sample, harbor_wind, millions }
import ./screens { download, open_statement, shows_premiums, wording_at }

// Each store has one program. The scene's own lead is added beside any other.
fn start_on(files: [(Str, [u8])]) -> Sample {
  kill()
  for (name, bytes) in files { write_file("earlier/{name}", bytes) }
  start(["DATA=earlier"])
  lead = signed_in("lead")
  :analyst([program]) = lead.send(Server.home.get()) else panic("it has one program")
  reinsurer_ids = lead.send(Server.reinsurers.list()).map(it => it.id)
  Sample { lead, id: program.id, reinsurer_ids }
}

// ## From before blank names were refused

// This server was built with just saved/0001. Its lead, old@example.com, set up
// samples.harbor_program, entered a storm of ¥20bn on 2025-08-01, and invited pat@example.com.
// Every name that they typed was a zero-width space.
const with_blank_names = embed "earlier_data/blank_names/"

test "a storm that was saved with a blank name opens, counts, and can be given a proper one"
    with scenarios, test_tabs {
  play(() => {
    sample = start_on(with_blank_names)
    tab = sample.lead.open_tab("/programs/{sample.id}")
    expect tab.texts(css(".stats dd"))[..2] == ["¥20,000,000,000", "¥2,500,000,000"]
    tab.click("Unnamed storm")
    tab.type("Name", "Ada")
    tab.click("Save revision")
    expect tab.texts(css("h1")) == ["Ada"] and tab.count(css(".timeline h3")) == 2
    own = sample.statement(sample.alder())
    expect own.events.map(it => it.name) == ["Ada"] and own.owed() == 2_500_000_000
  })
}

test "such a storm can be opened and restored after it's withdrawn" with scenarios, test_tabs {
  play(() => {
    sample = start_on(with_blank_names)
    sample.set_withdrawn(unseen, true)
    tab = sample.lead.open_tab("/programs/{sample.id}")
    for label in ["Unnamed storm", "Restore", "Restore it"] { tab.click(label) }
    expect not sample.storm(unseen).is_withdrawn
  })
}

test "a blank name that's already saved holds up no other change" with scenarios {
  play(() => {
    sample = start_on(with_blank_names)
    sample.revise(unseen, 22_000)
    sample.change_layer(0, layer => { layer.annual_limit = millions(50_000) })
    sample.change_details(details => { details.insurer = "Harbor Mutual" })
    _ = sample.copy_to(harbor_wind("2026-01-01"))
    _ = sample.lead.send(Server.reinsurers.rename(sample.alder(), Edit.of(unseen, "Alder Re")))
    expect sample.lead.send(Server.reinsurers.holdings(sample.alder())).map(it => it.owed)
      == [0, 3_000_000_000]
  })
}

test "an invitation whose sender wasn't recorded outlasts them" with scenarios {
  play(() => {
    lead = start_on(with_blank_names).lead
    lead.send(Server.people.set_disabled(listed(lead, "old").id, true))
    expect listed(lead, "pat").is_invited
  })
}

// ## From before premiums

// This server was built with saved/0001 to 0003. Its lead set up samples.priced_year, but with no
// premiums, and with an annual limit of 30m for First. They raised that to 40m after entering the
// storms.
const before_premiums = embed "earlier_data/before_premiums/"

test "old layers open with no premium, and keep their amounts, history and notices" with scenarios {
  play(() => {
    sample = start_on(before_premiums)
    no_premium = Reinstatement { premium: none, rates: [100], is_pro_rata: false }
    expect sample.program().layers.map(it => it.reinstatement) == [no_premium, no_premium]
    expect sample.statement(sample.alder()).owed() == 8_750_000

    entries = sample.history()
    expect entries.size == 3
      and entries[0].cause is :layer(change)
      and change.after == sample.program().layers[0]
    expect entries[0].movements.map(it => it.loss_change()) == [1_250_000, 2_500_000, -3_750_000]
    told = sample.notices(sample.alder())
    expect told.flat_map(it => it.shifts).map(it => (it.before, it.after))
      == [(3_750_000, 5_000_000), (0, 3_750_000), (0, 3_750_000)]
  })
}

test "old data's screens show no nets, and its download's net is what's owed"
    with scenarios, test_tabs {
  play(() => {
    sample = start_on(before_premiums)
    tab = sample.lead.open_tab("/")
    for screen in [
      "",
      "?tab=layers",
      "?tab=history",
      "/storms/{sample.storm("Bea").id}",
      "/statements/{sample.alder()}",
      "?tab=participants",
    ] {
      tab.visit("/programs/{sample.id}{screen}")
      expect tab.is_visible("Harbor Mutual · Wind 2025") and not shows_premiums(tab)
    }

    expect download(tab)[1..] == [
      "Alder Re,Ada,2025-08-01,First,25.0000,3750000,USD,0,3750000",
      "Alder Re,Bea,2025-09-01,First,25.0000,5000000,USD,0,5000000",
      "Boreal,Ada,2025-08-01,First,50.0000,7500000,USD,0,7500000",
      "Boreal,Bea,2025-09-01,First,50.0000,10000000,USD,0,10000000",
      "Castellan,Bea,2025-09-01,Second,40.0000,4000000,USD,0,4000000",
    ]
  })
}

test "giving an old layer a premium leaves the saved entries and notices as they are"
    with scenarios {
  play(() => {
    sample = start_on(before_premiums)
    entries = sample.history()
    told = sample.notices(sample.alder())
    sample.change_layer(0, layer => { layer.premium = millions(4) })
    expect sample.history()[1..] == entries
    now_told = sample.notices(sample.alder())
    expect now_told[1..] == told
    expect now_told.map(update => update.shifts.sum(it => it.premium_change()))
      == [1_000_000, 0, 0, 0]
  })
}

test "an old notice about a layer keeps its heading and gains no lines, and a later one has them"
    with scenarios, test_tabs {
  play(() => {
    sample = start_on(before_premiums)
    tab = open_statement(sample, sample.alder())
    expect wording_at(tab, 0) == ["A layer's terms were changed"]
    expect tab.texts(css(".timeline > :first-child td"))[1..]
      == ["$3,750,000", "$5,000,000", "+$1,250,000"]

    sample.change_layer(0, layer => { layer.annual_limit = millions(30) })
    tab.reload()
    expect wording_at(tab, 0) == ["First was changed", "Most in a year: $40m → $30m"]
    expect wording_at(tab, 1) == ["A layer's terms were changed"]
  })
}
