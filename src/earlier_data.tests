// Starts the server on data that an earlier release saved, which this one couldn't have.
//
// earlier_data/ is the store of a server that was built with just saved/0001. Its lead,
// old@example.com, set up samples.harbor_program, entered a storm of ¥20bn on 2025-08-01, and
// invited pat@example.com. Every name that they typed was a zero-width space.
import calls { Edit }
import test_tabs { css }
import server/scenarios { kill, start, write_file }
import ./account { signed_in }
import ./home
import ./main { play }
import ./people { listed }
import ./reinsurers
import ./samples { Sample, millions }

const files = embed "earlier_data/"
const unseen = "\u{200b}"

// The scene's own lead is added beside the old one.
fn start_on_earlier_data() -> Sample {
  kill()
  for (name, bytes) in files { write_file("earlier/{name}", bytes) }
  start(["DATA=earlier"])
  lead = signed_in("lead")
  :analyst([program]) = lead.send(Server.home.get()) else panic("it has one program")
  Sample { lead, id: program.id, reinsurer_ids: [lead.send(Server.reinsurers.list())[0].id] }
}

test "a storm that was saved with a blank name opens, counts, and can be given a proper one"
    with scenarios, test_tabs {
  play(() => {
    sample = start_on_earlier_data()
    tab = sample.lead.open_tab("/programs/{sample.id}")
    expect tab.texts(css(".stats dd"))[..2] == ["¥20,000,000,000", "¥2,500,000,000"]
    tab.click("Unnamed storm")
    tab.type("Name", "Ada")
    tab.click("Save revision")
    expect tab.texts(css("h1")) == ["Ada"] and tab.count(css(".timeline h3")) == 2
    own = sample.statement(sample.alder())
    expect own.events.map(it => it.name) == ["Ada"] and own.owed() == 2_500_000_000
  })
}

test "such a storm can be opened and restored after it's withdrawn" with scenarios, test_tabs {
  play(() => {
    sample = start_on_earlier_data()
    sample.set_withdrawn(unseen, true)
    tab = sample.lead.open_tab("/programs/{sample.id}")
    for label in ["Unnamed storm", "Restore", "Restore it"] { tab.click(label) }
    expect not sample.storm(unseen).is_withdrawn
  })
}

test "a blank name that's already saved holds up no other change" with scenarios {
  play(() => {
    sample = start_on_earlier_data()
    sample.revise(unseen, 22_000)
    sample.change_layer(0, layer => { layer.annual_limit = millions(50_000) })
    sample.change_details(details => { details.insurer = "Harbor Mutual" })
    _ = sample.copy_to(samples.harbor_wind("2026-01-01"))
    _ = sample.lead.send(Server.reinsurers.rename(sample.alder(), Edit.of(unseen, "Alder Re")))
    expect sample.lead.send(Server.reinsurers.holdings(sample.alder())).map(it => it.owed)
      == [0, 3_000_000_000]
  })
}

test "an invitation whose sender wasn't recorded outlasts them" with scenarios {
  play(() => {
    lead = start_on_earlier_data().lead
    lead.send(Server.people.set_disabled(listed(lead, "old").id, true))
    expect listed(lead, "pat").is_invited
  })
}
