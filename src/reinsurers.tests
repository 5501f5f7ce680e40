import test_tabs { css }
import server/scenarios
import ./account { signed_in }
import ./main { play }
import ./people { invited }
import ./samples { sample_year }

test "a lead adds and renames reinsurers, which are listed by name" with scenarios, test_tabs {
  play(() => {
    tab = signed_in("lead").open_tab("/reinsurers")
    expect tab.has_text(css("main"), "There are no reinsurers yet.")
    for name in ["Zurich Lake Re", "Boreal Re"] {
      tab.type("New reinsurer", name)
      tab.click("Add")
    }

    expect tab.texts(css("main li strong")) == ["Boreal Re", "Zurich Lake Re"]
    tab.click("Rename Zurich Lake Re")
    tab.type("Name", "boreal re")
    tab.click("Save")
    expect tab.has_text(css("main"), "There's already a reinsurer with that name.")
    tab.type("Name", "Alder Re")
    tab.click("Save")
    expect tab.texts(css("main li strong")) == ["Alder Re", "Boreal Re"]
  })
}

test "an analyst can read the reinsurers but not change them" with scenarios, test_tabs {
  play(() => {
    id = signed_in("lead").send(Server.reinsurers.add("Alder Re"))
    (ann, _) = invited("ann", :analyst)
    tab = ann.open_tab("/reinsurers")
    expect tab.is_visible("Alder Re") and tab.count(css("main button")) == 0
    expect ann.send(Server.reinsurers.add("Boreal Re")) fails e
      and e.message == "Only a lead analyst can change that."
    expect ann.send(Server.reinsurers.rename(id, Edit.of("Alder Re", "Ash Re"))) fails e
      and e.kind is :forbidden
  })
}

test "each reinsurer is listed with what it owes under each program" with scenarios, test_tabs {
  play(() => {
    sample = sample_year()
    _ = sample.lead.send(Server.reinsurers.add("Bystander Re"))
    tab = sample.lead.open_tab("/reinsurers")
    expect tab.texts(css(".holding > *")) == [
      "Gulf Mutual · Wind 2026",
      "Owes $18,000,000",
      "Gulf Mutual · Wind 2026",
      "Owes $59,000,000",
    ]
    expect tab.has_text(css("main li:last-child"), "No share in any program")
  })
}
