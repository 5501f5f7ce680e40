// A saved layer goes straight to its reinsurers, so a slip in its form mustn't be saved unseen.
import test_tabs { css }
import server/scenarios
import ./history
import ./main { play }
import ./samples { Sample, priced_year }
import ./statements

fn entry_count(sample: Sample) -> Size {
  sample.lead.send(Server.history.latest(sample.id, none, 99)).newest.size
}

test "Enter on a mistyped participant saves nothing, and on a match it only adds them"
    with scenarios, test_tabs {
  play(() => {
    sample = priced_year()
    tab = sample.lead.open_tab("/programs/{sample.id}?tab=layers")
    tab.click("Edit First")
    tab.click("Remove Boreal")
    tab.type("Add a participant", "Castelan")
    tab.press("enter")
    expect entry_count(sample) == 2
    expect sample.lead.send(Server.statements.updates(sample.boreal, sample.id, 9)).size == 2
    expect tab.value("Add a participant") == "Castelan"
    expect tab.texts(css(".share-fields > .row > span")) == ["Alder Re"]

    tab.type("Add a participant", "Cast")
    tab.press("enter")
    expect tab.texts(css(".share-fields > .row > span")) == ["Alder Re", "Castellan"]
    expect entry_count(sample) == 2

    tab.type("Castellan's share", "50")
    tab.click("Save layer")
    expect entry_count(sample) == 3
    tab.visit("/programs/{sample.id}/statements/{sample.castellan}")
    expect tab.texts(css("[aria-label=Owed] td:nth-child(4)"))[..2] == ["$7,500,000", "$14,000,000"]
  })
}
