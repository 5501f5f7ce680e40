// The history of a program, and of each storm. layer_changes.tests has what it says of a layer.
import calls { Edit }
import test_tabs { css }
import server/scenarios { wait }
import ../share/storms { Storm }
import ../share/year { day }
import ./account
import ./estimates
import ./main { play, restart }
import ./people { Access, invited }
import ./samples { Sample, harbor_program, millions, revision_to, sample_program, sample_year }
import ./screens { open_history, open_storm, table_in }

test "each change is recorded once there's a storm, and stays as it was" with scenarios {
  play(() => {
    sample = sample_program()
    expect sample.history().is_empty()
    sample.enter("Ada", "2026-08-01", 25)
    first = sample.history()
    expect first[0].author == "Lead analyst"
    expect first[0].movements.map(it => it.after) == [9_000_000, 4_500_000, 11_500_000]

    sample.change_layer(0, layer => { layer.bottom = millions(20) })
    sample.set_withdrawn("Ada", true)
    all = sample.lead.send(Server.history.latest(sample.id, none, 3))
    expect all.newest.size == 3 and all.newest[2] == first[0] and not all.has_more
    expect all.newest[1].movements.map(it => it.after) == [3_000_000, 1_500_000, 20_500_000]
    expect sample.lead.send(Server.history.latest(sample.id, none, 2)).has_more
  })
}

test "an analyst can't pass their revision off as a colleague's by taking that name"
    with scenarios, test_tabs {
  play(() => {
    (sample, (ann, _), _) = (sample_year(), invited("ann", :analyst), invited("bo", :analyst))
    seen = sample.storm("Ada")
    _ = ann.send(Server.estimates.revise(sample.id, seen.id, revision_to(seen, 1)))
    _ = ann.send(Server.account.rename(Edit.of("ann", "bo")))
    tab = open_history(sample)
    expect tab.texts(css(".timeline hgroup p"))[0].contains("ann@example.com")
  })
}

type Parting = stays | is_demoted | is_disabled

test "a lead can tell whose account made each change, whatever becomes of its name and role"
    with scenarios, test_tabs {
  set_time_limit(2m)
  (new_name, parting) = (each("bo", "Lead analyst", "lead@example.com"), each(Parting.all))
  play(() => {
    sample = sample_year()
    for (name, loss) in [("ann", 1), ("bo", 2)] {
      ((analyst, id), seen) = (invited(name, :analyst), sample.storm("Ada"))
      _ = analyst.send(Server.estimates.revise(sample.id, seen.id, revision_to(seen, loss)))
      _ = analyst.send(Server.account.rename(Edit.of(name, new_name)))
      demotion = Edit.of(Access { role: :analyst }, Access {})
      match parting {
        :stays => {}
        :is_demoted => _ = sample.lead.send(Server.people.set_access(id, demotion))
        :is_disabled => sample.lead.send(Server.people.set_disabled(id, true))
      }
    }

    tab = open_storm(sample, "Ada")
    expect tab.texts(css(".timeline .account"))
      == ["bo@example.com", "ann@example.com", "lead@example.com"]
  })
}

test "an analyst is shown the authors' names, but not their addresses" with scenarios, test_tabs {
  play(() => {
    sample = sample_year()
    tab = open_history(sample, reader: invited("ann", :analyst).0)
    expect tab.texts(css(".timeline hgroup p"))[0].starts_with("Lead analyst · ")
    expect not tab.received_text().contains("lead@example.com")
  })
}

test "the history shows how revising an early storm changed a later one" with scenarios, test_tabs {
  play(() => {
    sample = sample_year()
    sample.revise("Ada", 28)
    tab = open_history(sample)
    expect tab.texts(css("h3"))
      == ["Ada was revised", "Bo was entered", "Ada was entered", "Cy was entered"]
    expect tab.texts(css(".facts li"))[..3]
      == ["Loss: $25,000,000 → $28,000,000", "Loss: $45,000,000", "Date: Sep 1, 2026"]
    expect tab.texts(css("summary")) == [
      "The reinsurers' total doesn't change. Who bears Bo changes as a result.",
      "The reinsurers' total doesn't change. Who bears Cy changes as a result.",
      "Reinsurers owe $9,000,000 more. Who bears Cy changes as a result.",
      "Reinsurers owe $68,000,000 more.",
    ]

    expect table_in(tab, "Ada was revised") == [
      "Borne by | Ada | Bo | For the year",
      "Alder Re | +$1,800,000 | −$1,800,000 | –",
      "Boreal Re | +$900,000 | −$900,000 | –",
      "The insurer | +$300,000 | +$2,700,000 | +$3,000,000",
      "Change in loss | +$3,000,000 | – | +$3,000,000",
    ]
  })
}

test "a new insurer and name are one entry in the program's history, and tell no reinsurer"
    with scenarios, test_tabs {
  play(() => {
    (sample, (kim, _)) = (harbor_program(), invited("kim", :lead))
    sample.enter("Ada", "2025-08-01", 20_000)
    wait(2h)
    tab = open_history(sample, reader: kim)
    for _ in 0..2 {  // The second save changes nothing.
      tab.click("Program settings")
      tab.click("Edit program")
      tab.type("Insurer", "Other Co")
      tab.type("Program name", "Typhoon")
      tab.click("Save")
      expect tab.texts(css("h3"))
        == ["The insurer and the program's name were changed", "Ada was entered"]
    }

    expect tab.texts(css(".timeline hgroup p"))[0].words().list().join(" ")
      == "kim · Mar 1, 2027, 11:00 AM · kim@example.com"
    expect tab.texts(css(".timeline > :first-child .facts li"))
      == ["Insurer: Harbor Mutual → Other Co", "Name: Wind → Typhoon"]
    expect tab.has_text(css(".timeline > :first-child"), "This moved no money.")

    tab.visit("/programs/{sample.id}/storms/{sample.storm("Ada").id}")
    expect tab.texts(css(".timeline h3")) == ["Ada was entered"]
    expect sample.statement(sample.alder(), reader: kim).owed() == 2_500_000_000
    expect sample.notices(sample.alder(), reader: kim).size == 1
  })
}

test "a change to just the insurer or the name says which, even if the only storm is withdrawn"
    with scenarios, test_tabs {
  play(() => {
    sample = harbor_program()
    sample.enter("Ada", "2025-08-01", 20_000)
    sample.set_withdrawn("Ada", true)
    sample.change_details(details => { details.insurer = "HARBOR MUTUAL" })
    sample.change_details(details => { details.name = "Typhoon" })
    tab = open_history(sample)
    expect tab.texts(css("h3"))[..2]
      == ["The program's name was changed", "The insurer was changed"]
    expect tab.texts(css(".facts li"))[..2]
      == ["Name: Wind → Typhoon", "Insurer: Harbor Mutual → HARBOR MUTUAL"]
  })
}

test "a program's details aren't in its history until it has a storm" with scenarios {
  play(() => {
    sample = harbor_program()
    sample.change_details(details => { details.insurer = "Other Co" })
    sample.enter("Ada", "2025-08-01", 20_000)
    expect sample.history().size == 1
  })
}

test "a change that moves no money is in the program's history and its storm's"
    with scenarios, test_tabs {
  play(() => {
    (sample, (ann, _)) = (harbor_program(), invited("ann", :analyst))
    sample.enter("Ada", "2025-08-01", 20_000)
    tab = open_storm(sample, "Ada", reader: ann)
    tab.type("Date", "2025-08-02")
    tab.type("Note for the other analysts", "Landfall corrected")
    tab.click("Save revision")
    for address in [tab.address(), "/programs/{sample.id}?tab=history"] {
      tab.visit(address)
      expect tab.texts(css(".timeline h3")) == ["Ada was revised", "Ada was entered"]
      expect tab.texts(css(".timeline > :first-child :is(.facts li, blockquote, .muted)"))
        == ["Date: Aug 1, 2025 → Aug 2, 2025", "Landfall corrected", "This moved no money."]
    }

    expect sample.notices(sample.alder(), reader: ann).size == 1
  })
}

// Bo is too small to reach the layer. So neither storm changes who bears the other, and moving the
// layer concerns only Ada.
type Named = ada | bo

type Deed =
  | revise_loss(Named)
  | revise_date(Named)
  | withdraw_and_restore(Named)
  | rename_layer
  | move_layer
  | rename_program
  | restart

type Deeds = List<Deed> where it.size <= 8

// Returns the headlines that it should add, oldest first, each with the storm that it concerns.
fn carry_out(sample: Sample, deed: Deed, number: Int) -> List<(Text, Named?)> {
  match deed {
    :revise_loss(named) => {
      seen = sample.storm(named.name)
      sample.revise_to(Storm { ..seen, loss: seen.loss + 1_000 })
      [("{named.name} was revised", named)]
    }
    :revise_date(named) => {
      sample.revise_to(Storm { ..sample.storm(named.name), date: day("2025-09-1{number}") })
      [("{named.name} was revised", named)]
    }
    :withdraw_and_restore(named) => {
      for is_withdrawn in [true, false] { sample.set_withdrawn(named.name, is_withdrawn) }
      [("{named.name} was withdrawn", named), ("{named.name} was restored", named)]
    }
    :rename_layer => {
      sample.change_layer(0, layer => { layer.name = "Layer {number}" })
      [("Layer {number} was changed", none)]
    }
    :move_layer => {
      sample.change_layer(0, layer => { layer.bottom.amount += 1_000 })
      [("{sample.program().layers[0].name} was changed", :ada)]
    }
    :rename_program => {
      sample.change_details(details => { details.name = "Wind {number}" })
      [("The program's name was changed", none)]
    }
    :restart => {
      restart()
      []
    }
  }
}

test "each screen's history has every change that concerns it, newest first" (deeds: Deeds)
    with scenarios, test_tabs {
  set_time_limit(3m)
  play(() => {
    sample = harbor_program()
    sample.enter("ada", "2025-08-01", 20_000)
    sample.enter("bo", "2025-07-01", 5_000)
    var made: List<(Text, Named?)> = [("ada was entered", :ada), ("bo was entered", :bo)]
    for number, deed in deeds { made += carry_out(sample, deed, number) }
    made.reverse()

    tab = open_history(sample)
    expect tab.texts(css(".timeline h3")) == made.map(it => it.0)
    for named in Named.all {
      tab.visit("/programs/{sample.id}/storms/{sample.storm(named.name).id}")
      expect tab.texts(css(".timeline h3")) == made.filter(it => it.1 == named).map(it => it.0)
    }
  })
}

test "a long history is shown twenty changes at a time" with scenarios, test_tabs {
  play(() => {
    sample = sample_year()
    for loss in 1..=18 { sample.revise("Ada", loss) }
    tab = open_history(sample)
    expect tab.count(css("h3")) == 20
    tab.click("Show earlier changes")
    expect tab.count(css("h3")) == 21 and not tab.is_visible("Show earlier changes")
  })
}
