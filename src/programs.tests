// Setting up a program, and correcting or deleting it.
import test_tabs { css }
import server/scenarios
import ../share/program { gulf_wind }
import ./account { signed_in }
import ./home
import ./main { play }
import ./people { invited }
import ./samples { sample_program, sample_year, typed_layer }

test "a lead sets up a program, corrects it and deletes it" with scenarios, test_tabs {
  play(() => {
    tab = signed_in("lead").open_tab("/")
    expect tab.has_text(css("main"), "There are no programs yet.")
    tab.click("New program")
    tab.type("Insurer", "Gulf Mutual")
    tab.type("Program name", "Wnd")
    tab.type("First day of cover", "2026-06-01")
    tab.type("Currency", "eur")
    tab.click("Create program")
    expect tab.is_visible("Jun 1, 2026 to May 31, 2027 · EUR")

    tab.click("Program settings")
    tab.click("Edit program")
    tab.type("Program name", "Wind")
    tab.click("Save")
    expect tab.texts(css("h1")) == ["Gulf Mutual · Wind 2026"]

    tab.click("Program settings")
    tab.click("Delete program")
    tab.click("Delete")
    expect tab.address() == "/" and tab.has_text(css("main"), "There are no programs yet.")
  })
}

test "the latest year is listed first, and a program can't be set up twice"
    with scenarios, test_tabs {
  play(() => {
    lead = signed_in("lead")
    for first_day in ["2025-06-01", "2027-06-01", "2026-06-01"] {
      _ = lead.send(Server.programs.create(gulf_wind(first_day), none))
    }

    expect lead.send(Server.programs.create(gulf_wind("2026-01-01"), none)) fails e
      and e.message.contains("already has a program")
    expect lead.open_tab("/").texts(css(".cards h2"))
      == ["Gulf Mutual · Wind 2027", "Gulf Mutual · Wind 2026", "Gulf Mutual · Wind 2025"]
  })
}

test "one year's programs are listed in order of title" with scenarios {
  play(() => {
    lead = signed_in("lead")
    for insurer in ["Pool 10", "Zephyr", "pool 2"] {
      _ = lead.send(Server.programs.create(Details { ..gulf_wind(), insurer }, none))
    }

    expect lead.send(Server.home.get()) is :analyst(listed)
      and listed.map(it => it.details.insurer) == ["pool 2", "Pool 10", "Zephyr"]
  })
}

test "an analyst reads a program but can't change it" with scenarios, test_tabs {
  play(() => {
    id = signed_in("lead").send(Server.programs.create(gulf_wind(), none))
    (ann, _) = invited("ann", :analyst)
    tab = ann.open_tab("/")
    expect not tab.is_visible("New program")
    tab.click("Gulf Mutual · Wind 2026")
    expect not tab.is_visible("Program settings")

    next_year = gulf_wind("2027-06-01")
    expect ann.send(Server.programs.create(next_year, none)) fails e and e.kind is :forbidden
    expect ann.send(Server.programs.update(id, Edit.of(gulf_wind(), next_year))) fails e
      and e.kind is :forbidden
    expect ann.send(Server.programs.delete(Seen.of(ann.send(Server.programs.get(id))))) fails e
      and e.kind is :forbidden
  })
}

test "a program isn't deleted if it has gained a layer since it was seen" with scenarios {
  play(() => {
    sample = sample_program()
    seen = sample.program()
    sample.add_layer(typed_layer("Top", 90, 99, 9))
    expect sample.lead.send(Server.programs.delete(Seen.of(seen))) fails e
      and e.code == "changed_elsewhere"
  })
}

test "a program that has storms keeps its year and its currency, and can't be deleted"
    with scenarios {
  play(() => {
    sample = sample_year()
    for details in [gulf_wind("2026-07-01"), Details { ..gulf_wind(), currency: :eur }] {
      expect sample.lead.send(
        Server.programs.update(sample.id, Edit.of(gulf_wind(), details))
      ) fails e and e.message.contains("can't change once it has storms")
    }

    expect sample.lead.send(Server.programs.delete(Seen.of(sample.program()))) fails e
      and e.message == "A program that has storms can't be deleted."
  })
}
