// Scenes of the screens on which analysts enter and revise a storm.
import test_tabs { BrowserTab, css }
import server/scenarios { TestClient, wait }
import ../share/layer_form { LayerForm }
import ../share/layers { Share }
import ../share/program { Details }
import ../share/storms { Storm }
import ../share/typed_amount { TypedAmount }
import ../share/year { day }
import ./layer_terms
import ./main { play }
import ./people { invited }
import ./programs
import ./samples { Sample, harbor_wind, millions, priced_year, sample_program, sample_year }
import ./screens { open_storm, table_in }

test "a storm's loss is divided into rows that add up to it" with scenarios, test_tabs {
  play(() => {
    sample = sample_year()
    tab = open_storm(sample, "Bo")
    expect tab.is_visible("Sep 1, 2026 · Estimated at $45,000,000 · Revision 1")
    expect table_in(tab, "Who bears it") == [
      "Borne by | Lower | Upper | Total",
      "Alder Re | $9,000,000 | – | $9,000,000",
      "Boreal Re | $4,500,000 | $5,000,000 | $9,500,000",
      "The insurer Not placed, and rounding | $1,500,000 | – | $1,500,000",
      "The insurer Annual limit used up | $5,000,000 | – | $5,000,000",
      "The insurer Outside the layers | – | – | $20,000,000",
      "Loss | $20,000,000 | $5,000,000 | $45,000,000",
    ]
  })
}

test "a storm's screen shows what's bought back, and who is due the charge"
    with scenarios, test_tabs {
  play(() => {
    sample = priced_year()
    tab = open_storm(sample, "Bea")
    expect table_in(tab, "Charges") == [
      "Layer | Bought back | Charge for the whole layer | Due to reinsurers",
      "First | $5,000,000 | $1,000,000 | $750,000",
      "Second | – | – | –",
      "Total | $5,000,000 | $1,000,000 | $750,000",
    ]
    expect table_in(tab, "Net") == [
      "Reinsurer | Owes | Reinstatement premium | Net",
      "Alder Re | $5,000,000 | $250,000 | $4,750,000",
      "Boreal | $10,000,000 | $500,000 | $9,500,000",
      "Castellan | $4,000,000 | – | $4,000,000",
      "Total | $19,000,000 | $750,000 | $18,250,000",
    ]
    expect tab.texts(css(".figures dd")) == ["$21,000,000", "$750,000", "$21,750,000"]
  })
}

test "a storm that reaches no layer stays with the insurer, and sends no notice"
    with scenarios, test_tabs {
  play(() => {
    sample = priced_year()
    sample.enter("Cy", "2025-10-01", 10)
    tab = open_storm(sample, "Cy")
    expect table_in(tab, "Who bears it")
      == ["Borne by | Total", "The insurer Outside the layers | $10,000,000"]
    expect tab.is_visible("No layer pays anything for it.")
    expect tab.is_visible("No reinsurer owes anything for it.")
    expect tab.texts(css(".figures > :last-child")) == ["Insurer's cost $10,000,000"]

    tab.type("Loss to the insurer", "0")
    tab.click("Save revision")
    expect tab.is_visible("There's no loss to bear.")
    expect sample.notice_counts() == [2, 2, 1]
  })
}

test "the page and the server both get a very large charge exactly" with scenarios, test_tabs {
  play(() => {
    sample = priced_year()
    details = Details { ..harbor_wind(), name: "Quake", currency: :usd }
    id = sample.lead.send(Server.programs.create(details, none))
    sample.lead.send(Server.layer_terms.add(id, LayerForm {
      name: "Only",
      bottom: millions(0),
      top: TypedAmount { amount: 499_999_999_999 },
      annual_limit: millions(1_000_000),
      shares: [Share { reinsurer_id: sample.alder(), percent: 33.3333 }],
      premium: TypedAmount { amount: 333_333_333_332 },
      rates: [150],
      is_pro_rata: true,
    }))

    tab = sample.lead.open_tab("/programs/{id}/new-storm")
    tab.type("Name", "Ada")
    tab.type("Date", "2025-08-01")
    tab.type("Loss to the insurer", "456,789,012,345")
    tab.click("Save storm")
    tab.click("Ada")
    expect table_in(tab, "Charges")[1..]
      == ["Only | $456,789,012,345 | $191,475,942,160 | $63,825,250,228"]
    tab.visit("/programs/{id}/statements/{sample.alder()}")
    expect tab.texts(css(".stats dd"))[..3]
      == ["$152,262,851,851", "$63,825,250,228", "$88,437,601,623"]
  })
}

test "an analyst enters a storm, and a colleague's screen follows" with scenarios, test_tabs {
  play(() => {
    sample = sample_program()
    watching = sample.lead.open_tab("/programs/{sample.id}")
    expect watching.is_visible("No storms have been entered yet.")

    tab = invited("ann", :analyst).0.open_tab("/programs/{sample.id}")
    tab.click("Enter a storm")
    tab.type("Name", "Ada")
    tab.type("Date", "2026-05-01")
    tab.type("Loss to the insurer", "25m")
    expect tab.is_visible("$25,000,000")
    tab.click("Save storm")
    expect tab.is_visible("That date is outside the program's year, 2026-06-01 to 2027-05-31.")
    tab.type("Date", "2026-08-01")
    tab.set_network(:lost_reply(1))
    tab.click("Save storm")
    wait(45s)
    expect tab.address() == "/programs/{sample.id}"
    expect watching.texts(css(".stats dd"))
      == ["$25,000,000", "$13,500,000", "$11,500,000", "$65,000,000"]
  })
}

test "a storm that's withdrawn frees its cover, until it's restored" with scenarios, test_tabs {
  play(() => {
    sample = sample_year()
    tab = open_storm(sample, "Ada")
    tab.click("Withdraw")
    tab.click("Withdraw it")
    expect not tab.is_visible("Save revision")
    tab.click("Gulf Mutual · Wind 2026")
    expect table_in(tab, "Storms")[1].starts_with("Bo Sep 1, 2026 | $45,000,000 | $18,000,000")
    tab.click(css(".withdrawn a"))
    tab.click("Restore")
    tab.click("Restore it")
    expect tab.texts(css("h3")) == ["Ada was restored", "Ada was withdrawn", "Ada was entered"]
  })
}

// ## The preview

test "an analyst sees what a revision would do, and saving it does just that"
    with scenarios, test_tabs {
  play(() => {
    sample = sample_year()
    tab = open_storm(sample, "Ada", reader: invited("ann", :analyst).0)
    tab.type("Loss to the insurer", "15m")
    tab.type("Note for the other analysts", "The adjusters have reported.")
    effect: List<Text> = [
      "Borne by | Ada | Bo | Cy | For the year",
      "Alder Re | −$6,000,000 | +$3,000,000 | +$3,000,000 | –",
      "Boreal Re | −$3,000,000 | +$1,500,000 | +$1,500,000 | –",
      "The insurer | −$1,000,000 | −$4,500,000 | −$4,500,000 | −$10,000,000",
      "Change in loss | −$10,000,000 | – | – | −$10,000,000",
    ]

    expect table_in(tab, "If you save this") == effect and sample.storm("Ada").revision == 1
    tab.click("Save revision")
    expect table_in(tab, "Ada was revised") == effect and not tab.is_visible("If you save this")
    expect tab.is_visible("The adjusters have reported.")
      and tab.value("Note for the other analysts") == ""
    expect tab.texts(css("h3")) == ["Ada was revised", "Ada was entered"]

    tab.type("Loss to the insurer", "16m")
    tab.click("Save revision")
    expect tab.is_visible("Aug 1, 2026 · Estimated at $16,000,000 · Revision 3")

    // Ada's second revision takes cover from Cy alone.
    expect open_storm(sample, "Bo").texts(css("h3")) == ["Ada was revised", "Bo was entered"]
  })
}

test "a new storm's preview shows the cover that it would take from later ones"
    with scenarios, test_tabs {
  play(() => {
    sample = sample_year()
    tab = sample.lead.open_tab("/programs/{sample.id}/new-storm")
    tab.type("Date", "2026-07-01")
    tab.type("Loss to the insurer", "20m")
    tab.type("Name", "Di")
    expect table_in(tab, "If you save this")[..2]
      == ["Borne by | Di | Bo | For the year", "Alder Re | +$6,000,000 | −$6,000,000 | –"]
  })
}

test "the preview and the history show the premiums that move, apart from the loss"
    with scenarios, test_tabs {
  play(() => {
    sample = priced_year()
    tab = open_storm(sample, "Ada", reader: invited("ann", :analyst).0)
    tab.type("Loss to the insurer", "20m")
    loss: List<Text> = [
      "Borne by | Ada",
      "Alder Re | −$1,250,000",
      "Boreal | −$2,500,000",
      "The insurer | −$1,250,000",
      "Change in loss | −$5,000,000",
    ]
    premiums: List<Text> = [
      "Storm | Before | After | Change",
      "Ada · Due to Alder Re Owes $3,750,000 → $2,500,000 | $750,000 | $500,000 | −$250,000",
      "Ada · Due to Boreal Owes $7,500,000 → $5,000,000 | $1,500,000 | $1,000,000 | −$500,000",
      "Ada · Paid by the insurer Keeps $13,750,000 → $12,500,000 | $2,250,000 | $1,500,000 | −$750,000",
      "Bea · Due to Alder Re Knock-on effect · Owes $5,000,000, as before | $250,000 | $500,000 | +$250,000",
      "Bea · Due to Boreal Knock-on effect · Owes $10,000,000, as before | $500,000 | $1,000,000 | +$500,000",
      "Bea · Paid by the insurer Knock-on effect · Keeps $21,000,000, as before | $750,000 | $1,500,000 | +$750,000",
    ]

    expect table_in(tab, "If you save this") == loss
    expect table_in(tab, "If you save this: reinstatement premiums") == premiums
    tab.click("Save revision")
    tab.visit("/programs/{sample.id}/storms/{sample.storm("Bea").id}")
    expect table_in(tab, "Ada was revised") == loss
    expect table_in(tab, "Ada was revised: reinstatement premiums") == premiums
    expect tab.texts(css("summary"))[0]
      == "Reinsurers owe $3,750,000 less. Reinstatement premiums come to the same in all. Those for Bea change as a result."
  })
}

test "a date outside the year is previewed, and then refused" with scenarios, test_tabs {
  (date, figures) = each(("1202-08-01", "$750,000 | +$435,617"), ("2026-08-01", "– | −$314,383"))
  play(() => {
    sample = priced_year()
    sample.change_layer(0, layer => {
      layer.is_pro_rata = true
      layer.annual_limit = millions(70)
    })

    tab = open_storm(sample, "Ada")
    tab.type("Date", date)
    expect table_in(tab, "If you save this: reinstatement premiums")[1].ends_with(figures)
    tab.click("Save revision")
    expect tab.has_text(css("form"), "That date is outside the program's year")
  })
}

// ## Outdated revisions

test "an analyst who is typing is shown a colleague's revision before theirs is saved"
    with scenarios, test_tabs {
  play(() => {
    sample = sample_year()
    tab = open_storm(sample, "Ada", reader: invited("ann", :analyst).0)
    tab.type("Loss to the insurer", "15m")
    sample.revise("Ada", 28)
    wait(5s)
    tab.click("Save revision")
    expect tab.has_text(css("form"), "28,000,000") and sample.storm("Ada").loss == 28_000_000
    tab.click("Keep mine")
    tab.click("Save revision")
    expect sample.storm("Ada").loss == 15_000_000 and sample.storm("Ada").revision == 3
  })
}

test "a colleague's change to another field stops a revision once too" with scenarios, test_tabs {
  play(() => {
    sample = sample_year()
    tab = open_storm(sample, "Ada", reader: invited("ann", :analyst).0)
    tab.type("Date", "2026-08-02")
    sample.revise("Ada", 28)
    wait(5s)
    tab.click("Save revision")
    expect sample.storm("Ada").revision == 2 and tab.value("Loss to the insurer") == "28,000,000"
    tab.click("Save revision")
    expect sample.storm("Ada").loss == 28_000_000 and sample.storm("Ada").date.day == 2
  })
}

test "a form that was left open isn't saved over a change that came and went"
    with scenarios, test_tabs {
  play(() => {
    sample = sample_year()
    tab = open_storm(sample, "Ada", reader: invited("ann", :analyst).0)
    tab.type("Loss to the insurer", "15m")
    tab.hide()
    sample.revise("Ada", 28)
    sample.revise("Ada", 25)
    tab.show()
    tab.click("Save revision")
    expect sample.storm("Ada").loss == 25_000_000 and tab.count(css(".form-error")) == 1
    tab.click("Save revision")
    expect sample.storm("Ada").loss == 15_000_000
  })
}

test "reloading doesn't let an outdated revision through" with scenarios, test_tabs {
  play(() => {
    sample = sample_year()
    tab = open_storm(sample, "Ada", reader: invited("ann", :analyst).0)
    tab.type("Date", "2026-09-15")
    tab.type("Note for the other analysts", "At 25m this hardly matters.")
    sample.revise("Ada", 95)
    tab.reload()
    tab.click("Save revision")
    expect sample.storm("Ada").revision == 2
    expect tab.has_text(css("#notices"), "At 25m this hardly matters.")
  })
}

type Detour = stay | reload | hide_and_show | leave_and_go_back | close_and_reopen
type Meddling = nothing | loss | date | name | loss_and_back | withdraw_and_restore

test "a revision is saved just if the storm hasn't changed since it was begun, after any detour"
    with scenarios, test_tabs {
  set_time_limit(3m)
  (detour, meddling, types_date) = (each(Detour.all), each(Meddling.all), each(false, true))
  play(() => {
    (sample, (ann, _)) = (sample_year(), invited("ann", :analyst))
    var tab = open_storm(sample, "Ada", reader: ann)
    seen = sample.storm("Ada")
    if types_date { tab.type("Date", "2026-09-15") } else { tab.type("Loss to the insurer", "15m") }
    tab.type("Note for the other analysts", "A first look")
    take_detour(ann, edit tab, detour, () => meddle(sample, meddling))
    wait(5s)

    latest = copy sample.program().storms[1]
    tab.click("Save revision")
    expect sample.program().storms[1]
      == if meddling != :nothing {
        latest
      } else if types_date {
        Storm { ..seen, date: day("2026-09-15"), revision: 2 }
      } else {
        Storm { ..seen, loss: 15_000_000, revision: 2 }
      }
  })
}

fn take_detour(analyst: TestClient, edit tab: BrowserTab, detour: Detour, meanwhile: fn()) {
  address = tab.address()
  match detour {
    :stay | :reload => {}
    :hide_and_show => tab.hide()
    :leave_and_go_back => tab.click("Programs")
    :close_and_reopen => tab.close()
  }

  meanwhile()
  match detour {
    :stay => {}
    :reload => tab.reload()
    :hide_and_show => tab.show()
    :leave_and_go_back => tab.back()
    :close_and_reopen => tab = analyst.open_tab(address)
  }
}

// Ada was entered second, and may have been renamed.
fn meddle(sample: Sample, meddling: Meddling) {
  ada = copy sample.program().storms[1]
  match meddling {
    :nothing => {}
    :loss => sample.revise_to(Storm { ..ada, loss: ada.loss + 1 })
    :date => sample.revise_to(Storm { ..ada, date: ada.date.plus_days(1) else panic("it's 2026") })
    :name => sample.revise_to(Storm { ..ada, name: "{ada.name} II" })
    :loss_and_back => {
      sample.revise_to(Storm { ..ada, loss: 0 })
      sample.revise_to(ada)
    }
    :withdraw_and_restore => {
      sample.set_withdrawn(ada.name, true)
      sample.set_withdrawn(ada.name, false)
    }
  }
}

test "a revision that's overtaken on its way to the server is refused" with scenarios, test_tabs {
  play(() => {
    sample = sample_year()
    tab = open_storm(sample, "Ada", reader: invited("ann", :analyst).0)
    tab.type("Loss to the insurer", "15m")
    tab.set_network(:late_request(2s))
    tab.click("Save revision")
    sample.revise("Ada", 28)
    wait(10s)
    expect tab.has_text(css("form"), "28,000,000") and tab.value("Loss to the insurer") == "15m"
    expect sample.storm("Ada").loss == 28_000_000
  })
}
