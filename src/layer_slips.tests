// A saved layer goes straight to its reinsurers, so a slip in its form mustn't be saved unseen.
import test_tabs { BrowserTab, css }
import server/scenarios
import ./main { play }
import ./samples { Sample, harbor_program, priced_year }
import ./screens { open_layers }

test "Enter on a mistyped participant saves nothing, and on a match it only adds them"
    with scenarios, test_tabs {
  play(() => {
    sample = priced_year()
    tab = open_layers(sample)
    tab.click("Edit First")
    tab.click("Remove Boreal")
    tab.type("Add a participant", "Castelan")
    tab.press("enter")
    expect sample.history().size == 2
    expect sample.notices(sample.boreal()).size == 2
    expect tab.value("Add a participant") == "Castelan"
    expect tab.texts(css(".share-fields > .row > span")) == ["Alder Re"]

    tab.type("Add a participant", "Cast")
    tab.press("enter")
    expect tab.texts(css(".share-fields > .row > span")) == ["Alder Re", "Castellan"]
    expect sample.history().size == 2

    tab.type("Castellan's share", "50")
    tab.click("Save layer")
    expect sample.history().size == 3
    tab.visit("/programs/{sample.id}/statements/{sample.castellan()}")
    expect tab.texts(css("[aria-label=Owed] td:nth-child(4)"))[..2] == ["$7,500,000", "$14,000,000"]
  })
}

type Step = clear | type_match | type_typo | down | up | come_back | enter | shift_enter
type Steps = List<Step> where it.size <= 6

test "whatever is done in that box, Enter picks the highlighted match or else does nothing" (
  is_new: Bool,
  steps: Steps,
) with scenarios, test_tabs {
  set_time_limit(2m)
  play(() => {
    sample = priced_year()
    saved = sample.program()
    tab = open_layers(sample)
    tab.click(if is_new { "Add a layer" } else { "Edit Second" })
    tab.type("Ends at", "99m")
    tab.type("Most in a year", "19m")
    (box, rows) = ("Add a participant", css(".share-fields > .row > span"))
    for step in steps + [Step.enter] {
      (typed, listed) = (tab.value(box), tab.texts(rows))
      highlighted = tab.texts(css("[role=option][aria-selected=true]"))
      match step {
        :clear => tab.type(box, "")
        :type_match => tab.type(box, "re")
        :type_typo => tab.type(box, "Castelan")
        :down | :up => tab.press_in(box, step.name)
        :come_back => tab.focus("Name")
        :enter | :shift_enter => {
          tab.press_in(box, if step is :enter { "enter" } else { "shift+enter" })
          expect sample.program() == saved
          if step is :enter and highlighted is [name] {
            expect tab.texts(rows) == listed + highlighted

            // A blank share would stop the form from being sent.
            tab.type("{name}'s share", "1")
          } else {
            expect tab.texts(rows) == listed and tab.value(box) == typed
          }
        }
      }
    }
  })
}

// The first line that's written under a field to describe it.
fn hint_for(tab: BrowserTab, label: Str) -> Text {
  ids = tab.attribute(label, "aria-describedby") else return ""
  tab.texts(css("#{ids.cut(' ').0} > :first-child")).join(" ")
}

test "a layer's start is read back as it's typed, so that a missing m shows"
    with scenarios, test_tabs {
  play(() => {
    sample = priced_year()
    tab = open_layers(sample)
    tab.click("Edit First")
    expect hint_for(tab, "Starts at") == "$10,000,000"
    tab.type("Starts at", "15m")
    expect hint_for(tab, "Starts at") == "$15,000,000"
    tab.type("Starts at", "15")
    expect hint_for(tab, "Starts at") == "$15"
    tab.click("Save layer")
    expect sample.program().layers[0].bottom == 15
  })
}

test "every field that takes an amount reads it back in full, in the program's currency"
    with scenarios, test_tabs {
  (is_yen, button) = (each(false, true), each("Edit First", "Add a layer", "Enter a storm"))
  play(() => {
    (sample, symbol) = if is_yen { (harbor_program(), "¥") } else { (priced_year(), "$") }
    tab = open_layers(sample)
    tab.click(button)
    labels: List<Text> = if button == "Enter a storm" {
      ["Loss to the insurer"]
    } else {
      ["Starts at", "Ends at", "Most in a year", "Premium"]
    }

    for label in labels {
      others = labels.filter(it => it != label)
      their_hints = others.map(it => hint_for(tab, it))
      for (typed, in_full) in [
        ("15", "15"), ("15m", "15,000,000"), ("1.2bn", "1,200,000,000"), ("0", "0"),
      ] {
        tab.type(label, typed)
        expect hint_for(tab, label) == "{symbol}{in_full}"
      }

      for typed in ["15x", ""] {
        tab.type(label, "15")
        tab.type(label, typed)
        expect not hint_for(tab, label).contains(symbol)
      }

      expect others.map(it => hint_for(tab, it)) == their_hints
    }
  })
}
