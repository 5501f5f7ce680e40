// The form in which a lead adds or edits a layer. A saved layer goes straight to its reinsurers, so
// a slip here mustn't be saved unseen. layer_terms.tests has what the server refuses.
import test_tabs { BrowserTab, css, role }
import server/scenarios
import ../share/reinstatement { Reinstatement }
import ./layer_terms { too_dear }
import ./main { play, restart }
import ./samples { Sample, harbor_program, priced_year, sample_program }
import ./screens { open_layers }

fn edit_first(sample: Sample) -> BrowserTab {
  tab = open_layers(sample)
  tab.click("Edit First")
  tab
}

test "a lead adds a layer, changes its participants and removes it" with scenarios, test_tabs {
  play(() => {
    sample = sample_program()
    tab = open_layers(sample)
    tab.click("Add a layer")
    expect tab.value("Name") == "Layer 3" and tab.value("Starts at") == "90,000,000"
    tab.type("Ends at", "1.2bn")
    tab.type("Most in a year", "lots")
    tab.type("Add a participant", "ald")
    tab.click(role(:option, "Alder Re"))
    tab.type("Alder Re's share", "12.5")
    expect tab.is_visible("12.5% is placed. The insurer keeps the other 87.5%.")
    tab.click("Save layer")
    expect tab.has_text(css("dialog .field-error"), "such as 45m")
    tab.type("Most in a year", "500m")
    tab.click("Save layer")
    expect tab.is_visible("$90m to $1.2bn")

    tab.click("Edit Layer 3")
    tab.click("Remove Alder Re")
    tab.click("Save layer")
    expect sample.program().layers[2].shares.is_empty()
    tab.click("Remove Layer 3")
    tab.click("Remove it")
    expect tab.texts(css(".layer h2")) == ["Upper", "Lower"]
  })
}

test "the form says when a layer is fully placed, and any more is refused"
    with scenarios, test_tabs {
  play(() => {
    sample = priced_year()
    tab = edit_first(sample)
    tab.type("Alder Re's share", "50")
    expect tab.is_visible("The layer is fully placed.")
    tab.type("Alder Re's share", "50.0001")
    expect tab.is_visible("100.0001% is placed, which is too much.")
    tab.click("Save layer")
    expect tab.is_visible("The shares add up to more than 100%.")
    expect sample.program().layers[0].share_of(sample.alder()) == 25
  })
}

// ## Premiums and rates

fn first_terms(sample: Sample) -> Reinstatement { sample.program().layers[0].reinstatement }

test "a new layer has no premium and one rate of 100%, and isn't pro rata"
    with scenarios, test_tabs {
  play(() => {
    sample = priced_year()
    tab = open_layers(sample)
    tab.click("Add a layer")
    expect tab.value("Premium") == "" and tab.value("Rate 1 (%)") == "100"
    expect tab.is_disabled("Remove the last rate")
    tab.type("Ends at", "90m")
    tab.type("Most in a year", "20m")
    tab.click("Save layer")
    expect sample.program().layers[2].reinstatement
      == Reinstatement { premium: none, rates: [100], is_pro_rata: false }
  })
}

test "a lead sets a layer's terms, and takes them off again" with scenarios, test_tabs {
  play(() => {
    sample = priced_year()
    tab = edit_first(sample)
    tab.type("Premium", "10m")
    tab.click("Add a rate")
    tab.type("Rate 2 (%)", "200")
    tab.click("Pro rata as to time")
    tab.click("Save layer")
    restart()
    expect first_terms(sample)
      == Reinstatement { premium: 10_000_000, rates: [100, 200], is_pro_rata: true }

    tab.click("Edit First")
    expect tab.value("Premium") == "10,000,000" and tab.is_checked("Pro rata as to time")
    tab.type("Premium", "")
    for label in ["Remove the last rate", "Pro rata as to time", "Save layer"] { tab.click(label) }
    expect first_terms(sample) == Reinstatement {}
  })
}

test "terms that make no sense are refused, and nothing is saved" with scenarios, test_tabs {
  (field, typed, reason) = each(
    ("Premium", "10,000,001", too_dear),
    ("Ends at", "17,999,999", too_dear),
    ("Rate 1 (%)", "201", "Enter a whole percentage from 0 to 200."),
    ("Rate 1 (%)", "-1", "Enter a whole percentage from 0 to 200."),
    ("Rate 1 (%)", "12.5", "Enter a whole number."),
  )
  play(() => {
    sample = priced_year()
    (saved, tab) = (sample.program(), edit_first(sample))
    tab.click("Add a rate")
    tab.type("Rate 2 (%)", "200")
    tab.type(field, typed)
    tab.click("Save layer")
    expect tab.texts(css("dialog .field-error")) == [reason]
    expect sample.program() == saved
    expect sample.history().size == 2
  })
}

test "the form offers five rates, and no more" with scenarios, test_tabs {
  play(() => {
    sample = priced_year()
    tab = edit_first(sample)
    for number in 2..=5 {
      tab.click("Add a rate")
      tab.type("Rate {number} (%)", "{(5 - number) * 25}")
    }

    expect tab.is_disabled("Add a rate")
    tab.click("Save layer")
    expect first_terms(sample).rates == [100, 75, 50, 25, 0]
  })
}

// ## Closing it

test "a stray Escape doesn't throw away a layer that's being typed" with scenarios, test_tabs {
  play(() => {
    sample = sample_program()
    tab = open_layers(sample)
    tab.click("Add a layer")
    tab.type("Add a participant", "ald")
    tab.click(role(:option, "Alder Re"))
    tab.type("Alder Re's share", "12.5")
    tab.press("escape")
    expect tab.count(css(".share-fields > .row")) == 1
    tab.click("Keep editing")
    expect tab.value("Alder Re's share") == "12.5"
  })
}

test "a click beside a dialog closes it, but asks first if something was typed"
    with scenarios, test_tabs {
  play(() => {
    sample = sample_program()
    tab = open_layers(sample)
    for is_typed in [false, true] {
      tab.click("Edit Lower")
      if is_typed { tab.type("Ends at", "35m") }
      tab.point_at(css("dialog"), -20.0, -20.0)
      tab.pointer_down()
      tab.pointer_up()
      if is_typed { tab.click("Discard") }
      expect tab.count(css("dialog")) == 0 and tab.is_visible("$10m to $30m")
    }
  })
}

// ## Enter in "Add a participant"

test "Enter on a mistyped participant saves nothing, and on a match it only adds them"
    with scenarios, test_tabs {
  play(() => {
    sample = priced_year()
    tab = edit_first(sample)
    tab.click("Remove Boreal")
    tab.type("Add a participant", "Castelan")
    tab.press("enter")
    expect sample.history().size == 2
    expect sample.notices(sample.boreal()).size == 2
    expect tab.value("Add a participant") == "Castelan"
    expect tab.texts(css(".share-fields > .row > span")) == ["Alder Re"]

    tab.type("Add a participant", "Cast")
    tab.press("enter")
    expect tab.texts(css(".share-fields > .row > span")) == ["Alder Re", "Castellan"]
    expect sample.history().size == 2

    tab.type("Castellan's share", "50")
    tab.click("Save layer")
    expect sample.history().size == 3
    tab.visit("/programs/{sample.id}/statements/{sample.castellan()}")
    expect tab.texts(css("[aria-label=Owed] td:nth-child(4)"))[..2] == ["$7,500,000", "$14,000,000"]
  })
}

type Step = clear | type_match | type_typo | down | up | come_back | enter | shift_enter
type Steps = List<Step> where it.size <= 6

test "whatever is done in that box, Enter picks the highlighted match or else does nothing" (
  is_new: Bool,
  steps: Steps,
) with scenarios, test_tabs {
  set_time_limit(2m)
  play(() => {
    sample = priced_year()
    saved = sample.program()
    tab = open_layers(sample)
    tab.click(if is_new { "Add a layer" } else { "Edit Second" })
    tab.type("Ends at", "99m")
    tab.type("Most in a year", "19m")
    (box, rows) = ("Add a participant", css(".share-fields > .row > span"))
    for step in steps + [Step.enter] {
      (typed, listed) = (tab.value(box), tab.texts(rows))
      highlighted = tab.texts(css("[role=option][aria-selected=true]"))
      match step {
        :clear => tab.type(box, "")
        :type_match => tab.type(box, "re")
        :type_typo => tab.type(box, "Castelan")
        :down | :up => tab.press_in(box, step.name)
        :come_back => tab.focus("Name")
        :enter | :shift_enter => {
          tab.press_in(box, if step is :enter { "enter" } else { "shift+enter" })
          expect sample.program() == saved
          if step is :enter and highlighted is [name] {
            expect tab.texts(rows) == listed + highlighted

            // A blank share would stop the form from being sent.
            tab.type("{name}'s share", "1")
          } else {
            expect tab.texts(rows) == listed and tab.value(box) == typed
          }
        }
      }
    }
  })
}

// ## Reading amounts back

// The first line that's written under a field to describe it.
fn hint_for(tab: BrowserTab, label: Str) -> Text {
  ids = tab.attribute(label, "aria-describedby") else return ""
  tab.texts(css("#{ids.cut(' ').0} > :first-child")).join(" ")
}

test "a layer's start is read back as it's typed, so that a missing m shows"
    with scenarios, test_tabs {
  play(() => {
    sample = priced_year()
    tab = edit_first(sample)
    expect hint_for(tab, "Starts at") == "$10,000,000"
    tab.type("Starts at", "15m")
    expect hint_for(tab, "Starts at") == "$15,000,000"
    tab.type("Starts at", "15")
    expect hint_for(tab, "Starts at") == "$15"
    tab.click("Save layer")
    expect sample.program().layers[0].bottom == 15
  })
}

test "every field that takes an amount reads it back in full, in the program's currency"
    with scenarios, test_tabs {
  (is_yen, button) = (each(false, true), each("Edit First", "Add a layer", "Enter a storm"))
  play(() => {
    (sample, symbol) = if is_yen { (harbor_program(), "¥") } else { (priced_year(), "$") }
    tab = open_layers(sample)
    tab.click(button)
    labels: List<Text> = if button == "Enter a storm" {
      ["Loss to the insurer"]
    } else {
      ["Starts at", "Ends at", "Most in a year", "Premium"]
    }

    for label in labels {
      others = labels.filter(it => it != label)
      their_hints = others.map(it => hint_for(tab, it))
      for (typed, in_full) in [
        ("15", "15"), ("15m", "15,000,000"), ("1.2bn", "1,200,000,000"), ("0", "0"),
      ] {
        tab.type(label, typed)
        expect hint_for(tab, label) == "{symbol}{in_full}"
      }

      for typed in ["15x", ""] {
        tab.type(label, "15")
        tab.type(label, typed)
        expect not hint_for(tab, label).contains(symbol)
      }

      expect others.map(it => hint_for(tab, it)) == their_hints
    }
  })
}
