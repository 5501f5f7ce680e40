import test_tabs { css, role }
import server/scenarios
import ../share/program { gulf_wind }
import ./main { play }
import ./people { invited }
import ./samples { millions, priced_year, sample_program, typed_layer }
import ./screens { open_layers }

test "layers are listed from the top, with their terms and participants" with scenarios, test_tabs {
  play(() => {
    sample = sample_program()
    tab = open_layers(sample)
    expect tab.texts(css(".layer hgroup > *")) == ["Upper", "$40m to $90m", "Lower", "$10m to $30m"]
    expect tab.texts(css(".layer dd"))
      == ["$50,000,000", "$50,000,000", "$20,000,000", "$30,000,000"]
    expect tab.texts(css("[aria-label=Lower] li > *"))
      == ["Alder Re", "60%", "Boreal Re", "30%", "Not placed, so kept by the insurer", "10%"]
    expect tab.texts(css("[aria-label=Upper] li > *")) == ["Boreal Re", "100%"]
  })
}

test "the most for one storm is cut by the annual limit, but not by this year's storms"
    with scenarios, test_tabs {
  play(() => {
    sample = priced_year()
    tab = open_layers(sample)
    most = css(".layer .figures > :first-child")
    expect tab.texts(most) == ["Most for one storm $50,000,000", "Most for one storm $20,000,000"]
    tab.click("Edit First")
    tab.type("Most in a year", "5m")
    tab.click("Save layer")
    expect tab.texts(most) == ["Most for one storm $50,000,000", "Most for one storm $5,000,000"]
  })
}

test "a lead adds a layer, changes its participants and removes it" with scenarios, test_tabs {
  play(() => {
    sample = sample_program()
    tab = open_layers(sample)
    tab.click("Add a layer")
    expect tab.value("Name") == "Layer 3" and tab.value("Starts at") == "90,000,000"
    tab.type("Ends at", "1.2bn")
    tab.type("Most in a year", "lots")
    tab.type("Add a participant", "ald")
    tab.click(role(:option, "Alder Re"))
    tab.type("Alder Re's share", "12.5")
    expect tab.is_visible("12.5% is placed. The insurer keeps the other 87.5%.")
    tab.click("Save layer")
    expect tab.has_text(css("dialog .field-error"), "such as 45m")
    tab.type("Most in a year", "500m")
    tab.click("Save layer")
    expect tab.is_visible("$90m to $1.2bn")

    tab.click("Edit Layer 3")
    tab.click("Remove Alder Re")
    tab.click("Save layer")
    expect sample.program().layers[2].shares.is_empty()
    tab.click("Remove Layer 3")
    tab.click("Remove it")
    expect tab.texts(css(".layer h2")) == ["Upper", "Lower"]
  })
}

test "a stray Escape doesn't throw away a layer that's being typed" with scenarios, test_tabs {
  play(() => {
    sample = sample_program()
    tab = open_layers(sample)
    tab.click("Add a layer")
    tab.type("Add a participant", "ald")
    tab.click(role(:option, "Alder Re"))
    tab.type("Alder Re's share", "12.5")
    tab.press("escape")
    expect tab.count(css(".share-fields > .row")) == 1
    tab.click("Keep editing")
    expect tab.value("Alder Re's share") == "12.5"
  })
}

test "a click beside a dialog closes it, but asks first if something was typed"
    with scenarios, test_tabs {
  play(() => {
    sample = sample_program()
    tab = open_layers(sample)
    for is_typed in [false, true] {
      tab.click("Edit Lower")
      if is_typed { tab.type("Ends at", "35m") }
      tab.point_at(css("dialog"), -20.0, -20.0)
      tab.pointer_down()
      tab.pointer_up()
      if is_typed { tab.click("Discard") }
      expect tab.count(css("dialog")) == 0 and tab.is_visible("$10m to $30m")
    }
  })
}

test "a layer that makes no sense is refused, with the reason" with scenarios {
  play(() => {
    sample = sample_program()
    (alder, boreal) = (
      Share { reinsurer_id: sample.alder(), percent: 50 },
      Share { reinsurer_id: sample.boreal(), percent: 50.0001 },
    )
    for (typed, reason) in [
      (typed_layer("New", 90, 90, 5), "A layer has to end above where it starts."),
      (typed_layer("New", 90, 95, 0), "Enter a limit above 0."),
      (
        typed_layer("New", 29, 35, 5),
        "That overlaps Lower, which runs from 10,000,000 to 30,000,000.",
      ),
      (
        typed_layer("New", 35, 99, 5),
        "That overlaps Upper, which runs from 40,000,000 to 90,000,000.",
      ),
      (typed_layer("lower", 90, 95, 5), "Another layer has that name."),
      (typed_layer("New", 90, 95, 5, [alder, boreal]), "The shares add up to more than 100%."),
      (typed_layer("New", 90, 95, 5, [alder, alder]), "List each reinsurer only once."),
      (
        typed_layer("New", 90, 95, 5, [Share { reinsurer_id: "x", percent: 1 }]),
        "There's no such reinsurer.",
      ),
    ] {
      expect sample.add_layer(typed) fails e and e.message == reason
    }

    sample.add_layer(typed_layer("Between", 30, 40, 5))
    expect sample.program().layers.map(layer => layer.name) == ["Lower", "Between", "Upper"]
  })
}

test "a layer isn't changed or removed from a screen that's out of date" with scenarios {
  play(() => {
    sample = sample_program()
    seen = copy sample.program().layers[0]
    sample.change_layer(0, layer => { layer.annual_limit = millions(40) })
    change = Edit.of(LayerForm(seen), typed_layer("Lower", 5, 30, 30))
    expect sample.lead.send(Server.layer_terms.update(sample.id, seen.id, change)) fails e
      and e.code == "changed_elsewhere"
    expect sample.lead.send(Server.layer_terms.remove(sample.id, Seen.of(seen))) fails e
      and e.code == "changed_elsewhere"
  })
}

test "an analyst can't change layers" with scenarios, test_tabs {
  play(() => {
    (sample, (ann, _)) = (sample_program(), invited("ann", :analyst))
    expect open_layers(sample, reader: ann).count(css("[role=tabpanel] button")) == 0
    (layer, typed) = (copy sample.program().layers[0], typed_layer("New", 0, 5, 5))
    expect ann.send(Server.layer_terms.add(sample.id, typed)) fails e and e.kind is :forbidden
    expect ann.send(
      Server.layer_terms.update(sample.id, layer.id, Edit.of(LayerForm(layer), typed))
    ) fails e and e.kind is :forbidden
    expect ann.send(Server.layer_terms.remove(sample.id, Seen.of(layer))) fails e
      and e.kind is :forbidden
  })
}

test "a renewal starts with last year's layers, and changing it leaves those alone" with scenarios {
  play(() => {
    sample = sample_program()
    renewal = sample.copy_to(gulf_wind("2027-06-01"))
    expect renewal.program().layers == sample.program().layers
    renewal.change_layer(0, layer => { layer.bottom = millions(15) })
    expect sample.program().layers[0].bottom == 10_000_000
  })
}
