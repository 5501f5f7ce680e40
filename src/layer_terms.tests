// A program's list of layers, and the changes to them that the server refuses. layer_form.tests has
// the form, and layer_changes.tests what a change then says in the history and in notices.
import test_tabs { css, role }
import server/scenarios
import ./main { play }
import ./people { invited }
import ./samples { millions, priced_year, sample_program, typed_layer }
import ./screens { open_layers }

test "layers are listed from the top, with their terms and participants" with scenarios, test_tabs {
  play(() => {
    sample = sample_program()
    tab = open_layers(sample)
    expect tab.texts(css(".layer hgroup > *")) == ["Upper", "$40m to $90m", "Lower", "$10m to $30m"]
    expect tab.texts(css(".layer dd"))
      == ["$50,000,000", "$50,000,000", "$20,000,000", "$30,000,000"]
    expect tab.texts(css("[aria-label=Lower] li > *"))
      == ["Alder Re", "60%", "Boreal Re", "30%", "Not placed, so kept by the insurer", "10%"]
    expect tab.texts(css("[aria-label=Upper] li > *")) == ["Boreal Re", "100%"]
  })
}

test "an analyst sees each layer's terms" with scenarios, test_tabs {
  play(() => {
    sample = priced_year()
    sample.change_layer(1, layer => { layer.premium = none })
    sample.change_layer(0, layer => {
      layer.rates = [100, 50]
      layer.is_pro_rata = true
    })

    tab = open_layers(sample, reader: invited("ann", :analyst).0)
    expect tab.texts(css(".layer hgroup > :last-child"))
      == ["No premium", "Premium of $4m, reinstated at 100% then 50%, pro rata as to time"]
  })
}

test "the most for one storm is cut by the annual limit, but not by this year's storms"
    with scenarios, test_tabs {
  play(() => {
    sample = priced_year()
    tab = open_layers(sample)
    most = css(".layer .figures > :first-child")
    expect tab.texts(most) == ["Most for one storm $50,000,000", "Most for one storm $20,000,000"]
    tab.click("Edit First")
    tab.type("Most in a year", "5m")
    tab.click("Save layer")
    expect tab.texts(most) == ["Most for one storm $50,000,000", "Most for one storm $5,000,000"]
  })
}

// ## Refusals

test "a layer that makes no sense is refused, with the reason" with scenarios {
  play(() => {
    sample = sample_program()
    (alder, boreal) = (
      Share { reinsurer_id: sample.alder(), percent: 50 },
      Share { reinsurer_id: sample.boreal(), percent: 50.0001 },
    )
    for (typed, reason) in [
      (typed_layer("New", 90, 90, 5), "A layer has to end above where it starts."),
      (typed_layer("New", 90, 95, 0), "Enter a limit above 0."),
      (
        typed_layer("New", 29, 35, 5),
        "That overlaps Lower, which runs from 10,000,000 to 30,000,000.",
      ),
      (
        typed_layer("New", 35, 99, 5),
        "That overlaps Upper, which runs from 40,000,000 to 90,000,000.",
      ),
      (typed_layer("lower", 90, 95, 5), "Another layer has that name."),
      (typed_layer("New", 90, 95, 5, [alder, boreal]), "The shares add up to more than 100%."),
      (typed_layer("New", 90, 95, 5, [alder, alder]), "List each reinsurer only once."),
      (
        typed_layer("New", 90, 95, 5, [Share { reinsurer_id: "x", percent: 1 }]),
        "There's no such reinsurer.",
      ),
    ] {
      expect sample.add_layer(typed) fails e and e.message == reason
    }

    sample.add_layer(typed_layer("Between", 30, 40, 5))
    expect sample.program().layers.map(layer => layer.name) == ["Lower", "Between", "Upper"]
  })
}

pub const too_dear = "Buying cover back can't cost more than the cover."

test "a layer can't be narrower than its premium, whether it's new or changed" with scenarios {
  play(() => {
    sample = priced_year()
    saved = sample.program()
    expect sample
      .post_layer_change(0, layer => { layer.top = millions(13) }).body
      .contains(too_dear)
    third = LayerForm { ..typed_layer("Third", 80, 83, 3), premium: millions(4) }
    expect sample.add_layer(third) fails e and e.message == too_dear
    expect sample.program() == saved
  })
}

test "the server refuses rates that the form wouldn't send" with scenarios {
  (rates, status) =
    each(("[1,2,3,4,5]", 200), ("[1,2,3,4,5,6]", 400), ("[]", 400), ("[201]", 400), ("[12.5]", 400))
  play(() => {
    sample = priced_year()
    third = `"name": "Third", "bottom": "80m", "top": "90m", "annual_limit": "20m", "shares": []`
    terms = `"premium": "1m", "is_pro_rata": false, "rates": ` + rates
    body = "\{\"program_id\": \"{sample.id}\", \"typed\": \{{third}, {terms}}}"
    expect sample.lead.post("/_calls/layer_terms/add", body).status() == status
    expect sample.program().layers.size == if status == 200 { 3 } else { 2 }
  })
}

test "a layer isn't changed or removed from a screen that's out of date" with scenarios {
  play(() => {
    sample = sample_program()
    seen = copy sample.program().layers[0]
    sample.change_layer(0, layer => { layer.annual_limit = millions(40) })
    change = Edit.of(LayerForm(seen), typed_layer("Lower", 5, 30, 30))
    expect sample.lead.send(Server.layer_terms.update(sample.id, seen.id, change)) fails e
      and e.code == "changed_elsewhere"
    expect sample.lead.send(Server.layer_terms.remove(sample.id, Seen.of(seen))) fails e
      and e.code == "changed_elsewhere"
  })
}

test "an analyst can't change layers" with scenarios, test_tabs {
  play(() => {
    (sample, (ann, _)) = (sample_program(), invited("ann", :analyst))
    expect open_layers(sample, reader: ann).count(css("[role=tabpanel] button")) == 0
    (layer, typed) = (copy sample.program().layers[0], typed_layer("New", 0, 5, 5))
    expect ann.send(Server.layer_terms.add(sample.id, typed)) fails e and e.kind is :forbidden
    expect ann.send(
      Server.layer_terms.update(sample.id, layer.id, Edit.of(LayerForm(layer), typed))
    ) fails e and e.kind is :forbidden
    expect ann.send(Server.layer_terms.remove(sample.id, Seen.of(layer))) fails e
      and e.kind is :forbidden
  })
}

test "an analyst can't change a premium" with scenarios {
  play(() => {
    (sample, (ann, _)) = (priced_year(), invited("ann", :analyst))
    saved = sample.program()
    for layer in saved.layers {
      change = Edit.of(LayerForm(layer), LayerForm { ..LayerForm(layer), premium: millions(5) })
      expect ann.send(Server.layer_terms.update(sample.id, layer.id, change)) fails e
        and e.kind is :forbidden
    }

    expect sample.program() == saved
  })
}
