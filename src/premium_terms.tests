// Giving a layer a premium, rates and a choice about time.
import test_tabs { BrowserTab, css }
import server/scenarios { kill, start }
import ../share/layer_form { LayerForm }
import ../share/reinstatement { Reinstatement }
import ./main { play, restart }
import ./samples { Sample, millions, priced_year, typed_layer }
import ./screens { open_layers }

const too_dear = "Buying cover back can't cost more than the cover."

fn edit_first(sample: Sample) -> BrowserTab {
  tab = open_layers(sample)
  tab.click("Edit First")
  tab
}

fn first_terms(sample: Sample) -> Reinstatement { sample.program().layers[0].reinstatement }

test "a new layer has no premium and one rate of 100%, and isn't pro rata"
    with scenarios, test_tabs {
  play(() => {
    sample = priced_year()
    tab = open_layers(sample)
    tab.click("Add a layer")
    expect tab.value("Premium") == "" and tab.value("Rate 1 (%)") == "100"
    expect tab.is_disabled("Remove the last rate")
    tab.type("Ends at", "90m")
    tab.type("Most in a year", "20m")
    tab.click("Save layer")
    expect sample.program().layers[2].reinstatement
      == Reinstatement { premium: none, rates: [100], is_pro_rata: false }
  })
}

test "a lead sets a layer's terms, and takes them off again" with scenarios, test_tabs {
  play(() => {
    sample = priced_year()
    tab = edit_first(sample)
    tab.type("Premium", "10m")
    tab.click("Add a rate")
    tab.type("Rate 2 (%)", "200")
    tab.click("Pro rata as to time")
    tab.click("Save layer")
    restart()
    expect first_terms(sample)
      == Reinstatement { premium: 10_000_000, rates: [100, 200], is_pro_rata: true }

    tab.click("Edit First")
    expect tab.value("Premium") == "10,000,000" and tab.is_checked("Pro rata as to time")
    tab.type("Premium", "")
    for label in ["Remove the last rate", "Pro rata as to time", "Save layer"] { tab.click(label) }
    expect first_terms(sample) == Reinstatement {}
  })
}

test "terms that make no sense are refused, and nothing is saved" with scenarios, test_tabs {
  (field, typed, reason) = each(
    ("Premium", "10,000,001", too_dear),
    ("Ends at", "17,999,999", too_dear),
    ("Rate 1 (%)", "201", "Enter a whole percentage from 0 to 200."),
    ("Rate 1 (%)", "-1", "Enter a whole percentage from 0 to 200."),
    ("Rate 1 (%)", "12.5", "Enter a whole number."),
  )
  play(() => {
    sample = priced_year()
    (saved, tab) = (sample.program(), edit_first(sample))
    tab.click("Add a rate")
    tab.type("Rate 2 (%)", "200")
    tab.type(field, typed)
    tab.click("Save layer")
    expect tab.texts(css("dialog .field-error")) == [reason]
    expect sample.program() == saved
    expect sample.history().size == 2
  })
}

test "a layer can't be narrower than its premium, whether it's new or changed" with scenarios {
  play(() => {
    sample = priced_year()
    saved = sample.program()
    expect sample
      .post_layer_change(0, layer => { layer.top = millions(13) }).body
      .contains(too_dear)
    third = LayerForm { ..typed_layer("Third", 80, 83, 3), premium: millions(4) }
    expect sample.add_layer(third) fails e and e.message == too_dear
    expect sample.program() == saved
  })
}

test "the form offers five rates, and no more" with scenarios, test_tabs {
  play(() => {
    sample = priced_year()
    tab = edit_first(sample)
    for number in 2..=5 {
      tab.click("Add a rate")
      tab.type("Rate {number} (%)", "{(5 - number) * 25}")
    }

    expect tab.is_disabled("Add a rate")
    tab.click("Save layer")
    expect first_terms(sample).rates == [100, 75, 50, 25, 0]
  })
}

test "the server refuses rates that the form wouldn't send" with scenarios {
  (rates, status) =
    each(("[1,2,3,4,5]", 200), ("[1,2,3,4,5,6]", 400), ("[]", 400), ("[201]", 400), ("[12.5]", 400))
  play(() => {
    sample = priced_year()
    third = `"name": "Third", "bottom": "80m", "top": "90m", "annual_limit": "20m", "shares": []`
    terms = `"premium": "1m", "is_pro_rata": false, "rates": ` + rates
    body = "\{\"program_id\": \"{sample.id}\", \"typed\": \{{third}, {terms}}}"
    expect sample.lead.post("/_calls/layer_terms/add", body).status() == status
    expect sample.program().layers.size == if status == 200 { 3 } else { 2 }
  })
}
