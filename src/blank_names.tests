// A name that can't be seen is refused wherever one is entered.
import test_tabs { css }
import server/scenarios
import ./main { play }
import ./reinsurers
import ./samples { harbor_program, typed_layer }

pub const unseen = "\u{200b}"
const refusal = "Enter a name of up to 80 characters."

test "a storm, a layer or a reinsurer can't be named a zero-width space" with scenarios {
  play(() => {
    sample = harbor_program()
    before = sample.program()
    expect sample.enter(unseen, "2025-08-01", 20_000) fails e and e.message == refusal
    expect sample.add_layer(typed_layer(unseen, 1, 2, 1)) fails e and e.message == refusal
    expect sample.lead.send(Server.reinsurers.add(unseen)) fails e and e.message == refusal
    empty = sample.lead.post("/_calls/reinsurers/add", `{"name":""}`)
    expect sample.lead.post_call(Server.reinsurers.add(unseen)).body == empty.body
    expect sample.program() == before and sample.lead.send(Server.reinsurers.list()).size == 1
  })
}

// `clicks` open the form, and `rest` is what its other fields need. A form that edits a single text
// shows the server's refusals at its end, and the others show them at the field.
data Form {
  at: Text,
  clicks: List<Text> = [],
  rest: List<(Text, Text)> = [],
  field: Text = "Name",
  button: Text = "Save",
  is_one_text: Bool = false,
}

test "each form refuses a name that can't be seen, in the words that an empty one gets"
    with scenarios, test_tabs {
  set_time_limit(2m)
  play(() => {
    sample = harbor_program()
    sample.enter("Ada", "2025-08-01", 20_000)
    program = "/programs/{sample.id}"
    new_program: List<(Text, Text)> = [
      ("First day of cover", "2026-01-01"), ("Insurer", "A"), ("Program name", "B"),
    ]
    forms: List<Form> = [
      Form { at: "/account", field: "Your name", button: "Change name", is_one_text: true },
      Form { at: "/reinsurers", field: "New reinsurer", button: "Add" },
      Form { at: "/reinsurers", clicks: ["Rename Alder Re"], is_one_text: true },
      Form {
        at: "/people",
        clicks: ["Invite someone"],
        rest: [("Their email", "pat@example.com")],
        field: "Their name",
        button: "Invite",
      },
      Form {
        at: "/",
        clicks: ["New program"],
        rest: new_program,
        field: "Insurer",
        button: "Create program",
      },
      Form {
        at: "/",
        clicks: ["New program"],
        rest: new_program,
        field: "Program name",
        button: "Create program",
      },
      Form { at: program, clicks: ["Program settings", "Edit program"], field: "Insurer" },
      Form { at: program, clicks: ["Program settings", "Edit program"], field: "Program name" },
      Form {
        at: "{program}?tab=layers",
        clicks: ["Add a layer"],
        rest: [("Ends at", "50bn"), ("Most in a year", "1bn")],
        button: "Save layer",
      },
      Form { at: "{program}?tab=layers", clicks: ["Edit First"], button: "Save layer" },
      Form {
        at: "{program}/new-storm",
        rest: [("Date", "2025-08-02"), ("Loss to the insurer", "1bn")],
        button: "Save storm",
      },
      Form { at: "{program}/storms/{sample.storm("Ada").id}", button: "Save revision" },
    ]

    for form in forms {
      tab = sample.lead.open_tab(form.at)
      for label in form.clicks { tab.click(label) }
      for (label, text) in form.rest { tab.type(label, text) }
      tab.type(form.field, "\u{200b} \u{2060}")
      tab.click(form.button)
      expect tab.texts(css(".field-error, .form-error")) == [refusal]
      expect form.is_one_text or tab.attribute(form.field, "aria-invalid") == "true"
      tab.close()
    }
  })
}
