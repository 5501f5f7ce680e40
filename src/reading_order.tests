// A change has to read from old to new. Its text is in that order whatever the names are, so these
// tests look at where its parts are drawn.
import calls { Edit }
import test_tabs { BrowserTab, css }
import server/scenarios
import ../share/storms { Storm }
import ./main { play }
import ./reinsurers
import ./samples { priced_year, typed_layer }
import ./screens { open_history, open_statement }

// The lines of the entry at `position`, each with its parts as they're drawn from left to right.
// A part that's torn apart would have another inside its box.
fn drawn_at(tab: BrowserTab, position: Int) -> List<List<Text>> {
  lines = ".timeline > :nth-child({position + 1}) .facts > li"
  List.filled_by(tab.count(css(lines)), line => {
    parts = css("{lines}:nth-child({line + 1}) > *")
    (texts, boxes) = (tab.texts(parts), tab.bounding_boxes(parts))
    var order = List.filled_by(boxes.size, i => i)
    order.sort_with((a, b) => boxes[a].x < boxes[b].x)
    for i in 1..order.size {
      left = boxes[order[i - 1]]
      expect left.x + left.width <= boxes[order[i]].x + 0.5
    }

    order.map(i => texts[i])
  })
}

test "a rename and a rise read from old to new beside a Hebrew or an Arabic name"
    with scenarios, test_tabs {
  set_time_limit(2m)
  name = each("הפניקס", "الإعادة السعودية")
  (was, now) = ("שכבה ראשונה", "שכבה עליונה")
  play(() => {
    sample = priced_year()
    _ = sample.lead.send(Server.reinsurers.rename(sample.alder(), Edit.of("Alder Re", name)))
    sample.change_layer(0, layer => { layer.name = was })
    sample.change_layer(0, layer => {
      layer.name = now
      layer.shares[0].percent = 30
    })

    notices = open_statement(sample, sample.alder())
    for tab in [notices, open_history(sample)] {
      expect drawn_at(tab, 0) == [["Name", ":", was, "→", now], [name, ":", "25%", "→", "30%"]]
    }
  })
}

test "every kind of line is drawn in the order of its text, whatever the names"
    with scenarios, test_tabs {
  set_time_limit(2m)

  // The last three have marks that turn what follows around, and may end a browser's isolation.
  stem = each(
    "שכבה ",
    "الإعادة ٢٥ ",
    "7 (אב) Re ",
    "Re \u{202e}",
    "\u{2069}\u{202e}Re ",
    "א\u{2029}\u{2067}ב ",
  )
  play(() => {
    sample = priced_year()
    _ = sample.lead.send(Server.reinsurers.rename(sample.alder(), Edit.of("Alder Re", "{stem}1")))
    for name in ["{stem}1", "{stem}2"] {
      sample.revise_to(Storm { ..sample.program().storms[0], name })
      sample.change_details(details => {
        details.insurer = name
        details.name = name
      })

      sample.change_layer(0, layer => {
        layer.name = name
        layer.shares[0].percent += 1
      })
    }

    // Alder is given a layer, taken off it and put back, and then that's removed.
    low = typed_layer("{stem}3", 5, 10, 10, sample.shares([20]))
    sample.add_layer(low)
    sample.change_layer(0, layer => { layer.shares = [] })
    sample.change_layer(0, layer => { layer.shares = low.shares })
    sample.remove_layer(0)

    tab = sample.lead.open_tab("/")
    for (screen, entries) in [("?tab=history", 10), ("/statements/{sample.alder()}", 6)] {
      tab.visit("/programs/{sample.id}{screen}")
      for position in 0..entries {
        written = tab.texts(css(".timeline > :nth-child({position + 1}) .facts > li > *"))
        expect not written.is_empty() and drawn_at(tab, position).flat_map(it => it) == written
      }
    }
  })
}
