// A change has to read from old to new. Its text is in that order whatever the names are, so these
// tests look at where its parts are drawn.
import calls { Edit }
import test_tabs { BrowserTab, css }
import server/scenarios
import ./main { play }
import ./people { invited }
import ./reinsurers
import ./samples { priced_year }

// The lines of the entry at `position`, each with its parts as they're drawn from left to right.
// A part that's torn apart would have another inside its box.
fn drawn_at(tab: BrowserTab, position: Int) -> List<List<Text>> {
  lines = ".timeline > :nth-child({position + 1}) .facts > li"
  List.filled_by(tab.count(css(lines)), line => {
    parts = css("{lines}:nth-child({line + 1}) > *")
    (texts, boxes) = (tab.texts(parts), tab.bounding_boxes(parts))
    var order = List.filled_by(boxes.size, i => i)
    order.sort_with((a, b) => boxes[a].x < boxes[b].x)
    for i in 1..order.size {
      left = boxes[order[i - 1]]
      expect left.x + left.width <= boxes[order[i]].x + 0.5
    }

    order.map(i => texts[i])
  })
}

test "a rename and a rise read from old to new beside a Hebrew or an Arabic name"
    with scenarios, test_tabs {
  set_time_limit(2m)
  name = each("הפניקס", "الإعادة السعودية")
  (was, now) = ("שכבה ראשונה", "שכבה עליונה")
  play(() => {
    sample = priced_year()
    _ = sample.lead.send(Server.reinsurers.rename(sample.alder, Edit.of("Alder Re", name)))
    sample.change_layer(0, layer => { layer.name = was })
    sample.change_layer(0, layer => {
      layer.name = now
      layer.shares[0].percent = 30
    })

    notices = invited("pat", works_for: sample.alder).0
      .open_tab("/programs/{sample.id}/statements/{sample.alder}")
    for tab in [notices, sample.lead.open_tab("/programs/{sample.id}?tab=history")] {
      expect drawn_at(tab, 0) == [["Name", ":", was, "→", now], [name, ":", "25%", "→", "30%"]]
    }
  })
}
