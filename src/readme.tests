// Follows the example in README.md, step by step. Change the two together.
import test_tabs { css, open_tab, role }
import server/scenarios
import ./account { sign_in_by_form }
import ./main { play }
import ./screens { table_in }

test "the example in README.md gives the figures that it shows" with scenarios, test_tabs {
  play(() => {
    tab = open_tab("/")
    sign_in_by_form(tab, "lead", "a-password")

    tab.click("Reinsurers")
    for name in ["Alder Re", "Boreal"] {
      tab.type("New reinsurer", name)
      tab.click("Add")
    }

    tab.click("Programs")
    tab.click("New program")
    tab.type("Insurer", "Harbor Mutual")
    tab.type("Program name", "Wind")
    tab.type("First day of cover", "2025-01-01")
    tab.click("Create program")

    tab.click("Add a layer")
    tab.type("Name", "First")
    tab.type("Starts at", "10m")
    tab.type("Ends at", "30m")
    tab.type("Most in a year", "40m")
    tab.type("Premium", "4m")
    for (name, percent) in [("Alder Re", "25"), ("Boreal", "50")] {
      tab.type("Add a participant", name)
      tab.click(role(:option, name))
      tab.type("{name}'s share", percent)
    }

    tab.click("Save layer")

    for (name, date, loss) in [
      ("Ada", "2025-08-01", "25m"), ("Bea", "2025-09-01", "40m"), ("Cy", "2025-10-01", "30m"),
    ] {
      tab.click("Enter a storm")
      tab.type("Name", name)
      tab.type("Date", date)
      tab.type("Loss to the insurer", loss)
      tab.click("Save storm")
    }

    expect tab.texts(css(".stats > *"))[1..3]
      == ["Reinsurers owe $30,000,000", "Insurer keeps $65,000,000"]

    tab.click("Ada")
    tab.type("Loss to the insurer", "30m")
    expect tab.has_text(
      css(".preview"),
      "The reinsurers' total doesn't change. Who bears Cy changes as a result.",
    )
    tab.click("Save revision")

    for label in ["Harbor Mutual · Wind 2025", "Participants"] { tab.click(label) }
    tab.click(css("table[aria-label=Participants] a", text: "Alder Re"))
    expect table_in(tab, "Owed") == [
      "Storm | First | Owed | Reinstatement premium | Net",
      "Ada Aug 1, 2025 | $5,000,000 | $5,000,000 | $1,000,000 | $4,000,000",
      "Bea Sep 1, 2025 | $5,000,000 | $5,000,000 | – | $5,000,000",
      "Cy Oct 1, 2025 · Annual limit reached in First | – | – | – | –",
      "Total | $10,000,000 | $10,000,000 | $1,000,000 | $9,000,000",
    ]
    expect table_in(tab, "Ada was revised")[1..3] == [
      "Ada Aug 1, 2025 | $3,750,000 | $5,000,000 | +$1,250,000",
      "Cy Oct 1, 2025 · Less cover was left for it | $1,250,000 | – | −$1,250,000",
    ]
  })
}
