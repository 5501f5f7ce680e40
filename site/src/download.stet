// Statements as a spreadsheet, with a row for each amount that's owed.
import browser
import csv
import icons { Icon }
import ../../src/statements { Addressed }

pub view DownloadButton(name: Str, of: List<Addressed>, ...button) {
  <button on.click={Files.download(File([spreadsheet(of)], "{name}.csv"))} ...>
    <Icon name={icons.download}/>"Download"
  </button>
}

fn spreadsheet(all: [Addressed]) -> Text {
  var sheet = csv.Writer.for_people(',', [:words, :words, :general, :words])
  sheet.write_row([
    "Reinsurer",
    "Storm",
    "Date",
    "Layer",
    "Share (%)",
    "Owed",
    "Currency",
    "Reinstatement premium",
    "Net",
  ])
  for Addressed { reinsurer, statement } in all {
    code = statement.details.currency.code
    for i, event in statement.events {
      for stake in statement.stakes {
        amounts = stake.dues[i]
        if amounts.owed == 0 { continue }
        sheet.write_row([
          reinsurer,
          event.name,
          "{event.date}",
          stake.name,
          "{stake.percent}",
          "{amounts.owed}",
          code,
          "{amounts.premium_due}",
          "{amounts.net()}",
        ])
      }
    }
  }

  // Without this mark, Excel garbles accented letters.
  "\u{feff}{sheet.take_text()}"
}
