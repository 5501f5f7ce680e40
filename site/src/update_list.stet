// Each change to what a reinsurer owes, newest first.
import calls
import locale
import ../../share/money { Currency }
import ../../share/statement { Shift }
import ../../src/statements { Update }
import ./figure_table { FigureRow, FigureTable }
import ./format

const step = 20

pub view UpdateList(program_id: Text, reinsurer_id: Text, currency: Currency) {
  var count: Size = step
  live latest = Server.statements.updates(reinsurer_id, program_id, @count)
  live shown = calls.keep_previous(@latest)

  updates = @shown.value else return

  if updates.is_empty() { <p class="empty">"Nothing has been owed yet."</p> }
  <ol class="timeline">
    for i, update in updates {
      <UpdateEntry update={update} currency={currency} is_newest={i == 0}/>
    }
  </ol>
  if (updates.last()?.number else 1) > 1 {
    <p><button on.click={@count += step}>"Show earlier changes"</button></p>
  }
}

view UpdateEntry(update: Update, currency: Currency, is_newest: Bool) {
  <li>
    <hgroup>
      <h3>{update.headline}</h3>
      <p>{locale.date_time(update.at)}</p>
    </hgroup>
    <details open={is_newest}>
      <summary>{summary(update.shifts, currency)}</summary>
      <FigureTable
        label={update.headline}
        rows_heading="Storm"
        headings={["Before", "After", "Change"]}
        rows={update.shifts.map(row_for)}
        currency={currency}
        total_label="These storms"
        changes_from={2}
      />
    </details>
  </li>
}

fn summary(shifts: [Shift], currency: Currency) -> Text {
  change = shifts.sum(shift => shift.amount())
  total: Text = if change == 0 {
    "Your total doesn't change."
  } else {
    "You owe {format.more_or_less(change, currency)}."
  }

  others = shifts.filter(shift => shift.is_knock_on).map(shift => Text(shift.event.name))
  if others.is_empty() {
    total
  } else {
    "{total} Your share of {locale.list(others)} has changed as a result."
  }
}

fn row_for(shift: Shift) -> FigureRow {
  var note = locale.date(shift.event.date)
  if shift.is_knock_on {
    note += if shift.amount() < 0 {
      " · Less cover was left for it"
    } else {
      " · More cover was left for it"
    }
  }

  FigureRow {
    id: shift.event.name,
    title: shift.event.name,
    note,
    figures: [shift.before, shift.after, shift.amount()],
  }
}
