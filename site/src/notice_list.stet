// Each change to what a reinsurer owes or is due, newest first.
import calls
import locale
import ../../share/money { Currency }
import ../../share/statement { Shift }
import ../../src/statements { NumberedNotice }
import ./change_lines { ChangeLines }
import ./change_wording
import ./effects { knocked_on, losses_in, premiums_in }
import ./figure_table { FigureRow, FigureTable }
import ./format
import ./premium_changes { PremiumChanges }
import ./timeline { Timeline }

pub view NoticeList(program_id: Text, reinsurer_id: Text, reinsurer: Text, currency: Currency) {
  var count: Size = timeline.page_size
  live latest = Server.statements.updates(reinsurer_id, program_id, @count)
  live shown = calls.keep_previous(@latest)

  notices = @shown.value else return

  if notices.is_empty() { <p class="empty">"Nothing has been owed yet."</p> }
  <Timeline class="notices" count={edit @count} has_more={(notices.last()?.number else 1) > 1}>
    for i, notice in notices {
      <NoticeEntry notice={notice} reinsurer={reinsurer} currency={currency} is_newest={i == 0}/>
    }
  </Timeline>
}

view NoticeEntry(notice: NumberedNotice, reinsurer: Text, currency: Currency, is_newest: Bool) {
  live losses = losses_in(notice.shifts)
  live premiums = premiums_in(notice.shifts)

  <li>
    <hgroup>
      <h3>{notice.headline}</h3>
      <p>{locale.date_time(notice.at)}</p>
    </hgroup>
    if notice.layer is some(news) {
      <ChangeLines lines={change_wording.own_details(news, reinsurer, currency)}/>
    }
    <details open={is_newest}>
      <summary>{summary(@losses, @premiums, currency)}</summary>
      if not @losses.is_empty() {
        <FigureTable
          label={notice.headline}
          rows_heading="Storm"
          headings={["Before", "After", "Change"]}
          rows={@losses.map(row_for)}
          currency={currency}
          total_label="These storms"
          changes_from={2}
        />
      }
      if not @premiums.is_empty() {
        <PremiumChanges
          label={notice.headline}
          rows={@premiums.map(shift => premium_row(shift, currency))}
          currency={currency}
          total_label="These storms"
        />
      }
    </details>
  </li>
}

fn summary(losses: [Shift], premiums: [Shift], currency: Currency) -> Text {
  (owed, due) =
    (losses.sum(shift => shift.loss_change()), premiums.sum(shift => shift.premium_change()))
  var text: Text = if owed != 0 {
    "You owe {format.more_or_less(owed, currency)}."
  } else if premiums.is_empty() {
    "Your total doesn't change."
  } else {
    "You owe the same in all."
  }

  if knocked_on(losses) is some(others) {
    text += " Your share of {others} has changed as a result."
  }

  if premiums.is_empty() { return text }
  text += " You're due {if due == 0 { "the same" } else { format.more_or_less(due, currency) }} in reinstatement premiums."
  if knocked_on(premiums) is some(others) {
    text += " What you're due for {others} has changed as a result."
  }

  text
}

fn row_for(shift: Shift) -> FigureRow {
  var note = locale.date(shift.event.date)
  if shift.is_knock_on {
    note += if shift.loss_change() < 0 {
      " · Less cover was left for it"
    } else {
      " · More cover was left for it"
    }
  }

  FigureRow {
    id: shift.event.name,
    title: shift.event.name,
    note,
    figures: [shift.before, shift.after, shift.loss_change()],
  }
}

fn premium_row(shift: Shift, currency: Currency) -> FigureRow {
  var note = locale.date(shift.event.date)
  if shift.is_knock_on { note += " · Knock-on effect" }
  if shift.loss_change() == 0 {
    note += " · You owe {format.money(shift.after, currency)}, as before"
  }

  FigureRow {
    id: shift.event.name,
    title: shift.event.name,
    note,
    figures: [shift.premium_before, shift.premium_after, shift.premium_change()],
  }
}
