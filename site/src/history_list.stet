// A program's changes, newest first, each with what it moved.
import calls
import locale
import ../../share/money { Currency }
import ../../share/program { Program }
import ../../src/account
import ../../src/history { Entry }
import ../../src/people
import ../../src/reinsurers { Reinsurer }
import ./change_lines { ChangeLines }
import ./change_wording
import ./movements_table { MovementsTable }
import ./timeline { Timeline }

// With a `storm_id`, it lists only the changes that concern that storm.
pub view HistoryList(program: Program, reinsurers: List<Reinsurer>, storm_id: Text? = none) {
  var count: Size = timeline.page_size
  live latest = Server.history.latest(program.id, storm_id, @count)
  live shown = calls.keep_previous(@latest)
  live me = Server.account.me()

  entries = @shown.value else return

  if entries.newest.is_empty() {
    <p class="empty">"The history begins when the first storm is entered."</p>
  }
  <Timeline count={edit @count} has_more={entries.has_more}>
    for i, entry in entries.newest {
      <HistoryEntry
        entry={entry}
        shows_account={@me?.may.has(:change_terms) == true}
        reinsurers={reinsurers}
        currency={program.details.currency}
        is_newest={i == 0}
      />
    }
  </Timeline>
}

view HistoryEntry(
  entry: Entry,
  shows_account: Bool,
  reinsurers: List<Reinsurer>,
  currency: Currency,
  is_newest: Bool,
) {
  live headline = change_wording.headline(entry.cause)

  <li>
    <hgroup>
      <h3>{@headline}</h3>
      <p>
        "{entry.author} · {locale.date_time(entry.at)}"
        if shows_account { <Account id={entry.author_id}/> }
      </p>
    </hgroup>
    <ChangeLines lines={change_wording.details(entry.cause, reinsurers, currency)}/>
    if not entry.note.is_blank() { <blockquote>{entry.note}</blockquote> }
    if entry.movements.is_empty() {
      <p class="muted">"This moved no money."</p>
    } else {
      <details open={is_newest}>
        <summary>
          {movements_table.summary(entry.movements, entry.cause.storm_id(), currency)}
        </summary>
        <MovementsTable
          label={@headline}
          moved={entry.movements}
          storm_id={entry.cause.storm_id()}
          reinsurers={reinsurers}
          currency={currency}
        />
      </details>
    }
  </li>
}

// People choose their own names, but can't change their addresses. Only a lead may ask for those.
view Account(id: Text) {
  live everyone = Server.people.list()

  if @everyone?.first_where(it => it.id == id) is some(person) {
    " · " <span class="account">{person.email}</span>
  }
}
