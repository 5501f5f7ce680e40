// What the server saves, and the rules that every change has to follow. Rows are held in memory,
// and each change is synced to a log on disk before the reply is sent.
part rules

import time
import server/members
import server/private_rows { Private }
import server/saved_state
import server/store
import ../share/money { Amount }
import ../share/movements { Movement }
import ../share/names { Name, is_blank }
import ../share/causes { Cause, Note }
import ../share/layer_news { LayerNews }
import ../share/layers { Tower }
import ../share/program { Details, Program }
import ../share/statement { Shift }
import ../share/storms { Storm }
import ./copied
import ./recorded
import ./roles { Role }

// The owner of every private row but a notice. access.stet says who may read them.
pub const analysts = "analysts"

// The part of a program that a lead sets.
pub data Terms { details: Details, layers: Tower }

pub data SavedStorm {
  name: Name,
  date: time.Date,
  loss: Amount,
  revision: Size,
  is_withdrawn: Bool,
}

// An entry in a program's history.
pub data Change { at: Moment, author_id: Text, cause: Cause, note: Note, movements: List<Movement> }

// What one reinsurer was told about a change. That reinsurer is the row's owner. `layer` is none
// if the change was to a storm. It's also none in the notices that earlier releases headed "A
// layer's terms were changed", which no new notice is.
pub data Notice { at: Moment, headline: Text, shifts: List<Shift>, layer: LayerNews? = none }

pub type State {
  pub names: store.Table<Text, Name> = store.Table(),  // people's, by user id
  pub reinsurers: store.Table<Text, Name> = store.Table(),  // by id
  pub employers: store.Table<Text, Text> = store.Table(),  // a participant's reinsurer, by user id
  pub inviters: store.Table<Text, Text> = store.Table(),  // who last invited someone, by user id
  pub programs: store.Table<Text, Private<Terms>> = store.Table(),  // by id

  // These two are by program and id. Ids sort in the order that they were made.
  pub storms: store.Table<(Text, Text), Private<SavedStorm>> = store.Table(),
  pub history: store.Table<(Text, Text), Private<Change>> = store.Table(),

  // By reinsurer, program and the change's id.
  pub notices: store.Table<(Text, Text, Text), Private<Notice>> = store.Table(),
}

pub State is store.Tables

pub fn State.put_terms(edit self, program: Program) {
  @programs.put(program.id, Private(analysts, Terms {
    details: program.details,
    layers: program.layers,
  }))
}

pub fn State.put_storm(edit self, program_id: Str, storm: Storm) {
  Storm { id, name, date, loss, revision, is_withdrawn } = storm
  @storms.put((program_id, id), Private(analysts, SavedStorm {
    name,
    date,
    loss,
    revision,
    is_withdrawn,
  }))
}

pub fn State.add_change(edit self, program_id: Str, id: Str, change: Change) {
  @history.insert((program_id, id), Private(analysts, change))
}

pub const database = saved_state.Database<State>.new()

// Users sign in with an email address that they've shown is theirs. Their session is in a cookie.
pub const store_options: saved_state.Options = saved_state.Options {
  members: members.Options {
    token_transport: :cookie,
    names: :confirmed_emails,
    top_role: Role.lead.rank(),  // So that a lead who leaves can be removed by another.
  },
}

pub State is saved_state.Stored {
  keeps_members = true
  keeps_jobs = true
  staff_role = Role.lead.rank()

  // The numbers are those in NOTES.md, and rules.stet spells out each rule that runs.
  fn rules(before: State, after: State, edit tx: saved_state.Tx) {
    // A new table won't compile until it's listed here, as a reminder to give it rules.
    State {
      names: _,
      reinsurers: _,
      employers: _,
      inviters: _,
      programs: _,
      storms: _,
      history: _,
      notices: _,
    } = after

    // These are checked after every change, and proved too.
    leads_change_terms(before, after, edit tx)          // 8
    analysts_change_storms(before, after, edit tx)      // 8
    reinsurers_stay(before, after, edit tx)             // 10
    new_names_show(before, after, edit tx)              // 11
    year_and_currency_stay(before, after, edit tx)      // 12
    revisions_follow_on(before, after, edit tx)         // 14
    dates_are_in_the_year(before, after, edit tx)       // 15
    storm_changes_are_recorded(before, after, edit tx)  // 16
    history_only_grows(before, after, edit tx)          // 16
    entries_are_on_time(before, after, edit tx)         // 16
    notices_have_entries(before, after, edit tx)        // 17
    notices_are_final(before, after, edit tx)           // 17

    // These two are only checked.
    leads_name_others(before, after, edit tx)  // 8
    senders_are_leads(after, edit tx)          // 9

    // These two are only proved. Running the second would mean working out each change twice.
    if not tx.skips_proof {
      proved require every id: Text { copied.starts_soundly(before, after, id) }   // 13
      proved require every id: Text { recorded.is_up_to_date(before, after, id) }  // 16 and 17
    }
  }
}
