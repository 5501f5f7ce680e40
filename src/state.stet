// What the server saves, and the rules that every change has to follow. Rows are held in memory,
// and each change is synced to a log on disk before the reply is sent.
import time
import server/members
import server/private_rows { Private }
import server/saved_state
import server/store
import ../share/money { Amount }
import ../share/movements { Movement }
import ../share/names { Name, is_blank }
import ../share/causes { Cause, Note }
import ../share/layer_news { LayerNews }
import ../share/layers { Tower }
import ../share/program { Details, Program }
import ../share/statement { Shift }
import ../share/storms { Storm }
import ./copied
import ./recorded
import ./roles { Role }

// The owner of every private row but a notice. access.stet says who may read them.
pub const analysts = "analysts"

// The part of a program that a lead sets.
pub data Terms { details: Details, layers: Tower }

// A new program's layers are copies, which keep their names as they are.
fn Terms.adds_no_blank_name(self, before: Terms?) -> Bool {
  (@details.insurer == before?.details.insurer or not is_blank(@details.insurer))
    and (@details.name == before?.details.name or not is_blank(@details.name))
    and @layers.all(layer => {
      before?.layers.any(it => it.name == layer.name) != false or not is_blank(layer.name)
    })
}

pub data SavedStorm {
  name: Name,
  date: time.Date,
  loss: Amount,
  revision: Size,
  is_withdrawn: Bool,
}

// An entry in a program's history.
pub data Change { at: Moment, author_id: Text, cause: Cause, note: Note, movements: List<Movement> }

// What one reinsurer was told about a change. That reinsurer is the row's owner. `layer` is none
// if the change was to a storm. It's also none in the notices that earlier releases headed "A
// layer's terms were changed", which no new notice is.
pub data Notice { at: Moment, headline: Text, shifts: List<Shift>, layer: LayerNews? = none }

pub type State {
  pub names: store.Table<Text, Name> = store.Table(),  // people's, by user id
  pub reinsurers: store.Table<Text, Name> = store.Table(),  // by id
  pub employers: store.Table<Text, Text> = store.Table(),  // a participant's reinsurer, by user id
  pub inviters: store.Table<Text, Text> = store.Table(),  // who last invited someone, by user id
  pub programs: store.Table<Text, Private<Terms>> = store.Table(),  // by id

  // These two are by program and id. Ids sort in the order that they were made.
  pub storms: store.Table<(Text, Text), Private<SavedStorm>> = store.Table(),
  pub history: store.Table<(Text, Text), Private<Change>> = store.Table(),

  // By reinsurer, program and the change's id.
  pub notices: store.Table<(Text, Text, Text), Private<Notice>> = store.Table(),
}

pub State is store.Tables

pub fn State.put_terms(edit self, program: Program) {
  @programs.put(program.id, Private(analysts, Terms {
    details: program.details,
    layers: program.layers,
  }))
}

pub fn State.put_storm(edit self, program_id: Str, storm: Storm) {
  Storm { id, name, date, loss, revision, is_withdrawn } = storm
  @storms.put((program_id, id), Private(analysts, SavedStorm {
    name,
    date,
    loss,
    revision,
    is_withdrawn,
  }))
}

pub fn State.add_change(edit self, program_id: Str, id: Str, change: Change) {
  @history.insert((program_id, id), Private(analysts, change))
}

pub const database = saved_state.Database<State>.new()

// Users sign in with an email address that they've shown is theirs. Their session is in a cookie.
pub const store_options: saved_state.Options = saved_state.Options {
  members: members.Options {
    token_transport: :cookie,
    names: :confirmed_emails,
    top_role: Role.lead.rank(),  // So that a lead who leaves can be removed by another.
  },
}

pub State is saved_state.Stored {
  keeps_members = true
  keeps_jobs = true
  staff_role = Role.lead.rank()

  // This runs after every change, and nothing is saved if a rule is broken. Each `proved require`
  // has `stet prove` show that no mutation can break that rule.
  fn rules(before: State, after: State, edit tx: saved_state.Tx) {
    State { names, reinsurers, employers, inviters, programs, storms, history, notices } = after
    reader = private_rows.read_as(analysts)
    is_lead = tx.role >= Role.lead.rank()

    only_own_name = names.all_changes(before.names, (member_id, _, _) => member_id == tx.user_id)
    tx.guard_rule("only a lead can set someone else's name", only_own_name or is_lead)

    by_lead = reinsurers.all_changes(before.reinsurers, (_, _, _) => is_lead)
      and employers.all_changes(before.employers, (_, _, _) => is_lead)
      and programs.all_changes(before.programs, (_, _, _) => is_lead)
    kept_by_lead = tx.keeps_rule("only a lead changes the terms", by_lead)
    proved require kept_by_lead

    // Accounts aren't in the State, so this can't look at just the rows that changed.
    still_lead = inviters.all().values().all(id => {
      tx.members.get(id) is some(sender) and sender.role >= Role.lead.rank() and not sender.disabled
    })

    tx.guard_rule("an invitation doesn't outlast its sender's time as a lead", still_lead)

    // Layers, notices and people refer to a reinsurer by its id.
    none_removed = reinsurers.all_changes(before.reinsurers, (_, _, name) => name is not none)
    kept_reinsurers = tx.keeps_rule("a reinsurer is never removed", none_removed)
    proved require kept_reinsurers

    are_seen = names.all_new_values(before.names, name => name, name => not is_blank(name))
      and reinsurers.all_new_values(before.reinsurers, name => name, name => not is_blank(name))
      and storms.all_changes(before.storms, (_, old_row, new_row) => {
        name = new_row?.read(reader)?.name else return true
        name == old_row?.read(reader)?.name or not is_blank(name)
      })
      and programs.all_changes(before.programs, (_, old_row, new_row) => {
        terms = new_row?.read(reader) else return true
        terms.adds_no_blank_name(old_row?.read(reader))
      })

    kept_seen = tx.keeps_rule("nothing is given a name that shows as a blank", are_seen)
    proved require kept_seen

    by_analyst = storms.all_changes(before.storms, (_, _, _) => tx.role >= Role.analyst.rank())
    kept_by_analyst = tx.keeps_rule("only an analyst changes a storm", by_analyst)
    proved require kept_by_analyst

    in_sequence = storms.all_changes(before.storms, (_, old_row, new_row) => {
      new_row?.read(reader)?.revision == (old_row?.read(reader)?.revision else 0) + 1
    })

    kept_in_sequence =
      tx.keeps_rule("each revision of a storm follows the one that it replaces", in_sequence)
    proved require kept_in_sequence

    in_the_year = storms.all_changes(before.storms, ((program_id, _), old_row, new_row) => {
      date = new_row?.read(reader)?.date else return true
      old_row?.read(reader)?.date == date
        or programs.get(program_id)?.read(reader)?.details.covers(date) == true
    })

    kept_in_the_year = tx.keeps_rule("a storm is within its program's year", in_the_year)
    proved require kept_in_the_year

    same_basis = programs.all_changes(before.programs, (id, old_row, new_row) => {
      was = old_row?.read(reader)?.details else return true
      storms.count_under(id) == 0 or new_row?.read(reader)?.details.has_same_basis(was) == true
    })

    kept_same_basis =
      tx.keeps_rule("a program that has storms keeps its year and its currency", same_basis)
    proved require kept_same_basis

    if not tx.skips_proof {
      proved require every program_id: Text { copied.starts_soundly(before, after, program_id) }
    }

    is_recorded = storms.all_changes(before.storms, ((program_id, _), _, _) => {
      history.count_under(program_id) > before.history.count_under(program_id)
    })

    kept_recorded = tx.keeps_rule("each change to a storm is recorded", is_recorded)
    proved require kept_recorded

    // This is proved and never run, since it would mean working out each change twice.
    if not tx.skips_proof {
      proved require every program_id: Text { recorded.is_up_to_date(before, after, program_id) }
    }

    only_grows = history.all_changes(before.history, (_, old_row, new_row) => {
      old_row is none and new_row?.read(reader)?.author_id == tx.user_id
    })

    kept_history = tx.keeps_rule("history is only added to, and in its author's name", only_grows)
    proved require kept_history

    on_time = history.all_changes(before.history, (_, _, row) => row?.read(reader)?.at == tx.now)
    kept_on_time = tx.keeps_rule("an entry has the time of its change", on_time)
    proved require kept_on_time

    have_entries = notices.all_changes(before.notices, ((_, program_id, id), _, _) => {
      history.has((program_id, id)) and not before.history.has((program_id, id))
    })

    kept_have_entries =
      tx.keeps_rule("a notice comes with a new entry in the history", have_entries)
    proved require kept_have_entries

    are_final = notices.all_old_rows(before.notices, _ => false)
    kept_notices = tx.keeps_rule("what a reinsurer was told is never altered", are_final)
    proved require kept_notices
  }
}
