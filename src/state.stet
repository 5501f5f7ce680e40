// What the server saves, and the rules that every change has to follow. Rows are held in memory,
// and each change is synced to a log on disk before the reply is sent.
import server/members
import server/private_rows { Private }
import server/saved_state
import server/store
import ../share/names { Name }
import ../share/layers { Tower }
import ../share/program { Details, Program }
import ./roles { Role }

// The owner of every private row. access.stet says who may read them.
pub const analysts = "analysts"

// The part of a program that a lead sets.
pub data Terms { details: Details, layers: Tower }

pub type State {
  pub names: store.Table<Text, Name> = store.Table(),               // people's, by user id
  pub reinsurers: store.Table<Text, Name> = store.Table(),          // by id
  pub programs: store.Table<Text, Private<Terms>> = store.Table(),  // by id
}

pub State is store.Tables

pub fn State.put_terms(edit self, program: Program) {
  @programs.put(program.id, Private(analysts, Terms {
    details: program.details,
    layers: program.layers,
  }))
}

pub const database = saved_state.Database<State>.new()

// Users sign in with an email address that they've shown is theirs. Their session is in a cookie.
pub const store_options: saved_state.Options = saved_state.Options {
  members: members.Options {
    token_transport: :cookie,
    names: :confirmed_emails,
    top_role: Role.lead.rank(),  // So that a lead who leaves can be removed by another.
  },
}

pub State is saved_state.Stored {
  keeps_members = true
  keeps_jobs = true
  staff_role = Role.lead.rank()

  // This runs after every change, and nothing is saved if a rule is broken. Each `proved require`
  // has `stet prove` show that no mutation can break that rule.
  fn rules(before: State, after: State, edit tx: saved_state.Tx) {
    State { names, reinsurers, programs } = after
    is_lead = tx.role >= Role.lead.rank()

    only_own_name = names.all_changes(before.names, (member_id, _, _) => member_id == tx.user_id)
    tx.guard_rule("only a lead can set someone else's name", only_own_name or is_lead)

    by_lead = reinsurers.all_changes(before.reinsurers, (_, _, _) => is_lead)
      and programs.all_changes(before.programs, (_, _, _) => is_lead)
    kept_by_lead = tx.keeps_rule("only a lead changes the terms", by_lead)
    proved require kept_by_lead
  }
}
