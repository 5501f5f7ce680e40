// The rules that `State.rules` runs after every change, in its order. Nothing is saved if one is
// broken. A `proved require` also has `stet prove` show that no mutation can break that rule.
part of state

// ## Who may change what

fn leads_change_terms(before: State, after: State, edit tx: saved_state.Tx) {
  is_lead = tx.role >= Role.lead.rank()
  holds = after.reinsurers.all_changes(before.reinsurers, (_, _, _) => is_lead)
    and after.employers.all_changes(before.employers, (_, _, _) => is_lead)
    and after.programs.all_changes(before.programs, (_, _, _) => is_lead)
  kept = tx.keeps_rule("only a lead changes the terms", holds)
  proved require kept
}

fn analysts_change_storms(before: State, after: State, edit tx: saved_state.Tx) {
  holds = after.storms.all_changes(before.storms, (_, _, _) => tx.role >= Role.analyst.rank())
  kept = tx.keeps_rule("only an analyst changes a storm", holds)
  proved require kept
}

// ## Terms

// Layers, notices and people refer to a reinsurer by its id.
fn reinsurers_stay(before: State, after: State, edit tx: saved_state.Tx) {
  holds = after.reinsurers.all_changes(before.reinsurers, (_, _, name) => name is not none)
  kept = tx.keeps_rule("a reinsurer is never removed", holds)
  proved require kept
}

fn new_names_show(before: State, after: State, edit tx: saved_state.Tx) {
  reader = private_rows.read_as(analysts)
  holds = after.names.all_new_values(before.names, name => name, name => not is_blank(name))
    and after.reinsurers.all_new_values(before.reinsurers, name => name, name => not is_blank(name))
    and after.storms.all_changes(before.storms, (_, old_row, new_row) => {
      name = new_row?.read(reader)?.name else return true
      name == old_row?.read(reader)?.name or not is_blank(name)
    })
    and after.programs.all_changes(before.programs, (_, old_row, new_row) => {
      terms = new_row?.read(reader) else return true
      terms.adds_no_blank_name(old_row?.read(reader))
    })

  kept = tx.keeps_rule("nothing is given a name that shows as a blank", holds)
  proved require kept
}

fn Terms.adds_no_blank_name(self, before: Terms?) -> Bool {
  title_shows = (@details.insurer == before?.details.insurer or not is_blank(@details.insurer))
    and (@details.name == before?.details.name or not is_blank(@details.name))

  // A new program's layers are copies, by rule 13, and a copy keeps even a blank name.
  was = before else return title_shows
  title_shows
    and @layers.all(
      layer => was.layers.any(it => it.name == layer.name) or not is_blank(layer.name)
    )
}

fn year_and_currency_stay(before: State, after: State, edit tx: saved_state.Tx) {
  reader = private_rows.read_as(analysts)
  holds = after.programs.all_changes(before.programs, (id, old_row, new_row) => {
    was = old_row?.read(reader)?.details else return true
    after.storms.count_under(id) == 0 or new_row?.read(reader)?.details.has_same_basis(was) == true
  })

  kept = tx.keeps_rule("a program that has storms keeps its year and its currency", holds)
  proved require kept
}

// ## Storms

// A deleted storm would have no revision number, so this forbids deleting one too.
fn revisions_follow_on(before: State, after: State, edit tx: saved_state.Tx) {
  reader = private_rows.read_as(analysts)
  holds = after.storms.all_changes(before.storms, (_, old_row, new_row) => {
    new_row?.read(reader)?.revision == (old_row?.read(reader)?.revision else 0) + 1
  })

  kept = tx.keeps_rule("each revision of a storm follows the one that it replaces", holds)
  proved require kept
}

fn dates_are_in_the_year(before: State, after: State, edit tx: saved_state.Tx) {
  reader = private_rows.read_as(analysts)
  holds = after.storms.all_changes(before.storms, ((program_id, _), old_row, new_row) => {
    date = new_row?.read(reader)?.date else return true
    old_row?.read(reader)?.date == date
      or after.programs.get(program_id)?.read(reader)?.details.covers(date) == true
  })

  kept = tx.keeps_rule("a storm is within its program's year", holds)
  proved require kept
}

// ## The history and notices

fn storm_changes_are_recorded(before: State, after: State, edit tx: saved_state.Tx) {
  holds = after.storms.all_changes(before.storms, ((program_id, _), _, _) => {
    after.history.count_under(program_id) > before.history.count_under(program_id)
  })

  kept = tx.keeps_rule("each change to a storm is recorded", holds)
  proved require kept
}

fn history_only_grows(before: State, after: State, edit tx: saved_state.Tx) {
  reader = private_rows.read_as(analysts)
  holds = after.history.all_changes(before.history, (_, old_row, new_row) => {
    old_row is none and new_row?.read(reader)?.author_id == tx.user_id
  })

  kept = tx.keeps_rule("history is only added to, and in its author's name", holds)
  proved require kept
}

fn entries_are_on_time(before: State, after: State, edit tx: saved_state.Tx) {
  reader = private_rows.read_as(analysts)
  holds = after.history.all_changes(before.history, (_, _, row) => row?.read(reader)?.at == tx.now)
  kept = tx.keeps_rule("an entry has the time of its change", holds)
  proved require kept
}

fn notices_have_entries(before: State, after: State, edit tx: saved_state.Tx) {
  holds = after.notices.all_changes(before.notices, ((_, program_id, id), _, _) => {
    after.history.has((program_id, id)) and not before.history.has((program_id, id))
  })

  kept = tx.keeps_rule("a notice comes with a new entry in the history", holds)
  proved require kept
}

fn notices_are_final(before: State, after: State, edit tx: saved_state.Tx) {
  holds = after.notices.all_old_rows(before.notices, _ => false)
  kept = tx.keeps_rule("what a reinsurer was told is never altered", holds)
  proved require kept
}

// ## People, whose rules are only checked

fn leads_name_others(before: State, after: State, edit tx: saved_state.Tx) {
  holds = tx.role >= Role.lead.rank()
    or after.names.all_changes(before.names, (member_id, _, _) => member_id == tx.user_id)
  tx.guard_rule("only a lead can set someone else's name", holds)
}

// Accounts aren't in the State, so this can't look at just the rows that changed.
fn senders_are_leads(after: State, edit tx: saved_state.Tx) {
  holds = after.inviters.all().values().all(id => {
    tx.members.get(id) is some(sender) and sender.role >= Role.lead.rank() and not sender.disabled
  })

  tx.guard_rule("an invitation doesn't outlast its sender's time as a lead", holds)
}
