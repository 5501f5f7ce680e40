// These tests break each rule in rules.stet on purpose. The mutations never do, so nothing else
// would notice if a rule were weakened or removed.
import ../share/causes { StormChange }
import ../share/layers { Layer }
import ../share/program { Details, gulf_wind }
import ../share/storms { Storm }
import ../share/year { day, storm, two_layers }

fn gulf() -> Program {
  Program { id: "gulf", details: gulf_wind(), layers: two_layers() }
}

fn ada(revision: Size) -> Storm { Storm { ..storm("Ada", "2026-08-01", 250), revision } }

fn change_by(author_id: Str) -> Change {
  cause: Cause = :storm(StormChange { before: none, after: ada(1) })
  Change { at: Moment.epoch(), author_id, cause, note: "", movements: [] }
}

fn notice_to(reinsurer_id: Str) -> Private<Notice> {
  Private(reinsurer_id, Notice { at: Moment.epoch(), headline: "Ada was entered", shifts: [] })
}

// Saves a storm, and records that Ann did.
fn save(edit db: State, program_id: Str, saved: Storm) {
  db.put_storm(program_id, saved)
  db.add_change(program_id, "2", change_by("ann"))
}

// Returns whether the rules let Ann, in this role, make the edit to a program that has one storm.
fn is_allowed(role: Role, make_edit: fn(edit State)) -> Bool {
  var before = State {}
  before.reinsurers.put("alder", "Alder Re")
  before.put_terms(gulf())
  before.put_storm("gulf", ada(2))
  before.add_change("gulf", "1", change_by("ann"))
  for id in ["0", "1"] {
    before.notices.insert(("alder", "gulf", id), notice_to("alder"))
  }

  var after = copy before, tx = saved_state.fake_tx("ann", Moment.epoch(), role.rank())
  make_edit(edit after)
  saved_state.run_rules(before, after, edit tx)
  tx.broken_rule is none
}

test "only a lead changes the terms" {
  role = each(Role.participant, Role.analyst, Role.lead)
  expect is_allowed(role, db => db.reinsurers.put("new", "New Re")) == (role == :lead)
  expect is_allowed(role, db => db.employers.put("ann", "boreal")) == (role == :lead)
  expect is_allowed(role, db => db.put_terms(Program { ..gulf(), layers: [] })) == (role == :lead)
}

test "only an analyst changes a storm" {
  role = each(Role.participant, Role.analyst, Role.lead)
  expect is_allowed(role, db => save(edit db, "gulf", ada(3))) == (role != :participant)
}

test "a reinsurer can be renamed, but is never removed" {
  expect is_allowed(:lead, db => db.reinsurers.put("alder", "Alder Group"))
  expect not is_allowed(:lead, db => db.reinsurers.remove("alder"))
}

test "nothing is given a name that shows as a blank" {
  (name, is_seen) = each(("\u{200b}", false), ("\u{200b}A", true))
  expect is_allowed(:lead, db => db.names.put("ann", name)) == is_seen
  expect is_allowed(:lead, db => db.reinsurers.put("alder", name)) == is_seen
  expect is_allowed(:lead, db => save(edit db, "gulf", Storm { ..ada(3), name })) == is_seen
  for details in [Details { ..gulf_wind(), insurer: name }, Details { ..gulf_wind(), name }] {
    expect is_allowed(:lead, db => db.put_terms(Program { ..gulf(), details })) == is_seen
  }

  layers = [Layer { ..two_layers()[0], name }]
  expect is_allowed(:lead, db => db.put_terms(Program { ..gulf(), layers })) == is_seen
}

test "a new program's layers may keep a blank name, but its insurer and its own name can't be one" {
  layers = [Layer { ..two_layers()[0], name: "\u{200b}" }]
  renewal = Program { id: "renewal", details: gulf_wind("2027-06-01"), layers }
  expect is_allowed(:lead, db => db.put_terms(renewal))
  details = each(
    Details { ..renewal.details, insurer: "\u{200b}" },
    Details { ..renewal.details, name: "\u{200b}" },
  )
  expect not is_allowed(:lead, db => db.put_terms(Program { ..renewal, details }))
}

test "a program that has storms keeps its year and its currency" {
  details = each(gulf_wind("2026-07-01"), Details { ..gulf_wind(), currency: :eur })
  expect not is_allowed(:lead, db => db.put_terms(Program { ..gulf(), details }))
  expect not is_allowed(:lead, db => db.programs.remove("gulf"))
}

test "each revision of a storm follows the one that it replaces" {
  expect not is_allowed(:lead, db => save(edit db, "gulf", Storm { ..ada(each(1, 2, 4)), loss: 9 }))
  expect not is_allowed(:lead, db => {
    db.storms.remove(("gulf", "Ada"))
    db.add_change("gulf", "2", change_by("ann"))
  })
}

test "a storm is within its program's year" {
  expect not is_allowed(:lead, db => save(edit db, "gulf", Storm {
    ..ada(3),
    date: day("2027-06-01"),
  }))

  expect not is_allowed(:lead, db => save(edit db, "no such program", ada(1)))
}

test "each change to a storm is recorded" {
  expect not is_allowed(:lead, db => db.put_storm("gulf", ada(3)))
}

test "history is only added to, and in its author's name" {
  rewritten = Private(analysts, Change { ..change_by("ann"), note: "Never mind" })
  expect not is_allowed(:lead, db => db.history.put(("gulf", "1"), rewritten))
  expect not is_allowed(:lead, db => db.history.remove(("gulf", "1")))
  expect not is_allowed(:lead, db => db.add_change("gulf", "2", change_by("bo")))
}

test "an entry has the time of its change" {
  offset = each(0s, 1ms)
  entry = Change { ..change_by("ann"), at: Moment.epoch() + offset }
  expect is_allowed(:lead, db => db.add_change("gulf", "2", entry)) == (offset == 0s)
}

test "a notice comes with a new entry in the history" {
  (change_id, is_new) = each(("1", false), ("2", true), ("3", false))
  expect is_new == is_allowed(:lead, db => {
    save(edit db, "gulf", ada(3))
    db.notices.insert(("boreal", "gulf", change_id), notice_to("boreal"))
  })
}

test "what a reinsurer was told is never altered" {
  expect not is_allowed(:lead, db => db.notices.remove(("alder", "gulf", "1")))

  // This one has no entry yet, so adding the entry satisfies the rule above.
  expect not is_allowed(:lead, db => {
    db.add_change("gulf", "0", change_by("ann"))
    db.notices.remove(("alder", "gulf", "0"))
  })
}

test "only a lead can set someone else's name" {
  expect is_allowed(:participant, db => db.names.put("ann", "Ann"))
  expect not is_allowed(each(:participant, :analyst), db => db.names.put("bo", "Bo"))
  expect is_allowed(:lead, db => db.names.put("bo", "Bo"))
}

// No accounts are saved here, so Lee is no lead.
test "an invitation doesn't outlast its sender's time as a lead" {
  expect not is_allowed(:lead, db => db.inviters.put("pat", "lee"))
}
