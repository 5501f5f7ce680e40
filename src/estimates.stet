// Entering, revising and withdrawing storms.
import calls { Edit, Seen }
import time
import server/backend { Tx, User }
import ../share/causes { Note, StormChange }
import ../share/estimate { Estimate, Revision }
import ../share/names
import ../share/program { Program }
import ../share/storms { Storm }
import ./access
import ./history
import ./state { State }

export mutation enter(
  user: User,
  edit db: State,
  edit tx: Tx,
  program_id: Text,
  estimate: Estimate,
  note: Note = "",
) -> Text {
  access.permit(tx.role, :change_storms)
  program = access.desk(user).program(db, program_id)
  storm = estimate.to_storm(tx.new_id())
  if db.storms.has((program_id, storm.id)) { panic("a new id hasn't been used") }
  check_fits(program, storm, tx.now)
  save(edit db, edit tx, program, storm, note)
  storm.id
}

export mutation revise(
  user: User,
  edit db: State,
  edit tx: Tx,
  program_id: Text,
  id: Text,
  change: Edit<Revision>,
  note: Note = "",
) -> Revision {
  // Nothing is saved here but what `revised` has accepted.
  claim before save(_, _, _, saving, _) { revised(_, _) returned saving }

  access.permit(tx.role, :change_storms)
  desk = access.desk(user)
  (program, saved) = (desk.program(db, program_id), desk.storm(db, program_id, id))
  typed = change.over(Revision(saved), message: outdated(saved))
  storm = revised(saved, typed)
  if saved.is_withdrawn {
    fail calls.invalid("That storm was withdrawn. Restore it first.")
  }

  if typed == Revision(saved) {
    fail calls.invalid("That's the same as the current estimate.")
  }

  check_fits(program, storm, tx.now)
  save(edit db, edit tx, program, storm, note)
  Revision(storm)
}

// A storm is never deleted, since the reinsurers may already have been told about it.
export mutation set_withdrawn(
  user: User,
  edit db: State,
  edit tx: Tx,
  program_id: Text,
  seen: Seen<Storm>,
  is_withdrawn: Bool,
) {
  access.permit(tx.role, :change_storms)
  desk = access.desk(user)
  (program, saved) = (desk.program(db, program_id), desk.storm(db, program_id, seen.value.id))
  seen.check_unchanged(saved, message: outdated(saved))
  if is_withdrawn == saved.is_withdrawn { return }
  save(edit db, edit tx, program, Storm { ..saved, is_withdrawn, revision: saved.revision + 1 }, "")
}

fn save(edit db: State, edit tx: Tx, program: Program, storm: Storm, note: Note) {
  change = StormChange { before: program.storms.first_where(it => it.id == storm.id), after: storm }
  db.put_storm(program.id, storm)
  history.record(edit db, edit tx, program, program.with_storm(storm), :storm(change), note)
}

fn revised(saved: Storm, typed: Revision) -> Storm {
  claim succeeds == (typed.based_on == saved.revision)
  claim if succeeds {
    result.revision == saved.revision + 1 and result.loss == typed.estimate.loss.amount
  }

  if typed.based_on != saved.revision { fail calls.invalid(outdated(saved)) }
  typed.estimate.to_storm(saved.id, revision: typed.based_on + 1)
}

fn outdated(saved: Storm) -> Text {
  now = if saved.is_withdrawn { "withdrawn" } else { "estimated at {saved.loss.with_commas()}" }
  "Nothing was saved, because {saved.name} has changed since you saw it. It's now {now}."
}

// The time zone that's furthest ahead of UTC is the first to reach each date.
const furthest_ahead = 14h

fn check_fits(program: Program, storm: Storm, now: Moment) {
  details = program.details
  if not details.covers(storm.date) {
    period = "{details.first_day} to {details.last_day()}"
    fail calls.invalid("That date is outside the program's year, {period}.", field: "date")
  }

  if storm.date > time.date(now + furthest_ahead) {
    fail calls.invalid("That date hasn't come yet.", field: "date")
  }

  // If two analysts both entered the same storm, the reinsurers would be charged for it twice.
  if program.storms.any(other => other.id != storm.id and names.are_alike(other.name, storm.name)) {
    fail calls.invalid("That storm has already been entered. Revise it instead.", field: "name")
  }
}
