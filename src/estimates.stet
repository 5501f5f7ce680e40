// Entering, revising and withdrawing storms.
import calls { Edit, Seen }
import time
import server/backend { Tx, User }
import ../share/causes { Note, StormChange }
import ../share/estimate { Estimate, Revision }
import ../share/names
import ../share/program { Program }
import ../share/storms { Storm }
import ./access { Desk }
import ./history
import ./recorded
import ./state { State }
import ./stored

export mutation enter(
  user: User,
  edit db: State,
  edit tx: Tx,
  program_id: Text,
  estimate: Estimate,
  note: Note = "",
) -> Text {
  // What was sent is saved as a new storm, and no other is touched.
  claim if succeeds {
    stored.storm(db, program_id, result) == Storm {
      id: result,
      name: estimate.name,
      date: estimate.date,
      loss: estimate.loss.amount,
    }
      and (old db.storms).row((program_id, result)) is none
      and db.storms.differs_only_at(old db.storms, (program_id, result))
  }

  access.permit(tx.role, :change_storms)
  desk = access.desk(user)
  program = desk.program(db, program_id)
  storm = estimate.to_storm(tx.new_id())
  if db.storms.has((program_id, storm.id)) { panic("a new id hasn't been used") }
  names.check_not_blank(storm.name)
  check_fits(program, storm, tx.now)
  save(edit db, edit tx, desk, program, storm, note)
  storm.id
}

export mutation revise(
  user: User,
  edit db: State,
  edit tx: Tx,
  program_id: Text,
  id: Text,
  change: Edit<Revision>,
  note: Note = "",
) -> Revision {
  // The number that the analyst sent was the saved storm's, and what they sent is what's saved.
  claim if succeeds {
    stored.storm(old db, program_id, id) is some(was)
      and not was.is_withdrawn
      and change.over(Revision(was)) returns sent
      and sent.based_on == was.revision
      and stored.storm(db, program_id, id) == Storm {
        id,
        name: sent.estimate.name,
        date: sent.estimate.date,
        loss: sent.estimate.loss.amount,
        revision: was.revision + 1,
      }
  }

  // The same again, without relying on what `over` gives.
  claim every seen: Revision {
    every sent: Revision {
      if succeeds and identical(change, Edit.of(seen, sent)) {
        stored.storm(old db, program_id, id)?.revision == sent.based_on
          and sent.based_on == seen.based_on
      }
    }
  }

  claim if succeeds { db.storms.differs_only_at(old db.storms, (program_id, id)) }

  access.permit(tx.role, :change_storms)
  desk = access.desk(user)
  (program, saved) = (desk.program(db, program_id), desk.storm(db, program_id, id))
  typed = change.over(Revision(saved), message: outdated(saved))
  storm = revised(saved, typed)
  if saved.is_withdrawn {
    fail calls.invalid("That storm was withdrawn. Restore it first.")
  }

  if typed == Revision(saved) {
    fail calls.invalid("That's the same as the current estimate.")
  }

  names.check_not_blank(storm.name, saved: saved.name)
  check_fits(program, storm, tx.now)
  save(edit db, edit tx, desk, program, storm, note)
  Revision(storm)
}

// A storm is never deleted, since the reinsurers may already have been told about it.
export mutation set_withdrawn(
  user: User,
  edit db: State,
  edit tx: Tx,
  program_id: Text,
  seen: Seen<Storm>,
  is_withdrawn: Bool,
) {
  // The analyst saw the storm just as it was saved, down to its revision number.
  claim if succeeds {
    stored.storm(old db, program_id, seen.value.id) == seen.value
  }

  claim if succeeds {
    stored.storm(db, program_id, seen.value.id) is some(now)
      and now == Storm { ..seen.value, is_withdrawn, revision: now.revision }
  }

  access.permit(tx.role, :change_storms)
  desk = access.desk(user)
  (program, saved) = (desk.program(db, program_id), desk.storm(db, program_id, seen.value.id))
  seen.check_unchanged(saved, message: outdated(saved))
  if is_withdrawn == saved.is_withdrawn { return }
  save(
    edit db,
    edit tx,
    desk,
    program,
    Storm { ..saved, is_withdrawn, revision: saved.revision + 1 },
    "",
  )
}

fn save(edit db: State, edit tx: Tx, desk: Desk, program: Program, storm: Storm, note: Note) {
  proved require stored.is_saved(db, program)
  claim succeeds and stored.storm(db, program.id, storm.id) == storm
  claim db.storms.differs_only_at(old db.storms, (program.id, storm.id))
  claim identical(db, State {
    ..old db,
    storms: db.storms,
    history: db.history,
    notices: db.notices,
  })

  claim recorded.only_grows(old db, db, program.id, tx.user_id, tx.now)
  claim recorded.is_true(old db, db, program.id, :storm(StormChange {
    before: stored.storm(old db, program.id, storm.id),
    after: storm,
  }))

  change = StormChange { before: program.storms.first_where(it => it.id == storm.id), after: storm }
  db.put_storm(program.id, storm)
  changed = desk.program(db, program.id)
  prove db.storms.count_in(:under(program.id)) > 0
  history.record(edit db, edit tx, program, changed, :storm(change), note)
}

fn revised(saved: Storm, typed: Revision) -> Storm {
  claim succeeds == (typed.based_on == saved.revision)
  claim if succeeds {
    result.revision == saved.revision + 1 and result.loss == typed.estimate.loss.amount
  }

  if typed.based_on != saved.revision { fail calls.invalid(outdated(saved)) }
  typed.estimate.to_storm(saved.id, revision: typed.based_on + 1)
}

fn outdated(saved: Storm) -> Text {
  now = if saved.is_withdrawn { "withdrawn" } else { "estimated at {saved.loss.with_commas()}" }
  "Nothing was saved, because {saved.name} has changed since you saw it. It's now {now}."
}

// The time zone that's furthest ahead of UTC is the first to reach each date.
const furthest_ahead = 14h

fn check_fits(program: Program, storm: Storm, now: Moment) {
  details = program.details
  if not details.covers(storm.date) {
    period = "{details.first_day} to {details.last_day()}"
    fail calls.invalid("That date is outside the program's year, {period}.", field: "date")
  }

  if storm.date > time.date(now + furthest_ahead) {
    fail calls.invalid("That date hasn't come yet.", field: "date")
  }

  // An earlier release may have saved two names that are alike, and both can still be revised.
  if program.storms.any(it => it.id == storm.id and it.name == storm.name) { return }

  // If two analysts both entered the same storm, the reinsurers would be charged for it twice.
  alike = program.storms.filter(it => it.id != storm.id and names.are_alike(it.name, storm.name))
  if alike.any(it => not it.is_withdrawn) {
    fail calls.invalid("That storm has already been entered. Revise it instead.", field: "name")
  }

  if not alike.is_empty() {
    fail calls.invalid("That storm was withdrawn. Restore it instead.", field: "name")
  }
}
