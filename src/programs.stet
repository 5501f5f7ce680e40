// Reading a program, and setting one up.
import calls { Edit, Seen }
import server/backend { Tx, User }
import ../share/causes { DetailsChange }
import ../share/layers { Layer, Tower }
import ../share/program { Details, Program }
import ../share/reinstatement { Reinstatement }
import ./access
import ./access { Desk }
import ./copied
import ./history
import ./recorded
import ./state { State, Terms }
import ./stored
import ../share/names

export query get(user: User, db: State, id: Text) -> Program {
  claim if succeeds { result.id == id and stored.is_saved(db, result) }

  access.desk(user).program(db, id)
}

// With `renews`, it starts with a copy of that program's layers.
export mutation create(
  user: User,
  edit db: State,
  edit tx: Tx,
  details: Details,
  renews: Text?,
) -> Text {
  claim if succeeds {
    stored.terms(db, result) is some(added)
      and added.details == details
      and if renews is some(source_id) {
        stored.terms(old db, source_id) is some(source) and copied.is_copy(added, source)
      } else {
        added.layers.is_empty()
      }
  }

  access.permit(tx.role, :change_terms)
  desk = access.desk(user)
  check_names(details, none)
  layers: Tower = if renews is some(earlier) {
    copy_layers(desk.program(db, earlier), details)
  } else {
    []
  }

  id = tx.new_id()
  if db.programs.has(id) { panic("a new id hasn't been used") }
  check_title_is_free(desk, db, id, details)
  spec added = Terms { details, layers }
  db.put_terms(Program { id, details, layers })
  prove stored.terms(db, id) == added
  id
}

fn copy_layers(source: Program, details: Details) -> Tower {
  claim succeeds == (details.currency == source.details.currency)
  claim if succeeds {
    copied.is_copy(
      Terms { details, layers: result },
      Terms { details: source.details, layers: source.layers },
    )
  }

  if details.currency != source.details.currency {
    fail calls.invalid("Layers can only be copied into the same currency.", field: "currency")
  }

  // A premium is agreed afresh each year.
  unpriced = source.layers.map(layer => Layer {
    ..layer,
    reinstatement: Reinstatement { ..layer.reinstatement, premium: none },
  })

  if names.are_alike(details.insurer, source.details.insurer) { return unpriced }

  // A share would show this program to a reinsurer that only agreed to cover another insurer.
  unpriced.map(layer => Layer { ..layer, shares: [] })
}

export mutation update(
  user: User,
  edit db: State,
  edit tx: Tx,
  id: Text,
  details: Edit<Details>,
) -> Details {
  access.permit(tx.role, :change_terms)
  desk = access.desk(user)
  saved = desk.program(db, id)
  typed = details.over(saved.details)
  if has_storms(db, id) and not typed.has_same_basis(saved.details) {
    fail calls.invalid("A program's first day and currency can't change once it has storms.")
  }

  check_names(typed, saved.details)
  check_title_is_free(desk, db, id, typed)
  if typed != saved.details { save_details(edit db, edit tx, saved, typed) }
  typed
}

fn save_details(edit db: State, edit tx: Tx, program: Program, details: Details) {
  proved require stored.is_saved(db, program) and details != program.details
  proved require db.storms.count_in(:under(program.id)) == 0
    or details.first_day == program.details.first_day
  claim identical(db, State {
    ..old db,
    programs: db.programs,
    history: db.history,
    notices: db.notices,
  })

  claim db.programs.differs_only_at(old db.programs, program.id)
  claim stored.terms(db, program.id) == Terms { details, layers: program.layers }
  claim recorded.only_grows(old db, db, program.id, tx.user_id, tx.now)
  claim if db.storms.count_in(:under(program.id)) > 0 {
    recorded.is_true(old db, db, program.id, :details(DetailsChange {
      before: program.details,
      after: details,
    }))
  } else {
    identical(db.history, old db.history)
  }

  (changed, change) =
    (Program { ..program, details }, DetailsChange { before: program.details, after: details })
  db.put_terms(changed)
  history.record(edit db, edit tx, program, changed, :details(change))
  prove stored.is_saved(db, changed)
}

export mutation delete(user: User, edit db: State, edit tx: Tx, seen: Seen<Program>) {
  access.permit(tx.role, :change_terms)
  id = seen.value.id
  seen.check_unchanged(access.desk(user).program(db, id))
  if has_storms(db, id) {
    fail calls.invalid("A program that has storms can't be deleted.")
  }

  db.programs.remove(id)
}

fn has_storms(db: State, id: Str) -> Bool { db.storms.count_under(id) > 0 }

fn check_names(typed: Details, saved: Details?) {
  names.check_not_blank(typed.insurer, saved: saved?.insurer, field: "insurer")
  names.check_not_blank(typed.name, saved: saved?.name)
}

fn check_title_is_free(desk: Desk, db: State, id: Str, details: Details) {
  title = details.title()
  if desk.programs(db)
      .any(other => other.id != id and names.are_alike(other.details.title(), title)) {
    fail calls.invalid("That insurer already has a program with this name and year.")
  }
}
