// The companies that can take a share of a layer.
import calls { Edit }
import extra/text_order
import server/backend { Tx, User }
import ../share/names { Name }
import ../share/program { Details }
import ./access
import ./state { State }

pub data Reinsurer { key id: Text, name: Name }

// All of them, in order of name.
pub fn all(db: State) -> List<Reinsurer> {
  var found = db.reinsurers.all().map(row => Reinsurer { id: row.key(), name: row.value() })
  text_order.sort_by(edit found, reinsurer => reinsurer.name)
  found
}

export query list(user: User, db: State) -> List<Reinsurer> {
  access.permit(user.role, :see_programs)
  all(db)
}

// One reinsurer's statement under one program, in brief.
pub data Holding { key program_id: Text, details: Details, owed: Int }

export query holdings(user: User, db: State, id: Text) -> List<Holding> {
  access.permit(user.role, :see_programs)
  newest_first = access.participant(db, user, id).statements(db).reversed()
  newest_first.map(it => Holding {
    program_id: it.program_id,
    details: it.details,
    owed: it.owed(),
  })
}

export mutation add(edit db: State, edit tx: Tx, name: Name) -> Text {
  access.permit(tx.role, :change_terms)
  id = tx.new_id()
  names.check_not_blank(name)
  check_name_is_free(db, id, name)
  db.reinsurers.insert(id, name)
  id
}

export mutation rename(edit db: State, edit tx: Tx, id: Text, name: Edit<Name>) -> Name {
  access.permit(tx.role, :change_terms)
  saved = db.reinsurers.get(id) else fail calls.not_found("There's no such reinsurer.")
  new_name = name.over(saved)
  names.check_not_blank(new_name)
  check_name_is_free(db, id, new_name)
  db.reinsurers.put(id, new_name)
  new_name
}

fn check_name_is_free(db: State, id: Str, name: Str) {
  if all(db).any(other => other.id != id and names.are_alike(other.name, name)) {
    fail calls.invalid("There's already a reinsurer with that name.", field: "name")
  }
}
