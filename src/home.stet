// What the first screen shows.
import extra/text_order
import server/backend { User }
import ../share/program { Details, Program }
import ../share/statement { Statement }
import ./access
import ./roles { Role }
import ./state { State }
import ./stored

pub data OwnStatements { reinsurer_id: Text, reinsurer: Text, statements: List<Statement> }

pub type Home =
  | analyst(List<Program>)
  | participant(OwnStatements)
  | unattached  // A participant who hasn't been given a reinsurer yet.

export query get(user: User, db: State) -> Home {
  claim if succeeds {
    match result {
      :analyst(programs) => user.role >= Role.analyst.rank()
        and every it in programs { stored.is_saved(db, it) }
      :participant(own) => db.employers.get(user.id) == own.reinsurer_id
        and stored.are_statements(db, own.statements, own.reinsurer_id)
      :unattached => not db.employers.has(user.id)
    }
  }

  if access.may(user.role, :see_programs) {
    return :analyst(latest_first(access.desk(user).programs(db), it => it.details))
  }

  reinsurer_id = db.employers.get(user.id) else return :unattached
  participant = access.participant(db, user, reinsurer_id)
  statements = latest_first(participant.statements(db), it => it.details)
  :participant(OwnStatements { reinsurer_id, reinsurer: participant.name, statements })
}

// Those of one year are in order of title.
fn latest_first<T: Copy + Owned>(take items: List<T>, details_of: fn(T) -> Details) -> List<T> {
  claim is_permutation(result, old items)

  items.sorted_by(
    item => (-details_of(item).first_day.year, text_order.sort_key(details_of(item).title()))
  )
}
