// What the first screen shows.
import extra/text_order
import server/backend { User }
import ../share/program { Details, Program }
import ../share/statement { Statement }
import ./access
import ./state { State }

pub data Holdings { reinsurer_id: Text, reinsurer: Text, statements: List<Statement> }

pub type Home =
  | analyst(List<Program>)
  | participant(Holdings)
  | unattached  // A participant who hasn't been given a reinsurer yet.

export query get(user: User, db: State) -> Home {
  if access.may(user.role, :see_programs) {
    return :analyst(latest_first(access.desk(user).programs(db), it => it.details))
  }

  reinsurer_id = db.employers.get(user.id) else return :unattached
  participant = access.participant(db, user, reinsurer_id)
  statements = latest_first(participant.statements(db), it => it.details)
  :participant(Holdings { reinsurer_id, reinsurer: participant.name, statements })
}

// Those of one year are in order of title.
fn latest_first<T: Copy + Owned>(take items: List<T>, details_of: fn(T) -> Details) -> List<T> {
  text_order.sort_by(edit items, item => details_of(item).title())
  items.sorted_by(item => -details_of(item).first_day.year)
}
