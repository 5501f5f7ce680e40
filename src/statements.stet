// What a reinsurer owes, and how that has changed. Its own people and the analysts may ask.
import server/backend { User }
import ../share/statement { Shift, Statement }
import ./access
import ./roles { Role }
import ./state { State }
import ./stored

pub data Addressed { reinsurer: Text, statement: Statement }

export query get(user: User, db: State, reinsurer_id: Text, program_id: Text) -> Addressed {
  claim succeeds
    == (stored.takes_part(db, program_id, reinsurer_id)
      and db.reinsurers.has(reinsurer_id)
      and (user.role >= Role.analyst.rank() or db.employers.get(user.id) == reinsurer_id))
  claim if succeeds {
    result.statement.program_id == program_id
      and stored.is_statement(db, result.statement, reinsurer_id)
  }

  participant = access.participant(db, user, reinsurer_id)
  Addressed { reinsurer: participant.name, statement: participant.statement(db, program_id) }
}

// `number` counts only this reinsurer's notices, since an id would show how many others there are.
pub data Update { key number: Int, at: Moment, headline: Text, shifts: List<Shift> }

// The latest `count` changes to what it owes, newest first.
export query updates(
  user: User,
  db: State,
  reinsurer_id: Text,
  program_id: Text,
  count: Size,
) -> List<Update> {
  participant = access.participant(db, user, reinsurer_id)
  total = participant.notice_count(db, program_id)
  var found = List<Update>()
  for i, notice in participant.latest_notices(db, program_id, count) {
    found.push(Update {
      number: total - i,
      at: notice.at,
      headline: notice.headline,
      shifts: notice.shifts,
    })
  }

  found
}
