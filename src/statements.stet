// What a reinsurer owes, and how that has changed. Its own people and the analysts may ask.
import server/backend { User }
import ../share/layer_news { LayerNews }
import ../share/statement { Shift, Statement }
import ./access
import ./roles { Role }
import ./state { Notice, State }
import ./stored

pub data Addressed { reinsurer: Text, statement: Statement }

export query get(user: User, db: State, reinsurer_id: Text, program_id: Text) -> Addressed {
  claim succeeds
    == (stored.takes_part(db, program_id, reinsurer_id)
      and db.reinsurers.has(reinsurer_id)
      and (user.role >= Role.analyst.rank() or db.employers.get(user.id) == reinsurer_id))
  claim if succeeds {
    result.statement.program_id == program_id
      and stored.is_statement(db, result.statement, reinsurer_id)
  }

  participant = access.participant(db, user, reinsurer_id)
  Addressed { reinsurer: participant.name, statement: participant.statement(db, program_id) }
}

// `number` counts only this reinsurer's notices, since an id would show how many others there are.
pub data NumberedNotice {
  key number: Int,
  at: Moment,
  headline: Text,
  shifts: List<Shift>,
  layer: LayerNews?,
}

// Its latest `count` notices, newest first. The query's name is its address, which pages rely on.
export query updates(
  user: User,
  db: State,
  reinsurer_id: Text,
  program_id: Text,
  count: Size,
) -> List<NumberedNotice> {
  claim if succeeds {
    any ids: List<Text> {
      stored.are_notice_ids(db, ids, reinsurer_id, program_id)
        and are_latest(result, db, reinsurer_id, program_id, ids, count)
    }
  }

  participant = access.participant(db, user, reinsurer_id)
  ids = participant.notice_ids(db, program_id)
  List.filled_by(min(count, ids.size), i => {
    Notice { at, headline, shifts, layer } =
      participant.notice(db, program_id, ids[ids.size - 1 - i])
    NumberedNotice { number: ids.size - i, at, headline, shifts, layer }
  })
}

// What's `sent` is the last `count` of the notices that have these ids, just as they were saved.
pub spec fn are_latest(
  sent: [NumberedNotice],
  db: State,
  reinsurer_id: Str,
  program_id: Str,
  ids: [Text],
  count: Int,
) -> Bool {
  sent.size == min(count, ids.size) and every i, notice in sent {
    notice.number == ids.size - i
      and stored.notice(db, reinsurer_id, program_id, ids[ids.size - 1 - i]) == Notice {
        at: notice.at,
        headline: notice.headline,
        shifts: notice.shifts,
        layer: notice.layer,
      }
  }
}
