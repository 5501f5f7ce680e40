// The record of each change to a program's storms and layers, and of what it moved.
import server/backend { Tx, User }
import ../share/causes { Cause, Note }
import ../share/movements { Movement }
import ../share/program { Program }
import ./access
import ./account
import ./state { Change, State }

// Until a program has a storm, its layers move no money, so setting them up isn't recorded.
pub fn record(
  edit db: State,
  edit tx: Tx,
  before: Program,
  after: Program,
  cause: Cause,
  note: Note = "",
) {
  if db.storms.count_under(before.id) == 0 { return }
  moved = movements.between(before, after)
  db.add_change(before.id, tx.new_id(), Change {
    at: tx.now,
    author_id: tx.user_id,
    cause,
    note,
    movements: moved,
  })
}

pub data Entry {
  key id: Text,
  at: Moment,
  author: Text,
  cause: Cause,
  note: Text,
  movements: List<Movement>,
}

pub data Entries { newest: List<Entry>, has_more: Bool }

// The latest `count` changes. With a `storm_id`, only those that were made to that storm, or that
// changed who bears it.
export query latest(
  user: User,
  db: State,
  program_id: Text,
  storm_id: Text?,
  count: Size,
) -> Entries {
  desk = access.desk(user)
  var newest = List<Entry>()
  for (_, id) in desk.change_keys(db, program_id).reversed() {
    change = desk.change(db, program_id, id)
    if storm_id is some(wanted) and not concerns(change, wanted) { continue }
    if newest.size == count { return Entries { newest, has_more: true } }
    author = account.name_of(db, change.author_id)
    newest.push(Entry {
      id,
      at: change.at,
      author,
      cause: change.cause,
      note: change.note,
      movements: change.movements,
    })
  }

  Entries { newest, has_more: false }
}

fn concerns(change: Change, storm_id: Str) -> Bool {
  change.cause.storm_id() == storm_id or change.movements.any(it => it.storm_id == storm_id)
}
