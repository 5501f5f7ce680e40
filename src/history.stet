// The record of each change to a program's storms and layers, and of what it moved.
import server/backend { Tx, User }
import server/private_rows { Private }
import ../share/causes { Cause, Note }
import ../share/movements { Movement, Party }
import ../share/program { Program }
import ../share/statement { Event, Shift }
import ./access
import ./account
import ./state { Change, Notice, State }
import ./stored

// Adds a change to the history, and tells each reinsurer whose amounts it moves. Until a program
// has a storm, its layers move no money, so setting them up isn't recorded.
pub fn record(
  edit db: State,
  edit tx: Tx,
  before: Program,
  after: Program,
  cause: Cause,
  note: Note = "",
) {
  claim identical(db, State { ..old db, history: db.history, notices: db.notices })
  claim only_grows(old db, db, tx.user_id)
  claim if db.storms.count_in(:under(before.id)) > 0 {
    any id: Text {
      is_entry(old db, db, id, before, after, cause)
        and stored.change(db, before.id, id)?.note == note
    }
  } else {
    identical(db, old db)
  }

  if db.storms.count_under(before.id) == 0 { return }
  (id, moved) = (tx.new_id(), movements.between(before, after))
  db.add_change(before.id, id, Change {
    at: tx.now,
    author_id: tx.user_id,
    cause,
    note,
    movements: moved,
  })

  tell_reinsurers(edit db, before.id, id, moved, cause, tx.now)
}

fn tell_reinsurers(
  edit db: State,
  program_id: Str,
  id: Str,
  moved: [Movement],
  cause: Cause,
  at: Moment,
) {
  claim identical(db, State { ..old db, notices: db.notices })
  claim are_told(old db, db, program_id, id, moved, cause)

  groups = moved.group_by(it => it.party)
  prove every party, own in groups {
    own == moved.filter(it => it.party == party) and own.size > 0
  }

  prove every party: Party {
    groups.has(party) or moved.filter(it => it.party == party).size == 0
  }

  for party, own in groups {
    invariant every key: (Text, Text, Text) {
      if key.1 == program_id
          and key.2 == id
          and groups.has(:reinsurer(key.0))
          and not _rest.has(:reinsurer(key.0)) {
        (old db).notices.row(key) is none
          and stored.notice(db, key.0, program_id, id) is some(notice)
          and says_only(notice, moved.filter(it => it.party == :reinsurer(key.0)), cause)
      } else {
        identical(db.notices.row(key), (old db).notices.row(key))
      }
    }

    :reinsurer(reinsurer_id) = party else continue
    db.notices.insert(
      (reinsurer_id, program_id, id),
      Private(reinsurer_id, notice_of(own, cause, at)),
    )
  }
}

// `own` is one reinsurer's movements. The notice says nothing else about the change.
fn notice_of(own: [Movement], cause: Cause, at: Moment) -> Notice {
  claim says_only(result, own, cause)

  shifts = own.map(it => Shift {
    event: Event { name: it.storm_name, date: it.date },
    before: it.before,
    after: it.after,
    is_knock_on: cause.storm_id() is some(changed) and changed != it.storm_id,
  })

  headline: Text = if cause is :storm(change) {
    change.headline()
  } else {
    "A layer's terms were changed"
  }

  Notice { at, headline, shifts }
}

// No entry or notice is altered, and any new entry is in this author's name.
pub spec fn only_grows(was: State, db: State, author_id: Str) -> Bool {
  (every key: (Text, Text) {
    identical(db.history.row(key), was.history.row(key))
      or (was.history.row(key) is none and stored.change(db, key.0, key.1)?.author_id == author_id)
  })
    and every key: (Text, Text, Text) {
      was.notices.row(key) is none or identical(db.notices.row(key), was.notices.row(key))
    }
}

// Whatever changes a program's storms, or its layers once it has a storm, is recorded truly.
pub spec fn is_up_to_date(was: State, db: State, program_id: Str) -> Bool {
  same_storms = every id: Text {
    identical(db.storms.row((program_id, id)), was.storms.row((program_id, id)))
  }

  same_layers = stored.terms(was, program_id) is none
    or stored.terms(was, program_id)?.layers == stored.terms(db, program_id)?.layers
  (same_storms and (same_layers or db.storms.count_in(:under(program_id)) == 0))
    or any cause: Cause { is_recorded(was, db, program_id, cause) }
}

// The entry and the notices compare the program as it was saved with the program as it's saved now.
pub spec fn is_recorded(was: State, db: State, program_id: Str, cause: Cause) -> Bool {
  opaque
  any before: Program {
    before.id == program_id and stored.is_saved(was, before) and any after: Program {
      after.id == program_id
        and stored.is_saved(db, after)
        and any id: Text { is_entry(was, db, id, before, after, cause) }
    }
  }
}

// `id` is the one new entry in the history. It lists what moved, and the reinsurers are told.
pub spec fn is_entry(
  was: State,
  db: State,
  id: Str,
  before: Program,
  after: Program,
  cause: Cause,
) -> Bool {
  entry = stored.change(db, before.id, id) else return false
  was.history.row((before.id, id)) is none
    and db.history.differs_only_at(was.history, (before.id, id))
    and entry.cause == cause
    and movements.are_between(entry.movements, before, after)
    and are_told(was, db, before.id, id, entry.movements, cause)
}

// Each reinsurer whose amounts moved has a new notice that only it can read, and nobody else has
// one.
spec fn are_told(
  was: State,
  db: State,
  program_id: Str,
  id: Str,
  moved: [Movement],
  cause: Cause,
) -> Bool {
  every key: (Text, Text, Text) {
    own = moved.filter(it => it.party == :reinsurer(key.0))
    if key.1 == program_id and key.2 == id and own.size > 0 {
      was.notices.row(key) is none
        and stored.notice(db, key.0, program_id, id) is some(notice)
        and says_only(notice, own, cause)
    } else {
      identical(db.notices.row(key), was.notices.row(key))
    }
  }
}

// A notice has these movements, and nothing else about the change but which storm it was made to,
// and how.
spec fn says_only(notice: Notice, own: [Movement], cause: Cause) -> Bool {
  opaque
  notice.shifts == own.map(it => Shift {
    event: Event { name: it.storm_name, date: it.date },
    before: it.before,
    after: it.after,
    is_knock_on: cause is :storm(change) and change.after.id != it.storm_id,
  })
    and match cause {
      :storm(change) => ["entered", "revised", "withdrawn", "restored"].any(
        verb => notice.headline == "{change.after.name} was {verb}"
      )
      :layer(_) => notice.headline == "A layer's terms were changed"
    }
}

pub data Entry {
  key id: Text,
  at: Moment,
  author: Text,
  cause: Cause,
  note: Text,
  movements: List<Movement>,
}

pub data Entries { newest: List<Entry>, has_more: Bool }

// The latest `count` changes. With a `storm_id`, only those that were made to that storm, or that
// changed who bears it.
export query latest(
  user: User,
  db: State,
  program_id: Text,
  storm_id: Text?,
  count: Size,
) -> Entries {
  desk = access.desk(user)
  var newest = List<Entry>()
  for (_, id) in desk.change_keys(db, program_id).reversed() {
    change = desk.change(db, program_id, id)
    if storm_id is some(wanted) and not concerns(change, wanted) { continue }
    if newest.size == count { return Entries { newest, has_more: true } }
    author = account.name_of(db, change.author_id)
    newest.push(Entry {
      id,
      at: change.at,
      author,
      cause: change.cause,
      note: change.note,
      movements: change.movements,
    })
  }

  Entries { newest, has_more: false }
}

fn concerns(change: Change, storm_id: Str) -> Bool {
  change.cause.storm_id() == storm_id or change.movements.any(it => it.storm_id == storm_id)
}
