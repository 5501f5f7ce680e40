// The record of each change to a program's storms, layers and details, and of what it moved.
import server/backend { Tx, User }
import server/private_rows { Private }
import ../share/causes { Cause, Note }
import ../share/layer_news
import ../share/movements { Movement, Party }
import ../share/program { Program }
import ../share/statement
import ./access
import ./account
import ./recorded
import ./roles { Role }
import ./state { Change, Notice, State }
import ./stored

// Adds a change to the history, and tells each reinsurer whose amounts it moves. Until a program
// has a storm, nobody owes anything under it, so setting it up isn't recorded.
pub fn record(
  edit db: State,
  edit tx: Tx,
  before: Program,
  after: Program,
  cause: Cause,
  note: Note = "",
) {
  claim identical(db, State { ..old db, history: db.history, notices: db.notices })
  claim recorded.only_grows(old db, db, before.id, tx.user_id, tx.now)
  claim if db.storms.count_in(:under(before.id)) > 0 {
    any id: Text {
      recorded.is_entry(old db, db, id, before, after, cause)
        and stored.change(db, before.id, id) is some(entry)
        and entry.note == note
        and entry.at == tx.now
    }
  } else {
    identical(db, old db)
  }

  claim if before.layers == after.layers
      and before.storms == after.storms
      and before.details.first_day == after.details.first_day {
    every key: (Text, Text, Text) { identical(db.notices.row(key), (old db).notices.row(key)) }
  }

  if db.storms.count_under(before.id) == 0 { return }
  (id, moved) = (tx.new_id(), movements.between(before, after))
  db.add_change(before.id, id, Change {
    at: tx.now,
    author_id: tx.user_id,
    cause,
    note,
    movements: moved,
  })

  tell_reinsurers(edit db, before.id, id, moved, cause, tx.now)
}

fn tell_reinsurers(
  edit db: State,
  program_id: Str,
  id: Str,
  moved: [Movement],
  cause: Cause,
  at: Moment,
) {
  claim identical(db, State { ..old db, notices: db.notices })
  claim recorded.are_told(old db, db, program_id, id, moved, cause, at)

  groups = moved.group_by(it => it.party)
  prove every party, own in groups {
    own == moved.filter(it => it.party == party) and own.size > 0
  }

  prove every party: Party {
    groups.has(party) or moved.filter(it => it.party == party).size == 0
  }

  for party, own in groups {
    invariant every key: (Text, Text, Text) {
      if key.1 == program_id
          and key.2 == id
          and groups.has(:reinsurer(key.0))
          and not _rest.has(:reinsurer(key.0)) {
        (old db).notices.row(key) is none
          and stored.notice(db, key.0, program_id, id) is some(notice)
          and recorded.says_only(
            notice,
            key.0,
            moved.filter(it => it.party == :reinsurer(key.0)),
            cause,
            at,
          )
      } else {
        identical(db.notices.row(key), (old db).notices.row(key))
      }
    }

    :reinsurer(reinsurer_id) = party else continue
    db.notices.insert(
      (reinsurer_id, program_id, id),
      Private(reinsurer_id, notice_of(reinsurer_id, own, cause, at)),
    )
  }
}

// `own` is this reinsurer's movements, and there's at least one.
fn notice_of(reinsurer_id: Str, own: [Movement], cause: Cause, at: Moment) -> Notice {
  claim recorded.says_only(result, reinsurer_id, own, cause, at)

  shifts = own.map(it => it.to_shift(cause.storm_id()))
  match cause {
    :storm(change) => Notice { at, headline: change.headline(), shifts }
    :layer(change) => {
      news = layer_news.told_to(reinsurer_id, change)
        else panic("a layer only moves the amounts of those who have a share in it")
      Notice { at, headline: change.headline(news.layer_name()), shifts, layer: news }
    }
    :details(_) => panic("a new insurer or name moves no money")
  }
}

// `author` is the name that they go by now, which anyone else may take too.
pub data Entry {
  key id: Text,
  at: Moment,
  author_id: Text,
  author: Text,
  cause: Cause,
  note: Text,
  movements: List<Movement>,
}

pub data Entries { newest: List<Entry>, has_more: Bool }

// The latest `count` changes. With a `storm_id`, only those that were made to that storm, or that
// changed who bears it or its reinstatement premiums.
export query latest(
  user: User,
  db: State,
  program_id: Text,
  storm_id: Text?,
  count: Size,
) -> Entries {
  claim if succeeds {
    every entry in result.newest {
      stored.change(db, program_id, entry.id) is some(saved)
        and (entry.at, entry.author_id, entry.note) == (saved.at, saved.author_id, saved.note)
        and entry.cause == saved.cause
        and entry.movements == saved.movements
    }
  }

  claim succeeds == (user.role >= Role.analyst.rank())
  claim if succeeds { are_latest(result, db, program_id, storm_id, count) }

  desk = access.desk(user)
  var newest = List<Entry>()
  keys = desk.change_keys(db, program_id).reversed()
  for done, (_, id) in keys {
    invariant newest.size <= count
    invariant every entry in newest { belongs(db, program_id, entry.id, storm_id) }
    invariant every entry in newest {
      every i in done..keys.size { keys[i].1 < entry.id }
    }

    invariant every j in 0..newest.size {
      every i in 0..j { newest[i].id > newest[j].id }
    }

    invariant every i in 0..done {
      if belongs(db, program_id, keys[i].1, storm_id) { newest.any(it => it.id == keys[i].1) }
    }

    change = desk.change(db, program_id, id)
    if storm_id is some(wanted) and not concerns(change, wanted) { continue }
    if newest.size == count { return Entries { newest, has_more: true } }
    author = account.name_of(db, change.author_id)
    newest.push(Entry {
      id,
      at: change.at,
      author_id: change.author_id,
      author,
      cause: change.cause,
      note: change.note,
      movements: change.movements,
    })
  }

  Entries { newest, has_more: false }
}

fn concerns(change: Change, storm_id: Str) -> Bool {
  change.cause.storm_id() == storm_id or change.movements.any(it => it.storm_id == storm_id)
}

// The entries are newest first, and one that belongs is only left out if `count` newer ones are
// shown. `has_more` says whether any was.
spec fn are_latest(
  shown: Entries,
  db: State,
  program_id: Str,
  storm_id: Text?,
  count: Int,
) -> Bool {
  newest = shown.newest
  (every entry in newest { belongs(db, program_id, entry.id, storm_id) })
    and (every j in 0..newest.size {
      every i in 0..j { newest[i].id > newest[j].id }
    })
    and newest.size <= count
    and (every id: Text {
      if belongs(db, program_id, id, storm_id) and not newest.any(it => it.id == id) {
        shown.has_more and newest.size == count and every entry in newest { entry.id > id }
      }
    })
    and if shown.has_more {
      any id: Text {
        belongs(db, program_id, id, storm_id) and not newest.any(it => it.id == id)
      }
    }
}

// Every saved change belongs in the program's history. A storm's has those that were made to it or
// moved its amounts.
spec fn belongs(db: State, program_id: Str, id: Str, storm_id: Text?) -> Bool {
  change = stored.change(db, program_id, id) else return false
  wanted = storm_id else return true
  (change.cause is :storm(made) and made.after.id == wanted)
    or any movement in change.movements { movement.storm_id == wanted }
}
