// What the history and the notices have to say about a change, for claims. None of this runs.
// `was` is the store before the change, and `db` is the store after it.
import ../share/causes { Cause, LayerChange, StormChange }
import ../share/contract
import ../share/layer_news { OwnLayer }
import ../share/layers { Layer }
import ../share/movements { Movement }
import ../share/program { Program }
import ../share/statement { Event, Shift }
import ./state { Notice, State, Terms }
import ./stored

// Whatever changes a program's storms, or any of its terms once it has a storm, is recorded truly,
// and nothing else is recorded.
pub spec fn is_up_to_date(was: State, db: State, program_id: Str) -> Bool {
  same_rows = every id: Text {
    identical(db.storms.row((program_id, id)), was.storms.row((program_id, id)))
      and identical(db.history.row((program_id, id)), was.history.row((program_id, id)))
  }

  same_terms = stored.terms(was, program_id) is none
    or stored.terms(was, program_id) == stored.terms(db, program_id)
  (same_rows and (same_terms or db.storms.count_in(:under(program_id)) == 0))
    or any cause: Cause { is_true(was, db, program_id, cause) }
}

// No entry or notice is altered. A new entry has this program, author and time, and a new notice
// comes with one.
pub spec fn only_grows(
  was: State,
  db: State,
  program_id: Str,
  author_id: Str,
  now: Moment,
) -> Bool {
  entries_are_kept = every key: (Text, Text) {
    identical(db.history.row(key), was.history.row(key))
      or (was.history.row(key) is none
        and key.0 == program_id
        and stored.change(db, key.0, key.1)?.author_id == author_id
        and stored.change(db, key.0, key.1)?.at == now)
  }

  entries_are_kept and every key: (Text, Text, Text) {
    identical(db.notices.row(key), was.notices.row(key))
      or (was.notices.row(key) is none
        and was.history.row((key.1, key.2)) is none
        and db.history.row((key.1, key.2)) is not none)
  }
}

// The entry and the notices compare the program as it was saved with the program as it's saved now.
pub spec fn is_true(was: State, db: State, program_id: Str, cause: Cause) -> Bool {
  opaque
  describes(was, db, program_id, cause) and any before: Program {
    before.id == program_id and stored.is_saved(was, before) and any after: Program {
      after.id == program_id
        and stored.is_saved(db, after)
        and any id: Text { is_entry(was, db, id, before, after, cause) }
    }
  }
}

// The cause has the one storm, layer or set of details that changed, as it was saved and as it's
// saved now. A notice's headline comes from it, so a made-up one could tell a reinsurer anything.
spec fn describes(was: State, db: State, program_id: Str, cause: Cause) -> Bool {
  match cause {
    :storm(change) => stored.storm(was, program_id, change.after.id) == change.before
      and stored.storm(db, program_id, change.after.id) == change.after
      and db.storms.differs_only_at(was.storms, (program_id, change.after.id))
      and identical(db.programs, was.programs)
    :layer(change) => is_replaced(was, db, program_id, change.before?.id, change.after)
      and identical(db.storms, was.storms)
      and if change.before is some(layer) {
        stored.terms(was, program_id)?.layers.has(layer) == true
      }
    :details(change) => stored.terms(was, program_id) is some(terms)
      and terms.details == change.before
      and change.after != change.before
      and stored.terms(db, program_id) == Terms { ..terms, details: change.after }
      and identical(db.storms, was.storms)
      and every key: (Text, Text, Text) { identical(db.notices.row(key), was.notices.row(key)) }
  }
}

// The program's details and its other layers are just as they were.
pub spec fn is_replaced(
  was: State,
  db: State,
  program_id: Str,
  removed_id: Text?,
  added: Layer?,
) -> Bool {
  before = stored.terms(was, program_id) else return false
  after = stored.terms(db, program_id) else return false
  others = before.layers.filter(layer => layer.id != removed_id)
  after.details == before.details
    and is_permutation(after.layers, if added is some(layer) { others + [layer] } else { others })
}

// `id` is the one new entry in the history. It lists what moved, and the reinsurers are told.
pub spec fn is_entry(
  was: State,
  db: State,
  id: Str,
  before: Program,
  after: Program,
  cause: Cause,
) -> Bool {
  entry = stored.change(db, before.id, id) else return false
  was.history.row((before.id, id)) is none
    and db.history.differs_only_at(was.history, (before.id, id))
    and entry.cause == cause
    and movements.are_between(entry.movements, before, after)
    and are_told(was, db, before.id, id, entry.movements, cause, entry.at)
}

// Each reinsurer whose amounts moved has a new notice that only it can read, and nobody else has
// one.
pub spec fn are_told(
  was: State,
  db: State,
  program_id: Str,
  id: Str,
  moved: [Movement],
  cause: Cause,
  at: Moment,
) -> Bool {
  every key: (Text, Text, Text) {
    own = moved.filter(it => it.party == :reinsurer(key.0))
    if key.1 == program_id and key.2 == id and own.size > 0 {
      was.notices.row(key) is none
        and stored.notice(db, key.0, program_id, id) is some(notice)
        and says_only(notice, key.0, own, cause, at)
    } else {
      identical(db.notices.row(key), was.notices.row(key))
    }
  }
}

// A notice has these movements, and nothing else about the change but when it was made, to which
// storm, what kind of change it was, and what the reinsurer may know of the layer.
pub spec fn says_only(
  notice: Notice,
  reinsurer_id: Str,
  own: [Movement],
  cause: Cause,
  at: Moment,
) -> Bool {
  opaque

  shifts = own.map(it => Shift {
    event: Event { name: it.storm_name, date: it.date },
    before: it.before,
    after: it.after,
    is_knock_on: cause is :storm(change) and change.after.id != it.storm_id,
    premium_before: it.premium_before,
    premium_after: it.premium_after,
  })

  notice.at == at and notice.shifts == shifts and match cause {
    :storm(change) => notice.headline == headline(change) and notice.layer is none
    :layer(change) => tells_of_layer(notice, reinsurer_id, change)
    :details(_) => false  // That moves no money, so nobody is told of it.
  }
}

// It has the layer as it was and as it became, unless the reinsurer joined or left it. Then it has
// only the share, and the layer's name while that was held.
spec fn tells_of_layer(notice: Notice, id: Str, change: LayerChange) -> Bool {
  match (change.before, change.after) {
    (none, some(after)) if contract.has_share(after, id) => notice.headline
        == "{after.name} was added"
      and notice.layer is some(:added(told))
      and is_own_view_of(told, after, id)
    (some(before), none) if contract.has_share(before, id) => notice.headline
        == "{before.name} was removed"
      and notice.layer is some(:removed(told))
      and is_own_view_of(told, before, id)
    (some(before), some(after))
      if contract.has_share(before, id) and contract.has_share(after, id) => notice.headline
          == "{after.name} was changed"
        and notice.layer is some(:changed(was, now))
        and is_own_view_of(was, before, id)
        and is_own_view_of(now, after, id)
    (some(_), some(after)) if contract.has_share(after, id) => notice.headline
        == "{after.name} was changed"
      and notice.layer is some(:joined(name, percent))
      and name == after.name
      and percent.units == contract.millionths(after, id)
    (some(before), some(_)) if contract.has_share(before, id) => notice.headline
        == "{before.name} was changed"
      and notice.layer is some(:left(name, percent))
      and name == before.name
      and percent.units == contract.millionths(before, id)
    else => false  // Nobody is told of a layer that they have no share in.
  }
}

// What the reinsurer is told has the layer's terms, and its own share.
spec fn is_own_view_of(told: OwnLayer, layer: Layer, reinsurer_id: Str) -> Bool {
  terms = told.terms
  (terms.name, terms.bottom, terms.top) == (layer.name, layer.bottom, layer.top)
    and terms.annual_limit == layer.annual_limit
    and terms.reinstatement == layer.reinstatement
    and told.percent.units == contract.millionths(layer, reinsurer_id)
}

spec fn headline(change: StormChange) -> Str {
  (name, is_withdrawn) = (change.after.name, change.after.is_withdrawn)
  before = change.before else return "{name} was entered"
  if before.is_withdrawn == is_withdrawn { return "{name} was revised" }
  if is_withdrawn { "{name} was withdrawn" } else { "{name} was restored" }
}
