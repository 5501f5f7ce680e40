// Proves that what a participant is sent depends only on what it may know. Nothing calls this.
import server/backend { User }
import ../share/causes { LayerChange }
import ../share/exposure
import ../share/movements { Movement }
import ../share/program { Program }
import ../share/statement { Statement }
import ./history
import ./home
import ./programs
import ./recorded
import ./reinsurers
import ./roles { Role }
import ./state { Notice, State }
import ./statements
import ./stored

// Two stores that a participant mustn't be able to tell apart. Whatever isn't listed here may
// differ: the other reinsurers and their shares, layers and notices, the history and its notes, the
// storms that didn't reach its layers, and the programs that it has no part in.
pub spec fn look_alike(db: State, other: State, user: User) -> Bool {
  user.role < Role.analyst.rank()
    and db.employers.row(user.id) == other.employers.row(user.id)
    and if db.employers.row(user.id) is some(id) { look_alike_to(db, other, id) }
}

spec fn look_alike_to(db: State, other: State, id: Str) -> Bool {
  db.reinsurers.row(id) == other.reinsurers.row(id)
    and (every key: (Text, Text, Text) {
      key.0 != id or identical(db.notices.row(key), other.notices.row(key))
    })
    and (every program_id: Text {
      stored.takes_part(db, program_id, id) == stored.takes_part(other, program_id, id)
    })
    and every first: Program {
      every second: Program {
        if first.id == second.id
            and stored.takes_part(db, first.id, id)
            and stored.is_saved(db, first)
            and stored.is_saved(other, second) {
          first.details == second.details and exposure.of(first, id) == exposure.of(second, id)
        }
      }
    }
}

// A refusal can give a secret away too, so it's compared as a reply is.
type Outcome<T, E> = replied(T) | refused(E)

fn outcome<T, E>(ask: fn() -> T fails E) -> Outcome<T, E> {
  :replied(ask() catch refusal { return :refused(refusal) })
}

pub fn statement_keeps_secrets(
  db: State,
  other: State,
  user: User,
  reinsurer_id: Text,
  program_id: Text,
) -> ProofOnly<Bool> fails nothing {
  proved require look_alike(db, other, user)
  claim result

  first = outcome(() => statements.get(user, db, reinsurer_id, program_id))
  second = outcome(() => statements.get(user, other, reinsurer_id, program_id))
  proof if first is :replied(one) and second is :replied(two) {
    same_statement(db, other, reinsurer_id, one.statement, two.statement)
  }

  proof_only(identical(first, second))
}

pub fn notices_keep_secrets(
  db: State,
  other: State,
  user: User,
  reinsurer_id: Text,
  program_id: Text,
  count: Size,
) -> ProofOnly<Bool> fails nothing {
  proved require look_alike(db, other, user)
  claim result

  first = outcome(() => statements.updates(user, db, reinsurer_id, program_id, count))
  second = outcome(() => statements.updates(user, other, reinsurer_id, program_id, count))
  proof if first is :replied(one) and second is :replied(two) {
    prove every ids: List<Text> {
      every others: List<Text> {
        if stored.are_notice_ids(db, ids, reinsurer_id, program_id)
            and stored.are_notice_ids(other, others, reinsurer_id, program_id) {
          ids == others
        }
      }
    } by {
      same_notice_ids(db, other, reinsurer_id, program_id, ids, others)
    }
  }

  proof_only(identical(first, second))
}

// That takes the saved notices as given. This shows that one about a layer doesn't depend on anyone
// else's share, or on what the layer was like before the reinsurer joined it or after it left.
pub proof fn layer_notices_keep_secrets(
  first: Notice,
  second: Notice,
  change: LayerChange,
  other: LayerChange,
  id: Str,
  own: [Movement],
  at: Moment,
) {
  require recorded.says_only(first, id, own, :layer(change), at)
  require recorded.says_only(second, id, own, :layer(other), at)
  require exposure.look_alike(change.before, other.before, id)
  require exposure.look_alike(change.after, other.after, id)
  claim first == second
}

pub fn home_keeps_secrets(db: State, other: State, user: User) -> ProofOnly<Bool> fails nothing {
  proved require look_alike(db, other, user)
  claim result

  prove every id: Text {
    every one: List<Statement> {
      every two: List<Statement> {
        if look_alike_to(db, other, id)
            and stored.are_statements(db, one, id)
            and stored.are_statements(other, two, id)
            and stored.are_by_id(one)
            and stored.are_by_id(two) {
          one == two
        }
      }
    }
  } by {
    same_statements(db, other, id, one, two)
  }

  first = outcome(() => home.get(user, db))
  second = outcome(() => home.get(user, other))
  proof_only(identical(first, second))
}

proof fn same_notice_ids(
  db: State,
  other: State,
  id: Str,
  program_id: Str,
  ids: [Text],
  others: [Text],
) {
  require look_alike_to(db, other, id)
  require stored.are_notice_ids(db, ids, id, program_id)
    and stored.are_notice_ids(other, others, id, program_id)
  claim ids == others
}

proof fn same_statements(
  db: State,
  other: State,
  id: Str,
  first: [Statement],
  second: [Statement],
) {
  require look_alike_to(db, other, id)
    and stored.are_statements(db, first, id)
    and stored.are_statements(other, second, id)
  require stored.are_by_id(first) and stored.are_by_id(second)
  claim first == second

  prove every one in first {
    every two in second {
      if one.program_id == two.program_id { one == two }
    }
  } by {
    same_statement(db, other, id, one, two)
  }

  same_members_sorted(first, second, (a, b) => a.program_id < b.program_id)
}

// Each of the analysts' queries refuses a participant, and in the same words whatever is saved.
pub fn analysts_queries_keep_secrets(
  db: State,
  other: State,
  user: User,
  id: Text,
  storm_id: Text?,
  count: Size,
) -> ProofOnly<Bool> fails nothing {
  proved require user.role < Role.analyst.rank()
  claim result

  program = refuses_alike(db, other, it => programs.get(user, it, id))
  entries = refuses_alike(db, other, it => history.latest(user, it, id, storm_id, count))
  everyone = refuses_alike(db, other, it => reinsurers.list(user, it))
  holdings = refuses_alike(db, other, it => reinsurers.holdings(user, it, id))
  proof_only(program and entries and everyone and holdings)
}

fn refuses_alike<T, E>(db: State, other: State, ask: fn(State) -> T fails E) -> ProofOnly<Bool> {
  (first, second) = (outcome(() => ask(db)), outcome(() => ask(other)))
  proof_only(first is :refused(_) and identical(first, second))
}

proof fn same_statement(db: State, other: State, id: Str, first: Statement, second: Statement) {
  require look_alike_to(db, other, id)
    and first.program_id == second.program_id
    and stored.takes_part(db, first.program_id, id)
  require stored.is_statement(db, first, id) and stored.is_statement(other, second, id)
  claim first == second

  prove every one: Program {
    every two: Program {
      if stored.is_saved(db, one)
          and stored.is_saved(other, two)
          and one.id == first.program_id
          and two.id == one.id
          and first.is_true_of(one.layers, one.storms, id)
          and second.is_true_of(two.layers, two.storms, id) {
        one.details == two.details
          and first.events == second.events
          and first.stakes == second.stakes
      }
    }
  } by {
    exposure.decides_the_statement(first, second, one, two, id)
  }
}
