// Proves that what a participant is sent depends only on what it may know. Nothing calls this.
import server/backend { User }
import ../share/exposure
import ../share/program { Program }
import ../share/statement { Statement }
import ./home
import ./roles { Role }
import ./state { State }
import ./statements
import ./stored

// Two stores that a participant mustn't be able to tell apart. Whatever isn't listed here may
// differ: the other reinsurers and their shares, layers and notices, the history and its notes, the
// storms that didn't reach its layers, and the programs that it has no part in.
pub spec fn look_alike(db: State, other: State, user: User) -> Bool {
  user.role < Role.analyst.rank()
    and db.employers.row(user.id) == other.employers.row(user.id)
    and if db.employers.row(user.id) is some(id) { look_alike_to(db, other, id) }
}

spec fn look_alike_to(db: State, other: State, id: Str) -> Bool {
  db.reinsurers.row(id) == other.reinsurers.row(id)
    and (every key: (Text, Text) {
      stored.notice(db, id, key.0, key.1) == stored.notice(other, id, key.0, key.1)
    })
    and (every program_id: Text {
      stored.takes_part(db, program_id, id) == stored.takes_part(other, program_id, id)
    })
    and every first: Program {
      every second: Program {
        if first.id == second.id
            and stored.takes_part(db, first.id, id)
            and stored.is_saved(db, first)
            and stored.is_saved(other, second) {
          first.details == second.details and exposure.of(first, id) == exposure.of(second, id)
        }
      }
    }
}

// A refusal can give a secret away too, so it's compared as a reply is.
type Outcome<T, E> = replied(T) | refused(E)

fn outcome<T, E>(ask: fn() -> T fails E) -> Outcome<T, E> {
  :replied(ask() catch refusal { return :refused(refusal) })
}

pub fn statement_keeps_secrets(
  db: State,
  other: State,
  user: User,
  reinsurer_id: Text,
  program_id: Text,
) -> ProofOnly<Bool> fails nothing {
  proved require look_alike(db, other, user)
  claim result

  first = outcome(() => statements.get(user, db, reinsurer_id, program_id))
  second = outcome(() => statements.get(user, other, reinsurer_id, program_id))
  proof if first is :replied(one) and second is :replied(two) {
    same_statement(db, other, reinsurer_id, one.statement, two.statement)
  }

  proof_only(identical(first, second))
}

proof fn same_statement(db: State, other: State, id: Str, first: Statement, second: Statement) {
  require look_alike_to(db, other, id)
    and first.program_id == second.program_id
    and stored.takes_part(db, first.program_id, id)
  require stored.is_statement(db, first, id) and stored.is_statement(other, second, id)
  claim first == second

  prove every one: Program {
    every two: Program {
      if stored.is_saved(db, one)
          and stored.is_saved(other, two)
          and one.id == first.program_id
          and two.id == one.id
          and first.is_true_of(one.layers, one.storms, id)
          and second.is_true_of(two.layers, two.storms, id) {
        one.details == two.details
          and first.events == second.events
          and first.stakes == second.stakes
      }
    }
  } by {
    exposure.decides_the_statement(first, second, one, two, id)
  }
}
