// What the saved rows amount to, for claims. None of this runs, so it may look inside any row.
import server/private_rows
import ../share/contract
import ../share/program { Program }
import ../share/statement { Statement }
import ../share/storms { Storm }
import ./state { Change, Notice, State, Terms, analysts }

pub spec fn terms(db: State, program_id: Str) -> Terms? {
  db.programs.row(program_id)?.read(private_rows.read_as(analysts))
}

pub spec fn storm(db: State, program_id: Str, id: Str) -> Storm? {
  saved = try db.storms.row((program_id, id))?.read(private_rows.read_as(analysts))
  Storm {
    id,
    name: saved.name,
    date: saved.date,
    loss: saved.loss,
    revision: saved.revision,
    is_withdrawn: saved.is_withdrawn,
  }
}

pub spec fn change(db: State, program_id: Str, id: Str) -> Change? {
  db.history.row((program_id, id))?.read(private_rows.read_as(analysts))
}

pub spec fn notice(db: State, reinsurer_id: Str, program_id: Str, change_id: Str) -> Notice? {
  db.notices.row((reinsurer_id, program_id, change_id))?.read(private_rows.read_as(reinsurer_id))
}

// The program has its saved terms, and each of its saved storms once, in the order of their ids.
pub spec fn is_saved(db: State, program: Program) -> Bool {
  entered = program.storms
  terms(db, program.id) == Terms { details: program.details, layers: program.layers }
    and (every it in entered { storm(db, program.id, it.id) == it })
    and (every id: Text {
      db.storms.row((program.id, id)) is none or entered.any(it => it.id == id)
    })
    and (every j in 0..entered.size {
      every i in 0..j { entered[i].id < entered[j].id }
    })
}

// That leaves no choice, so `any program` below means the one that's saved.
pub proof fn only_one_is_saved(db: State, program: Program, other: Program) {
  require is_saved(db, program) and is_saved(db, other) and program.id == other.id
  claim program == other

  same_members_sorted(program.storms, other.storms, (a, b) => a.id < b.id)
}

// The statement says what this reinsurer owes, going by all of the program's saved storms.
pub spec fn is_statement(db: State, statement: Statement, reinsurer_id: Str) -> Bool {
  any program: Program {
    is_saved(db, program)
      and (statement.program_id, statement.details) == (program.id, program.details)
      and statement.is_true_of(program.layers, program.storms, reinsurer_id)
  }
}

// The reinsurer has a share in the program, or was once told that it owed something under it.
pub spec fn takes_part(db: State, program_id: Str, reinsurer_id: Str) -> Bool {
  layers = terms(db, program_id)?.layers else return false
  layers.any(layer => contract.has_share(layer, reinsurer_id))
    or db.notices.count_in(:under((reinsurer_id, program_id))) > 0
}

// There's a statement for each program that the reinsurer takes part in, and for no other.
pub spec fn are_statements(db: State, statements: [Statement], reinsurer_id: Str) -> Bool {
  (every it in statements {
    is_statement(db, it, reinsurer_id) and takes_part(db, it.program_id, reinsurer_id)
  })
    and every id: Text {
      if takes_part(db, id, reinsurer_id) { statements.any(it => it.program_id == id) }
    }
}

pub spec fn are_by_id(all: [Statement]) -> Bool {
  every j in 0..all.size {
    every i in 0..j { all[i].program_id < all[j].program_id }
  }
}

// These are the ids of all of a reinsurer's notices about a program, from the oldest on.
pub spec fn are_notice_ids(db: State, ids: [Text], reinsurer_id: Str, program_id: Str) -> Bool {
  (every id: Text {
    ids.has(id) == (db.notices.row((reinsurer_id, program_id, id)) is not none)
  })
    and every j in 0..ids.size {
      every i in 0..j { ids[i] < ids[j] }
    }
}
