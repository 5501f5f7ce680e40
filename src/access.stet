// Who may see and do what. Queries and mutations ask these functions, and don't test the user
// themselves.
import calls
import server/backend { User }
import server/private_rows { Private, Reader }
import ../share/program { Program }
import ../share/statement { Statement }
import ../share/storms { Storm }
import ./roles
import ./roles { Role }
import ./state { Change, Notice, SavedStorm, State }
import ./stored

pub type Action = see_programs | change_storms | change_terms

// The first row that matches wins.
table refusal(role: Role, action: Action) -> Str? {
  :lead        | _                               => none
  :analyst     | :see_programs or :change_storms => none
  _            | :change_terms                   => "Only a lead analyst can change that."
  :participant | :change_storms                  => "Only an analyst can enter or revise a storm."
  :participant | :see_programs                   => "That's only for analysts. You can see your own statements."
}

pub fn may(rank: Int, action: Action) -> Bool { refusal(roles.with_rank(rank), action) is none }

pub fn permit(rank: Int, action: Action) {
  claim succeeds
    == (rank >= Role.lead.rank() or (rank >= Role.analyst.rank() and action != :change_terms))

  if refusal(roles.with_rank(rank), action) is some(reason) { fail calls.forbidden(reason) }
}

// ## Analysts

// An analyst's way into the private rows. Only this file can make one.
pub check Desk { reader: Reader } where reader.owner == state.analysts

pub fn desk(user: User) -> Desk {
  claim succeeds == (user.role >= Role.analyst.rank())

  permit(user.role, :see_programs)
  Desk { reader: private_rows.read_as(state.analysts) }
}

fn Desk.open<T: Copy + Owned>(self, row: Private<T>) -> T {
  row.read(@reader) else panic("the analysts own that row")
}

pub fn Desk.programs(self, db: State) -> List<Program> {
  claim succeeds and every program in result { stored.is_saved(db, program) }
  claim succeeds and every id: Text {
    db.programs.row(id) is none or result.any(program => program.id == id)
  }

  claim succeeds and every j in 0..result.size {
    every i in 0..j { result[i].id < result[j].id }
  }

  db.programs.all().keys().map(id => @program(db, id))
}

pub fn Desk.program(self, db: State, id: Str) -> Program {
  claim succeeds == (db.programs.row(id) is not none)
  claim if succeeds { result.id == id and stored.is_saved(db, result) }

  terms = @open(db.programs.get(id) else fail calls.not_found("There's no such program."))
  keys = db.storms.all().under(id).keys()
  prove every key in keys { key.0 == id and db.storms.row((id, key.1)) is not none }
  prove every j in 0..keys.size {
    every i in 0..j { keys[i].1 < keys[j].1 }
  }

  entered = keys.map(key => @storm(db, id, key.1))
  Program { id, details: terms.details, layers: terms.layers, storms: entered }
}

pub fn Desk.storm(self, db: State, program_id: Str, id: Str) -> Storm {
  claim succeeds == (db.storms.row((program_id, id)) is not none)
  claim if succeeds { stored.storm(db, program_id, id) == result }

  row = db.storms.get((program_id, id)) else fail calls.not_found("There's no such storm.")
  SavedStorm { name, date, loss, revision, is_withdrawn } = @open(row)
  Storm { id, name, date, loss, revision, is_withdrawn }
}

// The oldest comes first.
pub fn Desk.change_keys(self, db: State, program_id: Str) -> List<(Text, Text)> {
  claim every key in result { key.0 == program_id and db.history.row(key) is not none }
  claim every id: Text {
    db.history.row((program_id, id)) is none or result.has((program_id, id))
  }

  claim every j in 0..result.size {
    every i in 0..j { result[i].1 < result[j].1 }
  }

  db.history.all().under(program_id).keys()
}

pub fn Desk.change(self, db: State, program_id: Str, id: Str) -> Change {
  @open(db.history.get((program_id, id)) else fail calls.not_found())
}

// ## Participants

// A way to one reinsurer's statements and notices. Working out a statement takes a Desk, which
// stays in this file.
pub check Participant { pub readonly name: Text, reader: Reader, desk: Desk }

// A reinsurer's own people may see what it does, and so may the analysts.
pub fn participant(db: State, user: User, reinsurer_id: Str) -> Participant {
  claim succeeds
    == (db.reinsurers.has(reinsurer_id)
      and (user.role >= Role.analyst.rank() or db.employers.get(user.id) == reinsurer_id))
  claim if succeeds { result.reader.owner == reinsurer_id }

  if not may(user.role, :see_programs) and db.employers.get(user.id) != reinsurer_id {
    fail no_statement()
  }

  Participant {
    name: db.reinsurers.get(reinsurer_id) else fail no_statement(),
    reader: private_rows.read_as(reinsurer_id),
    desk: Desk { reader: private_rows.read_as(state.analysts) },
  }
}

// Whatever is refused gets this one answer, so that it doesn't show what exists.
fn no_statement() -> calls.CallError { calls.not_found("There's no such statement.") }

pub fn Participant.statements(self, db: State) -> List<Statement> {
  claim before Statement.new(_, reinsurer_id) { reinsurer_id == @reader.owner }
  claim succeeds and stored.are_statements(db, result, @reader.owner) and stored.are_by_id(result)

  own = @desk.programs(db).filter(program => @takes_part(db, program))
  prove every j in 0..own.size {
    every i in 0..j { own[i].id < own[j].id }
  }

  own.map(program => Statement(program, @reader.owner))
}

pub fn Participant.statement(self, db: State, program_id: Str) -> Statement {
  claim before Statement.new(_, reinsurer_id) { reinsurer_id == @reader.owner }
  claim succeeds == stored.takes_part(db, program_id, @reader.owner)
  claim if succeeds {
    result.program_id == program_id and stored.is_statement(db, result, @reader.owner)
  }

  if not db.programs.has(program_id) { fail no_statement() }
  program = @desk.program(db, program_id)
  if not @takes_part(db, program) { fail no_statement() }
  Statement(program, @reader.owner)
}

// A reinsurer that has been taken off a program still has a statement if it once owed something.
fn Participant.takes_part(self, db: State, program: Program) -> Bool {
  claim if stored.is_saved(db, program) {
    result == stored.takes_part(db, program.id, @reader.owner)
  }

  program.reinsurer_ids().has(@reader.owner)
    or db.notices.count_under((@reader.owner, program.id)) > 0
}

// The oldest comes first.
pub fn Participant.notice_ids(self, db: State, program_id: Str) -> List<Text> {
  claim stored.are_notice_ids(db, result, @reader.owner, program_id)

  keys = db.notices.all().under((@reader.owner, program_id)).keys()
  prove every key in keys {
    key.0 == @reader.owner and key.1 == program_id and db.notices.row(key) is not none
  }

  prove every j in 0..keys.size {
    every i in 0..j { keys[i].2 < keys[j].2 }
  }

  keys.map(key => key.2)
}

pub fn Participant.notice(self, db: State, program_id: Str, id: Str) -> Notice {
  claim stored.notice(db, @reader.owner, program_id, id) == result

  db.notices.get((@reader.owner, program_id, id))?.read(@reader)
    else panic("a notice is filed under its owner")
}
