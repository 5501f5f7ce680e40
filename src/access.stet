// Who may see and do what. Queries and mutations ask these functions, and don't test the user
// themselves.
import calls
import server/backend { User }
import server/private_rows { Private, Reader }
import ../share/program { Program }
import ../share/storms { Storm }
import ./roles
import ./roles { Role }
import ./state { Change, SavedStorm, State }

pub type Action = see_programs | change_storms | change_terms

// The first row that matches wins.
table refusal(role: Role, action: Action) -> Str? {
  :lead        | _                               => none
  :analyst     | :see_programs or :change_storms => none
  _            | :change_terms                   => "Only a lead analyst can change that."
  :participant | :change_storms                  => "Only an analyst can enter or revise a storm."
  :participant | :see_programs                   => "That's only for analysts. You can see your own statements."
}

pub fn may(rank: Int, action: Action) -> Bool { refusal(roles.with_rank(rank), action) is none }

pub fn permit(rank: Int, action: Action) {
  claim succeeds
    == (rank >= Role.lead.rank() or (rank >= Role.analyst.rank() and action != :change_terms))

  if refusal(roles.with_rank(rank), action) is some(reason) { fail calls.forbidden(reason) }
}

// ## Analysts

// An analyst's way into the private rows. Only this file can make one.
pub check Desk { reader: Reader }

pub fn desk(user: User) -> Desk {
  claim succeeds == (user.role >= Role.analyst.rank())

  permit(user.role, :see_programs)
  Desk { reader: private_rows.read_as(state.analysts) }
}

fn Desk.open<T: Copy + Owned>(self, row: Private<T>) -> T {
  row.read(@reader) else panic("the analysts own every private row")
}

pub fn Desk.programs(self, db: State) -> List<Program> {
  db.programs.all().keys().map(id => @program(db, id))
}

pub fn Desk.program(self, db: State, id: Str) -> Program {
  terms = @open(db.programs.get(id) else fail calls.not_found("There's no such program."))
  entered = db.storms.all().under(id).keys().map(key => @storm(db, id, key.1))
  Program { id, details: terms.details, layers: terms.layers, storms: entered }
}

pub fn Desk.storm(self, db: State, program_id: Str, id: Str) -> Storm {
  row = db.storms.get((program_id, id)) else fail calls.not_found("There's no such storm.")
  SavedStorm { name, date, loss, revision, is_withdrawn } = @open(row)
  Storm { id, name, date, loss, revision, is_withdrawn }
}

// The oldest comes first.
pub fn Desk.change_keys(self, db: State, program_id: Str) -> List<(Text, Text)> {
  db.history.all().under(program_id).keys()
}

pub fn Desk.change(self, db: State, program_id: Str, id: Str) -> Change {
  @open(db.history.get((program_id, id)) else fail calls.not_found())
}
