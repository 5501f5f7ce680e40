// Who may see and do what. Queries and mutations ask these functions, and don't test the user
// themselves.
import calls
import ./roles
import ./roles { Role }

pub type Action = see_programs | change_storms | change_terms

// The first row that matches wins.
table refusal(role: Role, action: Action) -> Str? {
  :lead        | _                               => none
  :analyst     | :see_programs or :change_storms => none
  _            | :change_terms                   => "Only a lead analyst can change that."
  :participant | :change_storms                  => "Only an analyst can enter or revise a storm."
  :participant | :see_programs                   => "That's only for analysts. You can see your own statements."
}

pub fn may(rank: Int, action: Action) -> Bool { refusal(roles.with_rank(rank), action) is none }

pub fn permit(rank: Int, action: Action) {
  claim succeeds
    == (rank >= Role.lead.rank() or (rank >= Role.analyst.rank() and action != :change_terms))

  if refusal(roles.with_rank(rank), action) is some(reason) { fail calls.forbidden(reason) }
}
