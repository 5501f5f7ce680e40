// What the first screen shows.
import extra/text_order
import server/backend { User }
import ../share/program { Program }
import ./access
import ./state { State }

// The latest year comes first.
export query programs(user: User, db: State) -> List<Program> {
  if not access.may(user.role, :see_programs) { return [] }
  var found = access.desk(user).programs(db)
  text_order.sort_by(edit found, program => program.details.title())
  found.sorted_by(program => -program.details.first_day.year)
}
