// Who may see and do what. Queries and mutations get their rows from these functions, and don't
// test the user themselves.
import calls
import server/backend { User }
import ../share/broadcaster { Broadcaster }
import ./roles
import ./state { State }

pub fn check_producer(user: User) {
  claim succeeds == roles.is_producer(user.role)

  if not roles.is_producer(user.role) { fail calls.forbidden("Only a producer can do that.") }
}

// The whole team may read this row.
pub fn listed(db: State, id: Str) -> Broadcaster {
  db.broadcasters.get(id) else fail calls.not_found("That broadcaster isn't on the list.")
}
