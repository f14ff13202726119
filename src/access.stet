// Who may see and do what. Queries and mutations get their rows from these functions, and don't
// test the user themselves.
import calls
import server/backend { User }
import ./roles

pub fn check_producer(user: User) {
  claim succeeds == roles.is_producer(user.role)

  if not roles.is_producer(user.role) { fail calls.forbidden("Only a producer can do that.") }
}
