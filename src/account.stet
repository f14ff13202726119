// Signing in, and a user's own account.
import calls { Edit }
import server/backend { Password, Session, User }
import ./facts
import ./roles
import ./state { database, State }

pub type UserName = state.UserName

pub fn name_of(db: State, user_id: Str) -> Text { db.names.get(user_id) else "" }

export query my_name(user: User, db: State) -> Text { name_of(db, user.id) }

// A form can only show a refusal beside a record's field, and not beside a bare text.
pub data Profile { name: UserName }

// The first producer's account starts without a real name.
export mutation rename(user: User, edit db: State, change: Edit<Profile>) -> Profile {
  // It takes what was typed, unless that's a change to a name that a colleague has.
  claim if (old db).names.row(user.id) is some(was)
      and facts.typed_over(change, Profile { name: was }) is some(typed) {
    succeeds == (typed.name == was or not (old db).has_colleague_named(user.id, typed.name))
      and (fails or db.names.row(user.id) == typed.name)
  }

  saved = db.names.get(user.id) else panic("every account is given a name")
  profile = change.over(Profile { name: saved })
  if profile.name != saved and db.has_colleague_named(user.id, profile.name) {
    fail calls.invalid("Someone else on the team has that name.", field: "name")
  }

  db.names.put(user.id, profile.name)
  profile
}

export query is_producer(user: User) -> Bool { roles.is_producer(user.role) }

// Nobody signs up, since a producer has to invite each person (people.stet). The page never calls
// this, and it's only here to tell whoever does why they can't join.
// allow(unread): the parameters' names are the call's fields, and any other field gets a 400.
export mutation join(
  edit _session: Session,
  name: UserName,
  email: Text,
  password: Password,
  code: Text?,
) by anyone {
  safe to repeat

  fail calls.forbidden("You need an invitation to join.")
}

export mutation sign_in(edit session: Session, email: Text, password: Password) by anyone {
  safe to repeat

  backend.sign_in(edit session, email, password, database)
}

export mutation change_password(
  edit session: Session,
  user: User,
  old_password: Password,
  new_password: Password,
) {
  backend.change_password(edit session, user, old_password, new_password, database, (_, _) => {})
}
