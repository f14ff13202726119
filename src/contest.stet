// The contest's name, its cost and the weight of each size.
import calls { Edit }
import server/backend { User }
import ../share/terms { Terms }
import ./access
import ./state { State }

export query terms_to_edit(user: User, db: State) -> Terms {
  access.check_producer(user)
  db.terms
}

// allow(mass-assignment): every part of the terms is the producer's to set.
export mutation set_terms(user: User, edit db: State, change: Edit<Terms>) -> Terms {
  access.check_producer(user)
  db.terms = change.over(db.terms)
  db.terms
}
