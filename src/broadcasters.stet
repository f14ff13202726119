// How a producer keeps the list of invited broadcasters.
import calls { Edit, Seen }
import server/backend { Tx, User }
import ../share/broadcaster { Broadcaster, max_broadcasters }
import ./access
import ./facts
import ./state { State }

// allow(mass-assignment): every part of a broadcaster is the producer's to set.
export mutation add(user: User, edit db: State, edit tx: Tx, details: Broadcaster) -> Text {
  access.check_producer(user)
  if db.broadcasters.size() >= max_broadcasters {
    fail calls.invalid("The list is full, at {max_broadcasters} broadcasters.")
  }

  id = tx.new_id()
  check_unlisted(db, id, details)
  check_liaison(tx, details)
  db.broadcasters.insert(id, details)
  id
}

// allow(mass-assignment): every part of a broadcaster is the producer's to set.
export mutation update(
  user: User,
  edit db: State,
  edit tx: Tx,
  id: Text,
  change: Edit<Broadcaster>,
) -> Broadcaster {
  access.check_producer(user)
  saved = access.listed(db, id)
  details = change.over(saved)

  // One of a pair that an older release let in can keep its name.
  if details.name != saved.name or details.country != saved.country {
    check_unlisted(db, id, details)
  }

  if details.liaison_id != saved.liaison_id { check_liaison(tx, details) }
  db.broadcasters.put(id, details)
  details
}

// What a producer saw when they chose to remove a broadcaster. Its history only grows, so the
// number of answers in it changes with anything that's recorded.
pub data Removal { id: Text, name: Text, answer_count: Int }

export mutation remove(user: User, edit db: State, seen: Seen<Removal>) {
  // It's refused if anything has been recorded since the producer looked.
  claim if succeeds {
    facts.entries(old db, seen.value.id).size == seen.value.answer_count
  }

  // It frees that broadcaster's grant, and no other.
  claim if succeeds {
    facts.grant(db, seen.value.id) == 0
      and facts.fund_size(db) == facts.fund_size(old db)
      and facts.promised(db) == facts.promised(old db) - facts.grant(old db, seen.value.id)
      and every other: Text {
        other == seen.value.id or facts.grant(db, other) == facts.grant(old db, other)
      }
  }

  access.check_producer(user)
  id = seen.value.id
  name = access.listed(db, id).name
  answer_count = access.answer_count(db, user, id) else panic("a producer sees every history")
  seen.check_unchanged(Removal { id, name, answer_count })
  _ = db.answers.remove_range(:under(id))
  db.broadcasters.remove(id)
  var freed = access.whole_fund(db, user)
  freed.end_grant(id)
  access.save_fund(edit db, user, freed)
}

fn check_unlisted(db: State, id: Str, details: Broadcaster) {
  alike = db.broadcasters.all_with_key(it => it.identity, state.identity_of(details)).to_list()
  if alike.first_where(((other_id, _)) => other_id != id) is some((_, other)) {
    fail calls.invalid("{other.name} of {other.country} is already on the list.", field: "name")
  }
}

fn check_liaison(tx: Tx, details: Broadcaster) {
  if details.liaison_id is some(id) and tx.members.get(id)?.disabled != false {
    fail calls.invalid("That person is no longer on the team.", field: "liaison_id")
  }
}
