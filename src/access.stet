// Who may see and do what. Queries and mutations get their rows from these functions, and don't
// test the user themselves.
import calls
import server/backend { User }
import server/private_rows
import ../share/broadcaster { Broadcaster }
import ../share/position { Answer, Position }
import ../share/terms { Weights }
import ./account
import ./cascade { Entrant, Outcome }
import ./roles
import ./state { Entry, State }

pub fn check_producer(user: User) {
  claim succeeds == roles.is_producer(user.role)

  if not roles.is_producer(user.role) { fail calls.forbidden("Only a producer can do that.") }
}

// The whole team may read this row.
pub fn listed(db: State, id: Str) -> Broadcaster {
  db.broadcasters.get(id) else fail calls.not_found("That broadcaster isn't on the list.")
}

// ## Answers

// The rule about who may see a broadcaster's ceiling, notes and history, for claims to refer to.
pub spec fn is_trusted(db: State, user: User, id: Str) -> Bool {
  roles.is_producer(user.role)
    or (db.broadcasters.row(id) is some(row) and row.liaison_id == some(user.id))
}

pub fn is_liaison(db: State, user: User, id: Str) -> Bool {
  db.broadcasters.get(id)?.liaison_id == user.id
}

fn may_see(db: State, user: User, id: Str) -> Bool {
  roles.is_producer(user.role) or is_liaison(db, user, id)
}

// This tests nothing, so it has to stay private. main.stet claims that there's no other way in.
fn unseal(entry: Entry) -> Position {
  reader = private_rows.read_as(entry.position.owner)
  entry.position.read(reader) else panic("the reader is for this owner")
}

fn latest(db: State, id: Str) -> Position {
  newest = db.answers.all().under(id).reversed().limit(1).values()
  if newest.first() is some(entry) { unseal(entry) } else { Position {} }
}

// The whole team may know this much of a position.
pub fn answer_of(db: State, id: Str) -> Answer { latest(db, id).answer }

pub fn position_to_change(db: State, user: User, id: Str) -> Position {
  claim succeeds == (db.broadcasters.row(id) is some(row) and row.liaison_id == some(user.id))

  _ = listed(db, id)
  if not is_liaison(db, user, id) {
    fail calls.forbidden("Only this broadcaster's liaison can record its answer.")
  }

  latest(db, id)
}

pub data Recorded { author: Text, at: Moment, position: Position }

pub fn history_of(db: State, user: User, id: Str) -> List<Recorded>? {
  if not may_see(db, user, id) { return none }
  newest_first = db.answers.all().under(id).reversed().values()
  newest_first.map(entry => Recorded {
    author: account.name_of(db, entry.author_id),
    at: entry.at,
    position: unseal(entry),
  })
}

// ## Fees

// Everyone who is counted, in the order that they were added.
fn entrants(db: State, weights: Weights) -> List<Entrant> {
  db.broadcasters.all().to_list().filter_map(((id, details)) => {
    Position { answer, ceiling, .. } = latest(db, id)
    if not answer.is_counted { return none }
    Entrant {
      id,
      weight: weights.for_band(details.band),
      ceiling: ceiling else panic("a counted position has a ceiling"),
    }
  })
}

pub fn all_entrants(db: State, user: User, weights: Weights) -> List<Entrant> {
  claim succeeds == roles.is_producer(user.role)

  check_producer(user)
  entrants(db, weights)
}

// The fees depend on everyone's ceilings, so they're worked out here, where those can stay.
fn todays_outcome(db: State) -> Outcome {
  cascade.run(db.terms.cost, entrants(db, db.terms.weights))
}

// The id and the fee of each broadcaster that remains, which the whole team may know.
pub fn fees(db: State) -> List<(Text, Int)> {
  claim result.is_empty() or result.sum(charged => charged.1) == db.terms.cost

  todays_outcome(db).settled.shares.map(share => (share.entrant.id, share.fee))
}

// `ceiling` and `margin` are none for a user who may not see them.
pub data Standing { id: Text, answer: Answer, fee: Int?, ceiling: Int? = none, margin: Int? = none }

pub fn standings(db: State, user: User) -> List<Standing> {
  outcome = todays_outcome(db)
  db.broadcasters.all().keys().map(id => standing_of(db, user, outcome, id))
}

pub fn standing(db: State, user: User, id: Str) -> Standing {
  standing_of(db, user, todays_outcome(db), id)
}

fn standing_of(db: State, user: User, outcome: Outcome, id: Str) -> Standing {
  public = Standing { id, answer: answer_of(db, id), fee: outcome.fee_of(id) }
  if not may_see(db, user, id) { return public }
  share = outcome.last_share_of(id) else return public
  Standing { ..public, ceiling: share.entrant.ceiling, margin: share.entrant.ceiling - share.fee }
}
