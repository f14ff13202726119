// Who may see and do what. Queries and mutations get their rows from these functions, and don't
// test the user themselves.
import calls
import server/backend { User }
import server/members { Members }
import server/private_rows { Private }
import ../share/broadcaster { Broadcaster }
import ../share/position { Answer, Position }
import ../share/terms { Euros, Weight, Weights }
import ./account
import ./cascade { Entrant }
import ./facts
import ./fees
import ./fund { Fund }
import ./roles
import ./state { Entry, State }

pub fn check_producer(user: User) {
  claim succeeds == roles.is_producer(user.role)

  if not roles.is_producer(user.role) { fail calls.forbidden("Only a producer can do that.") }
}

// The whole team may read this row.
pub fn listed(db: State, id: Str) -> Broadcaster {
  db.broadcasters.get(id) else fail calls.not_found("That broadcaster isn't on the list.")
}

// ## Answers

// The rule about who may see a broadcaster's ceiling, grant, notes and history, for claims to refer
// to.
pub spec fn is_trusted(db: State, user: User, id: Str) -> Bool {
  roles.is_producer(user.role)
    or (db.broadcasters.row(id) is some(row) and row.liaison_id == some(user.id))
}

pub fn is_liaison(db: State, user: User, id: Str) -> Bool {
  db.broadcasters.get(id)?.liaison_id == user.id
}

fn may_see(db: State, user: User, id: Str) -> Bool {
  roles.is_producer(user.role) or is_liaison(db, user, id)
}

// This tests nothing, so it has to stay private. main.stet claims that there's no other way in.
fn unseal<T>(sealed: Private<T>) -> read T {
  sealed.read(private_rows.read_as(sealed.owner)) else panic("the reader is for this owner")
}

fn latest(db: State, id: Str) -> Position {
  claim result == facts.position(db, id)

  newest = db.answers.all().under(id).reversed().limit(1).to_list()
  (key, entry) = newest.first() else return Position {}
  prove key.0 == id
  prove every row in db.answers.entries() {
    if row.0.0 == id { row.0 <= key }
  }

  prove any row in db.answers.entries() { row.0 == key }
  prove db.answers.entries().last_where(row => row.0.0 == id) is some(found) and found.0 == key
  unseal(entry.position)
}

// The whole team may know this much of a position.
pub fn answer_of(db: State, id: Str) -> Answer {
  claim result == facts.position(db, id).answer

  latest(db, id).answer
}

// Whether adding this entry would withdraw the broadcaster. It's only for `State.rules`.
pub fn is_withdrawal(db: State, id: Str, entry: Entry) -> Bool {
  claim result
    == (facts.position_in(entry).answer is :declined
      and facts.position(db, id).answer is not :declined)

  unseal(entry.position).withdraws_from(latest(db, id))
}

// Returns none for a broadcaster that isn't counted, and for a user who may not see it.
pub fn ceiling_of(db: State, user: User, id: Str) -> Int? {
  claim if is_trusted(db, user, id) and facts.takes_part(db, id) {
    result == facts.ceiling(db, id)
  } else {
    result is none
  }

  if not may_see(db, user, id) { return none }
  position = latest(db, id)
  if position.answer.is_counted { try position.ceiling } else { none }
}

pub fn position_to_change(db: State, user: User, id: Str) -> Position {
  claim succeeds == (db.broadcasters.row(id) is some(row) and row.liaison_id == some(user.id))

  _ = listed(db, id)
  if not is_liaison(db, user, id) {
    fail calls.forbidden("Only this broadcaster's liaison can record its answer.")
  }

  latest(db, id)
}

fn entries_of(db: State, id: Str) -> List<((Text, Text), Entry)> {
  claim identical(result, facts.entries(db, id))
  claim result.size == db.answers.count_in(:under(id))

  found = db.answers.all().under(id).to_list()
  spec saved = facts.entries(db, id)
  spec keys = found.map(row => row.0)
  spec saved_keys = saved.map(row => row.0)
  prove every i in 0..db.answers.entries().size {
    every j in 0..i { db.answers.entries()[j].0 < db.answers.entries()[i].0 }
  }

  prove every i in 1..saved.size { saved[i - 1].0 < saved[i].0 }
  prove every key in keys { saved_keys.has(key) }
  proof same_members_sorted(keys, saved_keys, (one, other) => one < other)
  found
}

// How often a broadcaster has answered is part of its history, so others get none.
pub fn answer_count(db: State, user: User, id: Str) -> Int? {
  claim if is_trusted(db, user, id) { result == facts.entries(db, id).size } else { result is none }
  claim if result is some(count) { count == db.answers.count_in(:under(id)) }

  if may_see(db, user, id) { entries_of(db, id).size } else { none }
}

// `author` is a name that they chose, so only `author_email` is sure. It's none for a liaison.
pub data Recorded { author: Text, author_email: Text?, at: Moment, position: Position }

pub fn history_of(db: State, team: Members, user: User, id: Str) -> List<Recorded>? {
  if not may_see(db, user, id) { return none }
  is_producer = roles.is_producer(user.role)
  entries_of(db, id).reversed().map(((_, entry)) => Recorded {
    author: account.name_of(db, entry.author_id),
    author_email: if is_producer { team.get(entry.author_id)?.name } else { none },
    at: entry.at,
    position: unseal(entry.position),
  })
}

// ## The fund

fn saved_fund(db: State) -> Fund {
  if db.fund is some(sealed) { unseal(sealed) } else { Fund.empty() }
}

fn saved_grant(db: State, id: Str) -> Euros {
  claim result == facts.grant(db, id)

  if db.fund is some(sealed) { unseal(sealed).grant(id) } else { 0 }
}

// Someone who may not see a grant gets none, whether or not there is one.
pub fn grant_of(db: State, user: User, id: Str) -> Int? {
  claim if is_trusted(db, user, id) { result == facts.grant(db, id) } else { result is none }

  if may_see(db, user, id) { saved_grant(db, id) } else { none }
}

pub fn whole_fund(db: State, user: User) -> Fund {
  claim succeeds == roles.is_producer(user.role)
  claim if succeeds { facts.is_fund_of(db, result) }

  check_producer(user)
  saved_fund(db)
}

pub fn save_fund(edit db: State, user: User, take changed: Fund) {
  claim succeeds == roles.is_producer(user.role)
  claim if succeeds { facts.is_fund_of(db, changed) } else { identical(db, old db) }
  claim identical(db, State { ..old db, fund: db.fund })

  check_producer(user)
  db.fund = Private("producers", changed)
}

// Whether every grant is a listed broadcaster's. It's only for `State.rules`.
pub fn has_no_stray_grant(db: State) -> Bool {
  saved_fund(db).grants.all((id, _) => db.broadcasters.has(id))
}

// ## Fees

// Everyone who is counted, in the order that they were added.
fn entrants(db: State, weights: Weights) -> List<Entrant> {
  claim result == facts.entrants(db, weights)
  claim result.all_distinct(entrant => entrant.id)

  db.broadcasters.all().to_list().filter_map(((id, details)) => {
    Position { answer, ceiling, .. } = latest(db, id)
    if not answer.is_counted { return none }
    Entrant {
      id,
      weight: weights.for_band(details.band),
      ceiling: ceiling else panic("a counted position has a ceiling"),
      grant: saved_grant(db, id),
    }
  })
}

pub fn all_entrants(db: State, user: User, weights: Weights) -> List<Entrant> {
  claim succeeds == roles.is_producer(user.role)
  claim if succeeds { result == facts.entrants(db, weights) }

  check_producer(user)
  entrants(db, weights)
}

// A broadcaster that remains. The whole team may know this much.
pub data Payer { id: Text, weight: Weight, fee: Int }

// The fees depend on everyone's ceilings and grants, so they're worked out here, where those and
// the rounds can stay.
pub fn payers(db: State) -> List<Payer> {
  claim result.is_empty() or result.sum(payer => payer.fee) == db.terms.cost
  claim result.all_distinct(payer => payer.id)
  claim every payer in result { facts.can_pay(db, payer.id, payer.fee) }
  claim every payer in result {
    db.broadcasters.row(payer.id) is some(details)
      and payer.weight == facts.weight(db.terms.weights, details.band)
  }

  claim every (id, details) in db.broadcasters.entries() {
    pays_or_is_short(db, result, id, details)
  }

  // Their fees follow from their weights alone, so they tell no more than who remains does.
  claim result.map(payer => payer.fee)
    == fees.split(db.terms.cost, result.map(payer => payer.weight))

  // They're the ones who are left by the rounds, starting from what's saved.
  claim result
    == cascade.run(db.terms.cost, facts.entrants(db, db.terms.weights)).settled.shares
      .map(share => Payer { id: share.entrant.id, weight: share.entrant.weight, fee: share.fee })

  settled = cascade.run(db.terms.cost, entrants(db, db.terms.weights)).settled
  remaining = settled.shares.map(share => Payer {
    id: share.entrant.id,
    weight: share.entrant.weight,
    fee: share.fee,
  })

  prove remaining.sum(payer => payer.weight) == settled.shares.sum(share => share.entrant.weight)
  prove every entrant in facts.entrants(db, db.terms.weights) {
    remaining.any(payer => payer.id == entrant.id)
      or entrant.limit() * (remaining.sum(payer => payer.weight) + entrant.weight)
        < db.terms.cost * entrant.weight
  }

  remaining
}

// One that takes part is only left out if it couldn't pay its exact share beside the payers.
pub spec fn pays_or_is_short(db: State, remaining: [Payer], id: Str, details: Broadcaster) -> Bool {
  weight = facts.weight(db.terms.weights, details.band)
  not facts.takes_part(db, id)
    or remaining.any(payer => payer.id == id)
    or facts.limit(db, id) * (remaining.sum(payer => payer.weight) + weight)
      < db.terms.cost * weight
}
