// What the saved rows say, in words for claims to use. None of this runs, and it calls none of the
// code that it judges, so that one slip can't change both.
import calls { Edit }
import server/private_rows
import ../share/broadcaster { Band, Broadcaster }
import ../share/position { Position }
import ../share/terms { Euros, Weight, Weights }
import ./cascade { Entrant }
import ./fund { Fund }
import ./spelling
import ./state { BroadcasterTable, Entry, State }

// One broadcaster's entries with their keys, oldest first.
pub spec fn entries(db: State, id: Str) -> [((Text, Text), Entry)] {
  db.answers.entries().filter(row => row.0.0 == id)
}

// A broadcaster's last entry is its answer now. With none, it's yet to answer.
pub spec fn position(db: State, id: Str) -> Position {
  opaque

  (_, entry) = entries(db, id).last() else return Position {}
  position_in(entry)
}

pub spec fn position_in(entry: Entry) -> Position {
  entry.position.read(private_rows.read_as(entry.position.owner)) else Position {}
}

pub spec fn takes_part(db: State, id: Str) -> Bool {
  position(db, id).answer is :confirmed | :wavering
}

// One that takes part always has a ceiling.
pub spec fn ceiling(db: State, id: Str) -> Euros { position(db, id).ceiling else 0 }

// This is none until a producer has saved one, which is like a fund of 0.
spec fn saved_fund(db: State) -> Fund? {
  sealed = try db.fund
  try sealed.read(private_rows.read_as(sealed.owner))
}

pub spec fn fund_size(db: State) -> Euros { saved_fund(db)?.size else 0 }

pub spec fn promised(db: State) -> Int {
  if saved_fund(db) is some(saved) { saved.grants.values().sum() } else { 0 }
}

pub spec fn grant(db: State, id: Str) -> Euros {
  opaque

  if saved_fund(db) is some(saved) and saved.grants.get(id) is some(amount) { amount } else { 0 }
}

pub spec fn is_fund_of(db: State, fund: Fund) -> Bool {
  fund.size == fund_size(db)
    and fund.grants.values().sum() == promised(db)
    and every id: Text { (fund.grants.get(id) else 0) == grant(db, id) }
}

// The highest fee with which a broadcaster stays.
pub spec fn limit(db: State, id: Str) -> Int { ceiling(db, id) + grant(db, id) }

pub spec fn can_pay(db: State, id: Str, fee: Int) -> Bool {
  db.broadcasters.row(id) is not none and takes_part(db, id) and 0 <= fee <= limit(db, id)
}

pub spec fn weight(weights: Weights, band: Band) -> Weight {
  match band {
    :small => weights.small
    :medium => weights.medium
    :large => weights.large
    :major => weights.major
  }
}

// A confirmed or wavering broadcaster enters with its latest ceiling, its grant and the weight of
// its size.
pub spec fn entrant(db: State, weights: Weights, id: Str, band: Band) -> Entrant? {
  if not takes_part(db, id) { return none }
  Entrant { id, weight: weight(weights, band), ceiling: ceiling(db, id), grant: grant(db, id) }
}

// All of those, in the order that they were added.
pub spec fn entrants(db: State, weights: Weights) -> [Entrant] {
  claim every (id, details) in db.broadcasters.entries() {
    if entrant(db, weights, id, details.band) is some(counted) { result.has(counted) }
  }

  db.broadcasters.entries().filter_map(row => entrant(db, weights, row.0, row.1.band))
}

// A name that's on the list twice, whatever their answers, has its country added.
pub spec fn label(list: BroadcasterTable, listed: Broadcaster) -> Str {
  opaque

  name = spelling.key(listed.name)
  is_shared = any one: Text, other: Text {
    one != other and is_named(list, one, name) and is_named(list, other, name)
  }

  if is_shared { "{listed.name} ({listed.country})" } else { listed.name }
}

pub spec fn is_named(list: BroadcasterTable, id: Str, name_key: Str) -> Bool {
  list.row(id) is some(row) and spelling.key(row.name) == name_key
}

// This is none if the form began from another value than the one that's saved.
pub spec fn typed_over<T: Owned + Copy + Equal>(change: Edit<T>, saved: T) -> T? {
  change.over(saved) catch _ { return none }
}
