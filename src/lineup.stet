// The list of invited broadcasters and what each would pay, as one member of the team may see it.
import fields
import server/backend { User }
import ../share/broadcaster { Band }
import ../share/position { Answer, Outlook }
import ../share/terms { Euros, Terms, Weight }
import ./access { Payer }
import ./account
import ./facts
import ./fund
import ./state { State }

// `fee` is none unless the broadcaster remains, and so are its two parts, `pays_itself` and
// `fund_pays`. `margin` is how far its fee is under its ceiling plus its grant. For one that's
// priced out it's negative, and goes by the fee for joining those who remain. The fields after
// `fee` are none if they're confidential.
pub data Row {
  key id: Text,
  name: Text,
  country: Text,
  label: Text,  // Show this, and not `name`, unless `country` is beside it.
  band: Band,
  liaison: Text,
  is_mine: Bool,
  answer: Answer,
  outlook: Outlook,
  fee: Int?,
  ceiling: Int?,
  grant: Int?,
  margin: Int?,
  pays_itself: Int?,
  fund_pays: Int?,
}

pub Row is fields.Fields

pub data Lineup { terms: Terms, rows: List<Row> }

export query current(user: User, db: State) -> Lineup {
  // Anyone on the team gets a row for each broadcaster, and the saved cost and weights.
  claim succeeds and result.terms == db.terms
  claim if succeeds {
    result.rows.map(row => row.id) == db.broadcasters.entries().map(row => row.0)
  }

  // Each fee is the one that the rounds end with, and it's beside the right name.
  claim if succeeds {
    every row in result.rows {
      row.fee == fee_among(access.payers(db), row.id) and is_as_saved(db, row)
    }
  }

  // The fees add up to the cost whenever anyone remains.
  claim if succeeds and result.rows.any(row => row.fee is not none) {
    result.rows.sum(row => row.fee else 0) == db.terms.cost
  }

  // Nobody is charged unless they take part, or for more than their latest ceiling and grant.
  claim if succeeds {
    every row in result.rows {
      if row.fee is some(fee) { facts.can_pay(db, row.id, fee) }
    }
  }

  // A margin that's shown is negative just when the broadcaster is priced out.
  claim if succeeds {
    every row in result.rows { margin_fits_outlook(row) }
  }

  claim if succeeds {
    every row in result.rows { shows_ceiling_to_trusted(db, user, row) }
  }

  claim if succeeds {
    every row in result.rows { shows_grant_to_trusted(db, user, row) }
  }

  // No euro of a fee goes unpaid or is paid twice, and neither side pays more than it agreed to.
  claim if succeeds {
    every row in result.rows {
      if row.fee is not none and access.is_trusted(db, user, row.id) { is_fully_paid(db, row) }
    }
  }

  claim if succeeds {
    every row in result.rows { is_short_of_joining(db, access.payers(db), row) }
  }

  claim if succeeds {
    every row in result.rows { names_liaison(db, user, row) }
  }

  payers = access.payers(db)
  rows = db.broadcasters.all().keys().map(id => row_for(db, user, payers, id))
  spec ids = db.broadcasters.entries().map(row => row.0)
  prove rows.map(row => row.id) == ids
  proof each_fee_is_listed_once(ids, payers)
  prove rows.map(row => row.fee else 0) == ids.map(id => fee_among(payers, id) else 0)
  prove rows.sum(row => row.fee else 0) == payers.sum(payer => payer.fee)
  Lineup { terms: db.terms, rows }
}

pub fn row_for(db: State, user: User, payers: [Payer], id: Str) -> Row {
  claim succeeds == (db.broadcasters.row(id) is not none)
  claim if succeeds { result.id == id and result.fee == fee_among(payers, id) }
  claim if succeeds {
    is_as_saved(db, result) and shows_ceiling_to_trusted(db, user, result)
  }

  claim if succeeds { shows_grant_to_trusted(db, user, result) }
  claim if succeeds {
    is_short_of_joining(db, payers, result) and names_liaison(db, user, result)
  }

  claim if succeeds
      and db.broadcasters.row(id) is some(details)
      and access.pays_or_is_short(db, payers, id, details)
      and every payer in payers { facts.can_pay(db, payer.id, payer.fee) } {
    margin_fits_outlook(result)
  }

  listed = access.listed(db, id)
  answer = access.answer_of(db, id)
  fee = payers.first_where(payer => payer.id == id)?.fee
  asked = fee else fee_to_join(db.terms.cost, payers, db.terms.weights.for_band(listed.band))
  ceiling = access.ceiling_of(db, user, id)
  grant = access.grant_of(db, user, id)
  fund_pays = if fee is some(due) { ceiling.map(own => fund.part_of(due, own)) } else { none }
  Row {
    id,
    name: listed.name,
    country: listed.country,
    label: db.label_of(listed),
    band: listed.band,
    liaison: listed.liaison_id.map(liaison_id => account.name_of(db, liaison_id)) else "Nobody",
    is_mine: access.is_liaison(db, user, id),
    answer,
    outlook: outlook_for(answer.is_counted, has_fee: fee is not none),
    fee,
    ceiling,
    grant,
    margin: ceiling.map(own => own + (grant else panic("it's seen with the ceiling")) - asked),
    pays_itself: fund_pays.map(part => asked - part),
    fund_pays,
  }
}

spec fn is_as_saved(db: State, row: Row) -> Bool {
  db.broadcasters.row(row.id) is some(saved)
    and (row.name, row.country, row.band) == (saved.name, saved.country, saved.band)
    and row.label == facts.label(db.broadcasters, saved)
    and row.answer == facts.position(db, row.id).answer
    and (row.outlook is :not_counted) != facts.takes_part(db, row.id)
    and (row.outlook is :not_counted or (row.outlook is :remains) == (row.fee is not none))
}

// A producer and the broadcaster's liaison get its ceiling and its margin, and nobody else does.
spec fn shows_ceiling_to_trusted(db: State, user: User, row: Row) -> Bool {
  if access.is_trusted(db, user, row.id) and facts.takes_part(db, row.id) {
    row.ceiling == facts.ceiling(db, row.id)
      and if row.fee is some(fee) { row.margin == facts.limit(db, row.id) - fee }
  } else {
    row.ceiling is none and row.margin is none
  }
}

// They also get its grant, whatever its answer. If it remains, it pays its fee up to its ceiling,
// and the fund pays the rest.
spec fn shows_grant_to_trusted(db: State, user: User, row: Row) -> Bool {
  is_trusted = access.is_trusted(db, user, row.id)
  ceiling = facts.ceiling(db, row.id)
  (if is_trusted { row.grant == facts.grant(db, row.id) } else { row.grant is none })
    and if is_trusted and facts.takes_part(db, row.id) and row.fee is some(fee) {
      row.pays_itself == min(fee, ceiling) and row.fund_pays == fee - min(fee, ceiling)
    } else {
      row.pays_itself is none and row.fund_pays is none
    }
}

pub spec fn is_fully_paid(db: State, row: Row) -> Bool {
  (row.pays_itself, row.fund_pays) is (some(own), some(drawn))
    and row.fee == own + drawn
    and 0 <= own <= facts.ceiling(db, row.id)
    and 0 <= drawn <= facts.grant(db, row.id)
}

// One that's priced out is measured against its share beside those who remain, rounded up.
spec fn is_short_of_joining(db: State, payers: [Payer], row: Row) -> Bool {
  weight = facts.weight(db.terms.weights, row.band)
  if row.fee is none and row.ceiling is not none {
    row.margin
      == facts.limit(db, row.id)
        - share_rounded_up(db.terms.cost, weight, payers.sum(it => it.weight))
  }
}

spec fn share_rounded_up(cost: Int, weight: Int, others_weight: Int) -> Int {
  opaque

  (cost * weight).ceil_div(others_weight + weight)
}

spec fn names_liaison(db: State, user: User, row: Row) -> Bool {
  match db.broadcasters.row(row.id)?.liaison_id {
    some(id) => row.liaison == (db.names.row(id) else "") and row.is_mine == (id == user.id)
    none => row.liaison == "Nobody" and not row.is_mine
  }
}

spec fn margin_fits_outlook(row: Row) -> Bool {
  if row.margin is some(margin) { (margin < 0) == (row.outlook is :priced_out) }
}

spec fn fee_among(payers: [Payer], id: Str) -> Int? {
  payers.first_where(payer => payer.id == id)?.fee
}

proof fn each_fee_is_listed_once(ids: [Text], payers: [Payer]) {
  require ids.all_distinct(id => id), payers.all_distinct(payer => payer.id)
  require every payer in payers { ids.has(payer.id) }
  claim ids.sum(id => fee_among(payers, id) else 0) == payers.sum(payer => payer.fee)

  if payers.first() is some(first) { each_fee_is_listed_once(ids, payers[1..]) }
}

// One more broadcaster's share beside these payers, rounded up. The fee in the round that it left
// can't be shown in its place, since that would tell its liaison about others' ceilings.
fn fee_to_join(cost: Euros, payers: [Payer], weight: Weight) -> Int {
  claim result == share_rounded_up(cost, weight, payers.sum(payer => payer.weight))

  (cost * weight).ceil_div(payers.sum(payer => payer.weight) + weight)
}

table outlook_for(is_counted: Bool, has_fee: Bool) -> Outlook {
  false | _     => :not_counted
  true  | true  => :remains
  true  | false => :priced_out
}
