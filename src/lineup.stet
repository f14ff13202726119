// The list of invited broadcasters and what each would pay, as one member of the team may see it.
import fields
import server/backend { User }
import ../share/broadcaster { Band }
import ../share/position { Answer, Outlook }
import ../share/terms { Euros, Terms, Weight }
import ./access { Payer }
import ./account
import ./state { State }

// `fee` is none unless the broadcaster remains. `margin` is how far its fee is under its ceiling.
// For one that's priced out it's negative, and goes by the fee for joining those who remain. That
// and `ceiling` are none if they're confidential.
pub data Row {
  key id: Text,
  name: Text,
  country: Text,
  band: Band,
  liaison: Text,
  is_mine: Bool,
  answer: Answer,
  outlook: Outlook,
  fee: Int?,
  ceiling: Int?,
  margin: Int?,
}

pub Row is fields.Fields

pub data Lineup { terms: Terms, rows: List<Row> }

export query current(user: User, db: State) -> Lineup {
  claim if succeeds {
    every row in result.rows {
      access.is_trusted(db, user, row.id) or (row.ceiling is none and row.margin is none)
    }
  }

  payers = access.payers(db)
  rows = db.broadcasters.all().keys().map(id => row_for(db, user, payers, id))
  Lineup { terms: db.terms, rows }
}

pub fn row_for(db: State, user: User, payers: [Payer], id: Str) -> Row {
  listed = access.listed(db, id)
  answer = access.answer_of(db, id)
  fee = payers.first_where(payer => payer.id == id)?.fee
  asked = fee else fee_to_join(db.terms.cost, payers, db.terms.weights.for_band(listed.band))
  ceiling = access.ceiling_of(db, user, id)
  Row {
    id,
    name: listed.name,
    country: listed.country,
    band: listed.band,
    liaison: listed.liaison_id.map(liaison_id => account.name_of(db, liaison_id)) else "Nobody",
    is_mine: access.is_liaison(db, user, id),
    answer,
    outlook: outlook_for(answer.is_counted, has_fee: fee is not none),
    fee,
    ceiling,
    margin: ceiling.map(highest => highest - asked),
  }
}

// One more broadcaster's share beside these payers, rounded up. The fee in the round that it left
// can't be shown in its place, since that would tell its liaison about others' ceilings.
fn fee_to_join(cost: Euros, payers: [Payer], weight: Weight) -> Int {
  (cost * weight).ceil_div(payers.sum(payer => payer.weight) + weight)
}

table outlook_for(is_counted: Bool, has_fee: Bool) -> Outlook {
  false | _     => :not_counted
  true  | true  => :remains
  true  | false => :priced_out
}
