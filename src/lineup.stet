// The list of invited broadcasters and what each would pay, as one member of the team may see it.
import fields
import server/backend { User }
import ../share/broadcaster { Band }
import ../share/position { Answer, Outlook }
import ../share/terms { Terms }
import ./access { Standing }
import ./account
import ./state { State }

// `fee` is none unless the broadcaster remains. `margin` is how far its fee is under its ceiling,
// so it's negative for one that's priced out. That and `ceiling` are none if they're confidential.
pub data Row {
  key id: Text,
  name: Text,
  country: Text,
  band: Band,
  liaison: Text,
  is_mine: Bool,
  answer: Answer,
  outlook: Outlook,
  fee: Int?,
  ceiling: Int?,
  margin: Int?,
}

pub Row is fields.Fields

pub data Lineup { terms: Terms, rows: List<Row> }

export query current(user: User, db: State) -> Lineup {
  claim if succeeds {
    every row in result.rows {
      access.is_trusted(db, user, row.id) or (row.ceiling is none and row.margin is none)
    }
  }

  rows = access.standings(db, user).map(standing => row_for(db, user, standing))
  Lineup { terms: db.terms, rows }
}

pub fn row_for(db: State, user: User, standing: Standing) -> Row {
  Standing { id, answer, fee, ceiling, margin } = standing
  listed = access.listed(db, id)
  Row {
    id,
    name: listed.name,
    country: listed.country,
    band: listed.band,
    liaison: listed.liaison_id.map(liaison_id => account.name_of(db, liaison_id)) else "Nobody",
    is_mine: access.is_liaison(db, user, id),
    answer,
    outlook: outlook_for(answer.is_counted, has_fee: fee is not none),
    fee,
    ceiling,
    margin,
  }
}

table outlook_for(is_counted: Bool, has_fee: Bool) -> Outlook {
  false | _     => :not_counted
  true  | true  => :remains
  true  | false => :priced_out
}
