// How a producer sets the support fund, and gives grants from it.
import calls { Edit, Seen }
import server/backend { User }
import ../share/terms { Euros }
import ./access
import ./fund { Fund }
import ./lineup { Row }
import ./state { State }
import ./what_if { TriedGrant }

// `paid` is what the fund pays today, and `rows` has every listed broadcaster.
pub data Overview { size: Euros, promised: Int, free: Int, paid: Int, rows: List<Row> }

export query overview(user: User, db: State) -> Overview {
  saved = access.whole_fund(db, user)
  promised: Int = saved.grants.values().sum()
  payers = access.payers(db)
  rows = db.broadcasters.all().keys().map(id => lineup.row_for(db, user, payers, id))
  paid = rows.sum(row => row.fund_pays else 0)
  Overview { size: saved.size, promised, free: saved.size - promised, paid, rows }
}

// A form can only show a refusal beside a record's field, and not beside a bare number.
pub data Money { amount: Euros }

export mutation set_size(user: User, edit db: State, change: Edit<Money>) -> Money {
  saved = access.whole_fund(db, user)
  typed = change.over(Money { amount: saved.size })
  access.save_fund(edit db, user, Fund(typed.amount, saved.grants, field: "amount"))
  typed
}

export mutation set_grant(user: User, edit db: State, id: Text, change: Edit<Money>) -> Money {
  saved = access.whole_fund(db, user)
  _ = access.listed(db, id)
  typed = change.over(Money { amount: saved.grant(id) })
  var grants = copy saved.grants
  grants[id] = typed.amount
  access.save_fund(edit db, user, Fund(saved.size, grants, field: "amount"))
  typed
}

// Saves all of a preview's tried grants, or none.
export mutation save_tried(user: User, edit db: State, seen: Seen<List<TriedGrant>>) {
  saved = access.whole_fund(db, user)
  var grants = copy saved.grants
  for tried in seen.value {
    _ = access.listed(db, tried.id)
    grants[tried.id] = tried.amount
  }

  seen.check_unchanged(seen.value.map(tried => TriedGrant {
    ..tried,
    saved: saved.grant(tried.id),
  }))

  access.save_fund(edit db, user, Fund(saved.size, grants))
}
