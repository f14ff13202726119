// How a producer sets the support fund, and gives grants from it.
import calls { Edit, Seen }
import json { Json }
import server/backend { User }
import ../share/terms { Euros }
import ./access
import ./facts
import ./fund { Fund }
import ./lineup { Row }
import ./roles
import ./state { State }

// `paid` is what the fund pays today, and `rows` has every listed broadcaster.
pub data Overview { size: Euros, promised: Int, free: Int, paid: Int, rows: List<Row> }

export query overview(user: User, db: State) -> Overview {
  claim succeeds == roles.is_producer(user.role)
  claim if succeeds {
    (result.size, result.promised) == (facts.fund_size(db), facts.promised(db))
      and result.promised + result.free == result.size
      and result.free >= 0
  }

  // It has the line-up's row for each broadcaster, and pays what those say that it does.
  claim if succeeds {
    result.rows.map(row => row.id) == db.broadcasters.entries().map(row => row.0)
      and result.paid == result.rows.sum(row => row.fund_pays else 0)
      and every row in result.rows { row == lineup.row_for(db, user, access.payers(db), row.id) }
  }

  saved = access.whole_fund(db, user)
  promised: Int = saved.grants.values().sum()
  payers = access.payers(db)
  ids = db.broadcasters.all().keys()
  prove every id in ids { db.broadcasters.row(id) is not none }
  rows = ids.map(id => lineup.row_for(db, user, payers, id))
  paid = rows.sum(row => row.fund_pays else 0)
  Overview { size: saved.size, promised, free: saved.size - promised, paid, rows }
}

// A form can only show a refusal beside a record's field, and not beside a bare number.
pub data Money { amount: Euros }

export mutation set_size(user: User, edit db: State, change: Edit<Money>) -> Money {
  // It takes a producer's amount, unless their screen is behind or more than that is promised.
  spec wanted = facts.typed_over(change, Money { amount: facts.fund_size(old db) })
  claim succeeds
    == (roles.is_producer(user.role)
      and wanted is some(money)
      and facts.promised(old db) <= money.amount)
  claim if succeeds { result == wanted and facts.fund_size(db) == result.amount }
  claim every id: Text { facts.grant(db, id) == facts.grant(old db, id) }
  claim identical(db, State { ..old db, fund: db.fund })

  saved = access.whole_fund(db, user)
  typed = change.over(Money { amount: saved.size })
  access.save_fund(edit db, user, Fund(typed.amount, saved.grants, field: "amount"))
  typed
}

// The log shows any parameter called `id`, and would then tell who has a grant.
export mutation set_grant(user: User, edit db: State, grantee: Text, change: Edit<Money>) -> Money {
  // It takes a producer's amount, unless their screen is behind or the fund has too little free.
  spec was = facts.grant(old db, grantee)
  spec wanted = facts.typed_over(change, Money { amount: was })
  claim succeeds
    == (roles.is_producer(user.role)
      and (old db).broadcasters.row(grantee) is not none
      and wanted is some(money)
      and facts.promised(old db) - was + money.amount <= facts.fund_size(old db))
  claim if succeeds {
    result == wanted and facts.grant(db, grantee) == result.amount
  }

  claim every other: Text {
    other == grantee or facts.grant(db, other) == facts.grant(old db, other)
  }

  claim changes_only_grants(old db, db)

  saved = access.whole_fund(db, user)
  _ = access.listed(db, grantee)
  typed = change.over(Money { amount: saved.grant(grantee) })
  var grants = copy saved.grants
  grants[grantee] = typed.amount
  access.save_fund(edit db, user, Fund(saved.size, grants, field: "amount"))
  typed
}

// A tried grant, as it's sent to be saved. `replaces` is the saved amount that the producer knows
// of, which is older than the latest preview's if a colleague has changed it since.
pub data GrantChange { id: Text, label: Text, replaces: Euros, amount: Euros }

// A caller sends the fields of a preview's `what_if.TriedGrant`.
pub GrantChange is Json { replaces as "saved" }

// Saves all of a preview's tried grants, or none.
export mutation save_tried(user: User, edit db: State, seen: Seen<List<GrantChange>>) {
  claim if fails { identical(db, old db) }
  claim changes_only_grants(old db, db)
  claim every id: Text {
    seen.value.any(tried => tried.id == id) or facts.grant(db, id) == facts.grant(old db, id)
  }

  // A preview lists each broadcaster once. It's saved just when it's up to date and fits the fund.
  spec is_a_previews = seen.value.all_distinct(tried => tried.id)
  claim if is_a_previews {
    succeeds
      == (roles.is_producer(user.role)
        and seen.value.all(tried => is_up_to_date(old db, tried))
        and facts.promised(old db) + seen.value.sum(tried => tried.amount - tried.replaces)
          <= facts.fund_size(old db))
  }

  claim if is_a_previews and succeeds {
    every tried in seen.value { facts.grant(db, tried.id) == tried.amount }
  }

  saved = access.whole_fund(db, user)
  var grants = copy saved.grants
  for done, tried in seen.value {
    invariant if is_a_previews {
      grants.values().sum()
        == facts.promised(db) + seen.value[..done].sum(it => it.amount - saved.grant(it.id))
    }

    invariant if is_a_previews {
      every it in seen.value[..done] { grants.get(it.id) == it.amount }
    }

    invariant every id: Text {
      seen.value[..done].any(it => it.id == id) or grants.get(id) == saved.grants.get(id)
    }

    _ = access.listed(db, tried.id)
    grants[tried.id] = tried.amount
  }

  seen.check_unchanged(seen.value.map(tried => GrantChange {
    ..tried,
    replaces: saved.grant(tried.id),
  }))

  access.save_fund(edit db, user, Fund(saved.size, grants))
}

spec fn is_up_to_date(db: State, tried: GrantChange) -> Bool {
  db.broadcasters.row(tried.id) is not none and tried.replaces == facts.grant(db, tried.id)
}

// So no history, term or broadcaster changes.
spec fn changes_only_grants(before: State, after: State) -> Bool {
  identical(after, State { ..before, fund: after.fund })
    and facts.fund_size(after) == facts.fund_size(before)
}
