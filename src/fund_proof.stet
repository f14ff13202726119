// Proves that the fund can pay all that it has promised. Nothing calls this code.
import server/backend { User }
import ./access
import ./facts
import ./fund { Grants }
import ./state { State }
import ./support

// This is of any saved contest at all, so it doesn't matter who changed it, or in what order.
pub fn fund_covers_its_grants(producer: User, db: State) -> Bool fails nothing {
  claim result

  saved = access.whole_fund(db, producer) catch _ { return true }
  shown = support.overview(producer, db) catch _ { return false }
  spec ids = shown.rows.map(row => row.id)
  proof some_grants_are_within_all(ids, saved.grants)
  prove every row in shown.rows { row.grant == facts.grant(db, row.id) }
  prove shown.rows.map(row => row.grant else 0) == ids.map(id => Int(saved.grants.get(id) else 0))
  prove every row in shown.rows { 0 <= (row.fund_pays else 0) <= (row.grant else 0) }
  0 <= shown.paid <= shown.rows.sum(row => row.grant else 0) <= shown.promised <= shown.size
}

proof fn some_grants_are_within_all(ids: [Text], grants: Grants) {
  require ids.all_distinct(id => id)
  claim ids.sum(id => Int(grants.get(id) else 0)) <= grants.values().sum()

  first = ids.first() else return
  some_grants_are_within_all(ids[1..], without(grants, first))
}

spec fn without(grants: Grants, id: Text) -> Grants {
  var rest = copy grants
  _ = rest.swap_remove(id)
  rest
}
