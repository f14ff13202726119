// Proves that a preview shows what recording would. Nothing calls this code.
import server/backend { User }
import ../share/terms { Euros, Weights }
import ./access
import ./cascade { Entrant }
import ./facts
import ./fund { Grants }
import ./lineup
import ./state { State }
import ./what_if

// `recorded` is any contest that's like `db`, but with the leavers' withdrawals recorded and the
// terms and tried grants saved. Its line-up has the preview's fees, and no fee for anyone whom the
// preview drops.
pub fn preview_matches_recording(
  producer: User,
  viewer: User,
  db: State,
  recorded: State,
  leaving: List<Text>,
  cost: Euros?,
  weights: Weights?,
  grants: Grants,
) -> Bool fails nothing {
  proved require identical(recorded.broadcasters.entries(), db.broadcasters.entries())
  proved require recorded.terms.cost == (cost else db.terms.cost)
  proved require recorded.terms.weights == (weights else db.terms.weights)
  proved require every (id, _) in db.broadcasters.entries() {
    if leaving.has(id) {
      facts.position(recorded, id).answer is :declined
    } else {
      facts.position(recorded, id) == facts.position(db, id)
        and facts.grant(recorded, id) == (grants.get(id) else facts.grant(db, id))
    }
  }

  claim result

  spec listed = db.broadcasters.entries()
  spec saved = recorded.terms.weights
  prove every n in 0..=listed.size {
    identical(
      listed[..n].filter_map(row => facts.entrant(recorded, saved, row.0, row.1.band)),
      listed[..n]
        .filter_map(row => facts.entrant(db, saved, row.0, row.1.band))
        .filter(entrant => not leaving.has(entrant.id))
        .map(entrant => Entrant { ..entrant, grant: grants.get(entrant.id) else entrant.grant }),
    )
  }

  prove identical(
    facts.entrants(recorded, saved),
    what_if.trial_entrants(db, saved, leaving, grants),
  )

  // Its own claims say that it's only refused to someone who isn't a producer.
  previewed = what_if.preview(producer, db, leaving, cost, weights, grants) catch _ { return true }
  shown = lineup.current(viewer, recorded) catch _ { return false }
  payers = access.payers(recorded)
  prove payers.size == previewed.settled.size
  prove every i, payer in payers {
    (payer.id, payer.fee) == (previewed.settled[i].id, previewed.settled[i].fee)
  }

  prove every row in shown.rows {
    payers.first_where(payer => payer.id == row.id)?.fee
      == previewed.settled.first_where(charge => charge.id == row.id)?.fee
  }

  shown.rows.all(
    row => row.fee == previewed.settled.first_where(charge => charge.id == row.id)?.fee
  )
}
