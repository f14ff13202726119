// Works out the smallest raises in grants that would keep some broadcasters in.
// raises_proof.stet shows that they do, and that no smaller ones would.
import ../share/terms { Euros }
import ./cascade { Entrant, Outcome, Round }

// Returns the entrants with their raised grants. Only those whose ids are in `kept` get a raise.
pub fn smallest(cost: Euros, entrants: [Entrant], kept: [Text]) -> List<Entrant> {
  // The others leave in the same rounds whatever keeps these in, so the fees are the same too.
  ideal = cascade.run(cost, entrants.map(entrant => backed(entrant, cost, kept)))
  entrants.map(entrant => {
    if not kept.has(entrant.id) { return entrant }
    Entrant {
      ..entrant,
      grant: max(entrant.grant, highest_fee(ideal, entrant.id) - entrant.ceiling),
    }
  })
}

// With a grant of the whole cost, one that's to be kept can pay any fee.
pub fn backed(entrant: Entrant, cost: Euros, kept: [Text]) -> Entrant {
  if kept.has(entrant.id) { Entrant { ..entrant, grant: cost } } else { entrant }
}

// An odd euro can move, so a broadcaster's highest fee isn't always its last.
pub fn highest_fee(outcome: Outcome, id: Str) -> Int {
  claim every round in outcome.rounds + [outcome.settled] {
    every share in round.shares { share.entrant.id != id or share.fee <= result }
  }

  claim result == 0 or any round in outcome.rounds + [outcome.settled] {
    any share in round.shares { share.entrant.id == id and share.fee == result }
  }

  var highest = highest_in(outcome.settled, id)
  for round in outcome.rounds { highest = max(highest, highest_in(round, id)) }
  highest
}

fn highest_in(round: Round, id: Str) -> Int {
  claim every share in round.shares { share.entrant.id != id or share.fee <= result }
  claim result == 0 or any share in round.shares { share.entrant.id == id and share.fee == result }

  var highest = 0
  for share in round.shares {
    if share.entrant.id == id { highest = max(highest, share.fee) }
  }

  highest
}
