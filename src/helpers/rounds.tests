// For the tests that run the rounds with no server.
import ../../share/terms { Euros, Weight }
import ../cascade { Entrant, Outcome }

pub fn entering(id: Str, weight: Weight, ceiling: Euros, grant: Euros = 0) -> Entrant {
  Entrant { id, weight, ceiling, grant }
}

// Each round's fees, such as "a 50, b 50".
pub fn story(outcome: Outcome) -> List<Text> {
  (outcome.rounds + [outcome.settled]).map(
    round => round.shares.map(share => "{share.entrant.id} {share.fee}").join(", ")
  )
}
