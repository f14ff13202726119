// Proves that the offered raises are enough, and the smallest that are. Nothing calls this code.
import ../share/terms { Euros }
import ./cascade { Entrant, Outcome, Round }
import ./raises { backed, highest_fee }

pub fn raises_keep_them_all(cost: Euros, entrants: [Entrant], kept: [Text]) -> ProofOnly<Bool> {
  claim result

  raised = raises.smallest(cost, entrants, kept)
  all_backed = entrants.map(entrant => backed(entrant, cost, kept))
  (outcome, helped) = (cascade.run(cost, all_backed), cascade.run(cost, raised))
  spec ideal = all_rounds(outcome)
  prove only_raises(entrants, raised, kept)
  prove identical(all_backed, raised.map(entrant => backed(entrant, cost, kept)))
  prove every entrant in raised {
    not kept.has(entrant.id) or highest_fee(outcome, entrant.id) <= entrant.limit()
  }

  proof rounds_mirror(ideal, all_rounds(helped), cost, raised, kept, ideal.size - 1)
  proof_only(only_raises(entrants, raised, kept) and prices_out_none(helped, kept))
}

// `other` has any raises at all that keep them, and gives each one at least as much.
pub fn no_smaller_raises_do(
  cost: Euros,
  entrants: [Entrant],
  kept: [Text],
  other: [Entrant],
) -> ProofOnly<Bool> {
  proved require entrants.all_distinct(entrant => entrant.id) and only_raises(entrants, other, kept)
  proved require prices_out_none(cascade.run(cost, other), kept)
  claim result

  raised = raises.smallest(cost, entrants, kept)
  all_backed = entrants.map(entrant => backed(entrant, cost, kept))
  (outcome, helped) = (cascade.run(cost, all_backed), cascade.run(cost, other))
  spec ideal = all_rounds(outcome)
  spec real = all_rounds(helped)
  prove identical(all_backed, other.map(entrant => backed(entrant, cost, kept)))
  proof rounds_mirror(ideal, real, cost, other, kept, ideal.size - 1)
  prove other.all_distinct(entrant => entrant.id)
  prove every entrant in other {
    every round in real {
      every share in round.shares { share.entrant.id != entrant.id or share.entrant == entrant }
    }
  }

  prove every entrant in other {
    if kept.has(entrant.id) {
      every i, round in ideal {
        every j, share in round.shares {
          share.entrant.id != entrant.id
            or (real[i].shares[j].entrant == entrant and share.fee <= entrant.limit())
        }
      }
    }
  }

  prove every entrant in other {
    not kept.has(entrant.id) or highest_fee(outcome, entrant.id) <= entrant.limit()
  }

  proof_only(every i, entrant in raised { entrant.grant <= other[i].grant })
}

spec fn only_raises(before: [Entrant], after: [Entrant], kept: [Text]) -> Bool {
  after.size == before.size and every i, entrant in before {
    after[i] == Entrant { ..entrant, grant: after[i].grant }
      and if kept.has(entrant.id) {
        after[i].grant >= entrant.grant
      } else {
        after[i].grant == entrant.grant
      }
  }
}

spec fn all_rounds(outcome: Outcome) -> [Round] { outcome.rounds + [outcome.settled] }

spec fn prices_out_none(outcome: Outcome, kept: [Text]) -> Bool {
  every round in all_rounds(outcome) { spares(round, kept) }
}

spec fn spares(round: Round, kept: [Text]) -> Bool {
  every share in round.shares { not kept.has(share.entrant.id) or share.is_affordable() }
}

// The two rounds differ only in that those to be kept are backed in the first.
spec fn mirrors(ideal: Round, real: Round, cost: Euros, kept: [Text]) -> Bool {
  ideal.shares.size == real.shares.size and every i, share in real.shares {
    ideal.shares[i].entrant == backed(share.entrant, cost, kept)
      and ideal.shares[i].fee == share.fee
  }
}

// What `cascade.run` claims of its rounds, as far as it's needed here.
spec fn is_run(all: [Round], cost: Euros, entrants: [Entrant]) -> Bool {
  all.size > 0
    and all[0].shares.map(share => share.entrant) == entrants
    and every round in all {
      cascade.is_split_by_weight(round, cost) and cascade.is_among(round, entrants)
    }
    and every i in 1..all.size {
      all[i].shares.map(share => share.entrant) == cascade.within_limit(all[i - 1])
    }
    and every i, round in all {
      round.shares.all(share => share.is_affordable()) == (i == all.size - 1)
    }
}

proof fn same_weights_mirror(ideal: Round, real: Round, cost: Euros, kept: [Text]) {
  require cascade.is_split_by_weight(ideal, cost), cascade.is_split_by_weight(real, cost)
  require ideal.shares.map(share => share.entrant)
    == real.shares.map(share => share.entrant).map(entrant => backed(entrant, cost, kept))
  claim mirrors(ideal, real, cost, kept) and spares(ideal, kept)

  prove every i, share in real.shares {
    ideal.shares[i].entrant == backed(share.entrant, cost, kept)
  }

  prove identical(
    ideal.shares.map(share => share.entrant.weight),
    real.shares.map(share => share.entrant.weight),
  )
  prove ideal.shares.map(share => share.fee) == real.shares.map(share => share.fee)
  prove every share in ideal.shares { share.fee <= cost }
}

proof fn same_ones_stay(ideal: Round, real: Round, cost: Euros, kept: [Text]) {
  require mirrors(ideal, real, cost, kept), spares(ideal, kept), spares(real, kept)
  claim cascade.within_limit(ideal)
    == cascade.within_limit(real).map(entrant => backed(entrant, cost, kept))
  claim ideal.shares.all(share => share.is_affordable())
    == real.shares.all(share => share.is_affordable())

  prove every i, share in real.shares { share.is_affordable() == ideal.shares[i].is_affordable() }
  prove every n in 0..=real.shares.size {
    ideal.shares[..n]
        .filter(share => share.fee <= share.entrant.limit())
        .map(share => share.entrant)
      == real.shares[..n]
        .filter(share => share.fee <= share.entrant.limit())
        .map(share => share.entrant)
        .map(entrant => backed(entrant, cost, kept))
  }
}

// As long as nobody who is to be kept leaves, the real rounds go as the ideal ones do.
proof fn rounds_mirror(
  ideal: [Round],
  real: [Round],
  cost: Euros,
  entrants: [Entrant],
  kept: [Text],
  n: Int,
) {
  require is_run(real, cost, entrants),
    is_run(ideal, cost, entrants.map(entrant => backed(entrant, cost, kept)))
  require every i in 0..min(ideal.size, real.size) {
    if mirrors(ideal[i], real[i], cost, kept) { spares(real[i], kept) }
  }

  require 0 <= n < ideal.size
  claim n < real.size and (n == real.size - 1) == (n == ideal.size - 1)
  claim every i in 0..=n { mirrors(ideal[i], real[i], cost, kept) } and spares(ideal[n], kept)
  decreases n

  if n > 0 {
    rounds_mirror(ideal, real, cost, entrants, kept, n - 1)
    same_ones_stay(ideal[n - 1], real[n - 1], cost, kept)
  }

  same_weights_mirror(ideal[n], real[n], cost, kept)
  same_ones_stay(ideal[n], real[n], cost, kept)
}
