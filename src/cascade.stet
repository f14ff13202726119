// Removes those who are priced out and divides the cost again, until everyone left can pay.
import ../share/terms { Euros, Weight }
import ./fees

pub data Entrant { id: Text, weight: Weight, ceiling: Euros, grant: Euros }
pub data Share { entrant: Entrant, fee: Int }

// The highest fee with which it stays.
pub fn Entrant.limit(self) -> Int {
  claim result == @ceiling + @grant

  @ceiling + @grant
}

pub fn Share.is_affordable(self) -> Bool { @fee <= @entrant.limit() }

// One division of the cost, among those who are still in.
pub data Round { shares: List<Share> }

// `rounds` are those in which somebody left, and `settled` is the one in which nobody did.
pub data Outcome { rounds: List<Round>, settled: Round }

pub fn run(cost: Euros, entrants: [Entrant]) -> Outcome {
  spec all = result.rounds + [result.settled]

  // Everyone starts, and each round keeps exactly those who could pay in the one before.
  claim all[0].shares.map(share => share.entrant) == entrants
  claim every i, round in result.rounds {
    all[i + 1].shares.map(share => share.entrant) == within_limit(round)
  }

  claim every round in result.rounds {
    any share in round.shares { share.fee > share.entrant.limit() }
  }

  claim every round in all { is_fair_division(round, cost) }

  // The fees go by the weights of those who are still in, and not by anyone's ceiling or grant.
  claim is_split_by_weight(result.settled, cost)
  claim every round in result.rounds { is_split_by_weight(round, cost) }

  // Nobody ends up with a fee that they can't pay.
  claim every share in result.settled.shares { 0 <= share.fee <= share.entrant.limit() }

  // Nobody is charged who didn't enter, and nobody remains twice.
  claim every round in all { is_among(round, entrants) }
  claim if entrants.all_distinct(entrant => entrant.id) {
    result.settled.shares.all_distinct(share => share.entrant.id)
  }

  // Nobody is left out who could pay their exact share beside those who remain.
  claim every entrant in entrants { is_in_or_short(entrant, result.settled, cost) }
  claim terminates

  var rounds = List<Round>()
  var current = divide(cost, entrants)
  while current.shares.any(share => not share.is_affordable()) {
    decreases current.shares.size
    invariant every entrant in entrants { is_in_or_short(entrant, current, cost) }
    invariant is_among(current, entrants) and every round in rounds { is_among(round, entrants) }
    invariant if entrants.all_distinct(entrant => entrant.id) {
      current.shares.all_distinct(share => share.entrant.id)
    }

    staying = current.shares.filter(share => share.is_affordable()).map(share => share.entrant)
    spec before = current
    rounds.push(current)
    current = divide(cost, staying)
    proof leavers_are_short(before, current, cost)
  }

  Outcome { rounds, settled: current }
}

fn divide(cost: Euros, entrants: [Entrant]) -> Round {
  claim result.shares.map(share => share.entrant) == entrants
  claim is_fair_division(result, cost) and is_split_by_weight(result, cost)

  amounts = fees.split(cost, entrants.map(entrant => entrant.weight))
  Round {
    shares: List.filled_by(entrants.size, i => Share { entrant: entrants[i], fee: amounts[i] }),
  }
}

pub spec fn is_among(round: Round, entrants: [Entrant]) -> Bool {
  every share in round.shares { entrants.has(share.entrant) }
}

pub spec fn is_split_by_weight(round: Round, cost: Euros) -> Bool {
  round.shares.map(share => share.fee)
    == fees.split(cost, round.shares.map(share => share.entrant.weight))
}

spec fn weight_of(round: Round) -> Int { round.shares.sum(share => share.entrant.weight) }

spec fn is_in_or_short(entrant: Entrant, round: Round, cost: Int) -> Bool {
  round.shares.any(share => share.entrant == entrant)
    or entrant.limit() * (weight_of(round) + entrant.weight) < cost * entrant.weight
}

// A round only makes the others' shares larger, so whoever was short is still short.
proof fn leavers_are_short(round: Round, next: Round, cost: Euros) {
  require is_fair_division(round, cost)
  require next.shares.map(share => share.entrant) == within_limit(round)
  claim weight_of(next) <= weight_of(round)
  claim every share in round.shares { is_in_or_short(share.entrant, next, cost) }

  kept = round.shares.filter(share => share.fee <= share.entrant.limit())
  gone = round.shares.filter(share => not (share.fee <= share.entrant.limit()))
  prove weight_of(next) == within_limit(round).sum(entrant => entrant.weight)
  prove weight_of(next) == kept.sum(share => share.entrant.weight)
  filter_sum(
    round.shares,
    share => share.fee <= share.entrant.limit(),
    share => share.entrant.weight,
  )
  prove weight_of(next) + gone.sum(share => share.entrant.weight) == weight_of(round)
  prove every share in gone { weight_of(next) + share.entrant.weight <= weight_of(round) }
  prove every share in gone {
    share.entrant.limit() * weight_of(round) < cost * share.entrant.weight
  }

  prove every share in gone { is_in_or_short(share.entrant, next, cost) }
  prove every share in kept { is_in_or_short(share.entrant, next, cost) }
}

pub spec fn within_limit(round: Round) -> [Entrant] {
  round.shares.filter(share => share.fee <= share.entrant.limit()).map(share => share.entrant)
}

// The fees add up to the cost, each is less than a euro from its exact share, and nobody pays less
// than someone smaller.
spec fn is_fair_division(round: Round, cost: Int) -> Bool {
  total = weight_of(round)
  (round.shares.is_empty() or round.shares.sum(share => share.fee) == cost)
    and every share in round.shares {
      (cost * share.entrant.weight - share.fee * total).abs() < total
        and every other in round.shares {
          if share.entrant.weight > other.entrant.weight { share.fee >= other.fee }
        }
    }
}

fn Round.share_of(self, id: Str) -> Share? { @shares.first_where(share => share.entrant.id == id) }

// Returns none for a broadcaster that doesn't remain.
pub fn Outcome.fee_of(self, id: Str) -> Int? { @settled.share_of(id)?.fee }

pub fn Outcome.keeps(self, entrant: Entrant) -> Bool { @fee_of(entrant.id) is not none }

// Returns a cost at which all of these would remain, whoever else enters. It's the highest at which
// nobody's exact share is over their limit, and rounding can't take a fee past a whole number.
fn affordable_cost(entrants: [Entrant]) -> Int? {
  total = entrants.sum(entrant => entrant.weight)
  entrants.map(entrant => entrant.limit() * total / entrant.weight).min()
}

// Returns the highest cost that's affordable for `kept` along with any of `others`. Those who can
// pay the most for their weight help the most, so only they are tried.
pub fn highest_cost_keeping(kept: [Entrant], others: [Entrant]) -> Int? {
  var highest = try affordable_cost(kept)
  for poorest in others {
    helpers = others.filter(it => it.limit() * poorest.weight >= poorest.limit() * it.weight)
    highest = max(highest, affordable_cost(kept + helpers) else panic("`kept` isn't empty"))
  }

  highest
}
