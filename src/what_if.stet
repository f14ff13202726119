// A producer's previews. These are queries, which can't edit the State, so they change no answer.
import fields
import server/backend { User }
import ../share/broadcaster { Band }
import ../share/terms { Euros, Weights }
import ./access
import ./cascade { Entrant, Outcome, Round, Share }
import ./fund { Fund, Grants }
import ./raises
import ./roles
import ./state { State }
import ./facts

// What one broadcaster is asked for in one round. It's priced out if `margin` is negative.
// `fee_today` and `rise` are none if it's priced out as things stand.
pub data Charge {
  key id: Text,
  name: Text,
  country: Text,
  label: Text,  // Show this, and not `name`, unless `country` is beside it.
  band: Band,
  is_wavering: Bool,
  fee: Int,
  ceiling: Int,
  grant: Int,
  margin: Int,
  fee_today: Int?,
  rise: Int?,
}

pub Charge is fields.Fields

// A grant that a preview uses in place of the one that's `saved` today.
pub data TriedGrant { key id: Text, label: Text, saved: Euros, amount: Euros }

// `grant` is what the raise brings it to.
pub data Raise { key id: Text, label: Text, amount: Int, grant: Euros }

// What a preview was asked for.
pub data Choices { leaving: List<Text>, cost: Euros?, weights: Weights?, grants: Grants }

// `rounds` are those in which somebody is priced out, and `settled` has those who remain. `lost`
// names those who remain today and would be priced out. `rescue_cost` is a cost that would keep
// them all, and so would `raises`. `over_fund` is how far the grants would exceed the fund.
// `saved_grants` may leave out those that are 0.
pub data Preview {
  choices: Choices,
  cost: Int,
  rounds: List<List<Charge>>,
  settled: List<Charge>,
  remaining_today: Int,
  lost: List<Text>,
  rescue_cost: Int?,
  raises: List<Raise>,
  tried: List<TriedGrant>,
  saved_grants: Grants,
  fund_pays: Int,
  over_fund: Int,
}

// Works everything out from the first round, as if those in `leaving` had declined. The saved cost,
// weights and grants stand in for any that aren't given.
// allow(mass-assignment): the weights are only tried, and never saved.
export query preview(
  user: User,
  db: State,
  leaving: List<Text>,
  cost: Euros?,
  weights: Weights?,
  grants: Grants = Map(),
) -> Preview {
  claim succeeds == roles.is_producer(user.role)

  // It says which choices its figures are for.
  claim if succeeds {
    identical(result.choices, Choices { leaving, cost, weights, grants })
  }

  // It sends just the rounds that the line-up's own sums give for these terms and entrants.
  spec entering = trial_entrants(db, weights else db.terms.weights, leaving, grants)
  claim if succeeds {
    shows_outcome(result, cascade.run(cost else db.terms.cost, entering))
  }

  // Each round removes everyone who is over their ceiling and nobody else, until none is.
  claim if succeeds {
    every i, round in result.rounds {
      round.any(charge => charge.fee > charge.ceiling + charge.grant)
        and follows(all_rounds(result)[i + 1], round)
    }
  }

  claim if succeeds {
    every charge in result.settled { charge.fee <= charge.ceiling + charge.grant }
  }

  // The fund would pay what's over the ceilings of those who remain.
  claim if succeeds {
    result.fund_pays == result.settled.sum(charge => max(0, charge.fee - charge.ceiling))
  }

  // A grant that's tried next begins from these.
  claim if succeeds {
    every id: Text { (result.saved_grants.get(id) else 0) == facts.grant(db, id) }
  }

  // Each round tells namesakes apart.
  claim if succeeds {
    every round in all_rounds(result) { is_labeled(db, round) }
  }

  // No round charges a leaver, and the fees of each add up to the cost.
  claim if succeeds {
    every round in all_rounds(result) {
      every charge in round { not leaving.has(charge.id) }
    }
  }

  claim if succeeds {
    every round in all_rounds(result) {
      round.is_empty() or round.sum(charge => charge.fee) == (cost else db.terms.cost)
    }
  }

  trial_cost = cost else db.terms.cost
  today = cascade.run(db.terms.cost, access.all_entrants(db, user, db.terms.weights))
  staying = entrants_for(db, user, weights else db.terms.weights, leaving, grants)
  outcome = cascade.run(trial_cost, staying)
  prove cascade.is_among(outcome.settled, staying)
  prove every round in outcome.rounds { is_all_listed(db, round) }
  rounds = charges_by_round(db, today, outcome.rounds)
  settled = charges(db, today, outcome.settled)
  proof shown_chain_is_sound(rounds, settled, trial_cost, staying, leaving)

  rescue = rescue_for(db, today, trial_cost, staying, outcome)
  saved = access.whole_fund(db, user)
  tried = still_listed(db, grants)
  Preview {
    choices: Choices { leaving, cost, weights, grants },
    cost: trial_cost,
    rounds,
    settled,
    remaining_today: today.settled.shares.size,
    lost: rescue.lost,
    rescue_cost: rescue.cost,
    raises: rescue.raises,
    tried: tried.map((id, amount) => tried_grant(db, saved, id, amount)),
    saved_grants: saved.grants,
    fund_pays: outcome.settled.shares.sum(share => fund.part_of(share.fee, share.entrant.ceiling)),
    over_fund: fund.excess(saved.grants_with(tried), saved.size),
  }
}

// ## The rounds

// Those who enter a preview's first round, with any tried grants in place of the saved ones.
fn entrants_for(
  db: State,
  user: User,
  weights: Weights,
  leaving: [Text],
  grants: Grants,
) -> List<Entrant> {
  claim succeeds == roles.is_producer(user.role)
  claim if succeeds {
    identical(result, trial_entrants(db, weights, leaving, grants))
  }

  claim if succeeds {
    every entrant in result {
      db.broadcasters.row(entrant.id) is not none and not leaving.has(entrant.id)
    }
  }

  without(access.all_entrants(db, user, weights), leaving)
    .map(entrant => Entrant { ..entrant, grant: grants.get(entrant.id) else entrant.grant })
}

fn charges_by_round(db: State, today: Outcome, rounds: [Round]) -> List<List<Charge>> {
  claim if every round in rounds { is_all_listed(db, round) } { succeeds }
  claim if succeeds {
    result.size == rounds.size and every i, round in rounds { shows_round(result[i], round) }
  }

  claim if succeeds {
    every round in result { is_labeled(db, round) }
  }

  rounds.map(round => charges(db, today, round))
}

fn charges(db: State, today: Outcome, round: Round) -> List<Charge> {
  claim succeeds == is_all_listed(db, round)
  claim if succeeds { shows_round(result, round) and is_labeled(db, result) }

  round.shares.map(share => charge_for(db, share, today.fee_of(share.entrant.id)))
}

fn charge_for(db: State, share: Share, fee_today: Int?) -> Charge {
  Share { entrant, fee } = share
  listed = access.listed(db, entrant.id)
  Charge {
    id: entrant.id,
    name: listed.name,
    country: listed.country,
    label: db.label_of(listed),
    band: listed.band,
    is_wavering: access.answer_of(db, entrant.id) is :wavering,
    fee,
    ceiling: entrant.ceiling,
    grant: entrant.grant,
    margin: entrant.limit() - fee,
    fee_today,
    rise: fee_today.map(earlier => fee - earlier),
  }
}

// ## The cut and the raises

// Those whom a preview newly prices out, if any, and the two ways to keep them.
data Rescue { lost: List<Text> = [], cost: Int? = none, raises: List<Raise> = [] }

fn rescue_for(
  db: State,
  today: Outcome,
  cost: Euros,
  staying: [Entrant],
  outcome: Outcome,
) -> Rescue {
  claim if every entrant in staying { db.broadcasters.row(entrant.id) is not none } { succeeds }

  to_keep = staying.filter(entrant => today.keeps(entrant))
  lost = to_keep.filter(entrant => not outcome.keeps(entrant))
  if lost.is_empty() { return Rescue {} }
  out_today = staying.filter(entrant => not today.keeps(entrant))
  Rescue {
    lost: lost.map(entrant => db.label_of(access.listed(db, entrant.id))),
    cost: cascade.highest_cost_keeping(to_keep, out_today),
    raises: raises_for(db, cost, staying, to_keep),
  }
}

fn raises_for(db: State, cost: Euros, staying: [Entrant], to_keep: [Entrant]) -> List<Raise> {
  var offered = List<Raise>()
  for i, raised in raises.smallest(cost, staying, to_keep.map(entrant => entrant.id)) {
    amount = raised.grant - staying[i].grant
    if amount == 0 { continue }
    label = db.label_of(access.listed(db, raised.id))
    offered.push(Raise { id: raised.id, label, amount, grant: raised.grant })
  }

  offered
}

// ## The tried grants

// One that has been removed since it was tried is left out, as a leaver is.
fn still_listed(db: State, grants: Grants) -> Grants {
  claim every id, _ in result { db.broadcasters.row(id) is not none }

  var tried = copy grants
  tried.retain((id, _) => db.broadcasters.has(id))
  tried
}

fn tried_grant(db: State, saved: Fund, id: Str, amount: Euros) -> TriedGrant {
  TriedGrant { id, label: db.label_of(access.listed(db, id)), saved: saved.grant(id), amount }
}

// ## Whose leaving can be previewed

// A broadcaster whose withdrawal can be previewed. `followers` is how many others its leaving would
// price out, which is only worked out for one that's wavering.
pub data Candidate { key id: Text, name: Text, country: Text, label: Text, followers: Int? }

// Those whose leaving would do the most harm come first.
export query candidates(user: User, db: State) -> List<Candidate> {
  claim fails or roles.is_producer(user.role)

  entrants = access.all_entrants(db, user, db.terms.weights)
  today = cascade.run(db.terms.cost, entrants)
  var found = List<Candidate>()
  for entrant in entrants {
    listed = access.listed(db, entrant.id)
    is_wavering = access.answer_of(db, entrant.id) is :wavering
    followers = if is_wavering {
      some(count_lost(db.terms.cost, today, without(entrants, [entrant.id])))
    } else {
      none
    }

    found.push(Candidate {
      id: entrant.id,
      name: listed.name,
      country: listed.country,
      label: db.label_of(listed),
      followers,
    })
  }

  found.sorted_by(candidate => (-(candidate.followers else 0), candidate.name[..]))
}

fn without(entrants: [Entrant], ids: [Text]) -> List<Entrant> {
  entrants.filter(entrant => not ids.has(entrant.id))
}

fn count_lost(cost: Euros, today: Outcome, staying: [Entrant]) -> Int {
  outcome = cascade.run(cost, staying)
  staying.count(entrant => today.keeps(entrant) and not outcome.keeps(entrant))
}

// ## For the claims

pub spec fn trial_entrants(
  db: State,
  weights: Weights,
  leaving: [Text],
  grants: Grants,
) -> [Entrant] {
  facts.entrants(db, weights)
    .filter(entrant => not leaving.has(entrant.id))
    .map(entrant => Entrant { ..entrant, grant: grants.get(entrant.id) else entrant.grant })
}

spec fn all_rounds(sent: Preview) -> [List<Charge>] { sent.rounds + [sent.settled] }

spec fn follows(next: [Charge], round: [Charge]) -> Bool {
  next.map(charge => charge.id)
    == round.filter(charge => charge.fee <= charge.ceiling + charge.grant).map(charge => charge.id)
}

spec fn shows_round(sent: [Charge], round: Round) -> Bool {
  sent.size == round.shares.size
    and sent.sum(charge => charge.fee) == round.shares.sum(share => share.fee)
    and every i, share in round.shares {
      (sent[i].id, sent[i].fee, sent[i].ceiling, sent[i].grant)
          == (share.entrant.id, share.fee, share.entrant.ceiling, share.entrant.grant)
        and sent[i].margin == share.entrant.limit() - share.fee
    }
}

spec fn shows_outcome(sent: Preview, outcome: Outcome) -> Bool {
  sent.rounds.size == outcome.rounds.size
    and shows_round(sent.settled, outcome.settled)
    and every i, round in outcome.rounds { shows_round(sent.rounds[i], round) }
}

spec fn is_labeled(db: State, sent: [Charge]) -> Bool {
  every charge in sent {
    db.broadcasters.row(charge.id) is some(listed)
      and charge.label == facts.label(db.broadcasters, listed)
  }
}

spec fn is_all_listed(db: State, round: Round) -> Bool {
  every share in round.shares { db.broadcasters.row(share.entrant.id) is not none }
}

// What's true of the rounds is true of the charges that show them.
proof fn shown_chain_is_sound(
  rounds: [List<Charge>],
  settled: List<Charge>,
  cost: Euros,
  entrants: [Entrant],
  leaving: [Text],
) {
  spec outcome = cascade.run(cost, entrants)
  spec sent = rounds + [settled]

  require rounds.size == outcome.rounds.size, shows_round(settled, outcome.settled)
  require every i, round in outcome.rounds { shows_round(rounds[i], round) }
  require every entrant in entrants { not leaving.has(entrant.id) }

  claim every round in rounds {
    round.any(charge => charge.fee > charge.ceiling + charge.grant)
  }

  claim every i, round in rounds { follows(sent[i + 1], round) }
  claim every round in sent {
    every charge in round { not leaving.has(charge.id) }
  }

  spec all = outcome.rounds + [outcome.settled]
  prove every i, round in all { shows_round(sent[i], round) }
  prove every i, round in rounds { follows(sent[i + 1], round) } by {
    shown_round_follows(sent[i + 1], round, all[i + 1], outcome.rounds[i])
  }

  prove every i, round in sent {
    every charge in round { not leaving.has(charge.id) }
  } by {
    prove cascade.is_among(all[i], entrants) and shows_round(round, all[i])
  }
}

proof fn shown_round_follows(sent_next: [Charge], sent: [Charge], next: Round, round: Round) {
  require shows_round(sent_next, next), shows_round(sent, round)
  require next.shares.map(share => share.entrant) == cascade.within_limit(round)
  claim follows(sent_next, sent)

  prove sent_next.map(charge => charge.id) == cascade.within_limit(round).map(entrant => entrant.id)
  prove every n in 0..=sent.size {
    sent[..n].filter(charge => charge.fee <= charge.ceiling + charge.grant).map(charge => charge.id)
      == round.shares[..n]
        .filter(share => share.fee <= share.entrant.limit())
        .map(share => share.entrant.id)
  }
}
