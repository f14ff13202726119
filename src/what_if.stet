// A producer's previews. These are queries, which can't edit the State, so they change no answer.
import fields
import server/backend { User }
import ../share/broadcaster { Band }
import ../share/terms { Euros, Weights }
import ./access
import ./cascade { Entrant, Outcome, Round, Share }
import ./roles
import ./state { State }

// What one broadcaster is asked for in one round. It's priced out if `margin` is negative.
// `fee_today` and `rise` are none if it's priced out as things stand.
pub data Charge {
  key id: Text,
  name: Text,
  country: Text,
  band: Band,
  is_wavering: Bool,
  fee: Int,
  ceiling: Int,
  margin: Int,
  fee_today: Int?,
  rise: Int?,
}

pub Charge is fields.Fields

// `rounds` are those in which somebody is priced out, and `settled` has those who remain. `lost`
// names those who remain today and would be priced out, and `rescue_cost` is a cost that would keep
// them all.
pub data Preview {
  cost: Int,
  rounds: List<List<Charge>>,
  settled: List<Charge>,
  remaining_today: Int,
  lost: List<Text>,
  rescue_cost: Int?,
}

// Works everything out from the first round, as if those in `leaving` had declined. The saved cost
// and weights stand in for any that aren't given.
// allow(mass-assignment): the weights are only tried, and never saved.
export query preview(
  user: User,
  db: State,
  leaving: List<Text>,
  cost: Euros?,
  weights: Weights?,
) -> Preview {
  claim fails or roles.is_producer(user.role)
  claim if succeeds {
    result.settled.is_empty()
      or result.settled.sum(charge => charge.fee) == (cost else db.terms.cost)
  }

  claim if succeeds {
    every charge in result.settled { charge.fee <= charge.ceiling }
  }

  today = cascade.run(db.terms.cost, access.all_entrants(db, user, db.terms.weights))
  trial_cost = cost else db.terms.cost
  staying = without(access.all_entrants(db, user, weights else db.terms.weights), leaving)
  outcome = cascade.run(trial_cost, staying)
  to_keep = staying.filter(entrant => today.keeps(entrant))
  lost = to_keep.filter(entrant => not outcome.keeps(entrant))
  Preview {
    cost: trial_cost,
    rounds: outcome.rounds.map(round => charges(db, today, round)),
    settled: charges(db, today, outcome.settled),
    remaining_today: today.settled.shares.size,
    lost: lost.map(entrant => access.listed(db, entrant.id).name),
    rescue_cost: if lost.is_empty() { none } else { cascade.affordable_cost(to_keep) },
  }
}

// A broadcaster whose withdrawal can be previewed. `followers` is how many others its leaving would
// price out, which is only worked out for one that's wavering.
pub data Candidate { key id: Text, name: Text, country: Text, followers: Int? }

// Those whose leaving would do the most harm come first.
export query candidates(user: User, db: State) -> List<Candidate> {
  claim fails or roles.is_producer(user.role)

  entrants = access.all_entrants(db, user, db.terms.weights)
  today = cascade.run(db.terms.cost, entrants)
  var found = List<Candidate>()
  for entrant in entrants {
    listed = access.listed(db, entrant.id)
    is_wavering = access.answer_of(db, entrant.id) is :wavering
    followers = if is_wavering {
      some(count_lost(db.terms.cost, today, without(entrants, [entrant.id])))
    } else {
      none
    }

    found.push(Candidate { id: entrant.id, name: listed.name, country: listed.country, followers })
  }

  found.sorted_by(candidate => (-(candidate.followers else 0), candidate.name[..]))
}

fn without(entrants: [Entrant], ids: [Text]) -> List<Entrant> {
  entrants.filter(entrant => not ids.has(entrant.id))
}

fn count_lost(cost: Euros, today: Outcome, staying: [Entrant]) -> Int {
  outcome = cascade.run(cost, staying)
  staying.count(entrant => today.keeps(entrant) and not outcome.keeps(entrant))
}

fn charges(db: State, today: Outcome, round: Round) -> List<Charge> {
  claim if succeeds {
    result.map(charge => charge.fee) == round.shares.map(share => share.fee)
  }

  claim if succeeds {
    result.sum(charge => charge.fee) == round.shares.sum(share => share.fee)
  }

  round.shares.map(share => charge_for(db, share, today.fee_of(share.entrant.id)))
}

fn charge_for(db: State, share: Share, fee_today: Int?) -> Charge {
  Share { entrant, fee } = share
  listed = access.listed(db, entrant.id)
  Charge {
    id: entrant.id,
    name: listed.name,
    country: listed.country,
    band: listed.band,
    is_wavering: access.answer_of(db, entrant.id) is :wavering,
    fee,
    ceiling: entrant.ceiling,
    margin: entrant.ceiling - fee,
    fee_today,
    rise: fee_today.map(earlier => fee - earlier),
  }
}
