// Plays random contests on the server and on a plain model, which was written from SPEC.md and
// NOTES.md and shares no sums with the server.
import calls { Edit }
import random
import server/scenarios { TestClient }
import ../share/broadcaster { Band }
import ../share/position { Answer }
import ../share/terms { Euros, Terms, Weights }
import ./contest
import ./fund { Grants }
import ./helpers/accounts { joined, signed_in }
import ./helpers/requests { adding, as_grants, granting, hand_over, recording, resizing, sheet }
import ./lineup { Lineup }
import ./main { play }
import ./people
import ./support
import ./what_if

with scenarios

data Invitee { id: Text, name: Text, band: Band, answer: Answer, ceiling: Int, grant: Int }
data Bill { name: Text, fee: Int }

fn weight_of(terms: Terms, invitee: Invitee) -> Int {
  Weights { small, medium, large, major } = terms.weights
  [small, medium, large, major][Int(invitee.band)]
}

fn bills_for(terms: Terms, payers: [Invitee]) -> List<Bill> {
  if payers.is_empty() { return [] }
  weights = payers.map(payer => weight_of(terms, payer))
  total = weights.sum()
  var bills = List.filled_by(payers.size, i => Bill {
    name: payers[i].name,
    fee: terms.cost * weights[i] / total,
  })

  by_fraction =
    List.filled_by(payers.size, i => i).sorted_by(i => -(terms.cost * weights[i] % total))
  odd_euros = terms.cost - bills.sum(bill => bill.fee)
  for i in by_fraction[..odd_euros] { bills[i].fee += 1 }
  bills
}

// The last round is the one in which nobody leaves.
fn rounds_for(terms: Terms, invitees: [Invitee]) -> List<List<Bill>> {
  payers = invitees.filter(invitee => invitee.answer is :confirmed | :wavering)
  bills = bills_for(terms, payers)
  var rounds: List<List<Bill>> = [bills]
  staying = payers.filter(
    payer => bills.any(bill => bill.name == payer.name and bill.fee <= payer.ceiling + payer.grant)
  )
  if staying.size < payers.size { rounds.append(rounds_for(terms, staying)) }
  rounds
}

fn final_bills(terms: Terms, invitees: [Invitee]) -> List<Bill> {
  rounds_for(terms, invitees).last() else panic("there's always a round")
}

// Names those of `staying` who have a bill today, and would have none on these terms.
fn lost_from(today: [Bill], terms: Terms, staying: [Invitee]) -> List<Text> {
  (before, after) =
    (today.map(bill => bill.name), final_bills(terms, staying).map(bill => bill.name))
  staying.map(invitee => invitee.name).filter(name => before.has(name) and not after.has(name))
}

// The numbers are small, so that ties, odd euros and fees that equal a ceiling are common.
fn random_terms(edit rng: random.Rng) -> Terms {
  weights = Weights {
    small: 1 + rng.below(4),
    medium: 1 + rng.below(4),
    large: 1 + rng.below(4),
    major: 1 + rng.below(4),
  }

  Terms { cost: rng.below(60), weights }
}

// Each broadcaster answers twice, and only its second answer should count. About a third have
// a grant.
fn random_invitees(edit rng: random.Rng, producer: TestClient) -> List<Invitee> {
  liaison_id = producer.send(Server.people.list())[0].id
  likely: [Answer] = [:confirmed, :confirmed, :wavering, :wavering, :wavering, :awaiting, :declined]
  _ = producer.send(resizing(0, 80))
  var invitees = List<Invitee>()
  for name in ["Gala", "Aurora", "Echo", "Coral", "Halo", "Boreal", "Fjord", "Delta"] {
    band = Band.all[rng.below(Band.all.size)]
    id = producer.send(adding(name, "Malta", band, liaison_id))
    _ = producer.send(recording(producer, id, likely[rng.below(likely.size)], rng.below(30)))
    (answer, ceiling) = (likely[rng.below(likely.size)], rng.below(30))
    _ = producer.send(recording(producer, id, answer, ceiling))
    grant = if rng.below(3) == 0 { rng.below(10) } else { 0 }
    if grant > 0 { _ = producer.send(granting(id, 0, grant)) }
    invitees.push(Invitee { id, name, band, answer, ceiling, grant })
  }

  invitees
}

fn save_terms(producer: TestClient, terms: Terms) {
  saved = producer.send(Server.contest.terms_to_edit())
  _ = producer.send(Server.contest.set_terms(Edit.of(saved, terms)))
}

// Returns the line-up's fees, which the spreadsheet has to agree with.
fn shown_bills(producer: TestClient) -> List<Bill> {
  Lineup { terms, rows } = producer.send(Server.lineup.current())
  var lines = rows.filter_map(row => {
    amounts = "{try row.fee},{try row.pays_itself},{try row.fund_pays}"
    "{row.name},Malta,{row.band.label},{row.answer.label},{amounts}"
  })

  (cost, paid) = (terms.cost, producer.send(Server.support.overview()).paid)
  if not lines.is_empty() { lines.push("Total,,,,{cost},{cost - paid},{paid}") }
  expect sheet(producer) == lines
  rows.filter_map(row => Bill { name: row.name, fee: try row.fee })
}

test "a preview of any leavers, cost and weights shows what recording them does" (seed: u32) {
  set_time_limit(2m)
  play(() => {
    producer = signed_in("admin")
    var rng = random.new(seed)
    (terms, trial) = (random_terms(edit rng), random_terms(edit rng))
    invitees = random_invitees(edit rng, producer)
    save_terms(producer, terms)
    today = shown_bills(producer)
    expect today == final_bills(terms, invitees)

    leaving = invitees.map(invitee => invitee.id).filter(_ => rng.below(4) == 0)
    staying = invitees.filter(invitee => not leaving.has(invitee.id))
    previewed = producer.send(Server.what_if.preview(leaving, trial.cost, trial.weights))
    rounds = previewed.rounds + [previewed.settled]
    expect rounds.map(round => round.map(charge => Bill { name: charge.name, fee: charge.fee }))
      == rounds_for(trial, staying)
    expect previewed.cost == trial.cost and previewed.remaining_today == today.size
    expect previewed.lost == lost_from(today, trial, staying)
    expect (previewed.rescue_cost is none) == previewed.lost.is_empty()
    for charge in rounds.flat_map(round => round) {
      expect charge.fee_today == today.first_where(bill => bill.name == charge.name)?.fee
      expect charge.rise == charge.fee_today.map(earlier => charge.fee - earlier)
    }

    for id in leaving { _ = producer.send(recording(producer, id, :declined, none)) }
    save_terms(producer, trial)
    expect shown_bills(producer) == final_bills(trial, staying)

    cut_cost = previewed.rescue_cost else return
    save_terms(producer, Terms { ..trial, cost: cut_cost })
    kept = shown_bills(producer).map(bill => bill.name)
    expect cut_cost < trial.cost
    expect today.all(
      bill => kept.has(bill.name) == staying.any(invitee => invitee.name == bill.name)
    )
  })
}

test "the fund pays what's over the ceilings of those who remain, and nothing else" (seed: u32) {
  set_time_limit(2m)
  play(() => {
    producer = signed_in("admin")
    var rng = random.new(seed), paid = 0
    terms = random_terms(edit rng)
    save_terms(producer, terms)
    invitees = random_invitees(edit rng, producer)
    (bills, shown) = (final_bills(terms, invitees), producer.send(Server.support.overview()))
    for i, invitee in invitees {
      row = shown.rows[i]
      fee = bills.first_where(bill => bill.name == invitee.name)?.fee
      own = fee.map(whole => min(whole, invitee.ceiling))
      expect row.grant == invitee.grant and row.pays_itself == own
      drawn = (fee else 0) - (own else 0)
      expect row.fund_pays == fee.map(_ => drawn)
      paid += drawn
    }

    promised = invitees.sum(invitee => invitee.grant)
    expect (shown.promised, shown.free, shown.paid) == (promised, 80 - promised, paid)
  })
}

// The spreadsheet below its headings, for someone who may see the invoices of those in `visible`.
fn sheet_for(terms: Terms, invitees: [Invitee], visible: [Text]) -> List<Text> {
  var lines = List<Text>(), invoiced = 0, drawn = 0
  bills = final_bills(terms, invitees)
  for invitee in invitees {
    fee = bills.first_where(bill => bill.name == invitee.name)?.fee else continue
    start = "{invitee.name},Malta,{invitee.band.label},{invitee.answer.label},{fee}"
    if visible.has(invitee.id) {
      invoice = min(fee, invitee.ceiling)
      lines.push("{start},{invoice},{fee - invoice}")
      invoiced += invoice
      drawn += fee - invoice
    } else {
      lines.push("{start},,")
    }
  }

  if not bills.is_empty() { lines.push("Total,,,,{terms.cost},{invoiced},{drawn}") }
  lines
}

test "the spreadsheet splits and adds up the fees that its reader may see" (seed: u32) {
  set_time_limit(2m)
  play(() => {
    (producer, (ann, ann_id)) = (signed_in("admin"), joined("ann"))
    var rng = random.new(seed)
    terms = random_terms(edit rng)
    save_terms(producer, terms)
    invitees = random_invitees(edit rng, producer)
    ids = invitees.map(invitee => invitee.id)
    anns = ids.filter(_ => rng.below(2) == 0)
    for id in anns { hand_over(producer, id, ann_id) }
    expect sheet(producer) == sheet_for(terms, invitees, visible: ids)
    expect sheet(ann) == sheet_for(terms, invitees, visible: anns)
  })
}

test "a waverer's followers are those who go when its withdrawal is recorded" (seed: u32) {
  set_time_limit(2m)
  play(() => {
    producer = signed_in("admin")
    var rng = random.new(seed)
    save_terms(producer, random_terms(edit rng))
    invitees = random_invitees(edit rng, producer)
    today = shown_bills(producer)
    candidates = producer.send(Server.what_if.candidates())
    for invitee in invitees {
      counts = candidates.filter(it => it.id == invitee.id).map(it => it.followers)
      match invitee.answer {
        :awaiting | :declined => expect counts.is_empty()
        :confirmed => expect counts == [none]
        :wavering => {
          _ = producer.send(recording(producer, invitee.id, :declined, none))
          kept = shown_bills(producer).map(bill => bill.name)
          followers: Int =
            today.count(bill => bill.name != invitee.name and not kept.has(bill.name))
          expect counts == [some(followers)]
          _ = producer.send(recording(producer, invitee.id, :wavering, invitee.ceiling))
        }
      }
    }
  })
}

test "the suggested cut is the smallest that stops the chain with no help from rounding" (
  seed: u32,
) {
  set_time_limit(2m)
  play(() => {
    producer = signed_in("admin")
    var rng = random.new(seed)
    terms = random_terms(edit rng)
    save_terms(producer, terms)
    invitees = random_invitees(edit rng, producer)
    today = final_bills(terms, invitees)
    for count in 1..invitees.size {
      (leaving, staying) = (invitees[..count].map(invitee => invitee.id), invitees[count..])
      previewed = producer.send(Server.what_if.preview(leaving, none, none))
      cut_cost = previewed.rescue_cost else continue
      expect lost_from(today, Terms { ..terms, cost: cut_cost }, staying).is_empty()
      for cost in cut_cost + 1..=terms.cost {
        dearer = Terms { ..terms, cost }
        expect not lost_from(today, dearer, staying).is_empty() or needs_rounding(dearer, staying)
      }
    }
  })
}

// Whether someone only remains because their share was rounded down.
fn needs_rounding(terms: Terms, invitees: [Invitee]) -> Bool {
  names = final_bills(terms, invitees).map(bill => bill.name)
  payers = invitees.filter(invitee => names.has(invitee.name))
  total = payers.sum(payer => weight_of(terms, payer))
  payers.any(payer => terms.cost * weight_of(terms, payer) > (payer.ceiling + payer.grant) * total)
}

fn with_grants(invitees: [Invitee], grants: Grants) -> List<Invitee> {
  invitees.map(invitee => Invitee { ..invitee, grant: grants.get(invitee.id) else invitee.grant })
}

test "tried grants count as saved ones would, and no offered raise could be smaller" (seed: u32) {
  set_time_limit(2m)
  play(() => {
    producer = signed_in("admin")
    var rng = random.new(seed)
    terms = random_terms(edit rng)
    save_terms(producer, terms)
    invitees = random_invitees(edit rng, producer)
    today = final_bills(terms, invitees)
    for _ in 0..10 {
      trial = random_terms(edit rng)
      ids = invitees.map(invitee => invitee.id)
      leaving = ids.filter(_ => rng.below(4) == 0)
      tried = Map.of(ids.filter(_ => rng.below(3) == 0), id => (id, Euros(rng.below(30))))
      staying = with_grants(invitees, tried).filter(invitee => not leaving.has(invitee.id))
      shown = producer.send(Server.what_if.preview(leaving, trial.cost, trial.weights, tried))
      bills = final_bills(trial, staying)
      expect shown.settled.map(charge => Bill { name: charge.name, fee: charge.fee }) == bills
      expect shown.lost == lost_from(today, trial, staying)
      expect shown.fund_pays == staying.sum(invitee => {
        max(0, (bills.first_where(bill => bill.name == invitee.name)?.fee else 0) - invitee.ceiling)
      })

      expect shown.over_fund == max(0, with_grants(invitees, tried).sum(it => it.grant) - 80)
      if shown.rescue_cost is some(cost) {
        expect lost_from(today, Terms { ..trial, cost }, staying).is_empty()
      }

      expect lost_from(today, trial, with_grants(staying, as_grants(shown.raises))).is_empty()
      for raise in shown.raises {
        raised = staying.first_where(invitee => invitee.id == raise.id) else never
        expect today.any(bill => bill.name == raised.name)
        expect raise.amount > 0 and raise.grant == raised.grant + raise.amount

        // With any less it would go, even if all the others had whatever they needed.
        var generous = Map.of(
          staying.filter(invitee => today.any(bill => bill.name == invitee.name)),
          invitee => (invitee.id, trial.cost),
        )
        for less in 0..raise.grant {
          generous[raise.id] = less
          expect lost_from(today, trial, with_grants(staying, generous)) == [raised.name]
        }
      }
    }
  })
}
