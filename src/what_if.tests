// starlight.tests has the sums.
import server/scenarios
import ./helpers/requests { as_grants, granting, positions, recording, resizing, totals }
import ./lineup
import ./main { play }
import ./quintet { quintet }
import ./starlight { starlight }

with scenarios

test "a preview changes nothing that's recorded" {
  play(() => {
    team = starlight()
    (producer, ids) = (team.producer, team.ids.values())
    before = (producer.send(Server.lineup.current()), ids.map(id => positions(producer, id)))
    expect producer.send(Server.what_if.preview(ids, 5, Weights { small: 9 })).settled.is_empty()
    expect (producer.send(Server.lineup.current()), ids.map(id => positions(producer, id)))
      == before
  })
}

test "a preview shows the fees that follow when the withdrawal is recorded" {
  play(() => {
    team = starlight()
    (liaison, name) = each(
      (team.ann, "Aurora"),
      (team.bo, "Boreal"),
      (team.bo, "Coral"),
      (team.ann, "Delta"),
      (team.bo, "Echo"),
      (team.ann, "Fjord"),
    )
    previewed = team.producer.send(Server.what_if.preview([team.ids[name]], none, none))
    _ = liaison.send(recording(liaison, team.ids[name], :declined, none))
    rows = team.producer.send(Server.lineup.current()).rows
    expect previewed.settled.map(charge => (charge.id, charge.fee))
      == rows.filter_map(row => row.fee.map(fee => (row.id, fee)))
  })
}

test "a liaison can't preview, since that would show everyone's ceilings" {
  play(() => {
    ann = starlight().ann
    expect ann.send(Server.what_if.preview([], none, none)) fails e and e.kind is :forbidden
    expect ann.send(Server.what_if.candidates()) fails e and e.kind is :forbidden
  })
}

test "an old link that names someone who isn't counted previews the rest" {
  play(() => {
    team = starlight()
    leaving = ["removed", team.ids["Halo"], team.ids["Boreal"], team.ids["Boreal"]]
    expect team.producer.send(Server.what_if.preview(leaving, none, none)).lost == ["Delta", "Echo"]
  })
}

// Halo can pay 41,000 for each of its weight, so it's priced out today. Delta and Echo alone can
// bear a cost of 280,000, but with Halo and Fjord back there's a weight of 13 at 41,000 each.
test "the suggested cut allows for those whom it would bring back" {
  play(() => {
    team = starlight()
    _ = team.bo.send(recording(team.bo, team.ids["Halo"], :confirmed, 328_000))
    leaving = [team.ids["Aurora"], team.ids["Boreal"], team.ids["Coral"]]
    expect team.producer.send(Server.what_if.preview(leaving, none, none)).rescue_cost == 533_000
    expect team.producer.send(Server.what_if.preview(leaving, 533_000, none)).lost.is_empty()
  })
}

// The rest start from quintet.tests.
fn offers(shown: Preview) -> (Int?, Text) {
  (shown.rescue_cost, shown.raises.map(raise => "{raise.label} {raise.amount}").join(", "))
}

test "a raise is offered beside the cut, on top of any grant that's tried" {
  play(() => {
    team = quintet()
    (producer, leaving) = (team.producer, [team.ids["Boreal"]])
    first = producer.send(Server.what_if.preview(leaving, none, none))
    expect first.rounds.map(round => round.filter(it => it.margin < 0).map(it => it.name).join(" "))
      == ["Delta", "Coral Echo", "Aurora"]
    expect offers(first) == (1_120, "Delta 10")

    var grants = as_grants(first.raises)
    helped = producer.send(Server.what_if.preview(leaving, none, none, grants))
    expect helped.settled.map(charge => charge.fee) == [600, 300, 150, 150]
    expect (helped.fund_pays, helped.over_fund) == (10, 0) and offers(helped) == (none, "")

    grants[team.ids["Delta"]] = 9
    short = producer.send(Server.what_if.preview(leaving, none, none, grants))
    expect short.settled.is_empty() and short.fund_pays == 0
    expect offers(short) == (1_192, "Delta 1") and short.raises[0].grant == 10
    expect totals(producer) == "100: 0 promised, 100 free, pays 0"
  })
}

test "tried grants may exceed the fund, and the preview says by how much" {
  play(() => {
    team = quintet()
    (producer, leaving) = (team.producer, [team.ids["Boreal"]])
    _ = producer.send(resizing(100, 50))
    first = producer.send(Server.what_if.preview(leaving, 1_360, none))
    expect offers(first).1 == "Coral 20, Delta 30, Echo 10" and first.over_fund == 0
    helped = producer.send(Server.what_if.preview(leaving, 1_360, none, as_grants(first.raises)))
    expect helped.settled.map(charge => charge.fee) == [680, 340, 170, 170]
    expect (helped.fund_pays, helped.over_fund) == (60, 10)

    // A leaver's grant is still promised, and Delta's is replaced by the one that's tried.
    _ = producer.send(granting(team.ids["Boreal"], 0, 7))
    _ = producer.send(granting(team.ids["Delta"], 0, 25))
    expect producer.send(
      Server.what_if.preview(leaving, 1_360, none, as_grants(first.raises))
    ).over_fund == 17
  })
}

test "no raise is offered to one that's already priced out" {
  play(() => {
    team = quintet()
    _ = team.bo.send(recording(team.bo, team.ids["Delta"], :confirmed, 70))
    _ = team.producer.send(granting(team.ids["Delta"], 0, 20))
    shown = team.producer.send(Server.what_if.preview([team.ids["Boreal"]], none, none))
    expect offers(shown).1 == "Coral 23, Echo 11"
  })
}

test "a grant that's tried for a broadcaster that has been removed is left out" {
  play(() => {
    grants = Map.of(["removed"], id => (Text(id), Euros(500)))
    shown = quintet().producer.send(Server.what_if.preview([], none, none, grants))
    expect shown.tried.is_empty() and shown.over_fund == 0
  })
}
