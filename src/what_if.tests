// starlight.tests has the sums.
import server/scenarios
import ./answers { positions, recording }
import ./lineup
import ./main { play }
import ./starlight { starlight }

with scenarios

test "a preview changes nothing that's recorded" {
  play(() => {
    team = starlight()
    (producer, ids) = (team.producer, team.ids.values())
    before = (producer.send(Server.lineup.current()), ids.map(id => positions(producer, id)))
    expect producer.send(Server.what_if.preview(ids, 5, Weights { small: 9 })).settled.is_empty()
    expect (producer.send(Server.lineup.current()), ids.map(id => positions(producer, id)))
      == before
  })
}

test "a preview shows the fees that follow when the withdrawal is recorded" {
  play(() => {
    team = starlight()
    (liaison, name) = each(
      (team.ann, "Aurora"),
      (team.bo, "Boreal"),
      (team.bo, "Coral"),
      (team.ann, "Delta"),
      (team.bo, "Echo"),
      (team.ann, "Fjord"),
    )
    previewed = team.producer.send(Server.what_if.preview([team.ids[name]], none, none))
    _ = liaison.send(recording(liaison, team.ids[name], :declined, none))
    rows = team.producer.send(Server.lineup.current()).rows
    expect previewed.settled.map(charge => (charge.id, charge.fee))
      == rows.filter_map(row => row.fee.map(fee => (row.id, fee)))
  })
}

test "a liaison can't preview, since that would show everyone's ceilings" {
  play(() => {
    ann = starlight().ann
    expect ann.send(Server.what_if.preview([], none, none)) fails e and e.kind is :forbidden
    expect ann.send(Server.what_if.candidates()) fails e and e.kind is :forbidden
  })
}

test "an old link that names someone who isn't counted previews the rest" {
  play(() => {
    team = starlight()
    leaving = ["removed", team.ids["Halo"], team.ids["Boreal"], team.ids["Boreal"]]
    expect team.producer.send(Server.what_if.preview(leaving, none, none)).lost == ["Delta", "Echo"]
  })
}

// Halo can pay 41,000 for each of its weight, so it's priced out today. Delta and Echo alone can
// bear a cost of 280,000, but with Halo and Fjord back there's a weight of 13 at 41,000 each.
test "the suggested cut allows for those whom it would bring back" {
  play(() => {
    team = starlight()
    _ = team.bo.send(recording(team.bo, team.ids["Halo"], :confirmed, 328_000))
    leaving = [team.ids["Aurora"], team.ids["Boreal"], team.ids["Coral"]]
    expect team.producer.send(Server.what_if.preview(leaving, none, none)).rescue_cost == 533_000
    expect team.producer.send(Server.what_if.preview(leaving, 533_000, none)).lost.is_empty()
  })
}
