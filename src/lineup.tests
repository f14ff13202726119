import tasks
import test_tabs
import server/scenarios { anonymous }
import ./helpers/accounts { joined }
import ./helpers/requests { figures, recording }
import ./main { play }
import ./starlight { starlight }

with scenarios

test "a new contest has no broadcasters, and a visitor can't look" with test_tabs {
  play(() => {
    expect joined("ann").0.open_tab("/").is_visible("No broadcasters have been invited yet.")
    expect anonymous().send(Server.lineup.current()) fails e and e.kind is :signed_out
  })
}

test "everyone sees the same fees" {
  play(() => {
    team = starlight()
    for client in [team.producer, team.ann, team.bo] {
      expect figures(client, row => row.fee)
        == "Aurora 480000, Boreal 240000, Coral 240000, Delta 120000, Echo 120000"
    }
  })
}

test "a liaison sees their own broadcasters' ceilings, and a producer sees them all" {
  play(() => {
    team = starlight()
    expect figures(team.ann, row => row.ceiling) == "Aurora 900000, Delta 140000, Fjord 50000"
    expect figures(team.ann, row => row.margin) == "Aurora 420000, Delta 20000, Fjord -7143"
    expect figures(team.bo, row => row.ceiling) == "Boreal 400000, Coral 450000, Echo 160000"
    expect team.producer.send(Server.lineup.current()).rows.count(row => row.ceiling is not none)
      == 6
  })
}

// They leave in two rounds, but each is measured against the weight of 12 that's left: Delta and
// Echo would pay 2/14 of the cost, which rounds up to 171,429, and Fjord 1/13, or 92,308.
test "a broadcaster that's priced out is short of the fee for joining those who remain" {
  play(() => {
    team = starlight()
    _ = team.bo.send(recording(team.bo, team.ids["Boreal"], :declined, none))
    expect figures(team.producer, row => row.margin)
      == "Aurora 100000, Coral 50000, Delta -31429, Echo -11429, Fjord -42308"
    expect figures(team.ann, row => row.margin) == "Aurora 100000, Delta -31429, Fjord -42308"
  })
}

test "a broadcaster that was priced out is back once another's yes lowers the fees" {
  play(() => {
    team = starlight()
    _ = team.bo.send(recording(team.bo, team.ids["Halo"], :confirmed, 999_000))
    expect figures(team.ann, row => row.fee).contains("Fjord 41379")
  })
}

test "two liaisons record at once, and the fees follow both" {
  play(() => {
    team = starlight()
    both = [
      (team.ann, recording(team.ann, team.ids["Delta"], :confirmed, 150_000)),
      (team.bo, recording(team.bo, team.ids["Boreal"], :declined, none)),
    ]
    _ = tasks.map_index(2, i => both[i].0.post_call(both[i].1))
    expect figures(team.producer, row => row.fee)
      == "Aurora 600000, Coral 300000, Delta 150000, Echo 150000"
  })
}
