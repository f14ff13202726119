// quintet.tests has the contest.
import tasks
import server/scenarios { TestClient, kill, start }
import ./answers
import ./broadcasters { Removal }
import ./helpers/accounts { joined, signed_in }
import ./helpers/contests { Contest, grants_of }
import ./helpers/requests { figures, granting, hand_over, positions, recording, resizing, totals }
import ./main { play }
import ./quintet { quintet }
import ./what_if

with scenarios

const one_over = "That would put the grants €1 over the fund."

test "a new contest has an empty fund" {
  play(() => {
    expect totals(signed_in("admin")) == "0: 0 promised, 0 free, pays 0"
  })
}

test "a grant stays promised until its broadcaster is removed, and adds nothing to a history" {
  play(() => {
    team = quintet()
    (producer, coral, echo) = (team.producer, team.ids["Coral"], team.ids["Echo"])
    _ = producer.send(granting(team.ids["Delta"], 0, 60))
    _ = producer.send(granting(echo, 0, 40))
    expect team.ids.values().all(id => positions(producer, id).size == 1)
    for _ in ["before Echo declines", "after"] {
      expect producer.send(granting(coral, 0, 1)) fails e and e.message == one_over
      expect producer.send(resizing(100, 99)) fails e and e.message == one_over
      expect totals(producer) == "100: 100 promised, 0 free, pays 0"
      _ = team.ann.send(recording(team.ann, echo, :declined, none))
    }

    removal = Removal { id: echo, name: "Echo", answer_count: 2 }
    producer.send(Server.broadcasters.remove(calls.Seen.of(removal)))
    expect totals(producer) == "100: 60 promised, 40 free, pays 0"
    expect producer.send(granting(echo, 0, 1)) fails e and e.kind is :not_found
    _ = producer.send(granting(coral, 0, 40))
    expect totals(producer) == "100: 100 promised, 0 free, pays 0"
  })
}

test "of two producers who promise the same money at once, exactly one succeeds" {
  play(() => {
    team = quintet()
    both = [(team.producer, "Delta"), (joined("Pia", :producer).0, "Echo")]
    outcomes = tasks.map_index(2, i => {
      _ = both[i].0.send(granting(team.ids[both[i].1], 0, 60)) catch e { return e.message }
      "Saved"
    })

    expect outcomes.sorted() == ["Saved", "That would put the grants €20 over the fund."]
    expect totals(team.producer) == "100: 60 promised, 40 free, pays 0"
  })
}

test "a producer can't lower the fund while another promises the same money" {
  play(() => {
    team = quintet()
    both = [
      (team.producer, granting(team.ids["Delta"], 0, 60)),
      (joined("Pia", :producer).0, resizing(100, 50)),
    ]
    _ = tasks.map_index(2, i => both[i].0.post_call(both[i].1))
    expect totals(team.producer) is "100: 60 promised, 40 free, pays 0"
      | "50: 0 promised, 50 free, pays 0"
  })
}

test "a screen that's behind is refused for the amount that has changed, and for no other" {
  play(() => {
    team = quintet()
    (producer, delta) = (team.producer, team.ids["Delta"])
    _ = producer.send(granting(delta, 0, 20))
    _ = producer.send(resizing(100, 200))
    expect producer.send(granting(delta, 0, 10)) fails e and e.code == "changed_elsewhere"
    expect producer.send(resizing(100, 300)) fails e and e.code == "changed_elsewhere"
    _ = producer.send(granting(team.ids["Echo"], 0, 5))
    expect totals(producer) == "200: 25 promised, 175 free, pays 0"
  })
}

test "a liaison can't see the fund, or change it or their own broadcaster's grant" {
  play(() => {
    team = quintet()
    expect team.bo.send(Server.support.overview()) fails e and e.kind is :forbidden
    for call in [resizing(100, 200), resizing(7, 200), granting(team.ids["Delta"], 0, 10)] {
      expect team.bo.send(call) fails e and e.message == "Only a producer can do that."
    }
  })
}

// What this person is sent of a broadcaster's grant, what it pays itself, what the fund pays and
// its margin.
fn standing(client: TestClient, id: Str) -> List<Int?> {
  row = client.send(Server.answers.dossier(id)).row
  [row.grant, row.pays_itself, row.fund_pays, row.margin]
}

test "a grant is only drawn on once the fee is over the ceiling, and lasts through a restart" {
  play(() => {
    team = quintet()
    (producer, delta) = (team.producer, team.ids["Delta"])
    _ = producer.send(granting(delta, 0, 10))
    expect producer.send(Server.what_if.candidates()).filter_map(it => it.followers) == [0]
    expect figures(team.ann, row => row.fee)
      == "Aurora 400, Boreal 400, Coral 200, Delta 100, Echo 100"
    expect totals(producer) == "100: 10 promised, 90 free, pays 0"
    expect standing(team.bo, delta) == [10, 100, 0, 50]

    _ = team.ann.send(recording(team.ann, team.ids["Boreal"], :declined, none))
    for _ in ["before a restart", "after"] {
      expect figures(team.ann, row => row.fee) == "Aurora 600, Coral 300, Delta 150, Echo 150"
      expect standing(team.bo, delta) == [10, 140, 10, 0]
      expect totals(producer) == "100: 10 promised, 90 free, pays 10"
      kill()
      start([])
    }
  })
}

test "the fund pays nothing for a broadcaster that its grant doesn't keep" {
  play(() => {
    team = quintet()
    (producer, delta) = (team.producer, team.ids["Delta"])
    _ = team.bo.send(recording(team.bo, delta, :confirmed, 70))
    _ = producer.send(granting(delta, 0, 20))
    expect standing(team.bo, delta) == [20, none, none, -10]
    expect totals(producer) == "100: 20 promised, 80 free, pays 0"
    expect figures(producer, row => row.fee) == "Aurora 437, Boreal 436, Coral 218, Echo 109"

    _ = producer.send(granting(delta, 20, 30))
    expect figures(producer, row => row.fee)
      == "Aurora 400, Boreal 400, Coral 200, Delta 100, Echo 100"
    expect standing(team.bo, delta) == [30, 70, 30, 0]

    _ = team.bo.send(recording(team.bo, delta, :declined, none))
    expect standing(team.bo, delta) == [30, none, none, none]
    expect totals(producer) == "100: 30 promised, 70 free, pays 0"
  })
}

test "a grant and the split of a fee go with the broadcaster to a new liaison" {
  play(() => {
    team = quintet()
    delta = team.ids["Delta"]
    _ = team.producer.send(granting(delta, 0, 10))
    _ = team.ann.send(recording(team.ann, team.ids["Boreal"], :declined, none))
    (seen, hidden): (List<Int?>, List<Int?>) = ([10, 140, 10, 0], [none, none, none, none])
    expect standing(team.bo, delta) == seen and standing(team.ann, delta) == hidden
    hand_over(team.producer, delta, team.ann_id)
    expect standing(team.bo, delta) == hidden and standing(team.ann, delta) == seen
  })
}

// Returns the call that "Save these grants" would make, from a preview of them that's made now.
fn saving(team: Contest, amounts: [(Str, Euros)]) -> calls.ExportCall<()> {
  grants = Map.of(amounts, ((name, amount)) => (team.ids[name], amount))
  shown = team.producer.send(Server.what_if.preview([team.ids["Boreal"]], 1_360, none, grants))
  Server.support.save_tried(Seen.of(shown.tried.map(it => GrantChange {
    id: it.id,
    label: it.label,
    replaces: it.saved,
    amount: it.amount,
  })))
}

test "tried grants are saved all together or not at all, and nothing else is" {
  play(() => {
    team = quintet()
    (producer, raises): (TestClient, [(Str, Euros)]) =
      (team.producer, [("Coral", 20), ("Delta", 30), ("Echo", 10)])
    _ = producer.send(resizing(100, 50))
    expect producer.send(saving(team, raises)) fails e
      and e.message == "That would put the grants €10 over the fund."
    expect team.bo.send(saving(team, raises[..1])) fails e and e.kind is :forbidden
    expect grants_of(team) == [0, 0, 0, 0, 0]

    _ = producer.send(resizing(50, 60))
    producer.send(saving(team, raises))
    expect grants_of(team) == [0, 0, 20, 30, 10]
    expect figures(producer, row => row.fee)
      == "Aurora 400, Boreal 400, Coral 200, Delta 100, Echo 100"
    expect team.ids.values().all(id => positions(producer, id).size == 1)

    // Only the total counts, so money can move from one to another while the fund is full.
    producer.send(saving(team, [("Aurora", 30), ("Delta", 0)]))
    expect grants_of(team) == [30, 0, 20, 0, 10]
  })
}

test "no tried grant is saved if one has changed, or its broadcaster gone, since the preview" {
  play(() => {
    team = quintet()
    (late, pia) = (saving(team, [("Echo", 5), ("Delta", 10)]), joined("Pia", :producer).0)
    _ = pia.send(granting(team.ids["Delta"], 0, 20))
    expect team.producer.send(late) fails e and e.code == "changed_elsewhere"
    expect grants_of(team) == [0, 0, 0, 20, 0]

    too_late = saving(team, [("Echo", 5), ("Coral", 10)])
    removal = Removal { id: team.ids["Coral"], name: "Coral", answer_count: 1 }
    pia.send(Server.broadcasters.remove(Seen.of(removal)))
    expect team.producer.send(too_late) fails e and e.kind is :not_found
    expect grants_of(team) == [0, 0, 20, 0]
  })
}

test "of two sets of tried grants that don't fit together, one is saved whole" {
  play(() => {
    team = quintet()
    both = [
      (team.producer, saving(team, [("Aurora", 30), ("Boreal", 30)])),
      (joined("Pia", :producer).0, saving(team, [("Delta", 30), ("Echo", 30)])),
    ]
    _ = tasks.map_index(2, i => both[i].0.post_call(both[i].1))
    expect grants_of(team) is [30, 30, 0, 0, 0] | [0, 0, 0, 30, 30]
  })
}
