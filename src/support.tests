// quintet.tests has the contest.
import tasks
import server/scenarios { TestClient }
import ./account { signed_in }
import ./answers { positions, recording }
import ./broadcasters { Removal }
import ./main { play }
import ./people { invited }
import ./quintet { quintet }

with scenarios

// These two return the call that a screen would make, if it showed the amount as `was`.
pub fn resizing(was: Euros, now: Euros) -> calls.ExportCall<Money> {
  Server.support.set_size(Edit.of(Money { amount: was }, Money { amount: now }))
}

pub fn granting(id: Str, was: Euros, now: Euros) -> calls.ExportCall<Money> {
  Server.support.set_grant(id, Edit.of(Money { amount: was }, Money { amount: now }))
}

pub fn totals(producer: TestClient) -> Text {
  shown = producer.send(Server.support.overview())
  "{shown.size}: {shown.promised} promised, {shown.free} free"
}

const one_over = "That would put the grants €1 over the fund."

test "a new contest has an empty fund" {
  play(() => { expect totals(signed_in("admin")) == "0: 0 promised, 0 free" })
}

test "a grant stays promised until its broadcaster is removed, and adds nothing to a history" {
  play(() => {
    team = quintet()
    (producer, coral, echo) = (team.producer, team.ids["Coral"], team.ids["Echo"])
    _ = producer.send(granting(team.ids["Delta"], 0, 60))
    _ = producer.send(granting(echo, 0, 40))
    expect team.ids.values().all(id => positions(producer, id).size == 1)
    for _ in ["before Echo declines", "after"] {
      expect producer.send(granting(coral, 0, 1)) fails e and e.message == one_over
      expect producer.send(resizing(100, 99)) fails e and e.message == one_over
      expect totals(producer) == "100: 100 promised, 0 free"
      _ = team.ann.send(recording(team.ann, echo, :declined, none))
    }

    removal = Removal { id: echo, name: "Echo", answer_count: 2 }
    producer.send(Server.broadcasters.remove(calls.Seen.of(removal)))
    expect totals(producer) == "100: 60 promised, 40 free"
    expect producer.send(granting(echo, 0, 1)) fails e and e.kind is :not_found
    _ = producer.send(granting(coral, 0, 40))
    expect totals(producer) == "100: 100 promised, 0 free"
  })
}

test "of two producers who promise the same money at once, exactly one succeeds" {
  play(() => {
    team = quintet()
    both = [(team.producer, "Delta"), (invited("Pia", :producer).0, "Echo")]
    outcomes = tasks.map_index(2, i => {
      _ = both[i].0.send(granting(team.ids[both[i].1], 0, 60)) catch e { return e.message }
      "Saved"
    })

    expect outcomes.sorted() == ["Saved", "That would put the grants €20 over the fund."]
    expect totals(team.producer) == "100: 60 promised, 40 free"
  })
}

test "nor can one lower the fund while another promises it" {
  play(() => {
    team = quintet()
    both = [
      (team.producer, granting(team.ids["Delta"], 0, 60)),
      (invited("Pia", :producer).0, resizing(100, 50)),
    ]
    _ = tasks.map_index(2, i => both[i].0.post_call(both[i].1))
    expect totals(team.producer) is "100: 60 promised, 40 free" | "50: 0 promised, 50 free"
  })
}

test "a screen that's behind is refused for the amount that has changed, and for no other" {
  play(() => {
    team = quintet()
    (producer, delta) = (team.producer, team.ids["Delta"])
    _ = producer.send(granting(delta, 0, 20))
    _ = producer.send(resizing(100, 200))
    expect producer.send(granting(delta, 0, 10)) fails e and e.code == "changed_elsewhere"
    expect producer.send(resizing(100, 300)) fails e and e.code == "changed_elsewhere"
    _ = producer.send(granting(team.ids["Echo"], 0, 5))
    expect totals(producer) == "200: 25 promised, 175 free"
  })
}

test "a liaison can't see the fund, or change it or their own broadcaster's grant" {
  play(() => {
    team = quintet()
    expect team.bo.send(Server.support.overview()) fails e and e.kind is :forbidden
    for call in [resizing(100, 200), resizing(7, 200), granting(team.ids["Delta"], 0, 10)] {
      expect team.bo.send(call) fails e and e.message == "Only a producer can do that."
    }
  })
}
