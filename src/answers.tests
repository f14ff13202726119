import tasks
import server/scenarios
import ../share/terms { Terms }
import ./broadcasters { Removal }
import ./helpers/contests { Contest, Invitee, set_up }
import ./helpers/requests { hand_over, positions, recording }
import ./main { play }

with scenarios

const first_answer = Edit.of(Position {}, Position { answer: :confirmed, ceiling: 700 })

// Returns a contest whose one broadcaster is Ann's and hasn't answered, and that broadcaster's id.
fn solo() -> (Contest, Text) {
  team = set_up(Terms {}, [Invitee("Aurora", "Norway", :small, :ann, :awaiting, none)])
  (team, team.ids["Aurora"])
}

test "each different answer is kept, newest first" {
  play(() => {
    (Contest { producer, ann, .. }, id) = solo()
    for ceiling in [700, 700, 500] { _ = ann.send(recording(ann, id, :wavering, ceiling)) }
    expect positions(producer, id).filter_map(saved => saved.ceiling) == [500, 700]
  })
}

test "a history is full at a thousand answers, and can still be read and removed" {
  set_time_limit(2m)
  play(() => {
    (Contest { producer, ann, .. }, id) = solo()
    var saved = Position {}
    for ceiling in 0..1_000 {
      saved = ann.send(Server.answers.record(id, Edit.of(saved, Position { ceiling })))
    }

    expect ann.send(recording(ann, id, :confirmed, 700)) fails e and e.kind is :invalid
    expect ann.send(Server.answers.record(id, Edit.of(saved, saved))) == saved
    expect positions(producer, id).size == 1_000
    seen = calls.Seen.of(Removal { id, name: "Aurora", answer_count: 1_000 })
    producer.send(Server.broadcasters.remove(seen))
  })
}

test "neither another liaison nor a producer can record an answer" {
  play(() => {
    (Contest { producer, ann, bo, .. }, id) = solo()
    for other in [bo, producer] {
      expect other.send(Server.answers.record(id, first_answer)) fails e
        and e.message == "Only this broadcaster's liaison can record its answer."
    }

    expect positions(ann, id).is_empty()
  })
}

test "a broadcaster's file goes with it to a new liaison" {
  play(() => {
    (Contest { producer, ann, bo, bo_id, .. }, id) = solo()
    _ = ann.send(Server.answers.record(id, first_answer))
    from_old_screen = recording(ann, id, :declined, none)
    expect bo.send(Server.answers.dossier(id)).history is none

    hand_over(producer, id, bo_id)
    expect ann.send(from_old_screen) fails e and e.kind is :forbidden
    expect ann.send(Server.answers.dossier(id)).history is none
    expect positions(bo, id) == [Position { answer: :confirmed, ceiling: 700 }]
  })
}

test "of two answers sent at once from the same old screen, only one is saved" {
  play(() => {
    (Contest { ann, .. }, id) = solo()
    both = [recording(ann, id, :confirmed, 700), recording(ann, id, :wavering, 500)]
    replies = tasks.map_index(2, i => ann.post_call(both[i]))
    expect replies.count(reply => reply.status() == 200) == 1
    expect positions(ann, id).size == 1
  })
}

test "an answer is saved once, even if the server crashes or its disk fails" {
  play(() => {
    (Contest { ann, .. }, id) = solo()
    same_call = ann.with_header("idempotency-key", "first")
    _ = simulate(() => same_call.post_call(Server.answers.record(id, first_answer)))
    _ = same_call.send(Server.answers.record(id, first_answer))
    expect positions(ann, id).size == 1
  })
}

test "a broadcaster that has answered since the producer looked isn't removed until they look again" {
  play(() => {
    (Contest { producer, ann, .. }, id) = solo()
    _ = ann.send(Server.answers.record(id, first_answer))
    from_old_screen = recording(ann, id, :declined, none)
    seen = Removal { id, name: "Aurora", answer_count: 0 }
    expect producer.send(Server.broadcasters.remove(calls.Seen.of(seen))) fails e
      and e.code == "changed_elsewhere"

    producer.send(Server.broadcasters.remove(calls.Seen.of(Removal { ..seen, answer_count: 1 })))
    expect ann.send(from_old_screen) fails e and e.message == "That broadcaster isn't on the list."
  })
}

test "the server refuses a ceiling that the page wouldn't send" {
  play(() => {
    (Contest { ann, .. }, id) = solo()
    for (ceiling, is_valid) in [
      ("null", false), ("-1", false), ("0.5", false), ("1000000001", false), ("0", true),
    ] {
      change = `{"was":{},"now":{"answer":"confirmed","ceiling":` + ceiling + "}}"
      reply = ann.with_header("idempotency-key", "try{ceiling}")
        .post("/_calls/answers/record", `{"id":"` + id + `","change":` + change + "}")
      expect reply.status() == if is_valid { 200 } else { 400 }
    }

    expect positions(ann, id) == [Position { answer: :confirmed, ceiling: 0 }]
  })
}
