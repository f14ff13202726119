import tasks
import server/scenarios { TestClient }
import ./broadcasters { Removal }
import ./helpers/accounts { joined, signed_in }
import ./helpers/requests { positions, recording }
import ./main { play }

with scenarios

const aurora = Broadcaster { name: "Aurora", country: "Norway", band: :small, liaison_id: none }
const first_answer = Edit.of(Position {}, Position { answer: :confirmed, ceiling: 700 })

// Returns Ann, and the id of a broadcaster of hers that hasn't answered.
fn ann_and_aurora() -> (TestClient, Text) {
  (ann, liaison_id) = joined("ann")
  (ann, signed_in("admin").send(Server.broadcasters.add(Broadcaster { ..aurora, liaison_id })))
}

test "each different answer is kept, newest first" {
  play(() => {
    (ann, id) = ann_and_aurora()
    for ceiling in [700, 700, 500] { _ = ann.send(recording(ann, id, :wavering, ceiling)) }
    expect positions(signed_in("admin"), id).filter_map(saved => saved.ceiling) == [500, 700]
  })
}

test "a history is full at a thousand answers, and can still be read and removed" {
  set_time_limit(2m)
  play(() => {
    ((ann, id), producer) = (ann_and_aurora(), signed_in("admin"))
    var saved = Position {}
    for ceiling in 0..1_000 {
      saved = ann.send(Server.answers.record(id, Edit.of(saved, Position { ceiling })))
    }

    expect ann.send(recording(ann, id, :confirmed, 700)) fails e and e.kind is :invalid
    expect ann.send(Server.answers.record(id, Edit.of(saved, saved))) == saved
    expect positions(producer, id).size == 1_000
    seen = calls.Seen.of(Removal { id, name: "Aurora", answer_count: 1_000 })
    producer.send(Server.broadcasters.remove(seen))
  })
}

test "neither another liaison nor a producer can record an answer" {
  play(() => {
    (ann, id) = ann_and_aurora()
    for other in [joined("bo").0, signed_in("admin")] {
      expect other.send(Server.answers.record(id, first_answer)) fails e
        and e.message == "Only this broadcaster's liaison can record its answer."
    }

    expect positions(ann, id).is_empty()
  })
}

test "a broadcaster's file goes with it to a new liaison" {
  play(() => {
    ((ann, id), (bo, bo_id)) = (ann_and_aurora(), joined("bo"))
    _ = ann.send(Server.answers.record(id, first_answer))
    from_old_screen = recording(ann, id, :declined, none)
    seen_by_bo = bo.send(Server.answers.dossier(id))
    expect seen_by_bo.history is none

    handover = Edit.of(seen_by_bo.details, Broadcaster { ..aurora, liaison_id: bo_id })
    _ = signed_in("admin").send(Server.broadcasters.update(id, handover))
    expect ann.send(from_old_screen) fails e and e.kind is :forbidden
    expect ann.send(Server.answers.dossier(id)).history is none
    expect positions(bo, id) == [Position { answer: :confirmed, ceiling: 700 }]
  })
}

test "of two answers sent at once from the same old screen, only one is saved" {
  play(() => {
    (ann, id) = ann_and_aurora()
    both = [recording(ann, id, :confirmed, 700), recording(ann, id, :wavering, 500)]
    replies = tasks.map_index(2, i => ann.post_call(both[i]))
    expect replies.count(reply => reply.status() == 200) == 1
    expect positions(ann, id).size == 1
  })
}

test "an answer is saved once, even if the server crashes or its disk fails" {
  play(() => {
    (ann, id) = ann_and_aurora()
    same_call = ann.with_header("idempotency-key", "first")
    _ = simulate(() => same_call.post_call(Server.answers.record(id, first_answer)))
    _ = same_call.send(Server.answers.record(id, first_answer))
    expect positions(ann, id).size == 1
  })
}

test "a broadcaster that has answered since the producer looked isn't removed until they look again" {
  play(() => {
    ((ann, id), producer) = (ann_and_aurora(), signed_in("admin"))
    _ = ann.send(Server.answers.record(id, first_answer))
    from_old_screen = recording(ann, id, :declined, none)
    seen = Removal { id, name: "Aurora", answer_count: 0 }
    expect producer.send(Server.broadcasters.remove(calls.Seen.of(seen))) fails e
      and e.code == "changed_elsewhere"

    producer.send(Server.broadcasters.remove(calls.Seen.of(Removal { ..seen, answer_count: 1 })))
    expect ann.send(from_old_screen) fails e and e.message == "That broadcaster isn't on the list."
  })
}

test "the server refuses a ceiling that the page wouldn't send" {
  play(() => {
    (ann, id) = ann_and_aurora()
    for (ceiling, is_valid) in [
      ("null", false), ("-1", false), ("0.5", false), ("1000000001", false), ("0", true),
    ] {
      change = `{"was":{},"now":{"answer":"confirmed","ceiling":` + ceiling + "}}"
      reply = ann.with_header("idempotency-key", "try{ceiling}")
        .post("/_calls/answers/record", `{"id":"` + id + `","change":` + change + "}")
      expect reply.status() == if is_valid { 200 } else { 400 }
    }

    expect positions(ann, id) == [Position { answer: :confirmed, ceiling: 0 }]
  })
}
