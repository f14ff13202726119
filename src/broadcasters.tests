import tasks
import server/scenarios { TestClient, kill, start }
import ./helpers/accounts { joined, signed_in }
import ./lineup
import ./main { play }
import ./people

with scenarios

const aurora = Broadcaster { name: "Aurora", country: "Norway", band: :small, liaison_id: none }

fn listed_names(client: TestClient) -> List<Text> {
  client.send(Server.lineup.current()).rows.map(row => row.name)
}

test "a broadcaster is added once, even if the call is sent again after a restart" {
  play(() => {
    producer = signed_in("admin")
    same_call = producer.with_header("idempotency-key", "first")
    id = same_call.send(Server.broadcasters.add(aurora))
    kill()
    start([])
    expect same_call.send(Server.broadcasters.add(aurora)) == id
    expect listed_names(producer) == ["Aurora"]
  })
}

test "of two producers who add the same broadcaster at once, one is told that it's there" {
  play(() => {
    producers = [signed_in("admin"), joined("pia", :producer).0]
    spellings = [aurora, Broadcaster { ..aurora, name: " AURORA" }]
    replies = tasks.map_index(2, i => producers[i].post_call(Server.broadcasters.add(spellings[i])))
    expect replies.count(reply => reply.contains("is already on the list")) == 1
    expect listed_names(producers[0]).size == 1
  })
}

test "a liaison can't change the list, even for their own broadcaster" {
  play(() => {
    (ann, ann_id) = joined("ann")
    hers = Broadcaster { ..aurora, liaison_id: ann_id }
    id = signed_in("admin").send(Server.broadcasters.add(hers))
    change = Edit.of(hers, Broadcaster { ..hers, band: :major })
    expect ann.send(Server.broadcasters.add(Broadcaster { ..hers, name: "Other" })) fails e
      and e.kind is :forbidden
    expect ann.send(Server.broadcasters.update(id, change)) fails e and e.kind is :forbidden
    expect ann.send(Server.broadcasters.remove(Seen.of(Removal {
      id,
      name: "Aurora",
      answer_count: 0,
    }))) fails e and e.kind is :forbidden
  })
}

test "a liaison who has been disabled keeps their broadcasters, but gets no more" {
  play(() => {
    (producer, (_, ann_id)) = (signed_in("admin"), joined("ann"))
    hers = Broadcaster { ..aurora, liaison_id: ann_id }
    id = producer.send(Server.broadcasters.add(hers))
    producer.send(Server.people.set_disabled(ann_id, true))
    _ = producer.send(Server.broadcasters.update(id, Edit.of(hers, Broadcaster {
      ..hers,
      band: :major,
    })))

    for liaison_id in [ann_id, "nobody"] {
      adding = Server.broadcasters.add(Broadcaster { ..aurora, name: "Other", liaison_id })
      expect producer.send(adding) fails e and e.message == "That person is no longer on the team."
    }
  })
}

test "deleting an invitation leaves that person's broadcasters with no liaison" {
  play(() => {
    producer = signed_in("admin")
    producer.send(Server.people.invite("Ann", "ann@example.com", :liaison))
    ann = producer.send(Server.people.list()).first_where(person => person.is_invited) else never
    id = producer.send(Server.broadcasters.add(Broadcaster { ..aurora, liaison_id: ann.id }))
    producer.send(Server.people.withdraw(ann.id))
    resized = Broadcaster { ..aurora, band: :major }
    expect producer.send(Server.broadcasters.update(id, Edit.of(aurora, resized))) == resized
  })
}
