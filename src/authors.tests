// Who a history says recorded each answer. trio.tests has the contest.
import random
import test_tabs { BrowserTab, css }
import server/scenarios { wait }
import ./account
import ./helpers/accounts { joined, renaming, signed_in }
import ./helpers/requests { adding, hand_over, recording }
import ./main { play }
import ./people
import ./roles { Role }
import ./trio { trio }

with scenarios, test_tabs

// Returns what's shown before each answer's time, newest first.
fn authors(tab: BrowserTab) -> List<Text> {
  tab.texts(css(".timeline small")).map(line => Text(line.cut_text(" · Mar 1, 2027").0))
}

test "a producer sees each author's address, whoever has their name now, and a liaison doesn't" {
  play(() => {
    team = trio()
    _ = team.ann.send(renaming(team.ann, "Ann Berg"))
    _ = team.bo.send(renaming(team.bo, "Ann"))
    expect authors(team.producer.open_tab("/broadcasters/{team.ids["RTS (Serbia)"]}"))
      == ["Ann (bo@example.com)"]
    expect authors(team.producer.open_tab("/broadcasters/{team.ids["Aurora"]}"))
      == ["Ann Berg (ann@example.com)"]

    hand_over(team.producer, team.ids["RTS (Serbia)"], team.ann_id)
    tab = team.ann.open_tab("/broadcasters/{team.ids["RTS (Serbia)"]}")
    expect authors(tab) == ["Ann"]
    for section in ["Line-up", "Mine", "Your account"] { tab.click(section) }
    expect not tab.received_text().contains("bo@")
  })
}

test "a producer who is made a liaison is sent no more addresses, even on a page that's open" {
  play(() => {
    (team, (cy, cy_id)) = (trio(), joined("Cy", :producer))
    hand_over(team.producer, team.ids["RTS (Serbia)"], cy_id)
    tab = cy.open_tab("/broadcasters/{team.ids["RTS (Serbia)"]}")
    expect authors(tab) == ["Bo (bo@example.com)"]
    as_producer = tab.received_text()

    // A new name changes the history, so the open page has to be sent it again.
    team.producer.send(Server.people.set_role(cy_id, :liaison))
    _ = team.bo.send(renaming(team.bo, "Bo Lund"))
    wait(15s)
    expect authors(tab) == ["Bo Lund"]
    tab.reload()
    expect authors(tab) == ["Bo Lund"]
    expect tab.received_text().split_text("bo@").size == as_producer.split_text("bo@").size
  })
}

test "whatever people are called, and wherever they've gone, each answer leads to its account" (
  seed: u32,
) {
  set_time_limit(2m)
  play(() => {
    (producer, mailboxes) = (signed_in("admin"), ["ann", "bo", "cy"])
    people = mailboxes.map(mailbox => joined(mailbox))
    (ann, ann_id) = people[0]
    id = producer.send(adding("Aurora", liaison_id: ann_id))
    _ = ann.send(recording(ann, id, :confirmed, 0))
    wanted_names = ["ann", "bo", "Аnn", "ann (ann@example.com)", "ann@example.com"]
    var rng = random.new(seed), recorded_by: List<Int> = [0]
    for ceiling in 1..8 {
      who = rng.below(people.size)
      (person, person_id) = people[who]
      hand_over(producer, id, person_id)
      _ = person.post_call(renaming(person, wanted_names[rng.below(wanted_names.size)]))
      _ = person.send(recording(person, id, :confirmed, ceiling))
      recorded_by.push(who)
    }

    names = people.map(person => person.0.send(Server.account.my_name()))
    producer.send(Server.people.set_role(people[rng.below(3)].1, Role.all[rng.below(2)]))
    producer.send(Server.people.set_disabled(people[rng.below(3)].1, true))
    expect authors(producer.open_tab("/broadcasters/{id}"))
      == recorded_by.reversed().map(who => "{names[who]} ({mailboxes[who]}@example.com)")
  })
}
