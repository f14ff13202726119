// Which names people may take. trio.tests has the contest.
import tasks
import test_tabs { css }
import server/scenarios
import ./account
import ./helpers/accounts { renaming }
import ./main { play }
import ./people
import ./trio { trio }

with scenarios, test_tabs

test "a liaison can't take a colleague's name, even once she's disabled" {
  play(() => {
    team = trio()
    if each(false, true) {
      team.producer.send(Server.people.set_disabled(team.ann_id, true))
    }

    tab = team.bo.open_tab("/account")
    for name in ["Ann", " ANN "] {
      tab.type("Your name", name)
      tab.click("Save name")
      expect team.bo.send(Server.account.my_name()) == "Bo"
      expect tab.texts(css(".field-error")) == ["Someone else on the team has that name."]
      expect tab.attribute("Your name", "aria-invalid") == "true"
    }

    tab.type("Your name", "Bo Lund")
    tab.click("Save name")
    expect team.bo.send(Server.account.my_name()) == "Bo Lund"
  })
}

test "a producer invites a second Ann, and the first can still save her name" {
  play(() => {
    team = trio()
    team.producer.send(Server.people.invite("Ann", "ann2@example.com", :liaison))
    expect team.producer.send(Server.people.list()).count(person => person.name == "Ann") == 2
    tab = team.ann.open_tab("/account")
    tab.click("Save name")
    expect tab.is_visible("Your name has been saved.")
  })
}

test "an invited person's name is taken until their invitation is deleted, even for a producer" {
  play(() => {
    team = trio()
    (producer, person) = (team.producer, each(team.bo, team.producer))
    producer.send(Server.people.invite("Zoë", "zoe@example.com", :liaison))
    for name in ["ZOË", "Zoe\u{308}", "\u{a0}Zoë"] {
      expect person.send(renaming(person, name)) fails e and e.kind is :invalid
    }

    zoe = producer.send(Server.people.list()).first_where(it => it.is_invited) else never
    producer.send(Server.people.withdraw(zoe.id))
    expect person.send(renaming(person, "Zoë")).name == "Zoë"
  })
}

test "people can respell their own name, unless a colleague has it too" {
  play(() => {
    team = trio()
    expect team.ann.send(renaming(team.ann, "ANN")).name == "ANN"
    team.producer.send(Server.people.invite("Ann", "ann2@example.com", :liaison))
    expect team.ann.send(renaming(team.ann, "Ann")) fails e and e.kind is :invalid
  })
}

test "of two people who take one name at once, only one gets it" {
  play(() => {
    team = trio()
    both = [(team.ann, renaming(team.ann, "Cy")), (team.bo, renaming(team.bo, "cy"))]
    replies = tasks.map_index(2, i => both[i].0.post_call(both[i].1))
    expect replies.map(reply => reply.status()).sorted() == [200, 400]
  })
}

test "a producer can't get another's name by inviting themselves" {
  play(() => {
    producer = trio().producer
    expect producer.send(Server.people.invite("Ann", "admin@example.com", :producer)) fails e
      and e.code == "taken"
  })
}
