import test_tabs
import server/scenarios { anonymous, checkpoint }
import ./answers
import ./helpers/accounts { id_of, joined, mailed_code, signed_in }
import ./helpers/requests { recording }
import ./main { play }
import ./people
import ./reset
import ./starlight { starlight }

test "a producer invites another, demotes them, and disables them" with scenarios, test_tabs {
  play(() => {
    (office, since) = (signed_in("admin").open_tab("/account"), checkpoint())
    office.click("Team")
    office.type("Their name", "ann")
    office.type("Their email", "ann@example.com")
    office.type("Their role", "producer")
    office.click("Invite")
    anonymous().send(Server.reset.set_password(mailed_code("ann", since), "a-password"))

    ann = signed_in("ann")
    expect ann.send(Server.people.list()).size == 2
    office.click("Make ann@example.com liaison")
    expect ann.send(Server.people.list()) fails e and e.kind is :forbidden
    office.click("Disable ann@example.com")
    expect ann.send(Server.people.list()) fails e and e.kind is :signed_out
  })
}

test "a liaison can't see or change the team" with scenarios {
  play(() => {
    ((ann, ann_id), (_, bo_id)) = (joined("ann"), joined("bo"))
    inviting = Server.people.invite("cy", "cy@example.com", :liaison)
    expect ann.send(inviting) fails e and e.kind is :forbidden
    expect ann.send(Server.people.list()) fails e and e.kind is :forbidden
    for id in [ann_id, bo_id, id_of(signed_in("admin"), "admin")] {
      expect ann.send(Server.people.set_role(id, :producer)) fails e and e.kind is :forbidden
      expect ann.send(Server.people.set_disabled(id, true)) fails e and e.kind is :forbidden
    }
  })
}

test "a producer can disable another, even the first, but not themselves" with scenarios {
  play(() => {
    ((ann, ann_id), first) = (joined("ann", :producer), signed_in("admin"))
    ann.send(Server.people.set_disabled(id_of(ann, "admin"), true))
    expect first.send(Server.people.list()) fails e and e.kind is :signed_out
    expect ann.send(Server.people.set_disabled(ann_id, true)) fails e and e.kind is :forbidden
  })
}

test "a disabled liaison is shut out, and the team shows what they leave to hand over"
    with scenarios, test_tabs {
  play(() => {
    team = starlight()
    (ann, id) = (team.ann, team.ids["Delta"])
    from_old_screen = recording(ann, id, :declined, none)
    tab = team.producer.open_tab("/people")
    tab.click("Disable ann@example.com")
    expect tab.is_visible("ann@example.com · 4 broadcasters")
    expect tab.is_visible("admin@example.com · 0 broadcasters")
    expect ann.send(Server.answers.dossier(id)) fails e and e.kind is :signed_out
    expect ann.send(from_old_screen) fails e and e.kind is :signed_out
  })
}

test "a producer is asked before a liaison gets to see every ceiling" with scenarios, test_tabs {
  play(() => {
    ((ann, _), tab) = (joined("ann"), signed_in("admin").open_tab("/people"))
    tab.click("Make ann@example.com producer")
    expect not ann.send(Server.account.is_producer())
    tab.click("Promote")
    expect ann.send(Server.account.is_producer())
  })
}
