// What becomes of an invitation when its sender stops being a producer.
import tasks
import test_tabs { css }
import server/scenarios { anonymous, checkpoint, kill, start, wait }
import ./account
import ./helpers/accounts {
  can_join, disabled_names, id_of, invite, joined, mailed_code, signed_in,
}
import ./helpers/requests { hand_over }
import ./main { play }
import ./people
import ./quintet { quintet }
import ./reset
import ./roles { Role }
import ./answers

with scenarios, test_tabs

test "a producer who is disabled or demoted takes their open invitations with them" {
  play(() => {
    team = quintet()
    (me, (pia, pia_id)) = (team.producer, joined("Pia", :producer))
    (quin, rae, sam) = (invite(pia, "Quin", :producer), invite(pia, "Rae"), invite(pia, "Sam"))
    tom = invite(me, "Tom")
    hand_over(me, team.ids["Echo"], id_of(me, "rae"))
    expect can_join(sam)

    tab = me.open_tab("/people")
    is_demoted = each(false, true)
    tab.click(if is_demoted { "Make pia@example.com liaison" } else { "Disable pia@example.com" })
    expect not can_join(quin) and not can_join(rae)

    wait(11m)  // No second link is sent within ten minutes.
    since = checkpoint()
    for name in ["quin", "rae"] {
      anonymous().send(Server.reset.send_link("{name}@example.com"))
      expect tab.has_text(css(".list li", showing: "{name}@example.com"), "Disabled")
    }

    wait(1m)
    expect since.outgoing_calls("MAIL").is_empty()
    expect tab.is_visible("rae@example.com · 1 broadcaster")
    expect signed_in("sam").send(Server.account.my_name()) == "Sam" and can_join(tom)

    me.send(Server.people.set_disabled(pia_id, false))
    me.send(Server.people.set_role(pia_id, :producer))
    expect disabled_names(me) == ["Quin", "Rae"]

    wait(2s)
    tab.click("Enable rae@example.com")
    new_link = mailed_code("rae", since)
    me.send(Server.people.set_disabled(pia_id, true))
    expect not can_join(rae) and can_join(new_link)
  })
}

test "only a person's latest invitation counts, and a deleted one can be sent again" {
  play(() => {
    team = quintet()
    (me, (pia, pia_id), echo) = (team.producer, joined("Pia", :producer), team.ids["Echo"])
    (first_link, _) = (invite(pia, "Quin"), invite(pia, "Rae"))
    second_link = invite(me, "Quin")
    hand_over(me, echo, id_of(me, "rae"))
    me.send(Server.people.set_disabled(pia_id, true))
    expect disabled_names(me) == ["Pia", "Rae"]
    expect not can_join(first_link) and can_join(second_link)

    me.send(Server.people.withdraw(id_of(me, "rae")))
    row = me.send(Server.answers.dossier(echo)).row
    expect row.liaison == "Nobody" and row.fee == 100
    expect can_join(invite(me, "Rae"))
  })
}

test "enabling someone who hasn't accepted mails them a new link" {
  play(() => {
    me = signed_in("admin")
    old_link = invite(me, "Rae", each(Role.liaison, :producer))
    since = checkpoint()
    for is_disabled in [true, false] {
      me.send(Server.people.set_disabled(id_of(me, "rae"), is_disabled))
    }

    new_link = mailed_code("rae", since)
    expect not can_join(old_link) and can_join(new_link)
  })
}

test "an invitation that's sent just as its sender is disabled is refused, or disabled too" {
  play(() => {
    (me, (pia, pia_id)) = (signed_in("admin"), joined("Pia", :producer))
    requests = [
      me.new_call(
        each(Server.people.set_disabled(pia_id, true), Server.people.set_role(pia_id, :liaison))
      ),
      pia.new_call(Server.people.invite("Quin", "quin@example.com", :producer)),
    ]

    first = each(0, 1)
    replies = tasks.map_index(2, i => requests[(first + i) % 2].send())
    expect replies[first].status() == 200
    expect me.send(Server.people.list()).all(it => it.is_disabled or not it.is_invited)
  })
}

test "with no mail, someone who has accepted can be enabled, but not someone who needs a link" {
  play(() => {
    (me, (_, ann_id)) = (signed_in("admin"), joined("Ann"))
    _ = invite(me, "Rae")
    kill()
    start(["MAIL_FROM="])
    rae_id = id_of(me, "rae")
    for id in [ann_id, rae_id] { me.send(Server.people.set_disabled(id, true)) }
    me.send(Server.people.set_disabled(ann_id, false))
    expect me.send(Server.people.set_disabled(rae_id, false)) fails e
      and e.message == "This site can't send email yet."
    expect disabled_names(me) == ["Rae"]
  })
}
