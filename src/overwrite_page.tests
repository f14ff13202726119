// "Save these grants" and a colleague's change to one of them. quintet.tests has the contest.
import test_tabs
import server/scenarios { becomes_true, wait }
import ./helpers/accounts { change_password_elsewhere, joined }
import ./helpers/contests { Contest, grants_of }
import ./helpers/previews { is_stopped, open_with_boreal_ticked, tried, try_grant }
import ./helpers/requests { granting }
import ./helpers/screens { reconnect, sign_in_by_form }
import ./main { play }
import ./quintet { quintet }

with scenarios, test_tabs

test "a change that was missed offline stops the first save, whatever was tried meanwhile" {
  play(() => {
    team = quintet()
    (tab, pia) = (team.producer.open_tab("/what-if"), joined("Pia", :producer).0)
    (is_changed, tries_echo) = (each(true, false), each(false, true))
    try_grant(tab, "Delta", "5")
    tab.set_network(:offline)
    if is_changed { _ = pia.send(granting(team.ids["Delta"], 0, 20)) }
    if tries_echo { try_grant(tab, "Echo", "7") } else { tab.click("Boreal leaves") }
    reconnect(tab)
    if is_changed {
      tab.click("Save these grants")
      expect grants_of(team) == [0, 0, 0, 20, 0] and is_stopped(tab)
      expect tried(tab) == "Delta Saved: €20 €5{if tries_echo { " Echo Saved: €0 €7" } else { "" }}"
    }

    tab.click("Save these grants")
    expect grants_of(team) == [0, 0, 0, 5, if tries_echo { 7 } else { 0 }]
  })
}

test "a change that was made while the page asked for a new sign-in stops the first save" {
  play(() => {
    team = quintet()
    (tab, pia) = (team.producer.open_tab("/what-if"), joined("Pia", :producer).0)
    try_grant(tab, "Delta", "5")
    change_password_elsewhere()
    wait(40s)
    expect tab.is_visible("Your session has ended.")
    _ = pia.send(granting(team.ids["Delta"], 0, 20))
    sign_in_by_form(tab, "admin", "a-password")
    as_pia = Contest { ..team, producer: pia }
    tab.click("Save these grants")
    expect grants_of(as_pia) == [0, 0, 0, 20, 0] and is_stopped(tab)
    tab.click("Save these grants")
    expect grants_of(as_pia) == [0, 0, 0, 5, 0]
  })
}

test "a raise that was tried offline doesn't cut a colleague's grant at the first save" {
  play(() => {
    team = quintet()
    (tab, pia) = (open_with_boreal_ticked(team), joined("Pia", :producer).0)
    tab.set_network(:offline)
    tab.click("Try this raise")
    _ = pia.send(granting(team.ids["Delta"], 0, 20))
    reconnect(tab)
    tab.click("Save these grants")
    expect grants_of(team) == [0, 0, 0, 20, 0] and is_stopped(tab)
    expect tried(tab) == "Delta Saved: €20 €10"
    tab.click("Save these grants")
    expect grants_of(team) == [0, 0, 0, 10, 0]
  })
}

test "neither a double click nor a press that never arrived replaces a colleague's grant" {
  play(() => {
    team = quintet()
    (tab, pia) = (team.producer.open_tab("/what-if"), joined("Pia", :producer).0)
    try_grant(tab, "Delta", "5")
    _ = pia.send(granting(team.ids["Delta"], 0, 20))
    wait(2s)
    if each(false, true) {
      tab.set_network(:offline)
      tab.click("Save these grants")
      wait(40s)
      reconnect(tab)
    }

    tab.double_click("Save these grants")
    wait(2s)
    expect grants_of(team) == [0, 0, 0, 20, 0] and is_stopped(tab)
  })
}

test "after a stopped save, a colleague's change to a grant that wasn't in it stops the next" {
  play(() => {
    team = quintet()
    (tab, pia) = (team.producer.open_tab("/what-if"), joined("Pia", :producer).0)
    try_grant(tab, "Delta", "5")
    _ = pia.send(granting(team.ids["Delta"], 0, 20))
    wait(2s)
    tab.set_network(:late_request(3s))
    tab.click("Save these grants")
    try_grant(tab, "Echo", "7")
    changes_echo = each(false, true)
    if changes_echo { _ = pia.send(granting(team.ids["Echo"], 0, 30)) }
    reconnect(tab)
    expect is_stopped(tab)
    tab.click("Save these grants")
    expect grants_of(team) == if changes_echo { [0, 0, 0, 20, 30] } else { [0, 0, 0, 5, 7] }
  })
}

test "a producer's own slow save doesn't stop the next one" {
  play(() => {
    team = quintet()
    tab = team.producer.open_tab("/what-if")
    try_grant(tab, "Delta", "5")
    tab.set_network(:late_request(3s))
    tab.click("Save these grants")
    try_grant(tab, "Delta", "7")
    reconnect(tab)
    expect tried(tab) == "Delta Saved: €5 €7"
    tab.click("Save these grants")
    expect grants_of(team) == [0, 0, 0, 7, 0]
  })
}

test "trying another amount doesn't get past a colleague's change, but starting over does" {
  play(() => {
    team = quintet()
    (tab, pia) = (team.producer.open_tab("/what-if"), joined("Pia", :producer).0)
    try_grant(tab, "Delta", "5")
    _ = pia.send(granting(team.ids["Delta"], 0, 20))
    expect becomes_true(15s, () => tried(tab) == "Delta Saved: €20 €5")
    starts_over = each(false, true)
    if starts_over {
      tab.click("Start over")
      try_grant(tab, "Delta", "5")
    } else {
      try_grant(tab, "Delta", "8")
      tab.click("Save these grants")
      expect grants_of(team) == [0, 0, 0, 20, 0] and is_stopped(tab)
    }

    tab.click("Save these grants")
    expect grants_of(team) == [0, 0, 0, if starts_over { 5 } else { 8 }, 0]
  })
}

test "a grant that a colleague changed and changed back doesn't stop the first save" {
  play(() => {
    team = quintet()
    (tab, pia) = (team.producer.open_tab("/what-if"), joined("Pia", :producer).0)
    try_grant(tab, "Delta", "5")
    for (was, now) in [(0, 20), (20, 0)] {
      _ = pia.send(granting(team.ids["Delta"], was, now))
      expect becomes_true(15s, () => tried(tab) == "Delta Saved: €{now} €5")
    }

    tab.click("Save these grants")
    expect grants_of(team) == [0, 0, 0, 5, 0]
  })
}

test "a stop that comes after Start over doesn't excuse the grant that's tried next" {
  play(() => {
    team = quintet()
    (tab, pia) = (team.producer.open_tab("/what-if"), joined("Pia", :producer).0)
    try_grant(tab, "Delta", "5")
    tab.set_network(:late_request(3s))
    tab.click("Save these grants")
    _ = pia.send(granting(team.ids["Delta"], 0, 20))
    tab.click("Start over")
    try_grant(tab, "Delta", "7")
    reconnect(tab)
    expect tried(tab) == "Delta Saved: €20 €7"
    tab.click("Save these grants")
    expect grants_of(team) == [0, 0, 0, 20, 0] and is_stopped(tab)
  })
}
