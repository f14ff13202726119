// Leaving a preview while grants are being tried. quintet.tests has the contest.
import calls { Seen }
import test_tabs { css }
import server/scenarios { wait }
import ./answers
import ./broadcasters { Removal }
import ./helpers/contests { grants_of }
import ./helpers/previews { asks_at_a_link, tried, try_grant }
import ./helpers/requests { recording }
import ./helpers/screens { reconnect }
import ./main { play }
import ./quintet { quintet, set_counted }

with scenarios, test_tabs

test "grants that are first tried offline aren't lost unasked, at a link or a reload" {
  play(() => {
    tab = quintet().producer.open_tab("/what-if")
    tab.set_network(:offline)
    try_grant(tab, "Delta", "5")
    try_grant(tab, "Echo", "7")
    if each(false, true) {
      tab.reload()
      expect tab.browser_messages() == ["Leave site?"]
    } else {
      expect asks_at_a_link(tab)
      reconnect(tab)
      expect tried(tab) == "Delta Saved: €0 €5 Echo Saved: €0 €7"
    }
  })
}

test "a tried grant isn't lost unasked while there's nothing to preview" {
  play(() => {
    team = quintet()
    tab = team.producer.open_tab("/what-if")
    try_grant(tab, "Delta", "5")
    set_counted(team, false)
    expect tab.has_text(css(".empty"), "nothing to preview") and asks_at_a_link(tab)
    set_counted(team, true)
    expect tried(tab) == "Delta Saved: €0 €5"
  })
}

test "a grant that's tried during a slow save isn't lost if its broadcaster then declines" {
  play(() => {
    team = quintet()
    tab = team.producer.open_tab("/what-if")
    try_grant(tab, "Delta", "5")
    tab.set_network(:late_request(3s))
    tab.click("Save these grants")
    try_grant(tab, "Echo", "7")
    _ = team.ann.send(recording(team.ann, team.ids["Echo"], :declined, none))
    reconnect(tab)
    expect tried(tab) == "Echo Saved: €0 €7" and asks_at_a_link(tab)
  })
}

test "leaving a preview doesn't ask if nothing is tried, or only a removed broadcaster's grant" {
  play(() => {
    team = quintet()
    tab = team.producer.open_tab("/what-if")
    if each(false, true) { try_grant(tab, "Delta", "5") }
    if each(false, true) { set_counted(team, false) }
    delta = team.ids["Delta"]
    answer_count = team.producer.send(Server.answers.dossier(delta)).history?.size else never
    removal = Removal { id: delta, name: "Delta", answer_count }
    team.producer.send(Server.broadcasters.remove(Seen.of(removal)))
    wait(2s)
    expect not asks_at_a_link(tab) and tab.address() == "/"
  })
}

test "a removed broadcaster's grant is dropped, and the others can still be saved" {
  play(() => {
    team = quintet()
    tab = team.producer.open_tab("/what-if")
    try_grant(tab, "Delta", "5")
    try_grant(tab, "Echo", "7")
    removal = Removal { id: team.ids["Delta"], name: "Delta", answer_count: 1 }
    team.producer.send(Server.broadcasters.remove(Seen.of(removal)))
    wait(2s)
    expect tried(tab) == "Echo Saved: €0 €7" and asks_at_a_link(tab)
    tab.click("Save these grants")
    expect grants_of(team) == [0, 0, 0, 7] and not asks_at_a_link(tab)
  })
}

test "leaving a preview asks about a grant that's typed and not yet tried" {
  play(() => {
    tab = quintet().producer.open_tab("/what-if")
    has_tried = each(false, true)
    if has_tried { try_grant(tab, "Delta", "5") }
    tab.type("Grant to try", "7")
    if has_tried { tab.click("Start over") }
    tab.click("Line-up")
    expect tab.browser_messages() == ["Leave without saving what you've typed?"]
  })
}
