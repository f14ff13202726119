// What a preview shows while its latest choices can't be worked out. quintet.tests has the contest.
import test_tabs { css }
import server/scenarios { kill, start, wait }
import ./helpers/previews { result, says_out_of_date, try_grant }
import ./helpers/screens { reconnect }
import ./main { play }
import ./quintet { quintet }

with scenarios, test_tabs

const as_things_stand = ("As things stand, at a cost of €1,200", "5", "0")
const boreal_heading = "Without Boreal, at a cost of €1,200"

test "offline, a preview keeps its old heading and says that it's out of date, and then catches up" {
  play(() => {
    tab = quintet().producer.open_tab("/what-if")
    tab.resize(390, 800)
    tab.set_network(:offline)
    tab.click("Boreal leaves")
    for _ in ["at once", "once the page has given up"] {
      if tab.is_visible("Dismiss") { tab.click("Dismiss") }
      expect result(tab) == as_things_stand and says_out_of_date(tab)
      wait(1m)
    }

    reconnect(tab)
    expect result(tab) == (boreal_heading, "0", "4") and not says_out_of_date(tab)

    tab.set_network(:offline)
    try_grant(tab, "Delta", "10")
    expect result(tab) == (boreal_heading, "0", "4") and says_out_of_date(tab)
    reconnect(tab)
    expect result(tab) == (boreal_heading, "4", "0") and not says_out_of_date(tab)
  })
}

test "while the server is down, a preview says that it's out of date, and then catches up" {
  play(() => {
    tab = quintet().producer.open_tab("/what-if")
    tab.resize(390, 800)
    kill()
    tab.click("Boreal leaves")
    wait(1m)
    expect result(tab) == as_things_stand and says_out_of_date(tab)
    start([])
    wait(40s)
    expect result(tab) == (boreal_heading, "0", "4") and not says_out_of_date(tab)
  })
}

test "the cost's own preview shows no figures for numbers that it can't work out" {
  play(() => {
    tab = quintet().producer.open_tab("/terms")
    expect tab.has_text(css("aside"), "5 would remain.")
    tab.set_network(:offline)
    tab.type("Production cost", "1560")
    expect not tab.has_text(css("aside"), "would remain.")
    reconnect(tab)
    expect tab.has_text(css("aside"), "0 would remain.")
  })
}
