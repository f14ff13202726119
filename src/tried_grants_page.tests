// Trying grants in a preview, and saving them. quintet.tests has the contest.
import test_tabs { css }
import server/scenarios { becomes_true, wait }
import ../share/terms { Weights }
import ./helpers/accounts { joined }
import ./helpers/contests { grants_of }
import ./helpers/previews { open_with_boreal_ticked, result, tried, try_grant, verdict }
import ./helpers/requests { granting, recording, resizing }
import ./helpers/screens { table_rows }
import ./lineup
import ./main { play }
import ./quintet { quintet }

with scenarios, test_tabs

test "a producer tries the offered raise, and then a euro less, and starts over" {
  play(() => {
    team = quintet()
    tab = open_with_boreal_ticked(team)
    expect verdict(tab) == [
      "The fund would pay €0.",
      "Cutting the cost by €80 would stop the chain.",
      "Raising grants by €10 in all would stop the chain.",
      "Delta",
      "+€10, to €10",
    ]

    tab.click("Try this raise")
    expect verdict(tab) == ["The fund would pay €10."] and tried(tab) == "Delta Saved: €0 €10"
    expect table_rows(tab) == [
      "Delta Romania|€100|€150|+€50|€0 spare of €140 + €10 grant",
      "Echo Greece|€100|€150|+€50|€10 spare",
      "Coral Portugal|€200|€300|+€100|€20 spare",
      "Aurora Norway|€400|€600|+€200|€300 spare",
    ]

    try_grant(tab, "Delta", "9")
    expect tab.is_visible("Nobody is left to pay") and tab.is_visible("Try €1,192")
    expect tab.is_visible("Delta is asked for €150 and can pay €140 + €9 grant")
    expect verdict(tab)[3..] == ["Delta", "+€1, to €10"]

    tab.click("Start over")
    expect tab.is_visible("As things stand, at a cost of €1,200") and tried(tab) == ""
    tab.click("Boreal leaves")
    expect verdict(tab)[3..] == ["Delta", "+€10, to €10"] and grants_of(team) == [0, 0, 0, 0, 0]
  })
}

test "raises go on top of what's tried, and saving keeps the leaver in the preview alone" {
  play(() => {
    team = quintet()
    tab = open_with_boreal_ticked(team)
    try_grant(tab, "Echo", "5")
    try_grant(tab, "Delta", "4")
    tab.click("Try this raise")
    expect tried(tab) == "Echo Saved: €0 €5 Delta Saved: €0 €10"

    tab.click("Save these grants")
    expect grants_of(team) == [0, 0, 0, 10, 5] and tried(tab) == ""
    expect tab.is_checked("Boreal leaves") and tab.is_visible("Settled: 4 remain and can pay")
    expect tab.texts(css(".choice .badge")) == ["None follow"]
    tab.click("Line-up")
    expect tab.is_visible("5 of 5") and tab.browser_messages().is_empty()
  })
}

test "raises that exceed the fund can be tried, but not saved until it's larger" {
  play(() => {
    team = quintet()
    _ = team.producer.send(resizing(100, 50))
    tab = open_with_boreal_ticked(team)
    tab.type("Another cost", "1360")
    tab.click("Try")
    expect verdict(tab)[2..] == [
      "Raising grants by €60 in all would stop the chain.",
      "Coral",
      "+€20, to €20",
      "Delta",
      "+€30, to €30",
      "Echo",
      "+€10, to €10",
    ]

    tab.click("Try these raises")
    expect tab.is_visible("The grants would be €10 over the fund.")
    tab.click("Save these grants")
    expect tab.texts(css(".form-error")) == ["That would put the grants €10 over the fund."]
    expect grants_of(team) == [0, 0, 0, 0, 0]

    _ = team.producer.send(resizing(50, 60))
    expect becomes_true(15s, () => tab.count(css(".alert.warning")) == 0)
    wait(1s)
    tab.click("Save these grants")
    expect grants_of(team) == [0, 0, 20, 30, 10]
    expect team.producer.send(Server.lineup.current()).terms.cost == 1_200
  })
}

// The weights of those who stay come to 10, at 130 each. Only Coral is short, by 70 less its 30.
test "grants are tried along with a leaver, a cost and weights, and only they are saved" {
  play(() => {
    team = quintet()
    tab = open_with_boreal_ticked(team)
    try_grant(tab, "Coral", "30")
    tab.type("Another cost", "1300")
    tab.click("Try")
    tab.type("Medium", "3")
    tab.type("Large", "5")
    tab.click("Try these weights")
    expect tab.is_visible("Without Boreal, at a cost of €1,300, with other weights")
    expect verdict(tab)[3..] == ["Coral", "+€40, to €70"]
    tab.click("Try this raise")
    tab.click("Save these grants")
    expect grants_of(team) == [0, 0, 70, 0, 0]
    terms = team.producer.send(Server.lineup.current()).terms
    expect terms.cost == 1_200 and terms.weights == Weights {}

    tab.reload()
    expect verdict(tab) == ["The fund would pay €70."] and tab.value("Large") == "5"
    tab.click("Start over")
    expect tab.is_visible("As things stand, at a cost of €1,200") and tab.value("Large") == "4"
  })
}

test "another producer's change stops a save, whether or not it has reached the screen" {
  play(() => {
    team = quintet()
    (tab, pia) = (open_with_boreal_ticked(team), joined("Pia", :producer).0)
    try_grant(tab, "Delta", "10")
    news = each("is missed", "comes", "comes before another try")
    if news != "comes before another try" { try_grant(tab, "Echo", "5") }
    if news == "is missed" { tab.set_network(:offline) }
    _ = pia.send(granting(team.ids["Delta"], 0, 20))
    wait(2s)
    if news == "comes before another try" { try_grant(tab, "Echo", "5") }
    expect tried(tab).starts_with("Delta Saved: €0 ") == (news == "is missed")
    tab.click("Save these grants")
    tab.set_network(:ok)
    wait(20s)
    expect grants_of(team) == [0, 0, 0, 20, 0]

    // They've now been told, and can go ahead.
    expect tried(tab) == "Delta Saved: €20 €10 Echo Saved: €0 €5"
    tab.click("Save these grants")
    expect grants_of(team) == [0, 0, 0, 10, 5]
  })
}

test "a grant that's tried during a slow save is still being tried after it" {
  play(() => {
    team = quintet()
    tab = open_with_boreal_ticked(team)
    tab.click("Try this raise")
    tab.set_network(:late_request(3s))
    tab.click("Save these grants")
    try_grant(tab, "Echo", "5")
    expect grants_of(team) == [0, 0, 0, 0, 0]
    tab.set_network(:ok)
    wait(20s)
    expect grants_of(team) == [0, 0, 0, 10, 0] and tried(tab) == "Echo Saved: €0 €5"
  })
}

test "tried grants follow a new answer, stay out of the address, and aren't lost unasked" {
  play(() => {
    team = quintet()
    tab = open_with_boreal_ticked(team)
    address = tab.address()
    tab.click("Try this raise")
    _ = team.bo.send(recording(team.bo, team.ids["Delta"], :confirmed, 146))
    expect becomes_true(15s, () => tab.is_visible("The fund would pay €4."))
    expect tab.address() == address

    tab.click("Boreal leaves")
    expect tab.is_visible("The fund would pay €0.") and tab.browser_messages().is_empty()
    tab.click("Line-up")
    expect tab.browser_messages() == ["Leave without saving the grants that you've tried?"]
    expect tried(tab) == "Delta Saved: €0 €10"
  })
}

test "a saved grant can be tried at 0, and saved so" {
  play(() => {
    team = quintet()
    _ = team.producer.send(granting(team.ids["Delta"], 0, 10))
    tab = open_with_boreal_ticked(team)
    heading = "Without Boreal, at a cost of €1,200"
    expect result(tab) == (heading, "4", "0") and verdict(tab) == ["The fund would pay €10."]

    try_grant(tab, "Delta", "0")
    expect result(tab) == (heading, "0", "4") and verdict(tab)[3..] == ["Delta", "+€10, to €10"]
    tab.click("Save these grants")
    expect grants_of(team) == [0, 0, 0, 0, 0]
  })
}

test "a tried grant still counts against the fund once its broadcaster has declined" {
  play(() => {
    team = quintet()
    tab = team.producer.open_tab("/what-if")
    try_grant(tab, "Delta", "5")
    try_grant(tab, "Echo", "98")
    _ = team.bo.send(recording(team.bo, team.ids["Delta"], :declined, none))
    expect becomes_true(15s, () => result(tab).1 == "4")
    expect tried(tab) == "Delta Saved: €0 €5 Echo Saved: €0 €98"
    expect tab.is_visible("The grants would be €3 over the fund.")
    tab.click("Save these grants")
    expect tab.texts(css(".form-error")) == ["That would put the grants €3 over the fund."]
    expect grants_of(team) == [0, 0, 0, 0, 0]

    try_grant(tab, "Echo", "95")
    tab.click("Save these grants")
    expect grants_of(team) == [0, 0, 0, 5, 95]
  })
}

test "the cost's own preview says what the fund would pay" {
  play(() => {
    team = quintet()
    _ = team.producer.send(granting(team.ids["Boreal"], 0, 30))
    tab = team.producer.open_tab("/terms")
    tab.type("Production cost", "1560")
    expect becomes_true(5s, () => tab.is_visible("With the saved grants, the fund would pay €20."))
  })
}
