// Reads back what the screens show of grants and the fund. quintet.tests has the contest.
import test_tabs { BrowserTab, css }
import server/scenarios { wait }
import ./helpers/accounts { joined, signed_in }
import ./helpers/requests { granting, recording, totals }
import ./helpers/screens { stats, table_rows }
import ./main { play }
import ./quintet { quintet }

with scenarios, test_tabs

test "a broadcaster's screen splits its fee, for its liaison and a producer alone" {
  play(() => {
    team = quintet()
    delta = "/broadcasters/{team.ids["Delta"]}"
    _ = team.producer.send(granting(team.ids["Delta"], 0, 15))
    _ = team.ann.send(recording(team.ann, team.ids["Boreal"], :declined, none))
    for person in [team.bo, team.producer] {
      tab = person.open_tab(delta)
      expect stats(tab) == [
        "Answer Confirmed", "Fee €150", "Ceiling €140", "Grant €15", "Pays itself €140",
        "The fund pays €10",
      ]
      expect tab.is_visible("€5 spare, with its €15 grant")
    }

    expect stats(team.ann.open_tab(delta)) == ["Answer Confirmed", "Fee €150"]
  })
}

// Delta's fee is 100, so a grant of 20 leaves it 10 short, and one of 35 leaves 5 to spare.
test "each screen that shows a margin shows the grant that it counts" {
  play(() => {
    team = quintet()
    delta = team.ids["Delta"]
    (grant, standing, margin) =
      each((20, "Priced out|", "€10 short"), (35, "Remains|€100", "€5 spare"))
    _ = team.bo.send(recording(team.bo, delta, :confirmed, 70))
    _ = team.producer.send(granting(delta, 0, grant))
    sum = "€70 + €{grant} grant"

    tab = team.bo.open_tab("/")
    expect table_rows(tab).has("Delta Romania|Small|Bo|Confirmed|{standing}|{sum}|{margin}")
    tab.click("Mine")
    expect tab.texts(css("[href$='{delta}'] p > span")) == ["Fee €100", margin]
    expect tab.is_visible("Ceiling {sum}")
    tab.visit("/broadcasters/{delta}")
    expect stats(tab)[..4] == ["Answer Confirmed", "Fee €100", "Ceiling €70", "Grant €{grant}"]
    expect tab.is_visible("{margin}, with its €{grant} grant")

    preview = team.producer.open_tab("/what-if")
    if grant == 20 {
      expect preview.is_visible("Delta is asked for €100 and can pay {sum}")
    } else {
      expect table_rows(preview)[0] == "Delta Romania|€100|€100|€0|{margin} of {sum}"
    }

    expect table_rows(team.ann.open_tab("/"))
      .has("Delta Romania|Small|Bo|Confirmed|{standing}|Private|")
  })
}

test "with nobody left, a priced-out broadcaster's fee is the whole cost" {
  play(() => {
    team = quintet()
    (coral, delta) = (team.ids["Coral"], team.ids["Delta"])
    _ = team.producer.send(granting(delta, 0, 5))
    _ = team.ann.send(recording(team.ann, team.ids["Boreal"], :declined, none))
    tab = team.bo.open_tab("/mine")
    expect tab.texts(css("[href$='{coral}'] p > span")) == ["Fee €1,200", "€880 short"]
    expect tab.texts(css("[href$='{delta}'] p > span")) == ["Fee €1,200", "€1,055 short"]
    expect tab.texts(css("[href$='{delta}'] p.muted")) == ["Ceiling €140 + €5 grant"]
    tab.visit("/broadcasters/{delta}")
    expect stats(tab)[1] == "Fee €1,200" and tab.is_visible("If it joined those who remain")
  })
}

fn set_grant(tab: BrowserTab, name: Str, amount: Str) {
  tab.click("Set grant for {name}")
  tab.type("Most that the fund will pay", amount)
  tab.click("Save grant")
}

test "a producer sets the fund and two grants, and reads what's drawn on each" {
  play(() => {
    team = quintet()
    _ = team.ann.send(recording(team.ann, team.ids["Boreal"], :declined, none))
    tab = team.producer.open_tab("/fund")
    tab.type("Size of the fund", "120")
    tab.click("Save")
    set_grant(tab, "Delta", "25")
    tab.click("Boreal")
    tab.click("Set grant")
    tab.type("Most that the fund will pay", "30")
    tab.click("Save grant")
    expect stats(tab) == ["Answer Declined", "Grant €30"]

    tab.click(css("nav a", text: "Fund"))
    expect stats(tab) == ["Fund €120", "Promised €55", "Free €65", "Pays today €10"]
    expect table_rows(tab) == [
      "Boreal Finland|Not counted|||€30|€0||Set grant",
      "Delta Romania|Remains|€150|€140|€25|€10|€15 spare|Set grant",
      "Echo Greece|Remains|€150|€160|€0|€0|€10 spare|Set grant",
      "Coral Portugal|Remains|€300|€320|€0|€0|€20 spare|Set grant",
      "Aurora Norway|Remains|€600|€900|€0|€0|€300 spare|Set grant",
    ]
  })
}

test "an amount that isn't whole euros, or is more than there is, is refused at its field" {
  play(() => {
    team = quintet()
    _ = team.producer.send(granting(team.ids["Delta"], 0, 100))
    tab = team.producer.open_tab("/fund")
    out_of_range = "Enter whole euros, from 0 to 1,000,000,000."
    over = "That would put the grants €1 over the fund."
    for (amount, message) in [
      ("-1", out_of_range),
      ("1.5", "Enter a whole number."),
      ("1000000001", out_of_range),
      ("1", over),
    ] {
      set_grant(tab, "Coral", amount)
      expect tab.texts(css(".field-error")) == [message]
      tab.click("Cancel")
    }

    tab.type("Size of the fund", "99")
    tab.click("Save")
    expect tab.texts(css(".field-error")) == [over]
    expect totals(team.producer) == "100: 100 promised, 0 free, pays 0"
  })
}

test "a grant that's changed while its dialog is open isn't overwritten unawares" {
  play(() => {
    team = quintet()
    tab = team.producer.open_tab("/fund")
    tab.click("Set grant for Delta")
    tab.type("Most that the fund will pay", "10")
    _ = team.producer.send(granting(team.ids["Delta"], 0, 20))
    wait(each(0s, 5s))
    tab.click("Save grant")
    expect totals(team.producer) == "100: 20 promised, 80 free, pays 0"
  })
}

test "a new contest's fund is empty, and a liaison is turned away" {
  play(() => {
    tab = signed_in("admin").open_tab("/fund")
    expect stats(tab) == ["Fund €0", "Promised €0", "Free €0", "Pays today €0"]
    expect tab.has_text(css(".empty"), "nobody to give a grant")
    expect joined("ann").0.open_tab("/fund").is_visible("Only a producer can do that.")
  })
}
