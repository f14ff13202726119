// Reads back what the screens show of grants and the fund. quintet.tests has the contest.
import test_tabs { BrowserTab, css }
import server/scenarios
import ./answers { recording }
import ./lineup_page { table_rows }
import ./main { play }
import ./quintet { quintet }
import ./support { granting }

with scenarios, test_tabs

// Returns each figure with its label, as in "Fee €150".
fn stats(tab: BrowserTab) -> List<Text> {
  tab.texts(css(".stats dt, .stats dt + dd")).chunks(2).map(pair => pair.join(" "))
}

test "a broadcaster's screen splits its fee, for its liaison and a producer alone" {
  play(() => {
    team = quintet()
    delta = "/broadcasters/{team.ids["Delta"]}"
    _ = team.producer.send(granting(team.ids["Delta"], 0, 15))
    _ = team.ann.send(recording(team.ann, team.ids["Boreal"], :declined, none))
    for person in [team.bo, team.producer] {
      tab = person.open_tab(delta)
      expect stats(tab) == [
        "Answer Confirmed", "Fee €150", "Ceiling €140", "Grant €15", "Pays itself €140",
        "The fund pays €10",
      ]
      expect tab.is_visible("€5 spare, with its €15 grant")
    }

    expect stats(team.ann.open_tab(delta)) == ["Answer Confirmed", "Fee €150"]
  })
}

// Delta's fee is 100, so a grant of 20 leaves it 10 short, and one of 35 leaves 5 to spare.
test "each screen that shows a margin shows the grant that it counts" {
  play(() => {
    team = quintet()
    delta = team.ids["Delta"]
    (grant, standing, margin) =
      each((20, "Priced out|", "€10 short"), (35, "Remains|€100", "€5 spare"))
    _ = team.bo.send(recording(team.bo, delta, :confirmed, 70))
    _ = team.producer.send(granting(delta, 0, grant))
    sum = "€70 + €{grant} grant"

    tab = team.bo.open_tab("/")
    expect table_rows(tab).has("Delta Romania|Small|Bo|Confirmed|{standing}|{sum}|{margin}")
    tab.click("Mine")
    expect tab.texts(css("[href$='{delta}'] p > span")) == ["Fee €100", margin]
    expect tab.is_visible("Ceiling {sum}")
    tab.visit("/broadcasters/{delta}")
    expect stats(tab)[..4] == ["Answer Confirmed", "Fee €100", "Ceiling €70", "Grant €{grant}"]
    expect tab.is_visible("{margin}, with its €{grant} grant")

    preview = team.producer.open_tab("/what-if")
    if grant == 20 {
      expect preview.is_visible("Delta is asked for €100 and can pay {sum}")
    } else {
      expect table_rows(preview)[0] == "Delta Romania|€100|€100|€0|{margin} of {sum}"
    }

    expect table_rows(team.ann.open_tab("/"))
      .has("Delta Romania|Small|Bo|Confirmed|{standing}|Private|")
  })
}
