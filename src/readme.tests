// Follows the example in README.md, so change the two together.
import test_tabs { css, open_tab }
import server/scenarios
import ./helpers/previews { result, verdict }
import ./helpers/screens { sign_in_by_form }
import ./main { play }

with scenarios, test_tabs

const table_of_four = [
  ("Aurora", "Norway", "Medium", "Confirmed", "1200"),
  ("Boreal", "Finland", "Medium", "Wavering", "500"),
  ("Coral", "Portugal", "Small", "Confirmed", "350"),
  ("Delta", "Romania", "Small", "Confirmed", "250"),
]

test "the README's example runs as shown, from signing in to a preview" {
  play(() => {
    tab = open_tab("/")
    sign_in_by_form(tab, "admin", "a-password")
    tab.click("Cost")
    tab.type("Production cost", "1200")
    tab.click("Save")
    tab.click("Line-up")
    tab.click("Add broadcasters")
    for (name, country, size, _, _) in table_of_four {
      tab.type("Name", name)
      tab.type("Country", country)
      tab.type("Size", size)
      tab.type("Liaison", "Producer (admin@example.com)")
      tab.click("Add")
    }

    tab.click("Close")
    for (name, _, _, answer, ceiling) in table_of_four {
      tab.click("Mine")
      tab.click(css("a.card", showing: name))
      tab.click(answer)
      tab.type("Highest fee they can pay", ceiling)
      tab.click("Record answer")
    }

    fees = css("tbody strong")
    today: List<Text> = ["Aurora", "€400", "Boreal", "€400", "Coral", "€200", "Delta", "€200"]
    tab.click("Line-up")
    expect tab.texts(fees) == today

    tab.click("What if")
    tab.click("Boreal leaves")
    expect tab.texts(css("h3, .departures span:not(.badge)")) == [
      "Round 1: 1 of 3 can't pay",
      "Delta is asked for €300 and can pay €250",
      "Round 2: 1 of 2 can't pay",
      "Coral is asked for €400 and can pay €350",
      "Settled: 1 remains and can pay",
    ]
    expect tab.texts(fees) == ["Aurora", "€1,200"]
    expect verdict(tab)[1..] == [
      "Cutting the cost by €200 would stop the chain.",
      "Raising grants by €50 in all would stop the chain.",
      "Delta",
      "+€50, to €50",
    ]

    tab.click("Try this raise")
    expect result(tab).1 == "3"
    expect tab.texts(fees) == ["Delta", "€300", "Coral", "€300", "Aurora", "€600"]
    expect open_tab("/").texts(fees) == today
  })
}
