// Reads back what the line-up shows. starlight.tests has the sums.
import test_tabs { css }
import server/scenarios { becomes_true }
import ./helpers/requests { recording }
import ./helpers/screens { table_rows }
import ./main { play }
import ./starlight { starlight }

with scenarios, test_tabs

test "a liaison reads every answer and fee, but only their own ceilings" {
  play(() => {
    expect table_rows(starlight().ann.open_tab("/")) == [
      "Aurora Norway|Major|Ann|Confirmed|Remains|€480,000|€900,000|€420,000 spare",
      "Boreal Finland|Large|Bo|Wavering|Remains|€240,000|Private|",
      "Coral Portugal|Large|Bo|Confirmed|Remains|€240,000|Private|",
      "Delta Romania|Medium|Ann|Confirmed|Remains|€120,000|€140,000|€20,000 spare",
      "Echo Greece|Medium|Bo|Wavering|Remains|€120,000|Private|",
      "Fjord Iceland|Small|Ann|Confirmed|Priced out||€50,000|€7,143 short",
      "Halo Spain|Major|Bo|Declined|Not counted|||",
      "Gala Malta|Small|Ann|No answer yet|Not counted|||",
    ]
  })
}

test "the totals and the bar agree with the fees" {
  play(() => {
    tab = starlight().producer.open_tab("/")
    expect tab.texts(css(".stats dd")) == [
      "€1,200,000",
      "Covered by the fees",
      "5 of 8",
      "1 yet to answer, 1 declined",
      "1",
      "Fjord",
      "€360,000",
      "From 2 wavering broadcasters",
    ]
    expect tab.texts(css(".cost-bar li")) == ["Aurora", "Boreal", "Coral", "Delta", "Echo"]
    expect tab.texts(css(".cost-bar .tone-wavering")) == ["Boreal", "Echo"]
    expect tab.attribute(css(".cost-bar li", text: "Delta"), "style")?.contains("120000") == true
  })
}

test "an open line-up follows a withdrawal that prices out everyone" {
  play(() => {
    team = starlight()
    tab = team.bo.open_tab("/")
    _ = team.ann.send(recording(team.ann, team.ids["Aurora"], :declined, none))
    expect becomes_true(15s, () => tab.is_visible("0 of 8"))
    expect tab.is_visible("Nobody to pay it") and tab.has_text(css(".alert"), "Nobody remains.")
    expect tab.is_visible("Boreal, Coral, Delta, and 2 others")
    expect tab.is_visible("From 0 wavering broadcasters") and tab.count(css(".cost-bar")) == 0
  })
}

test "a search by country is still there after a look at a broadcaster" {
  play(() => {
    tab = starlight().ann.open_tab("/")
    tab.type("Search", "land")
    tab.click("Fjord")
    tab.back()
    expect tab.texts(css("tbody a")) == ["Boreal", "Fjord"]
  })
}
