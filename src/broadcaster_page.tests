// What producers and liaisons do to a broadcaster through the page. starlight.tests has the sums.
import test_tabs { css }
import server/scenarios
import ./account { signed_in }
import ./lineup_page { table_rows }
import ./main { play }
import ./people { invited }
import ./starlight { starlight }

with scenarios, test_tabs

test "a producer adds broadcasters one after another, but not the same one twice" {
  play(() => {
    _ = invited("ann")
    tab = signed_in("admin").open_tab("/")
    tab.click("Add broadcasters")
    for (name, liaison) in [
      ("Aurora", "ann (ann@example.com)"),
      ("Boreal", "Nobody yet"),
      ("aurora", "Nobody yet"),
    ] {
      tab.type("Name", name)
      tab.type("Country", "Norway")
      tab.type("Size", "Large")
      tab.type("Liaison", liaison)
      tab.click("Add")
    }

    expect tab.is_visible("Aurora of Norway is already on the list.")
    tab.click("Close")
    expect table_rows(tab) == [
      "Aurora Norway|Large|ann|No answer yet|Not counted|||",
      "Boreal Norway|Large|Nobody|No answer yet|Not counted|||",
    ]
  })
}

test "a producer changes a broadcaster's size, and its fee follows" {
  play(() => {
    tab = starlight().producer.open_tab("/")
    tab.click("Coral")
    tab.click("Edit")
    tab.type("Size", "Major")
    tab.click("Save")

    // The weights now come to 25, at which Fjord can pay too.
    expect tab.texts(css(".stats dd")) == [
      "Confirmed",
      "Remains in the contest",
      "€384,000",
      "On today's answers",
      "€450,000",
      "€66,000 spare",
    ]
  })
}

test "a producer is asked before a broadcaster is removed" {
  play(() => {
    tab = starlight().producer.open_tab("/")
    tab.click("Echo")
    tab.click("Remove")
    tab.click("Remove it")
    expect tab.address() == "/" and tab.is_visible("4 of 7")
  })
}
