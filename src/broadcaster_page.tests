// What producers and liaisons do to a broadcaster through the page. starlight.tests has the sums.
import test_tabs { css }
import server/scenarios { wait }
import ../share/position { Answer }
import ./helpers/accounts { joined, signed_in }
import ./helpers/requests { positions, recording }
import ./helpers/screens { table_rows }
import ./main { play }
import ./starlight { starlight }

with scenarios, test_tabs

test "a producer adds broadcasters one after another, but not the same one twice" {
  play(() => {
    _ = joined("ann")
    tab = signed_in("admin").open_tab("/")
    tab.click("Add broadcasters")
    for (name, liaison) in [
      ("Aurora", "ann (ann@example.com)"),
      ("Boreal", "Nobody yet"),
      ("aurora", "Nobody yet"),
    ] {
      tab.type("Name", name)
      tab.type("Country", "Norway")
      tab.type("Size", "Large")
      tab.type("Liaison", liaison)
      tab.click("Add")
    }

    expect tab.is_visible("Aurora of Norway is already on the list.")
    tab.click("Close")
    expect table_rows(tab) == [
      "Aurora Norway|Large|ann|No answer yet|Not counted|||",
      "Boreal Norway|Large|Nobody|No answer yet|Not counted|||",
    ]
  })
}

test "a producer changes a broadcaster's size, and its fee follows" {
  play(() => {
    tab = starlight().producer.open_tab("/")
    tab.click("Coral")
    tab.click("Edit")
    tab.type("Size", "Major")
    tab.click("Save")

    // The weights now come to 25, at which Fjord can pay too.
    expect tab.texts(css(".stats dd")) == [
      "Confirmed",
      "Remains in the contest",
      "€384,000",
      "On today's answers",
      "€450,000",
      "€66,000 spare",
      "€0",
      "The most that the fund will pay",
      "€384,000",
      "Its fee, up to its ceiling",
      "€0",
      "The rest of its fee",
    ]
  })
}

test "a producer is asked before a broadcaster is removed" {
  play(() => {
    tab = starlight().producer.open_tab("/")
    tab.click("Echo")
    tab.click("Remove")
    tab.click("Remove it")
    expect tab.address() == "/" and tab.is_visible("4 of 7")
  })
}

test "a priced-out broadcaster isn't removed just after it has found the money" {
  play(() => {
    team = starlight()
    (ann, id) = (team.ann, team.ids["Fjord"])
    tab = team.producer.open_tab("/broadcasters/{id}")
    tab.click("Remove")
    _ = ann.send(recording(ann, id, :confirmed, 90_000, note: "Found a sponsor"))
    wait(2s)
    tab.click("Remove it")
    expect positions(ann, id).size == 2
  })
}

test "whatever is recorded while a producer decides on a removal, they have to decide again" {
  set_time_limit(2m)
  play(() => {
    team = starlight()
    (ann, id) = (team.ann, team.ids["Fjord"])
    tab = team.producer.open_tab("/broadcasters/{id}")
    tab.click("Remove")

    // Only the server can stop a removal that's already on its way.
    is_on_its_way = each(false, true)
    if is_on_its_way {
      tab.set_network(:offline)
      tab.click("Remove it")
    }

    (answer, ceiling, note) =
      each((Answer.wavering, 50_000, ""), (:confirmed, 50_001, ""), (:confirmed, 50_000, "Wait"))
    _ = ann.send(recording(ann, id, answer, ceiling, note))
    is_changed_back = each(false, true)
    if is_changed_back { _ = ann.send(recording(ann, id, :confirmed, 50_000)) }
    recorded = positions(ann, id)
    tab.set_network(:ok)
    wait(20s)
    if not is_on_its_way { tab.click("Remove it") }
    expect positions(ann, id) == recorded and tab.screen().contains("has changed")

    tab.click("Remove")
    tab.click("Remove it")
    expect tab.address() == "/" and tab.is_visible("5 of 7")
  })
}

test "a liaison's own broadcasters are listed, with the most urgent first" {
  play(() => {
    tab = starlight().ann.open_tab("/")
    tab.click("Mine")
    expect tab.texts(css(".card h2")) == ["Fjord", "Gala", "Aurora", "Delta"]
    deltas_gauge = css(".card:last-child progress")
    expect tab.attribute(deltas_gauge, "value") == "120000"
    expect tab.attribute(deltas_gauge, "max") == "140000"
    expect tab.texts(css(".card p span")) == [
      "Fee €57,143",
      "€7,143 short",
      "Fee €480,000",
      "€420,000 spare",
      "Fee €120,000",
      "€20,000 spare",
    ]
  })
}

test "a liaison raises a ceiling to just the fee, and the broadcaster is back" {
  play(() => {
    tab = starlight().ann.open_tab("/")
    tab.click("Fjord")
    expect tab.texts(css(".stats dd")) == [
      "Confirmed",
      "Priced out",
      "€57,143",
      "If it joined those who remain",
      "€50,000",
      "€7,143 short",
      "€0",
      "Nothing is drawn on it today",
    ]

    tab.click("Wavering")
    tab.type("Highest fee they can pay", "57143")
    tab.type("Note", "Found a sponsor")
    tab.click("Record answer")
    expect tab.texts(css(".stats dd")) == [
      "Wavering",
      "Remains in the contest",
      "€57,143",
      "On today's answers",
      "€57,143",
      "€0 spare",
      "€0",
      "The most that the fund will pay",
      "€57,143",
      "Its fee, up to its ceiling",
      "€0",
      "The rest of its fee",
    ]
    expect tab.texts(css(".timeline p"))
      == ["Wavering, up to €57,143", "Found a sponsor", "Confirmed, up to €50,000"]
  })
}

test "a yes needs a ceiling, but a no doesn't" {
  play(() => {
    team = starlight()
    tab = team.ann.open_tab("/broadcasters/{team.ids["Gala"]}")
    tab.click("Confirmed")
    tab.click("Record answer")
    expect tab.count(css(".field-error")) == 1 and positions(team.ann, team.ids["Gala"]).is_empty()
    tab.click("Declined")
    tab.click("Record answer")
    expect tab.texts(css(".timeline p")) == ["Declined"]
  })
}

test "another liaison's broadcaster shows its fee, and nothing confidential or to change" {
  play(() => {
    tab = starlight().ann.open_tab("/")
    expect tab.texts(css("nav a")) == ["Line-up", "Mine"] and not tab.is_visible("Add broadcasters")
    tab.click("Boreal")
    expect tab.texts(css(".stats dd"))
      == ["Wavering", "Remains in the contest", "€240,000", "On today's answers"]
    expect tab.count(css("main button")) == 0 and not tab.is_visible("History")
  })
}

test "an answer is recorded once, whatever the network does" {
  play(() => {
    team = starlight()
    tab = team.ann.open_tab("/broadcasters/{team.ids["Gala"]}")
    tab.click("Declined")
    tab.set_network(each(:lost_request(1), :lost_reply(1), :repeat(5s)))
    tab.click("Record answer")
    wait(45s)
    expect tab.texts(css(".timeline p")) == ["Declined"] and tab.count(css(".form-error")) == 0
  })
}

test "a liaison is asked before they overwrite a ceiling from their other device" {
  play(() => {
    team = starlight()
    (ann, id) = (team.ann, team.ids["Delta"])
    tab = ann.open_tab("/broadcasters/{id}")
    tab.type("Highest fee they can pay", "130000")
    _ = ann.send(recording(ann, id, :confirmed, 155_000))
    tab.click("Record answer")
    expect tab.has_text(css("form"), "while you were editing")
    expect positions(ann, id)[0].ceiling == 155_000
  })
}

test "a liaison is asked before a reload loses their note, but not once it's recorded" {
  play(() => {
    team = starlight()
    tab = team.ann.open_tab("/broadcasters/{team.ids["Delta"]}")
    tab.type("Note", "Their board meets on Friday")
    is_recorded = each(false, true)
    if is_recorded { tab.click("Record answer") }
    tab.reload()
    expect tab.browser_messages().is_empty() == is_recorded
  })
}

test "a producer reads who recorded an answer and when, but has no form for it" {
  play(() => {
    tab = starlight().producer.open_tab("/")
    tab.click("Boreal")
    expect tab.texts(css(".timeline p")) == ["Wavering, up to €400,000"]
    expect tab.has_text(css(".timeline small"), "Bo (bo@example.com) · Mar 1, 2027")
    expect not tab.is_visible("Record answer")
  })
}
