// How two broadcasters of one name are told apart. trio.tests has the contest.
import calls { Edit }
import random
import test_tabs { BrowserTab, css }
import server/scenarios
import ../share/position { Answer, Outlook }
import ../share/terms { Terms }
import ./answers
import ./contest
import ./helpers/accounts { id_of, signed_in }
import ./helpers/requests { adding, recording }
import ./main { play }
import ./trio { trio }

with scenarios, test_tabs

fn priced_out_in_summary(tab: BrowserTab) -> Text { tab.texts(css(".stats dd"))[5] }

test "a preview says which RTS leaves, and which one follows" {
  play(() => {
    team = trio()
    tab = team.producer.open_tab("/what-if?leaving={team.ids["RTS (Serbia)"]}")
    expect tab.texts(css(".verdict h2")) == ["Without RTS (Serbia), at a cost of €300"]
    expect tab.texts(css(".stats dd"))[..4] == ["1", "3 today", "1", "RTS (Switzerland)"]
    expect tab.texts(css("h3, .departures span")) == [
      "Round 1: 1 of 2 can't pay",
      "RTS (Switzerland) is asked for €150 and can pay €120",
      "€30 short",
      "Settled: 1 remains and can pay",
    ]
    expect tab.texts(css(".cost-bar li")) == ["Aurora", "RTS (Switzerland)", "Aurora"]
    expect tab.attribute(css(".cost-bar .tone-over"), "data-tip") == "RTS (Switzerland): €150"
    expect tab.attribute(css("#bar-settled-0"), "data-tip") == "Aurora: €300"
    expect tab.is_checked("RTS (Serbia) leaves")
  })
}

test "a namesake that has declined still counts, until it's removed" {
  play(() => {
    team = trio()
    _ = team.bo.send(recording(team.bo, team.ids["RTS (Switzerland)"], :declined, none))
    expect team.bo.send(Server.answers.dossier(team.ids["RTS (Serbia)"])).row.margin == -50
    for person in [team.producer, team.ann] {
      expect priced_out_in_summary(person.open_tab("/")) == "RTS (Serbia)"
    }

    tab = team.producer.open_tab("/broadcasters/{team.ids["RTS (Switzerland)"]}")
    tab.click("Remove")
    expect tab.is_visible("Remove RTS (Switzerland)?")
    tab.click("Remove it")
    expect priced_out_in_summary(tab) == "RTS"
  })
}

test "a country is added as soon as a namesake is listed, and goes when that's renamed" {
  play(() => {
    tab = trio().producer.open_tab("/")
    tab.click("Add broadcasters")
    tab.type("Name", "AURORA")
    tab.type("Country", "Malta")
    tab.type("Size", "Small")
    tab.click("Add")
    tab.click("Close")
    expect tab.is_visible("AURORA (Malta) is on the list.")
    expect tab.texts(css(".cost-bar li"))
      == ["Aurora (Norway)", "RTS (Serbia)", "RTS (Switzerland)"]

    tab.click(css("tbody a", text: "AURORA"))
    tab.click("Edit")
    expect tab.is_visible("Edit AURORA (Malta)")
    tab.type("Name", "Boreal")
    tab.click("Save")
    tab.click("Line-up")
    expect tab.texts(css(".cost-bar li")) == ["Aurora", "RTS (Serbia)", "RTS (Switzerland)"]
  })
}

test "the spreadsheet has the country in its own column, and adds none to a name" {
  play(() => {
    expect trio().ann.get("/fees.csv").body.lines()[1..] == [
      "Aurora,Norway,Small,Confirmed,100,100,0",
      "RTS,Serbia,Small,Wavering,100,,",
      "RTS,Switzerland,Small,Confirmed,100,,",
      "Total,,,,300,100,0",
    ]
  })
}

// Each has its own spelling, so a test can tell which one a screen means. The list takes those
// with the same `family` for one name.
data Station { name: Text, country: Text, family: Int }

const stations: List<Station> = [
  Station { name: "RTV", country: "Slovenia", family: 1 },
  Station { name: "Rtv", country: "San Marino", family: 1 },
  Station { name: " rtv", country: "Albania", family: 1 },
  Station { name: "RÚV", country: "Iceland", family: 2 },
  Station { name: "RU\u{301}V", country: "Faroes", family: 2 },
  Station { name: "RUV", country: "Malta", family: 3 },
]

// Reads the screen, its title and its bars' tooltips. A namesake's country has to come straight
// after it, after the badge on its card or in the next field. Nobody else's may be added to a name.
fn expect_told_apart(tab: BrowserTab, listed: [Station]) {
  var shown = "{tab.title()}\n{tab.screen()}"
  for bar in ["today", "settled", "round-1", "round-2"] {
    for i in 0..tab.count(css("[id^=bar-{bar}-]")) {
      shown.add("\n{tab.attribute(css("#bar-{bar}-{i}"), "data-tip") else never}")
    }
  }

  for outlook in Outlook.all { shown = shown.replace(outlook.label, "") }
  shown = shown.replace(`"> Country <Country: "`, " ")
  between = ascii_set(" \n|,[]")
  for Station { name, country, family } in listed {
    has_namesake = listed.count(other => other.family == family) > 1
    for rest in shown.split_text(name.trim())[1..] {
      is_bracketed = rest.starts_with(" ({country})")
      is_beside = rest.bytes[rest.bytes.skip(0, between)..].starts_with(country)
      expect if has_namesake { is_bracketed or is_beside } else { not is_bracketed }
    }
  }
}

test "no screen names a namesake without its country, or adds one to another name" (seed: u32) {
  set_time_limit(2m)
  play(() => {
    producer = signed_in("admin")
    liaison_id = id_of(producer, "admin")
    _ = producer.send(Server.contest.set_terms(Edit.of(Terms {}, Terms { cost: 120 })))
    likely: [Answer] = [:confirmed, :confirmed, :wavering, :wavering, :awaiting, :declined]
    var rng = random.new(seed), listed = copy stations
    rng.shuffle(edit listed)
    newcomer = listed.pop() else never
    listed.truncate(2 + rng.below(4))
    ids = listed.map(it => {
      (answer, ceiling) = (likely[rng.below(likely.size)], 20 + rng.below(110))
      id = producer.send(adding(it.name, it.country, :small, liaison_id))
      _ = producer.send(recording(producer, id, answer, ceiling))
      id
    })

    tab = producer.open_tab("/broadcasters/{ids[0]}")
    for (button, way_out) in [("Edit", "Cancel"), ("Set grant", "Cancel"), ("Remove", "Cancel")] {
      tab.click(button)
      expect_told_apart(tab, listed)
      tab.click(way_out)
    }

    for section in tab.texts(css("nav a")) {
      tab.click(css("nav a", text: section))
      if section == "Cost" { tab.type("Production cost", "240") }
      expect_told_apart(tab, listed)
    }

    tab.visit("/what-if?leaving={ids[0]}")
    expect_told_apart(tab, listed)

    tab.click("Line-up")
    tab.click("Add broadcasters")
    tab.type("Name", newcomer.name)
    tab.type("Country", newcomer.country)
    tab.type("Size", "Small")
    tab.click("Add")
    tab.click("Close")
    expect tab.screen().contains("is on the list.")
    expect_told_apart(tab, listed + [newcomer])
  })
}
