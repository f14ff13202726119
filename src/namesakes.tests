// How two broadcasters of one name are told apart. trio.tests has the contest.
import test_tabs { BrowserTab, css, role }
import server/scenarios
import ./answers { recording }
import ./main { play }
import ./trio { trio }

with scenarios, test_tabs

fn priced_out_in_summary(tab: BrowserTab) -> Text { tab.texts(css(".stats dd"))[5] }

test "a preview says which RTS leaves, and which one follows" {
  play(() => {
    team = trio()
    tab = team.producer.open_tab("/what-if?leaving={team.serbian}")
    expect tab.texts(css(".verdict h2")) == ["Without RTS (Serbia), at a cost of €300"]
    expect tab.texts(css(".stats dd"))[..4] == ["1", "3 today", "1", "RTS (Switzerland)"]
    expect tab.texts(css("h3, .departures span")) == [
      "Round 1: 1 of 2 can't pay",
      "RTS (Switzerland) is asked for €150 and can pay €120",
      "€30 short",
      "Settled: 1 remains and can pay",
    ]
    expect tab.texts(css(".cost-bar li")) == ["Aurora", "RTS (Switzerland)", "Aurora"]
    expect tab.attribute(css(".cost-bar .tone-over"), "data-tip") == "RTS (Switzerland): €150"
    expect tab.attribute(css("#bar-settled-0"), "data-tip") == "Aurora: €300"
    expect tab.is_checked("RTS (Serbia) leaves")
  })
}

test "a namesake that has declined still counts, until it's removed" {
  play(() => {
    team = trio()
    _ = team.bo.send(recording(team.bo, team.swiss, :declined, none))
    expect team.bo.send(Server.answers.dossier(team.serbian)).row.margin == -50
    for person in [team.producer, team.ann] {
      expect priced_out_in_summary(person.open_tab("/")) == "RTS (Serbia)"
    }

    tab = team.producer.open_tab("/broadcasters/{team.swiss}")
    tab.click("Remove")
    expect tab.is_visible("Remove RTS (Switzerland)?")
    tab.click("Remove it")
    expect priced_out_in_summary(tab) == "RTS"
  })
}

test "the spreadsheet has the country in its own column, and adds none to a name" {
  play(() => {
    expect trio().ann.get("/fees.csv").body.lines()[1..] == [
      "Aurora,Norway,Small,Confirmed,100",
      "RTS,Serbia,Small,Wavering,100",
      "RTS,Switzerland,Small,Confirmed,100",
    ]
  })
}
