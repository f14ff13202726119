// Reads back what a preview shows. starlight.tests has the sums.
import test_tabs { css }
import server/scenarios { becomes_true, wait }
import ./helpers/accounts { joined, signed_in }
import ./helpers/requests { recording }
import ./helpers/screens { table_rows }
import ./main { play }
import ./starlight { starlight }

with scenarios, test_tabs

test "with nobody chosen, a preview shows today's rounds and how many would follow each waverer" {
  play(() => {
    tab = starlight().producer.open_tab("/what-if")
    expect tab.texts(css(".choice strong")) == ["Boreal", "Echo"]
    expect tab.texts(css(".choice .badge")) == ["2 follow", "None follow"]
    expect tab.texts(css("h3")) == ["Round 1: 1 of 6 can't pay", "Settled: 5 remain and can pay"]
  })
}

test "one withdrawal sets off a chain" {
  play(() => {
    tab = starlight().producer.open_tab("/what-if")
    tab.click("Boreal leaves")
    tab.reload()
    expect tab.is_visible("Without Boreal, at a cost of €1,200,000")
    expect tab.texts(css(".stats dd"))
      == ["2", "5 today", "2", "Delta and Echo", "+66.7%", "For those who remain"]
    expect tab.texts(css("h3, .departures span")) == [
      "Round 1: 2 of 5 can't pay",
      "Delta is asked for €141,177 and can pay €140,000",
      "€1,177 short",
      "Fjord is asked for €70,588 and can pay €50,000",
      "Already priced out",
      "Round 2: 1 of 3 can't pay",
      "Echo is asked for €171,429 and can pay €160,000",
      "€11,429 short",
      "Settled: 2 remain and can pay",
    ]
    expect tab.texts(css(".cost-bar .tone-over")) == ["Delta", "Fjord", "Echo"]
    auroras_piece = css(".timeline > li:nth-child(2) .cost-bar li:first-child")
    expect tab.attribute(auroras_piece, "aria-label") == "Aurora: €685,714"
    expect table_rows(tab) == [
      "Coral Portugal|€240,000|€400,000|+€160,000|€50,000 spare",
      "Aurora Norway|€480,000|€800,000|+€320,000|€100,000 spare",
    ]
  })
}

test "the keyboard can bring up a fee from the middle of the chain" {
  play(() => {
    tab = starlight().producer.open_tab("/what-if")
    tab.click("Boreal leaves")

    // This is the last link before the second round's bar.
    tab.press_in(css(".departures a", text: "Fjord"), "tab")
    wait(1s)
    expect tab.texts(css("[role=tooltip]")) == ["Aurora: €685,714"]
  })
}

// Delta can pay 70,000 for each of its weight, and a weight of 16 would be left.
test "the suggested cut in the cost stops the chain" {
  play(() => {
    tab = starlight().producer.open_tab("/what-if")
    tab.click("Boreal leaves")
    expect tab.is_visible("Cutting the cost by €80,000 would stop the chain.")
    tab.click("Try €1,120,000")
    expect tab.is_visible("Settled: 4 remain and can pay")
      and tab.value("Another cost") == "1120000"

    tab.click("Start over")
    tab.type("Another cost", "1050000")
    tab.click("Try")
    expect table_rows(tab)[..2] == [
      "Fjord Iceland|Priced out|€50,000||€0 spare",
      "Delta Romania|€120,000|€100,000|-€20,000|€40,000 spare",
    ]
  })
}

test "a preview can have several leave at once, even one that has confirmed" {
  play(() => {
    tab = starlight().producer.open_tab("/what-if")
    tab.click("Echo leaves")
    tab.type("Anyone who has confirmed", "norw")
    tab.click(css("[role=option]", text: "Aurora, Norway"))
    expect tab.is_visible("Without Aurora and Echo, at a cost of €1,200,000")
    expect tab.is_visible("Nobody is left to pay")
    tab.click("Echo leaves")
    expect tab.is_visible("Without Aurora, at a cost of €1,200,000")
  })
}

test "an open preview follows a liaison's new ceiling" {
  play(() => {
    team = starlight()
    tab = team.producer.open_tab("/broadcasters/{team.ids["Boreal"]}")
    tab.click("What if it leaves?")
    expect tab.is_visible("Settled: 2 remain and can pay")
    _ = team.ann.send(recording(team.ann, team.ids["Delta"], :confirmed, 150_000))
    expect becomes_true(15s, () => tab.is_visible("Settled: 4 remain and can pay"))
  })
}

test "there's nothing to preview in a new contest, and a liaison is turned away" {
  play(() => {
    expect signed_in("admin").open_tab("/what-if").has_text(css(".empty"), "nothing to preview")
    expect joined("ann").0.open_tab("/what-if").is_visible("Only a producer can do that.")
  })
}
