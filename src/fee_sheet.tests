// quintet.tests has the contest, except in the first test.
import calls { Edit }
import test_tabs
import server/scenarios { anonymous }
import ../share/terms { Terms }
import ./contest
import ./helpers/accounts { joined }
import ./helpers/contests { Contest }
import ./helpers/previews { try_grant }
import ./helpers/requests { granting, hand_over, recording, sheet }
import ./main { play }
import ./people
import ./quintet { quintet }
import ./starlight { starlight }

with scenarios

fn with_boreal_declined() -> Contest {
  team = quintet()
  _ = team.ann.send(recording(team.ann, team.ids["Boreal"], :declined, none))
  team
}

// Delta's grant of 10 keeps the other four in.
fn with_delta_supported() -> Contest {
  team = with_boreal_declined()
  _ = team.producer.send(granting(team.ids["Delta"], 0, 10))
  team
}

const delta_supported: List<Text> = [
  "Aurora,Norway,Large,Confirmed,600,600,0",
  "Coral,Portugal,Medium,Confirmed,300,300,0",
  "Delta,Romania,Small,Confirmed,150,140,10",
  "Echo,Greece,Small,Confirmed,150,150,0",
  "Total,,,,1200,1190,10",
]

test "the team can download the fees of those who remain, and a visitor can't" {
  play(() => {
    expect sheet(starlight().bo) == [
      "Aurora,Norway,Major,Confirmed,480000,,",
      "Boreal,Finland,Large,Wavering,240000,240000,0",
      "Coral,Portugal,Large,Confirmed,240000,240000,0",
      "Delta,Romania,Medium,Confirmed,120000,,",
      "Echo,Greece,Medium,Wavering,120000,120000,0",
      "Total,,,,1200000,600000,0",
    ]
    expect anonymous().get("/fees.csv").status() == 401
  })
}

test "an invoice leaves out what the fund pays" {
  play(() => {
    expect sheet(with_delta_supported().producer) == delta_supported
  })
}

test "a grant that isn't drawn on changes nothing" {
  play(() => {
    team = quintet()
    for grant in [0, 60] {
      _ = team.producer.send(granting(team.ids["Delta"], 0, grant))
      expect sheet(team.producer) == [
        "Aurora,Norway,Large,Confirmed,400,400,0",
        "Boreal,Finland,Large,Wavering,400,400,0",
        "Coral,Portugal,Medium,Confirmed,200,200,0",
        "Delta,Romania,Small,Confirmed,100,100,0",
        "Echo,Greece,Small,Confirmed,100,100,0",
        "Total,,,,1200,1200,0",
      ]
    }
  })
}

test "the sheet has what the fund pays, and not what it has promised" {
  play(() => {
    team = with_boreal_declined()
    raised = Edit.of(Terms { cost: 1_200 }, Terms { cost: 1_360 })
    _ = team.producer.send(Server.contest.set_terms(raised))
    for (name, grant) in [("Coral", 20), ("Delta", 45), ("Echo", 10)] {
      _ = team.producer.send(granting(team.ids[name], 0, grant))
    }

    expect sheet(team.producer) == [
      "Aurora,Norway,Large,Confirmed,680,680,0",
      "Coral,Portugal,Medium,Confirmed,340,320,20",
      "Delta,Romania,Small,Confirmed,170,140,30",
      "Echo,Greece,Small,Confirmed,170,160,10",
      "Total,,,,1360,1300,60",
    ]
  })
}

test "a broadcaster that its grant doesn't keep has no row" {
  play(() => {
    team = quintet()
    _ = team.bo.send(recording(team.bo, team.ids["Delta"], :confirmed, 70))
    _ = team.producer.send(granting(team.ids["Delta"], 0, 20))
    expect sheet(team.producer) == [
      "Aurora,Norway,Large,Confirmed,437,437,0",
      "Boreal,Finland,Large,Wavering,436,436,0",
      "Coral,Portugal,Medium,Confirmed,218,218,0",
      "Echo,Greece,Small,Confirmed,109,109,0",
      "Total,,,,1200,1200,0",
    ]
  })
}

test "the invoice is 0 if the fund pays the whole fee" {
  play(() => {
    team = quintet()
    _ = team.bo.send(recording(team.bo, team.ids["Delta"], :confirmed, 0))
    _ = team.producer.send(granting(team.ids["Delta"], 0, 100))
    expect sheet(team.producer) == [
      "Aurora,Norway,Large,Confirmed,400,400,0",
      "Boreal,Finland,Large,Wavering,400,400,0",
      "Coral,Portugal,Medium,Confirmed,200,200,0",
      "Delta,Romania,Small,Confirmed,100,0,100",
      "Echo,Greece,Small,Confirmed,100,100,0",
      "Total,,,,1200,1100,100",
    ]
  })
}

test "an empty sheet is just its headings, until a tried grant is saved" with test_tabs {
  play(() => {
    producer = with_boreal_declined().producer
    expect sheet(producer).is_empty()
    tab = producer.open_tab("/what-if")
    try_grant(tab, "Delta", "10")
    expect tab.is_visible("Settled: 4 remain and can pay") and sheet(producer).is_empty()
    tab.click("Save these grants")
    expect sheet(producer) == delta_supported
  })
}

test "a liaison's sheet has the invoices of just the broadcasters that are theirs now" {
  play(() => {
    team = with_delta_supported()
    expect sheet(team.ann) == [
      "Aurora,Norway,Large,Confirmed,600,600,0",
      "Coral,Portugal,Medium,Confirmed,300,,",
      "Delta,Romania,Small,Confirmed,150,,",
      "Echo,Greece,Small,Confirmed,150,150,0",
      "Total,,,,1200,750,0",
    ]
    expect sheet(team.bo) == [
      "Aurora,Norway,Large,Confirmed,600,,",
      "Coral,Portugal,Medium,Confirmed,300,300,0",
      "Delta,Romania,Small,Confirmed,150,140,10",
      "Echo,Greece,Small,Confirmed,150,,",
      "Total,,,,1200,440,10",
    ]

    for id in team.ids.values() { hand_over(team.producer, id, team.bo_id) }
    expect sheet(team.bo) == delta_supported and sheet(team.ann) == fees_alone
  })
}

const fees_alone: List<Text> = [
  "Aurora,Norway,Large,Confirmed,600,,",
  "Coral,Portugal,Medium,Confirmed,300,,",
  "Delta,Romania,Small,Confirmed,150,,",
  "Echo,Greece,Small,Confirmed,150,,",
  "Total,,,,1200,0,0",
]

test "a demoted producer's next download has no invoices, and no cache keeps their last" {
  play(() => {
    (producer, (pia, pia_id)) = (with_delta_supported().producer, joined("Pia", :producer))
    expect sheet(pia) == delta_supported
    expect pia.get("/fees.csv").header("cache-control") == "private, no-store"
    producer.send(Server.people.set_role(pia_id, :liaison))
    expect sheet(pia) == fees_alone
  })
}
