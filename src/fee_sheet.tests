import server/scenarios { anonymous }
import ./main { play }
import ./starlight { starlight }

test "the team can download the fees of those who remain, and a visitor can't" with scenarios {
  play(() => {
    expect starlight().bo.get("/fees.csv").body.lines()[1..] == [
      "Aurora,Norway,Major,Confirmed,480000",
      "Boreal,Finland,Large,Wavering,240000",
      "Coral,Portugal,Large,Confirmed,240000",
      "Delta,Romania,Medium,Confirmed,120000",
      "Echo,Greece,Medium,Wavering,120000",
    ]
    expect anonymous().get("/fees.csv").status() == 401
  })
}
