// The contest that the support fund's scenes start from. It costs 1,200, and has a fund of 100 and
// no grants. Today the fees are 400, 400, 200, 100 and 100. Without Boreal they would be 600, 300,
// 150 and 150, but Delta can only pay 140. It goes, then Coral and Echo, and then Aurora.
import calls { Edit }
import server/scenarios { TestClient }
import ../share/broadcaster { Band, Broadcaster }
import ../share/position { Answer }
import ../share/terms { Euros, Terms }
import ./broadcasters
import ./contest
import ./helpers/accounts { joined, signed_in }
import ./helpers/requests { recording, resizing }

pub table Invitee | title: Str | country: Str | band: Band | is_anns: Bool | answer: Answer
    | ceiling: Euros {
  aurora | "Aurora" | "Norway"   | :large  | true  | :confirmed | 900
  boreal | "Boreal" | "Finland"  | :large  | true  | :wavering  | 500
  coral  | "Coral"  | "Portugal" | :medium | false | :confirmed | 320
  delta  | "Delta"  | "Romania"  | :small  | false | :confirmed | 140
  echo   | "Echo"   | "Greece"   | :small  | true  | :confirmed | 160
}

// Ann and Bo are liaisons, and `ids` has each broadcaster's id by its name.
pub data Quintet {
  producer: TestClient,
  ann: TestClient,
  ann_id: Text,
  bo: TestClient,
  bo_id: Text,
  ids: Map<Text, Text>,
}

pub fn quintet() -> Quintet {
  (producer, (ann, ann_id), (bo, bo_id)) = (signed_in("admin"), joined("Ann"), joined("Bo"))
  _ = producer.send(Server.contest.set_terms(Edit.of(Terms {}, Terms { cost: 1_200 })))
  _ = producer.send(resizing(0, 100))
  var ids = Map<Text, Text>()
  for invitee in Invitee.all {
    (liaison, liaison_id) = if invitee.is_anns { (ann, ann_id) } else { (bo, bo_id) }
    details = Broadcaster {
      name: invitee.title,
      country: invitee.country,
      band: invitee.band,
      liaison_id,
    }

    id = producer.send(Server.broadcasters.add(details))
    _ = liaison.send(recording(liaison, id, invitee.answer, invitee.ceiling))
    ids[invitee.title] = id
  }

  Quintet { producer, ann, ann_id, bo, bo_id, ids }
}
