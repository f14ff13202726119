// The contest that most scenes start from. Its figures have been worked out by hand:
//
// - Today the cost of 1,200,000 is divided by a weight of 21, which prices out Fjord. A weight of
//   20 is left, at 60,000 each.
// - Without Boreal it's divided by 17, which prices out Delta as well. Then 14 prices out Echo, and
//   a weight of 12 is left, at 100,000 each.
// - Without Echo it ends at 18, and nobody else leaves.
import calls { Edit }
import server/scenarios { TestClient }
import ../share/broadcaster { Band, Broadcaster }
import ../share/position { Answer }
import ../share/terms { Euros, Terms }
import ./broadcasters
import ./contest
import ./helpers/accounts { joined, signed_in }
import ./helpers/requests { recording }

table Invitee | title: Str | country: Str | band: Band | is_anns: Bool | answer: Answer
    | ceiling: Euros? {
  aurora | "Aurora" | "Norway"   | :major  | true  | :confirmed | 900_000
  boreal | "Boreal" | "Finland"  | :large  | false | :wavering  | 400_000
  coral  | "Coral"  | "Portugal" | :large  | false | :confirmed | 450_000
  delta  | "Delta"  | "Romania"  | :medium | true  | :confirmed | 140_000
  echo   | "Echo"   | "Greece"   | :medium | false | :wavering  | 160_000
  fjord  | "Fjord"  | "Iceland"  | :small  | true  | :confirmed | 50_000
  gala   | "Gala"   | "Malta"    | :small  | true  | :awaiting  | none
  halo   | "Halo"   | "Spain"    | :major  | false | :declined  | 999_000
}

// Ann and Bo are liaisons, and `ids` has each broadcaster's id by its name.
pub data Starlight { producer: TestClient, ann: TestClient, bo: TestClient, ids: Map<Text, Text> }

pub fn starlight() -> Starlight {
  (producer, (ann, ann_id), (bo, bo_id)) = (signed_in("admin"), joined("ann"), joined("bo"))
  _ = producer.send(
    Server.contest.set_terms(Edit.of(Terms {}, Terms { title: "Starlight", cost: 1_200_000 }))
  )
  var ids = Map<Text, Text>()
  for invitee in Invitee.all {
    (liaison, liaison_id) = if invitee.is_anns { (ann, ann_id) } else { (bo, bo_id) }
    details = Broadcaster {
      name: invitee.title,
      country: invitee.country,
      band: invitee.band,
      liaison_id,
    }

    id = producer.send(Server.broadcasters.add(details))
    _ = liaison.send(recording(liaison, id, invitee.answer, invitee.ceiling))
    ids[invitee.title] = id
  }

  Starlight { producer, ann, bo, ids }
}
