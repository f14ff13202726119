// Sets a contest up. starlight.tests, quintet.tests and trio.tests each have one's figures.
import calls { Edit }
import server/scenarios { TestClient }
import ../../share/broadcaster { Band }
import ../../share/position { Answer }
import ../../share/terms { Euros, Terms }
import ../contest
import ../support
import ./accounts { joined, signed_in }
import ./requests { adding, recording }

pub type Liaison = ann | bo

pub data Invitee {
  name: Text,
  country: Text,
  band: Band,
  liaison: Liaison,
  answer: Answer,
  ceiling: Euros?,
}

pub fn Invitee.new(
  name: Str,
  country: Str,
  band: Band,
  liaison: Liaison,
  answer: Answer,
  ceiling: Euros?,
) -> Invitee {
  Invitee { name, country, band, liaison, answer, ceiling }
}

// Ann and Bo are liaisons. `ids` has each broadcaster's id by its name, or for a namesake by its
// name and country, as in "RTS (Serbia)".
pub data Contest {
  producer: TestClient,
  ann: TestClient,
  ann_id: Text,
  bo: TestClient,
  bo_id: Text,
  ids: Map<Text, Text> = Map(),
}

// Adds the broadcasters in this order, and has each one's liaison record its answer.
pub fn set_up(terms: Terms, invitees: [Invitee]) -> Contest {
  (producer, (ann, ann_id), (bo, bo_id)) = (signed_in("admin"), joined("Ann"), joined("Bo"))
  _ = producer.send(Server.contest.set_terms(Edit.of(Terms {}, terms)))
  var team = Contest { producer, ann, ann_id, bo, bo_id }
  for Invitee { name, country, band, liaison, answer, ceiling } in invitees {
    (client, liaison_id) = team.liaison(liaison)
    id = team.producer.send(adding(name, country, band, liaison_id))
    _ = client.send(recording(client, id, answer, ceiling))
    has_namesake = invitees.count(other => other.name == name) > 1
    team.ids[if has_namesake { "{name} ({country})" } else { name }] = id
  }

  team
}

// Returns them and their account's id.
pub fn Contest.liaison(self, which: Liaison) -> (TestClient, Text) {
  if which is :ann { (@ann, @ann_id) } else { (@bo, @bo_id) }
}

// The saved grants, in the order of the list.
pub fn grants_of(team: Contest) -> List<Int> {
  team.producer.send(Server.support.overview()).rows.filter_map(row => row.grant)
}
