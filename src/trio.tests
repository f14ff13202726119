// A contest with two broadcasters of one name. It costs 300, and each of the three pays 100.
import calls { Edit }
import server/scenarios { TestClient }
import ../share/broadcaster { Broadcaster }
import ../share/position { Answer }
import ../share/terms { Euros, Terms }
import ./broadcasters
import ./contest
import ./helpers/accounts { joined, signed_in }
import ./helpers/requests { recording }

// Ann and Bo are liaisons. The last three are the broadcasters' ids.
pub data Trio {
  producer: TestClient,
  ann: TestClient,
  ann_id: Text,
  bo: TestClient,
  bo_id: Text,
  aurora: Text,
  serbian: Text,
  swiss: Text,
}

pub fn trio() -> Trio {
  (producer, ann, bo) = (signed_in("admin"), joined("Ann"), joined("Bo"))
  _ = producer.send(Server.contest.set_terms(Edit.of(Terms {}, Terms { cost: 300 })))
  Trio {
    producer,
    ann: ann.0,
    ann_id: ann.1,
    bo: bo.0,
    bo_id: bo.1,
    aurora: add_with_answer(producer, ann, "Aurora", "Norway", :confirmed, 300),
    serbian: add_with_answer(producer, bo, "RTS", "Serbia", :wavering, 100),
    swiss: add_with_answer(producer, bo, "RTS", "Switzerland", :confirmed, 120),
  }
}

// Adds a small broadcaster, and returns its id. `liaison` is what `joined` returns.
pub fn add_with_answer(
  producer: TestClient,
  liaison: (TestClient, Text),
  name: Str,
  country: Str,
  answer: Answer,
  ceiling: Euros,
) -> Text {
  (client, liaison_id) = liaison
  details = Broadcaster { name, country, band: :small, liaison_id }
  id = producer.send(Server.broadcasters.add(details))
  _ = client.send(recording(client, id, answer, ceiling))
  id
}
