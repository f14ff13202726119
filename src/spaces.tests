// Names that differ only in their spaces. quintet.tests has the contest.
import calls
import server/scenarios { TestClient }
import ../share/broadcaster { Broadcaster }
import ./broadcasters
import ./lineup
import ./main { play }
import ./names { renaming }
import ./quintet { quintet }

with scenarios

pub fn adding(name: Str, country: Str) -> calls.ExportCall<Text> {
  Server.broadcasters.add(Broadcaster { name, country, band: :small, liaison_id: none })
}

fn added_labels(client: TestClient) -> List<Text> {
  client.send(Server.lineup.current()).rows[5..].map(row => row.label)
}

test "a slip of the space bar doesn't list a broadcaster twice" {
  play(() => {
    me = quintet().producer
    for call in [adding("TV 2", "Denmark"), adding("SMRTV", "San Marino")] { _ = me.send(call) }
    for name in ["TV  2", "TV\u{a0}2", "TV\t2"] {
      expect me.send(adding(name, "Denmark")) fails e
        and e.message == "TV 2 of Denmark is already on the list."
    }

    expect me.send(adding("SMRTV", "San  Marino")) fails e
      and e.message == "SMRTV of San Marino is already on the list."
    _ = me.send(adding("TV2", "Denmark"))
    expect added_labels(me) == ["TV 2", "SMRTV", "TV2"]
  })
}

test "nor does it hide a namesake" {
  play(() => {
    me = quintet().producer
    for call in [adding("TV 2", "Denmark"), adding("TV  2", "Norway")] { _ = me.send(call) }
    expect added_labels(me) == ["TV 2 (Denmark)", "TV  2 (Norway)"]
  })
}

test "nor does it let someone take a colleague's name" {
  play(() => {
    team = quintet()
    _ = team.ann.send(renaming(team.ann, "Ann Lee"))
    expect team.bo.send(renaming(team.bo, "Ann  Lee")) fails e
      and e.message == "Someone else on the team has that name."
  })
}
