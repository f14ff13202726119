// Names that differ only in their spaces. quintet.tests has the contest.
import server/scenarios { TestClient }
import ../share/broadcaster { Broadcaster }
import ./helpers/accounts { renaming }
import ./helpers/requests { adding }
import ./lineup
import ./main { play }
import ./quintet { quintet }
import ./state { State }

with scenarios

fn added_labels(client: TestClient) -> List<Text> {
  client.send(Server.lineup.current()).rows[5..].map(row => row.label)
}

test "a slip of the space bar doesn't list a broadcaster twice" {
  play(() => {
    me = quintet().producer
    for call in [adding("TV 2", "Denmark"), adding("SMRTV", "San Marino")] { _ = me.send(call) }
    for name in ["TV  2", "TV\u{a0}2", "TV\t2"] {
      expect me.send(adding(name, "Denmark")) fails e
        and e.message == "TV 2 of Denmark is already on the list."
    }

    expect me.send(adding("SMRTV", "San  Marino")) fails e
      and e.message == "SMRTV of San Marino is already on the list."
    _ = me.send(adding("TV2", "Denmark"))
    expect added_labels(me) == ["TV 2", "SMRTV", "TV2"]
  })
}

test "a slip of the space bar doesn't hide a namesake" {
  play(() => {
    me = quintet().producer
    for call in [adding("TV 2", "Denmark"), adding("TV  2", "Norway")] { _ = me.send(call) }
    expect added_labels(me) == ["TV 2 (Denmark)", "TV  2 (Norway)"]
  })
}

test "a slip of the space bar doesn't let someone take a colleague's name" {
  play(() => {
    team = quintet()
    _ = team.ann.send(renaming(team.ann, "Ann Lee"))
    expect team.bo.send(renaming(team.bo, "Ann  Lee")) fails e
      and e.message == "Someone else on the team has that name."
  })
}

table Space | text: Str {
  plain     | " "
  tab       | "\t"
  line      | "\n"
  no_break  | "\u{a0}"
  figure    | "\u{2007}"
  thin      | "\u{2009}"
  narrow    | "\u{202f}"
  wide      | "\u{3000}"
}

// A run of spaces.
data Gap { first: Space, more: List<Space> }

// What comes before, between and after the three parts of a name.
data Spacing { gaps: [Gap?; 4] }

fn Spacing.around(self, parts: [Str; 3]) -> Text {
  var name = ""
  for i, found in @gaps {
    if found is some(gap) {
      name.add(gap.first.text)
      for space in gap.more[..min(2, gap.more.size)] { name.add(space.text) }
    }

    if i < 3 { name.add(parts[i]) }
  }

  name
}

test "everywhere, two spellings are one name just when they have spaces in the same places" (
  spacing: Spacing,
  other_spacing: Spacing,
) {
  is_same = [1, 2].all(i => (spacing.gaps[i] is none) == (other_spacing.gaps[i] is none))
  (one, other) = (spacing.around(["Té", "V", "2"]), other_spacing.around(["TE\u{301}", "v", "2"]))
  listed = Broadcaster { name: one, country: one, band: :small, liaison_id: none }
  for twin in [Broadcaster { ..listed, name: other }, Broadcaster { ..listed, country: other }] {
    expect (state.identity_of(twin) == state.identity_of(listed)) == is_same
  }

  var db = State {}
  db.broadcasters.insert("1", listed)
  db.broadcasters.insert("2", Broadcaster { ..listed, name: other, country: "Norway" })
  expect (db.label_of(listed) != one) == is_same
  db.names.insert("ann", one)
  expect db.has_colleague_named("bo", other) == is_same
}
