// Data that an earlier release saved. test/old_data is the folder that commit aeea1e3 left, after a
// scene that began from quintet.tests and went on like this:
// - Denmark's "TV 2" was added for Ann, and then again with two spaces. Each is small, and has
//   confirmed with a ceiling of 200.
// - Ann renamed herself "Ann Lee", and Bo took that name with two spaces.
// - Pia joined as a producer, and invited Quin as another.
import calls { Edit, Seen }
import server/scenarios { TestClient, anonymous, checkpoint, wait }
import ../share/broadcaster { Broadcaster }
import ./account
import ./answers
import ./broadcasters { Removal }
import ./helpers/accounts { can_join, disabled_names, id_of, mailed_code, renaming, signed_in }
import ./helpers/requests { adding, hand_over, recording }
import ./lineup
import ./main { play_on }
import ./people
import ./reset

with scenarios

const folder = embed "../test/old_data/"
const quins_link = "7bd82105a430847630a0cd5a5406798n"

fn play_on_old_data(scene: fn()) {
  paths = folder.map(((name, _)) => "data/{name}")
  var files = List<(Str, [u8])>()
  for i, path in paths { files.push((path, folder[i].1)) }
  play_on(files, () => {
    wait(2 * scenarios.day)  // Every scene uses the same idempotency keys, which last a day.
    scene()
  })
}

// A test may hash passwords in a cheaper way, and then none of the saved ones match.
fn recovered(name: Str) -> TestClient {
  since = checkpoint()
  anonymous().send(Server.reset.send_link("{name}@example.com"))
  anonymous().send(Server.reset.set_password(mailed_code(name, since), "a-password"))
  signed_in(name)
}

test "an invitation whose sender wasn't recorded outlasts them" {
  play_on_old_data(() => {
    me = recovered("admin")
    me.send(Server.people.set_disabled(id_of(me, "pia"), true))
    expect disabled_names(me) == ["Pia"] and can_join(quins_link)
  })
}

test "an invitation whose sender wasn't recorded has one once it's sent again" {
  play_on_old_data(() => {
    (me, pia) = (recovered("admin"), recovered("pia"))
    pia.send(Server.people.invite("Quin", "quin@example.com", :producer))
    me.send(Server.people.set_disabled(id_of(me, "pia"), true))
    expect disabled_names(me) == ["Pia", "Quin"] and not can_join(quins_link)
  })
}

fn fees(client: TestClient) -> List<Int> {
  client.send(Server.lineup.current()).rows.filter_map(row => row.fee)
}

// The ids of the two that are called "TV 2".
fn twins(client: TestClient) -> List<Text> {
  client.send(Server.lineup.current()).rows[5..].map(row => row.id)
}

test "a broadcaster that was listed twice is charged twice, until one is removed" {
  play_on_old_data(() => {
    me = recovered("admin")
    expect fees(me) == [343, 343, 171, 86, 86, 86, 85]
    removal = Removal { id: twins(me)[1], name: "TV  2", answer_count: 1 }
    me.send(Server.broadcasters.remove(Seen.of(removal)))
    expect fees(me) == [369, 369, 185, 93, 92, 92]
  })
}

fn twins_labels(client: TestClient) -> List<Text> {
  client.send(Server.lineup.current()).rows[5..].map(row => row.label)
}

test "an old pair has its country added, and one of it can be handed over under its name" {
  play_on_old_data(() => {
    me = recovered("admin")
    expect twins_labels(me) == ["TV 2 (Denmark)", "TV  2 (Denmark)"]
    id = twins(me)[1]
    hand_over(me, id, id_of(me, "bo"))
    expect me.send(Server.answers.dossier(id)).details.liaison_id == id_of(me, "bo")
    me.send(Server.broadcasters.remove(Seen.of(Removal { id, name: "TV  2", answer_count: 1 })))
    expect twins_labels(me) == ["TV 2"]
  })
}

test "either of an old pair can answer, be resized and be renamed, and there can't be a third" {
  play_on_old_data(() => {
    (me, ann) = (recovered("admin"), recovered("ann"))
    id = twins(me)[each(0, 1)]
    expect ann.send(recording(ann, id, :wavering, 150)).ceiling == 150
    expect me.send(adding("TV\t2", "Denmark")) fails e and e.kind is :invalid

    saved = me.send(Server.answers.dossier(id)).details
    resized = Broadcaster { ..saved, band: :medium }
    expect me.send(Server.broadcasters.update(id, Edit.of(saved, resized))) == resized
    respelling = Edit.of(resized, Broadcaster { ..resized, name: "tv 2" })
    expect me.send(Server.broadcasters.update(id, respelling)) fails e and e.kind is :invalid
    renamed = Broadcaster { ..resized, name: "DR" }
    expect me.send(Server.broadcasters.update(id, Edit.of(resized, renamed))) == renamed
  })
}

test "either of two people whose names differ by a space can keep theirs, or change it" {
  play_on_old_data(() => {
    (mailbox, name) = each(("ann", "Ann Lee"), ("bo", "Ann  Lee"))
    person = recovered(mailbox)
    expect person.send(Server.account.my_name()) == name
    for wanted in [name, "Cy"] { expect person.send(renaming(person, wanted)).name == wanted }
  })
}
