// Data that an earlier release saved. test/old_data is the folder that commit aeea1e3 left, after a
// scene that began from quintet.tests and went on like this:
// - Denmark's "TV 2" was added for Ann, and then again with two spaces. Each is small, and has
//   confirmed with a ceiling of 200.
// - Ann renamed herself "Ann Lee", and Bo took that name with two spaces.
// - Pia joined as a producer, and invited Quin as another.
import server/scenarios { TestClient, anonymous, checkpoint, wait }
import ./account { mailed_code, signed_in }
import ./invitations { can_join, disabled_names }
import ./main { play_on }
import ./people { id_of }
import ./reset

with scenarios

const folder = embed "../test/old_data/"
const quins_link = "7bd82105a430847630a0cd5a5406798n"

fn play_on_old_data(scene: fn()) {
  paths = folder.map(((name, _)) => "data/{name}")
  var files = List<(Str, [u8])>()
  for i, path in paths { files.push((path, folder[i].1)) }
  play_on(files, () => {
    wait(2 * scenarios.day)  // Every scene uses the same idempotency keys, which last a day.
    scene()
  })
}

// A test may hash passwords in a cheaper way, and then none of the saved ones match.
fn recovered(name: Str) -> TestClient {
  since = checkpoint()
  anonymous().send(Server.reset.send_link("{name}@example.com"))
  anonymous().send(Server.reset.set_password(mailed_code(name, since), "a-password"))
  signed_in(name)
}

test "an invitation whose sender wasn't recorded outlasts them" {
  play_on_old_data(() => {
    me = recovered("admin")
    me.send(Server.people.set_disabled(id_of(me, "pia"), true))
    expect disabled_names(me) == ["Pia"] and can_join(quins_link)
  })
}

test "such an invitation has a sender once it's sent again" {
  play_on_old_data(() => {
    (me, pia) = (recovered("admin"), recovered("pia"))
    pia.send(Server.people.invite("Quin", "quin@example.com", :producer))
    me.send(Server.people.set_disabled(id_of(me, "pia"), true))
    expect disabled_names(me) == ["Pia", "Quin"] and not can_join(quins_link)
  })
}
