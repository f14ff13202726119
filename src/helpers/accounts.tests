// The people in a scene. Someone called "Ann" has the address ann@example.com.
//
// `Server.FILE.NAME(…)` makes the call that the page would. A client's `send` sends it and returns
// the result, or fails as it would on the page. `post_call` returns the whole reply.
import calls { Edit }
import server/scenarios {
  Checkpoint, TestClient, anonymous, as_user, becomes_true, checkpoint, last_as_reply,
}
import ../account { Profile, UserName }
import ../people
import ../reset
import ../roles { Role }

// The settings in `play` add the first producer, who is `signed_in("admin")`.
pub fn signed_in(name: Str) -> TestClient {
  signing_in = Server.account.sign_in("{name}@example.com", "a-password")
  as_user(name).with_login(anonymous().post_call(signing_in))
}

// Sends an invitation, and returns the code in its link.
pub fn invite(producer: TestClient, name: Str, role: Role = :liaison) -> Text {
  since = checkpoint()
  producer.send(Server.people.invite(name, "{name.lower_ascii()}@example.com", role))
  mailed_code(name, since)
}

// Chooses a password by a link, and returns whether the link worked.
pub fn can_join(code: Str) -> Bool {
  anonymous().send(Server.reset.set_password(code, "a-password")) catch refusal {
    expect refusal.code == "bad-link"
    return false
  }

  true
}

// Returns someone who has accepted the first producer's invitation, and their account's id.
pub fn joined(name: Str, role: Role = :liaison) -> (TestClient, Text) {
  (admin, mailbox) = (signed_in("admin"), name.lower_ascii())
  expect can_join(invite(admin, name, role))
  (signed_in(mailbox), id_of(admin, mailbox))
}

// Returns the code at the end of the link in the newest mail to them.
pub fn mailed_code(name: Str, since: Checkpoint) -> Text {
  to_them: Text = "MAIL {name.lower_ascii()}@example.com"
  expect becomes_true(20s, () => not since.outgoing_calls(to_them).is_empty())
  line = copy last_as_reply(since.outgoing_calls(to_them)).body.lines()[0]
  Text(line.cut('#').1 else panic("the mail doesn't start with a link"))
}

pub fn id_of(staff: TestClient, name: Str) -> Text {
  everyone = staff.send(Server.people.list())
  copy (everyone.first_where(it => it.email == "{name}@example.com") else panic("not listed")).id
}

pub fn disabled_names(producer: TestClient) -> List<Text> {
  producer.send(Server.people.list()).filter(it => it.is_disabled).map(it => it.name)
}

// Returns the call that an up-to-date page would make.
pub fn renaming(client: TestClient, name: UserName) -> calls.ExportCall<Profile> {
  saved = Profile { name: client.send(Server.account.my_name()) }
  Server.account.rename(Edit.of(saved, Profile { name }))
}

// Ends the first producer's other sessions, and keeps the password that `signed_in` uses.
pub fn change_password_elsewhere() {
  signing_in = Server.account.sign_in("admin@example.com", "a-password")
  phone = as_user("phone").with_login(anonymous().post_call(signing_in))
  phone.send(Server.account.change_password("a-password", "a-password"))
}
