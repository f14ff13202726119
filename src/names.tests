// Which names people may take. trio.tests has the contest.
import calls { Edit }
import test_tabs { css }
import server/scenarios { TestClient }
import ./account { UserName }
import ./main { play }
import ./people
import ./trio { trio }

with scenarios, test_tabs

// Returns the call that an up-to-date page would make.
pub fn renaming(client: TestClient, name: UserName) -> calls.ExportCall<UserName> {
  Server.account.rename(Edit.of(client.send(Server.account.my_name()), name))
}

test "a liaison can't take a colleague's name, even once she's disabled" {
  play(() => {
    team = trio()
    if each(false, true) {
      team.producer.send(Server.people.set_disabled(team.ann_id, true))
    }

    tab = team.bo.open_tab("/account")
    for name in ["Ann", " ANN "] {
      tab.type("Your name", name)
      tab.click("Save name")
      expect team.bo.send(Server.account.my_name()) == "Bo"
      expect tab.texts(css(".field-error")) == ["Someone else on the team has that name."]
      expect tab.attribute("Your name", "aria-invalid") == "true"
    }

    tab.type("Your name", "Bo Lund")
    tab.click("Save name")
    expect team.bo.send(Server.account.my_name()) == "Bo Lund"
  })
}

test "a producer invites a second Ann, and the first can still save her name" {
  play(() => {
    team = trio()
    team.producer.send(Server.people.invite("Ann", "ann2@example.com", :liaison))
    expect team.producer.send(Server.people.list()).count(person => person.name == "Ann") == 2
    tab = team.ann.open_tab("/account")
    tab.click("Save name")
    expect tab.is_visible("Your name has been saved.")
  })
}
