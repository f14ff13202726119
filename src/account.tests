import test_tabs { css, open_tab }
import server/scenarios { anonymous, checkpoint, wait }
import ./helpers/accounts { joined, signed_in }
import ./helpers/screens { sign_in_by_form }
import ./main { play }
import ./people

test "signing in takes the right password, which its owner can change" with scenarios, test_tabs {
  play(() => {
    (_, tab) = (joined("ann"), open_tab("/"))
    sign_in_by_form(tab, "ann", "a-wrong-one")
    expect tab.is_visible("Those details don't match an account.")
    sign_in_by_form(tab, "ann", "a-password")
    tab.visit("/account")
    tab.type("Current password", "a-password")
    tab.type("New password", "another-password")
    tab.click("Change password")
    expect tab.is_visible("Your password has been changed.")
  })
}

test "a visitor is offered no way to create an account" with scenarios, test_tabs {
  play(() => {
    tab = open_tab("/")
    expect tab.texts(css("button, a")) == ["Sign in", "Forgot your password?"]
    expect tab.is_visible("New to the team? Ask a producer to invite you.")
  })
}

test "a direct call to join is refused, mails nothing and adds nobody" with scenarios {
  play(() => {
    since = checkpoint()
    details = `"name":"Bo","email":"bo@example.com","password":"a-password"`
    for code in ["", `,"code":"123456"`] {
      reply = anonymous().post("/_calls/account/join", "\{{details}{code}}")
      expect reply.status() == 403 and reply.contains("You need an invitation to join.")
    }

    wait(1m)
    expect since.outgoing_calls("MAIL").is_empty()
    expect anonymous().send(Server.account.sign_in("bo@example.com", "a-password")) fails _
    expect signed_in("admin").send(Server.people.list()).map(it => it.name) == ["Producer"]
  })
}

test "the first producer gives their real name" with scenarios, test_tabs {
  play(() => {
    producer = signed_in("admin")
    tab = producer.open_tab("/account")
    tab.type("Your name", "Petra Lind")
    tab.click("Save name")
    expect producer.send(Server.account.my_name()) == "Petra Lind"
  })
}
