import test_tabs { css }
import server/scenarios { becomes_true, kill, start }
import ../share/terms { Weights }
import ./helpers/accounts { joined, signed_in }
import ./main { play }
import ./starlight { starlight }

with scenarios

test "a producer sets the terms, and they last through a restart" with test_tabs {
  play(() => {
    producer = signed_in("admin")
    tab = producer.open_tab("/terms")
    for (label, text) in [
      ("Contest", "Starlight"), ("Production cost", "9000"), ("Small", "2"), ("Medium", "3"),
      ("Large", "5"), ("Major", "7"),
    ] {
      tab.type(label, text)
    }

    tab.click("Save")
    kill()
    start([])
    weights = Weights { small: 2, medium: 3, large: 5, major: 7 }
    expect producer.send(Server.contest.terms_to_edit())
      == Terms { title: "Starlight", cost: 9_000, weights }
  })
}

test "a negative cost and a weight of zero are explained, and not saved" with test_tabs {
  play(() => {
    producer = signed_in("admin")
    tab = producer.open_tab("/terms")
    tab.type("Production cost", "-1")
    tab.type("Small", "0")
    tab.click("Save")
    expect tab.is_visible("Enter whole euros, from 0 to 1,000,000,000.")
    expect tab.is_visible("Enter a whole weight from 1 to 1,000.")
    expect producer.send(Server.contest.terms_to_edit()) == Terms {}
  })
}

test "a liaison can't set the terms" {
  play(() => {
    change = Server.contest.set_terms(Edit.of(Terms {}, Terms { cost: 1 }))
    expect joined("ann").0.send(change) fails e and e.message == "Only a producer can do that."
  })
}

test "a producer whose screen is behind doesn't undo another's change" {
  play(() => {
    (first, (second, _)) = (signed_in("admin"), joined("pia", :producer))
    _ = first.send(Server.contest.set_terms(Edit.of(Terms {}, Terms { cost: 500 })))
    late = Server.contest.set_terms(Edit.of(Terms {}, Terms { cost: 700 }))
    expect second.send(late) fails e and e.code == "changed_elsewhere"
    expect second.send(Server.contest.terms_to_edit()).cost == 500
  })
}

// The weights come to 19, which prices out Delta and Fjord, and then 16, which prices out Echo.
// That leaves 14, at 100,000 each, and the odd euro goes to Aurora.
test "a producer sees what new numbers would do before they're saved" with test_tabs {
  play(() => {
    producer = starlight().producer
    tab = producer.open_tab("/terms")
    expect tab.texts(css("aside strong")) == ["Nobody", "€120,000", "€240,000", "€480,000"]
    tab.type("Production cost", "1,200,002")
    expect becomes_true(5s, () => tab.is_visible("€240,000 or €240,001"))

    tab.type("Production cost", "1,400,001")
    tab.type("Major", "6")
    expect becomes_true(5s, () => tab.is_visible("3 would remain. This prices out Delta and Echo."))
    expect tab.texts(css("aside strong")) == ["Nobody", "Nobody", "€400,000", "€600,001"]
    expect producer.send(Server.contest.terms_to_edit()).cost == 1_200_000
  })
}
