// Random sessions on the preview's screen, with outages, new sign-ins and a colleague at work.
// quintet.tests has the contest.
import random
import test_tabs { BrowserTab, css }
import server/scenarios { TestClient, wait }
import ../share/terms { Euros }
import ./account { sign_in_by_form }
import ./main { play }
import ./overwrite_page { change_password_elsewhere, is_stopped, reconnect }
import ./people { invited }
import ./quintet { quintet }
import ./support { granting, resizing }
import ./tried_grants_page { try_grant }

with scenarios, test_tabs

type Step =
  | tick
  | try_cost
  | try_weights
  | try_grant
  | try_raises
  | start_over
  | colleague_grants
  | lose_connection
  | reconnect
  | sign_in_again
  | save

// `known` is the saved amount that the producer knows they'd be replacing.
data Try { amount: Euros, known: Euros }

// The three maps are by broadcaster's name. `heard` is what was `saved` when the page was last
// connected.
type Session {
  tab: BrowserTab,
  pia: TestClient,
  ids: Map<Text, Text>,
  rng: random.Rng,
  is_online: Bool = true,
  saved: Map<Text, Euros> = Map(),
  heard: Map<Text, Euros> = Map(),
  tries: Map<Text, Try> = Map(),
}

// There are few of each, so that steps often meet, and an amount is sometimes changed back.
fn Session.draw_grant(edit self) -> (Text, Euros) {
  names: [Str] = ["Delta", "Delta", "Echo"]
  amounts: [Euros] = [0, 5, 10, 20]
  (names[@rng.below(names.size)], amounts[@rng.below(amounts.size)])
}

fn Session.note_try(edit self, name: Str, amount: Euros) {
  known = @tries.get(name)?.known else @heard.get(name) else 0
  @tries[name] = Try { amount, known }
}

fn Session.try_raises(edit self) {
  offered = @tab.texts(css(".verdict li > *"))
  if offered.is_empty() { return }
  @tab.click(if offered.size == 2 { "Try this raise" } else { "Try these raises" })
  for raise in offered.chunks(2) {
    @note_try(raise[0], Euros(raise[1].cut_text("to €").1?.to_int() else never))
  }
}

fn Session.let_colleague_grant(edit self) {
  (name, amount) = @draw_grant()
  _ = @pia.send(granting(@ids[name], @saved.get(name) else 0, amount))
  @saved[name] = amount
}

// A press saves just when each grant that it would replace is the one that the producer knows of.
// Otherwise it's stopped, and they then know of the new ones.
fn Session.press_save(edit self) {
  is_informed = @tries.all((name, it) => it.known == (@saved.get(name) else 0))
  @tab.click("Save these grants")
  if is_informed {
    for name, it in @tries { @saved[name] = it.amount }
    @tries.clear()
  }

  for row in @pia.send(Server.support.overview()).rows {
    expect row.grant == (@saved.get(row.name) else 0)
  }

  expect is_stopped(@tab) == not is_informed
  for name in @tries.keys() {
    @tries[name].known = @saved.get(name) else 0
    expect @tab.has_text(css(".tried li", showing: name), "Saved: €{@tries[name].known}")
  }
}

fn Session.take_step(edit self, step: Step) {
  tab = @tab
  match step {
    :tick => tab.click("Boreal leaves")
    :try_cost => {
      tab.type("Another cost", "{1_100 + 100 * @rng.below(3)}")
      tab.click("Try")
    }
    :try_weights => {
      tab.type("Medium", "{2 + @rng.below(2)}")
      tab.click("Try these weights")
    }
    :try_grant => {
      (name, amount) = @draw_grant()
      try_grant(tab, name, "{amount}")
      @note_try(name, amount)
    }
    :try_raises => @try_raises()
    :start_over => if tab.is_visible("Start over") {
      tab.click("Start over")
      @tries.clear()
    }
    :colleague_grants => @let_colleague_grant()
    :lose_connection => {
      tab.set_network(:offline)
      @is_online = false
    }
    :reconnect => {
      reconnect(tab)
      @is_online = true
    }
    :sign_in_again => if @is_online {
      change_password_elsewhere()
      wait(40s)
      @let_colleague_grant()
      sign_in_by_form(tab, "admin", "a-password")
    }
    :save => if @is_online and not @tries.is_empty() { @press_save() }
  }

  wait(2s)
  if @is_online { @heard = @saved }
}

test "in any session, a save only replaces grants that the producer knows of" (seed: u32) {
  set_time_limit(2m)
  play(() => {
    team = quintet()
    _ = team.producer.send(resizing(100, 10_000))
    (tab, pia) = (team.producer.open_tab("/what-if"), invited("Pia", :producer).0)
    var session = Session { tab, pia, ids: team.ids, rng: random.new(seed) }
    likely = Step.all[..] + [Step.try_grant, :try_grant, :colleague_grants, :lose_connection, :tick]
    for _ in 0..12 { session.take_step(likely[session.rng.below(likely.size)]) }
    for step in [Step.reconnect, :save, :save] { session.take_step(step) }
  })
}
