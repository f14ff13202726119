// Random sessions on the preview's screen, with outages, new sign-ins and a colleague at work.
// quintet.tests has the contest.
import random
import test_tabs { BrowserTab, css }
import server/scenarios { TestClient, wait }
import ../share/terms { Euros, Weights }
import ./helpers/accounts { change_password_elsewhere, joined }
import ./helpers/contests { Contest }
import ./helpers/previews { asks_at_a_link, is_stopped, result, says_out_of_date, try_grant }
import ./helpers/requests { granting, resizing }
import ./helpers/screens { reconnect, sign_in_by_form }
import ./main { play }
import ./quintet { quintet, set_counted }
import ./support
import ./what_if

with scenarios, test_tabs

type Step =
  | tick
  | try_cost
  | try_weights
  | try_grant
  | try_raises
  | start_over
  | colleague_grants
  | nobody_is_counted
  | lose_connection
  | reconnect
  | sign_in_again
  | save

// `known` is the saved amount that the producer knows they'd be replacing.
data Try { amount: Euros, known: Euros }

// The choices that are in the address.
data Choices { boreal_leaves: Bool = false, cost: Euros? = none, medium: Int? = none }

// The heading, and then how many remain, what the fund would pay, and the table's names and fees.
type Shown = List<Text>

// The three maps are by broadcaster's name. `heard` is what was `saved` when the page was last
// connected, and `worked_out` has the results that it was sent then.
type Session {
  tab: BrowserTab,
  pia: TestClient,
  team: Contest,
  rng: random.Rng,
  is_online: Bool = true,
  saved: Map<Text, Euros> = Map(),
  heard: Map<Text, Euros> = Map(),
  tries: Map<Text, Try> = Map(),
  choices: Choices = Choices {},
  worked_out: List<Shown> = [],
}

// There are few of each, so that steps often meet, and an amount is sometimes changed back.
fn Session.draw_grant(edit self) -> (Text, Euros) {
  names: [Str] = ["Delta", "Delta", "Echo"]
  amounts: [Euros] = [0, 5, 10, 20]
  (names[@rng.below(names.size)], amounts[@rng.below(amounts.size)])
}

fn Session.note_try(edit self, name: Str, amount: Euros) {
  known = @tries.get(name)?.known else @heard.get(name) else 0
  @tries[name] = Try { amount, known }
}

fn Session.try_raises(edit self) {
  offered = @tab.texts(css(".verdict li > *"))
  if offered.is_empty() { return }
  @tab.click(if offered.size == 2 { "Try this raise" } else { "Try these raises" })
  for raise in offered.chunks(2) {
    @note_try(raise[0], Euros(raise[1].cut_text("to €").1?.to_int() else never))
  }
}

fn Session.let_colleague_grant(edit self) {
  (name, amount) = @draw_grant()
  _ = @pia.send(granting(@team.ids[name], @saved.get(name) else 0, amount))
  @saved[name] = amount
}

// A press saves just when each grant that it would replace is the one that the producer knows of.
// Otherwise it's stopped, and they then know of the new ones.
fn Session.press_save(edit self) {
  is_informed = @tries.all((name, it) => it.known == (@saved.get(name) else 0))
  @tab.click("Save these grants")
  if is_informed {
    for name, it in @tries { @saved[name] = it.amount }
    @tries.clear()
  }

  for row in @pia.send(Server.support.overview()).rows {
    expect row.grant == (@saved.get(row.name) else 0)
  }

  expect is_stopped(@tab) == not is_informed
  for name in @tries.keys() {
    @tries[name].known = @saved.get(name) else 0
    expect @tab.has_text(css(".tried li", showing: name), "Saved: €{@tries[name].known}")
  }
}

// What the screen should show for the choices and these tries, as far as the page has heard.
fn Session.right_result(self, tries: Map<Text, Try>) -> Shown {
  Choices { boreal_leaves, cost, medium } = @choices
  grants = Map.of(@team.ids.keys(), name => {
    (@team.ids[name], Euros(tries.get(name)?.amount else @heard.get(name) else 0))
  })

  leaving: List<Text> = if boreal_leaves { [@team.ids["Boreal"]] } else { [] }
  weights = medium.map(it => Weights { medium: it })
  preview = @pia.send(Server.what_if.preview(leaving, cost, weights, grants))
  who = if boreal_leaves {
    "Without Boreal"
  } else if @choices == Choices {} and tries.is_empty() {
    "As things stand"
  } else {
    "If nobody withdraws"
  }

  how = if medium is none { "" } else { ", with other weights" }
  cells = preview.settled.flat_map(it => [copy it.name, "€{it.fee.with_commas()}"])
  summary: List<Text> = [
    "{who}, at a cost of €{preview.cost.with_commas()}{how}",
    "{preview.settled.size}",
    "The fund would pay €{preview.fund_pays}.",
  ]

  summary + cells.sorted()
}

// A result is right for the latest choices. Offline it may be an earlier one, under its own
// heading, and then it has to say so.
fn Session.expect_honest_result(edit self) {
  (heading, remaining, _) = result(@tab)
  summary: List<Text> = [heading, remaining, @tab.texts(css(".verdict p", showing: "would pay"))[0]]
  shown = summary + @tab.texts(css("tbody strong")).sorted()
  if says_out_of_date(@tab) {
    expect not @is_online and @worked_out.has(shown)
  } else {
    expect shown == @right_result(@tries)
  }

  if @is_online { @worked_out = [shown, @right_result(Map())] }
}

fn Session.expect_tries_guarded(self) { expect @tries.is_empty() or asks_at_a_link(@tab) }

fn Session.take_step(edit self, step: Step) {
  tab = @tab
  match step {
    :tick => {
      @choices.boreal_leaves = not @choices.boreal_leaves
      tab.click("Boreal leaves")
    }
    :try_cost => {
      cost = Euros(1_100 + 100 * @rng.below(3))
      @choices.cost = cost
      tab.type("Another cost", "{cost}")
      tab.click("Try")
    }
    :try_weights => {
      medium = 2 + @rng.below(2)
      @choices.medium = medium
      tab.type("Medium", "{medium}")
      tab.click("Try these weights")
    }
    :try_grant => {
      (name, amount) = @draw_grant()
      try_grant(tab, name, "{amount}")
      @note_try(name, amount)
    }
    :try_raises => @try_raises()
    :start_over => if tab.is_visible("Start over") {
      tab.click("Start over")
      (@choices, @tries) = (Choices {}, Map())
    }
    :colleague_grants => @let_colleague_grant()
    :nobody_is_counted => {
      set_counted(@team, false)
      @expect_tries_guarded()
      set_counted(@team, true)
    }
    :lose_connection => {
      tab.set_network(:offline)
      @is_online = false
    }
    :reconnect => {
      reconnect(tab)
      @is_online = true
    }
    :sign_in_again => if @is_online {
      change_password_elsewhere()
      wait(40s)
      @let_colleague_grant()
      sign_in_by_form(tab, "admin", "a-password")
    }
    :save => if @is_online and not @tries.is_empty() { @press_save() }
  }

  wait(2s)
  if @is_online { @heard = @saved }
  @expect_honest_result()
  @expect_tries_guarded()
}

test "in any session, results are honest, and no grant is replaced or lost unasked" (seed: u32) {
  set_time_limit(2m)
  play(() => {
    team = quintet()
    _ = team.producer.send(resizing(100, 10_000))
    (tab, pia) = (team.producer.open_tab("/what-if"), joined("Pia", :producer).0)
    tab.resize(390, 800)
    var session = Session { tab, pia, team, rng: random.new(seed) }
    session.expect_honest_result()
    likely = Step.all[..] + [Step.try_grant, :try_grant, :colleague_grants, :lose_connection, :tick]
    for _ in 0..12 { session.take_step(likely[session.rng.below(likely.size)]) }
    for step in [Step.reconnect, :save, :save] { session.take_step(step) }
    expect not asks_at_a_link(tab)
  })
}
