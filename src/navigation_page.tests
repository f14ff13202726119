// How people get from one screen to another.
import test_tabs { BrowserTab, css }
import server/scenarios { wait }
import ./helpers/accounts { joined }
import ./main { play }
import ./starlight { starlight }

with scenarios, test_tabs

test "the top bar leads back to the line-up" {
  play(() => {
    tab = joined("ann").0.open_tab("/mine")
    tab.click("Line-up")
    expect tab.address() == "/" and tab.texts(css("h1")) == ["Song contest"]
  })
}

// A link whose address can't be built is still drawn, but with no `href`.
test "each section opens from the top bar, and every link on a screen has an address" {
  set_time_limit(2m)
  play(() => {
    team = starlight()
    tab = each(team.producer, team.ann).open_tab("/broadcasters/{team.ids["Delta"]}")
    dead_links = css("a:not([href])")
    expect tab.texts(dead_links) == []
    for section in tab.texts(css("nav a")) {
      tab.click(css("nav a", text: section))
      expect tab.texts(css("nav a[aria-current]")) == [section]
      expect tab.texts(dead_links) == []
    }
  })
}

test "in every form, a reload either asks first or keeps what was typed" {
  set_time_limit(2m)
  play(() => {
    team = starlight()
    delta = "/broadcasters/{team.ids["Delta"]}"
    (person, address, button, field, text) = each(
      (team.ann, delta, "", "Highest fee they can pay", "135791"),
      (team.ann, delta, "", "Note", "Unsaved"),
      (team.ann, "/account", "", "Your name", "Unsaved"),
      (team.producer, "/terms", "", "Contest", "Unsaved"),
      (team.producer, "/terms", "", "Production cost", "135791"),
      (team.producer, "/fund", "", "Size of the fund", "135791"),
      (team.producer, delta, "Set grant", "Most that the fund will pay", "135791"),
      (team.producer, "/people", "", "Their name", "Unsaved"),
      (team.producer, "/people", "", "Their email", "unsaved@example.com"),
      (team.producer, "/", "Add broadcasters", "Name", "Unsaved"),
      (team.producer, delta, "Edit", "Country", "Unsaved"),
    )

    tab = person.open_tab(address)
    if not button.is_empty() { tab.click(button) }
    tab.type(field, text)
    tab.reload()
    is_kept = tab.screen().contains(text) or (tab.is_visible(field) and tab.value(field) == text)
    expect is_kept or tab.browser_messages() == ["Leave site?"]
  })
}

test "Tab and the arrow keys bring up every tooltip" {
  set_time_limit(2m)
  play(() => {
    team = starlight()
    tab = team.producer.open_tab(each("/", "/what-if?leaving={team.ids["Boreal"]}"))

    // A scroll hides Stet's tooltip until the focus comes back, so this window needs none.
    tab.resize(1280, 2000)
    var shown = 0
    tab.focus("Sign out")
    loop {
      tab.press("tab")
      if tab.count(css("main :focus")) == 0 { break }
      shown += count_tips_to_the_right(tab)
    }

    expect shown == tab.count(css("[data-tip]"))
  })
}

// Starts with the element that has the focus.
fn count_tips_to_the_right(tab: BrowserTab) -> Int {
  focused = css("[data-tip]:focus")
  var tips = Set<Text>()
  while tab.count(focused) == 1
      and tab.attribute(focused, "data-tip") is some(tip)
      and not tips.has(tip) {
    wait(1s)
    expect tab.texts(css("[role=tooltip]")) == [tip]
    tips.add(tip)
    tab.press("right")
  }

  tips.size
}
