// How people get from one screen to another.
import test_tabs { css }
import server/scenarios
import ./account { joined }
import ./main { play }
import ./starlight { starlight }

with scenarios, test_tabs

test "the top bar leads back to the line-up" {
  play(() => {
    tab = joined("ann").open_tab("/mine")
    tab.click("Line-up")
    expect tab.address() == "/" and tab.texts(css("h1")) == ["Song contest"]
  })
}

// A link whose address can't be built is still drawn, but with no `href`.
test "each section opens from the top bar, and every link on a screen has an address" {
  set_time_limit(2m)
  play(() => {
    team = starlight()
    tab = each(team.producer, team.ann).open_tab("/broadcasters/{team.ids["Delta"]}")
    dead_links = css("a:not([href])")
    expect tab.texts(dead_links) == []
    for section in tab.texts(css("nav a")) {
      tab.click(css("nav a", text: section))
      expect tab.texts(css("nav a[aria-current]")) == [section]
      expect tab.texts(dead_links) == []
    }
  })
}
