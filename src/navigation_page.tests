// How people get from one screen to another.
import test_tabs { css }
import server/scenarios
import ./account { joined }
import ./main { play }

with scenarios, test_tabs

test "the top bar leads back to the line-up" {
  play(() => {
    tab = joined("ann").open_tab("/mine")
    tab.click("Line-up")
    expect tab.address() == "/" and tab.texts(css("h1")) == ["Song contest"]
  })
}
